// A slow, plain version of the layout, written from README.md and NOTES.md. It says exactly which
// lane each line gets and which line is cut. It leaves colors to reader.tests, and makes them 0.

import branch_lanes { DrawnRow, Link, Row, Segment }

// A line is known by its target, and a trunk by its row.
type Name = to(u8) | trunk_of(Int)

// A line remembers every link that's on it, and the row that each is from.
type Line { lane: Size, links: List<(Link<u8>, Int)>, is_main: Bool = false }

fn Line.weight(self) -> (Int, Int) {
  @links.map(((link, row)) => (link.importance, row)).max() else panic("a line has a link")
}

fn Line.leads_to(self, id: u8) -> Bool { @links.any(((link, _)) => link.target == id) }
fn Line.ends_at(self, id: u8) -> Bool { @links.all(((link, _)) => link.target == id) }

pub type Model {
  max_lanes: Size,
  main: u8?,
  row_count: Int = 0,
  lines: Map<Name, Line> = Map(),
  labels: Map<u8, Size> = Map(),

  // The label of a trunk that was cut, with each target that it has yet to reach.
  owed: List<(Size, u8)> = [],

  // The labels that arrive at the latest row.
  arrived: List<Size> = [],
  latest_label: Size = 0,
  restarts_after: Size?,
}

pub fn Model.new(max_lanes: Size, main: u8?, restarts_after: Size?) -> Model {
  Model { max_lanes, main, restarts_after }
}

pub fn Model.add(edit self, row: Row<u8>) -> DrawnRow<u8> {
  above = @in_lane_order()
  for _, edit line in @lines { line.links.retain(((link, _)) => link.target != row.id) }

  is_main_row = @main == row.id
  dot: Size = if is_main_row {
    0
  } else {
    @lines.get(:to(row.id))?.lane
      else @lines.values().filter(line => line.links.is_empty()).map(line => line.lane).min()
      else @free_lanes().first()
      else @next_to_cut()?.lane
      else 0
  }

  @clear(dot)
  @lines.retain((_, line) => not line.links.is_empty())
  if is_main_row {
    @main = row.links.first()?.target
    if @main is some(target) {
      @lines[:to(target)] = Line { lane: 0, links: [], is_main: true }
    }
  }

  (single, shared) = split_links(row, is_main_row)
  @place_links(single, dot)
  @place_trunk(shared, dot)
  for (name, line) in @in_lane_order() {
    if line.lane > 0 and @free_lanes().has(line.lane - 1) { @lines[name].lane = line.lane - 1 }
  }

  segments = @arriving_stubs(row.id) + @lines_from(above, row.id, dot) + @starts(single, shared)
  @row_count += 1
  outermost = ([dot] + (above + @in_lane_order()).map(entry => entry.1.lane)).max() else 0
  DrawnRow { dot, color: 0, width: outermost + 1, segments }
}

// The links that are drawn one by one, and those that are on the row's trunk.
fn split_links(row: Row<u8>, is_main_row: Bool) -> (List<Link<u8>>, List<Link<u8>>) {
  first = row.links.first_items(if is_main_row { 1 } else { 0 })
  rest = row.links[first.size..]
  has_trunk = row.shares_trunk and rest.any(link => link.target != rest[0].target)
  if has_trunk { (copy first, copy rest) } else { (row.links, []) }
}

fn Model.place_links(edit self, links: [Link<u8>], dot: Size) {
  for link in links {
    edit line = @lines.get(:to(link.target)) else continue
    line.links.push((link, @row_count))
  }

  for link in links {
    if edit @lines.get(:to(link.target)) is some(line) {
      line.links.push((link, @row_count))
    } else if @lane_for(:to(link.target), link.importance, dot) is some(lane) {
      @clear(lane)
      @lines[:to(link.target)] = Line { lane, links: [(link, @row_count)] }
    }
  }
}

fn Model.place_trunk(edit self, links: [Link<u8>], dot: Size) {
  importance = links.map(link => link.importance).max() else return
  lane = @lane_for(:trunk_of(@row_count), importance, dot) else return
  @clear(lane)
  @lines[:trunk_of(@row_count)] = Line { lane, links: links.map(link => (link, @row_count)) }
}

fn Model.lane_for(self, name: Name, importance: Int, dot: Size) -> Size? {
  if name is :to(target) and @main == target and @max_lanes > 1 { return 0 }
  if @free_lanes().has(dot) { return dot }
  if @free_lanes().first() is some(lane) { return lane }
  line = try @next_to_cut()
  if line.weight() < (importance, @row_count) { line.lane } else { none }
}

fn Model.is_kept(self, lane: Size) -> Bool { lane == 0 and @main is not none and @max_lanes > 1 }

fn Model.free_lanes(self) -> List<Size> {
  List.filled_by(@max_lanes, lane => Size(lane)).filter(lane => {
    not @is_kept(lane) and not @lines.any((_, line) => line.lane == lane)
  })
}

fn Model.next_to_cut(self) -> Line? {
  side_lines = @lines.values().filter(line => not line.is_main and not @is_kept(line.lane))
  side_lines.min_by(line => (line.weight(), -line.lane))
}

fn Model.clear(edit self, lane: Size) { @lines.retain((_, line) => line.lane != lane) }

fn Model.in_lane_order(self) -> List<(Name, Line)> {
  @lines.map((name, line) => (name, line)).sorted_by(entry => entry.1.lane)
}

fn Model.arriving_stubs(edit self, id: u8) -> List<Segment<u8>> {
  @arrived = []
  if @labels.swap_remove(id) is some(label) { @arrived.push(label) }
  for (label, target) in @owed.sorted() {
    if target == id { @arrived.push(label) }
  }

  @owed.retain(((_, target)) => target != id)
  @arrived.map(label => Segment<u8>.resumes(label))
}

fn Model.lines_from(edit self, above: [(Name, Line)], id: u8, dot: Size) -> List<Segment<u8>> {
  var segments = List<Segment<u8>>()
  for (name, line) in above {
    from = line.lane
    if line.leads_to(id) {
      segments.push(if from == dot { :arrives(0) } else { :taps(from, 0) })
    }

    if line.ends_at(id) { continue }
    if from != dot and @lines.get(name) is some(below) {
      segments.push(:passes(from, below.lane, 0))
    } else if name is :to(target) {
      segments.push(:cut_line(from, @label(target), target, 0))
    } else {
      targets = ranked(line.links.map(entry => entry.0).filter(link => link.target != id))
      segments.push(:cut_trunk(from, @trunk_label(targets), targets, 0))
    }
  }

  segments
}

fn Model.starts(edit self, single: [Link<u8>], shared: [Link<u8>]) -> List<Segment<u8>> {
  var segments = List<Segment<u8>>()
  for index, link in single {
    if @lines.get(:to(link.target)) is some(line) {
      segments.push(:leaves(index, line.lane, 0))
    } else {
      segments.push(:cut_link(index, @label(link.target), link.target))
    }
  }

  if @lines.get(:trunk_of(@row_count)) is some(line) {
    segments.push(:opens_trunk(single.size, line.lane, 0))
  } else if not shared.is_empty() {
    segments.push(:cut_trunk_links(single.size, @trunk_label(ranked(shared)), ranked(shared)))
  }

  segments
}

// Each target once, with the most important first.
fn ranked(links: [Link<u8>]) -> List<u8> {
  var targets = List<u8>()
  for link in links { targets.push_unique(link.target) }

  targets.sorted_by(target => {
    links.filter(link => link.target == target).map(link => -link.importance).min()
      else panic("a target has a link")
  })
}

fn Model.trunk_label(edit self, targets: [u8]) -> Size {
  @move_count_on()
  for target in targets { @owed.push((@latest_label, target)) }

  @latest_label
}

fn Model.label(edit self, target: u8) -> Size {
  if not @labels.has(target) {
    @move_count_on()
    @labels[target] = @latest_label
  }

  @labels[target]
}

fn Model.move_count_on(edit self) {
  limit = @restarts_after else {
    @latest_label += 1
    return
  }

  in_use = @labels.values() + @owed.map(entry => entry.0) + @arrived
  for _ in 0..limit {
    @latest_label = if @latest_label < limit { @latest_label + 1 } else { 1 }
    if not in_use.has(@latest_label) { return }
  }

  @latest_label = limit + 1
  while in_use.has(@latest_label) { @latest_label += 1 }
}

pub fn without_colors(drawn: DrawnRow<u8>) -> DrawnRow<u8> {
  DrawnRow { ..drawn, color: 0, segments: drawn.segments.map(without_color) }
}

fn without_color(segment: Segment<u8>) -> Segment<u8> {
  match segment {
    :arrives(_) => :arrives(0)
    :passes(from, to, _) => :passes(from, to, 0)
    :leaves(link, to, _) => :leaves(link, to, 0)
    :cut_line(from, label, target, _) => :cut_line(from, label, target, 0)
    :taps(from, _) => :taps(from, 0)
    :opens_trunk(first_link, to, _) => :opens_trunk(first_link, to, 0)
    :cut_trunk(from, label, targets, _) => :cut_trunk(from, label, targets, 0)
    :cut_link(_, _, _) | :resumes(_) | :cut_trunk_links(_, _, _) => segment
  }
}
