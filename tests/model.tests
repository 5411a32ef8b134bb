// A slow, plain version of the layout, written from NOTES.md. It says exactly which lane each line
// gets and which line is cut. It leaves colors to reader.tests, and makes them all 0.

import branch_lanes { DrawnRow, Row, Segment }

// A line remembers the importance and the row of every link that's on it.
type Line { lane: Size, links: List<(Int, Int)>, is_main: Bool = false }

pub type Model {
  max_lanes: Size,
  main: u8?,
  row_count: Int = 0,
  lines: Map<u8, Line> = Map(),
  labels: Map<u8, Size> = Map(),
  label_count: Size = 0,
}

pub fn Model.new(max_lanes: Size, main: u8?) -> Model { Model { max_lanes, main } }

pub fn Model.add(edit self, row: Row<u8>) -> DrawnRow<u8> {
  above = @in_lane_order()
  is_main_row = @main == row.id
  dot: Size = if is_main_row {
    0
  } else {
    @lines.get(row.id)?.lane else @free_lanes().first() else @next_to_cut()?.lane else 0
  }

  @clear(dot)
  if is_main_row {
    @main = row.links.first()?.target
    if @main is some(target) { @lines[target] = Line { lane: 0, links: [], is_main: true } }
  }

  @place_links(row, dot)
  for (lane, target) in @in_lane_order() {
    if lane > 0 and @free_lanes().has(lane - 1) { @lines[target].lane = lane - 1 }
  }

  @row_count += 1
  outermost = ([dot] + (above + @in_lane_order()).map(line => line.0)).max() else 0
  DrawnRow { dot, color: 0, width: outermost + 1, segments: @segments(above, row, dot) }
}

fn Model.place_links(edit self, row: Row<u8>, dot: Size) {
  for link in row.links {
    edit line = @lines.get(link.target) else continue
    line.links.push((link.importance, @row_count))
  }

  for link in row.links {
    weight = (link.importance, @row_count)
    if edit @lines.get(link.target) is some(line) {
      line.links.push(weight)
    } else if @lane_for(link.target, weight, dot) is some(lane) {
      @clear(lane)
      @lines[link.target] = Line { lane, links: [weight] }
    }
  }
}

fn Model.lane_for(self, target: u8, weight: (Int, Int), dot: Size) -> Size? {
  if @main == target and @max_lanes > 1 { return 0 }
  if @free_lanes().has(dot) { return dot }
  if @free_lanes().first() is some(lane) { return lane }
  line = try @next_to_cut()
  if line.links.all(other => other < weight) { line.lane } else { none }
}

fn Model.is_kept(self, lane: Size) -> Bool { lane == 0 and @main is not none and @max_lanes > 1 }

fn Model.free_lanes(self) -> List<Size> {
  List.filled_by(@max_lanes, lane => Size(lane)).filter(lane => {
    not @is_kept(lane) and not @lines.any((_, line) => line.lane == lane)
  })
}

fn Model.next_to_cut(self) -> Line? {
  side_lines = @lines.values().filter(line => not line.is_main and not @is_kept(line.lane))
  side_lines.min_by(line => (line.links.max() else panic("a line has a link"), -line.lane))
}

fn Model.clear(edit self, lane: Size) { @lines.retain((_, line) => line.lane != lane) }

fn Model.in_lane_order(self) -> List<(Size, u8)> {
  @lines.map((target, line) => (line.lane, target)).sorted()
}

fn Model.segments(edit self, above: [(Size, u8)], row: Row<u8>, dot: Size) -> List<Segment<u8>> {
  var segments = List<Segment<u8>>()
  if @labels.swap_remove(row.id) is some(label) { segments.push(:resumes(label)) }
  for (from, target) in above {
    if target == row.id {
      segments.push(:arrives(0))
    } else if from != dot and @lines.get(target) is some(line) {
      segments.push(:passes(from, line.lane, 0))
    } else {
      segments.push(:cut_line(from, @label(target), target, 0))
    }
  }

  for index, link in row.links {
    if @lines.get(link.target) is some(line) {
      segments.push(:leaves(index, line.lane, 0))
    } else {
      segments.push(:cut_link(index, @label(link.target), link.target))
    }
  }

  segments
}

fn Model.label(edit self, target: u8) -> Size {
  if not @labels.has(target) {
    @label_count += 1
    @labels[target] = @label_count
  }

  @labels[target]
}

pub fn without_colors(drawn: DrawnRow<u8>) -> DrawnRow<u8> {
  DrawnRow { ..drawn, color: 0, segments: drawn.segments.map(without_color) }
}

fn without_color(segment: Segment<u8>) -> Segment<u8> {
  match segment {
    :arrives(_) => :arrives(0)
    :passes(from, to, _) => :passes(from, to, 0)
    :leaves(link, to, _) => :leaves(link, to, 0)
    :cut_line(from, label, target, _) => :cut_line(from, label, target, 0)
    :taps(from, _) => :taps(from, 0)
    :opens_trunk(first_link, to, _) => :opens_trunk(first_link, to, 0)
    :cut_trunk(from, label, targets, _) => :cut_trunk(from, label, targets, 0)
    :cut_link(_, _, _) | :resumes(_) | :cut_trunk_links(_, _, _) => segment
  }
}
