// Reads a drawing as a person would, by following its segments, and checks it against the rows. It
// uses nothing of the package's but its types.

import branch_lanes { DrawnRow, Row, main_color }

// One link of the input. The main line is made of the first link of each of its rows.
type Strand { target: u8, importance: Int, row: Int, is_main: Bool, is_on_trunk: Bool = false }

pub type Reader {
  max_lanes: Int,

  // The id of the main line's next row.
  main: u8?,
  row_count: Int = 0,

  // The links that have been followed as far as each lane of the latest bottom edge.
  lanes: Map<Int, List<Strand>> = Map(),

  // The target of the stubs with each label, until their match is found.
  open_stubs: Map<Int, u8> = Map(),

  // The targets that each cut trunk has yet to reach, by its label.
  cut_trunks: Map<Int, Set<u8>> = Map(),
  matched_labels: Set<Int> = Set(),
  labels_restart: Bool,

  // The color of the line in each lane of the latest bottom edge.
  colors: Map<Int, Int> = Map(),
  used_colors: Set<Int> = Set(),
}

pub fn Reader.new(max_lanes: Int, main: u8?, labels_restart: Bool) -> Reader {
  Reader { max_lanes, main, labels_restart }
}

pub fn Reader.read(edit self, row: Row<u8>, drawn: DrawnRow<u8>) {
  expect drawn.dot < drawn.width <= @max_lanes

  is_main = @main == row.id
  expect (drawn.color == main_color) == is_main
  if is_main { expect drawn.dot == 0 }

  @read_arrivals(row.id, drawn)

  // With one lane, a dot has no choice of what to displace.
  for segment in drawn.segments {
    if segment is :cut_line(from, _, _, _) | :cut_trunk(from, _, _, _)
        and from == drawn.dot
        and @max_lanes > 1 {
      for strand in @lanes[from] { @check_cut(strand) }
    }
  }

  if is_main { @main = row.links.first()?.target }

  var above = replace(edit @lanes, Map()), links_seen = List<Int>(), cut_for_links = List<Strand>()
  for segment in drawn.segments {
    match segment {
      :arrives(_) | :taps(_, _) | :resumes(_) => {}
      :passes(from, to, _) => {
        expect from != drawn.dot and from < drawn.width and to < drawn.width
        expect to == from or to == from - 1 or (to == 0 and is_main)
        strands = above.swap_remove(from) else panic("a line passes from nowhere")
        expect strands.all(strand => strand.target != row.id)
        @lanes.get_or_insert(to, []).extend(strands)
      }
      :leaves(link, to, _) => {
        expect to < drawn.width
        links_seen.push(link)
        @lanes.get_or_insert(to, []).push(@strand(row, link, is_main))
      }
      :cut_line(from, label, target, _) => {
        strands = above.swap_remove(from) else panic("a stub comes from nowhere")
        expect from < drawn.width and target != row.id
        expect strands.all(strand => strand.target == target)
        @open_stub(label, target)
        if from != drawn.dot { cut_for_links.extend(strands) }
      }
      :cut_link(link, label, target) => {
        expect target == row.links[link].target
        links_seen.push(link)
        @open_stub(label, target)
        cut_for_links.push(@strand(row, link, is_main))
      }
      :opens_trunk(first_link, to, _) => {
        expect to < drawn.width
        for link in first_link..row.links.size { links_seen.push(link) }
        @lanes.get_or_insert(to, []).extend(@trunk(row, first_link, is_main))
      }
      :cut_trunk(from, label, targets, _) => {
        strands = above.swap_remove(from) else panic("a stub comes from nowhere")
        expect from < drawn.width and not targets.has(row.id)
        @open_trunk_stub(label, targets, strands)
        if from != drawn.dot { cut_for_links.extend(strands) }
      }
      :cut_trunk_links(first_link, label, targets) => {
        for link in first_link..row.links.size { links_seen.push(link) }
        @open_trunk_stub(label, targets, @trunk(row, first_link, is_main))
        cut_for_links.extend(@trunk(row, first_link, is_main))
      }
    }
  }

  // No line just stops, and each link is drawn once.
  expect above.is_empty()
  expect links_seen == List.filled_by(row.links.size, index => Int(index))

  @check_lanes()
  for strand in cut_for_links { @check_cut(strand) }
  @check_colors(drawn, is_main)

  // A label that has arrived at its last target may be given out again, but not in this row.
  if @labels_restart {
    @matched_labels.clear()
    @cut_trunks.retain((_, targets) => not targets.is_empty())
  }

  @row_count += 1
}

// Whatever runs into the dot has a link to this row, which ends there. So it can't do that twice.
fn Reader.read_arrivals(edit self, id: u8, drawn: DrawnRow<u8>) {
  for segment in drawn.segments {
    match segment {
      :arrives(_) => @end_strands(drawn.dot, id)
      :taps(from, _) => {
        expect from != drawn.dot and from < drawn.width and @lanes[from][0].is_on_trunk
        @end_strands(from, id)
      }
      :resumes(label) if @cut_trunks.has(label) => {
        expect @cut_trunks[label].has(id)
        _ = @cut_trunks[label].swap_remove(id)
      }
      :resumes(label) => {
        expect @open_stubs.swap_remove(label) == id
        @matched_labels.add(label)
      }
      else => {}
    }
  }

  // No stub goes unanswered.
  expect not @open_stubs.any((_, target) => target == id)
  expect not @cut_trunks.any((_, targets) => targets.has(id))
}

fn Reader.end_strands(edit self, lane: Int, id: u8) {
  expect @lanes.get(lane) is some(strands) and strands.any(strand => strand.target == id)
  @lanes[lane].retain(strand => strand.target != id)
  if @lanes[lane].is_empty() { _ = @lanes.swap_remove(lane) }
}

// A trunk has only its own row's links. Any other line leads to one row, which has no other such
// line.
fn Reader.check_lanes(self) {
  var targets = Set<u8>()
  for lane, strands in @lanes {
    first = strands[0]
    if first.is_on_trunk {
      expect strands.all(strand => strand.is_on_trunk and strand.row == first.row)
    } else {
      expect strands.all(strand => not strand.is_on_trunk and strand.target == first.target)
      expect not targets.has(first.target)
      targets.add(first.target)
      if @main == first.target { expect lane == 0 }
    }
  }
}

// A color changes only where a branch starts or joins another. This runs once `lanes` and `main`
// have moved past the row.
fn Reader.check_colors(edit self, drawn: DrawnRow<u8>, is_main: Bool) {
  above = replace(edit @colors, Map())
  if @lanes.get(0) is some(strands) and strands.any(strand => strand.is_main) {
    @colors[0] = main_color
  }

  if not is_main and not drawn.segments.any(segment => segment is :arrives(_)) {
    @start_branch(drawn.color)
  }

  for segment in drawn.segments {
    match segment {
      :arrives(color) => expect color == above[drawn.dot] and (is_main or color == drawn.color)
      :passes(from, to, color) => {
        expect color == above[from]
        if not @colors.has(to) { @colors[to] = color }
      }
      :cut_line(from, _, _, color) | :taps(from, color) | :cut_trunk(from, _, _, color) =>
        expect color == above[from]
      :leaves(link, to, color) | :opens_trunk(link, to, color) => {
        if not @colors.has(to) {
          if link > 0 { @start_branch(color) }
          @colors[to] = color
        }

        expect color == if link == 0 { drawn.color } else { @colors[to] }
      }
      :cut_link(_, _, _) | :resumes(_) | :cut_trunk_links(_, _, _) => {}
    }
  }
}

fn Reader.start_branch(edit self, color: Int) {
  expect color != main_color and not @used_colors.has(color)
  @used_colors.add(color)
}

// The targets of the links that haven't been followed to their end, and the main line's next row.
pub fn Reader.missing_targets(self) -> Set<u8> {
  on_lines = @lanes.values().flat_map(strands => strands.map(strand => strand.target))
  on_stubs = @open_stubs.values() + @cut_trunks.values().flat_map(targets => targets.keys())
  var missing = Set.of(on_lines + on_stubs)
  if @main is some(id) { missing.add(id) }
  missing
}

fn Reader.strand(self, row: Row<u8>, link: Int, is_main_row: Bool) -> Strand {
  Strand {
    target: row.links[link].target,
    importance: row.links[link].importance,
    row: @row_count,
    is_main: is_main_row and link == 0,
  }
}

// The links on a row's trunk.
fn Reader.trunk(self, row: Row<u8>, first_link: Size, is_main_row: Bool) -> List<Strand> {
  expect row.shares_trunk and first_link == if is_main_row { 1 } else { 0 }
  List.filled_by(row.links.size - first_link, offset => {
    Strand { ..@strand(row, first_link + offset, is_main_row), is_on_trunk: true }
  })
}

// A trunk's stub has a new label, and names each target of the links that are on it once.
fn Reader.open_trunk_stub(edit self, label: Int, targets: [u8], strands: [Strand]) {
  expect not (@matched_labels.has(label) or @open_stubs.has(label) or @cut_trunks.has(label))
  expect strands.all(strand => strand.is_on_trunk)
  expect targets.sorted() == Set.of(strands.map(strand => strand.target)).keys().sorted()
  @cut_trunks[label] = Set.of(targets)
}

// Any other label stands for one row, and a row has one label.
fn Reader.open_stub(edit self, label: Int, target: u8) {
  expect not @matched_labels.has(label) and not @cut_trunks.has(label)
  expect @open_stubs.all((other, its_target) => (other == label) == (its_target == target))
  @open_stubs[label] = target
}

// A link may be cut only if each lane is the main line's, or has a link that deserves it as much.
fn Reader.check_cut(self, cut: Strand) {
  expect not cut.is_main and (@main != cut.target or @max_lanes == 1 or cut.is_on_trunk)
  for lane in 0..@max_lanes {
    if lane == 0 and @main is not none and @max_lanes > 1 { continue }
    strands = @lanes.get(lane) else panic("a link was cut though lane {lane} is free")
    expect strands.any(
      kept => kept.is_main or (kept.importance, kept.row) >= (cut.importance, cut.row)
    )
  }
}
