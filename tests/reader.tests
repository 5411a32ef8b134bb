// Reads a drawing as a person would, by following its segments, and checks it against the rows. It
// uses nothing of the package's but its types.

import branch_lanes { DrawnRow, Row, main_color }

// One link of the input. The main line is made of the first link of each of its rows.
type Strand { target: u8, importance: Int, row: Int, is_main: Bool }

pub type Reader {
  max_lanes: Int,

  // The id of the main line's next row.
  main: u8?,
  row_count: Int = 0,

  // The links that have been followed as far as each lane of the latest bottom edge.
  lanes: Map<Int, List<Strand>> = Map(),

  // The target of the stubs with each label, until their match is found.
  open_stubs: Map<Int, u8> = Map(),
  matched_labels: Set<Int> = Set(),

  // The color of the line in each lane of the latest bottom edge.
  colors: Map<Int, Int> = Map(),
  used_colors: Set<Int> = Set(),
}

pub fn Reader.new(max_lanes: Int, main: u8?) -> Reader { Reader { max_lanes, main } }

pub fn Reader.read(edit self, row: Row<u8>, drawn: DrawnRow<u8>) {
  expect drawn.dot < drawn.width <= @max_lanes

  is_main = @main == row.id
  expect (drawn.color == main_color) == is_main
  if is_main { expect drawn.dot == 0 }

  // With one lane, a dot has no choice of what to displace.
  for segment in drawn.segments {
    if segment is :cut_line(from, _, _, _) and from == drawn.dot and @max_lanes > 1 {
      for strand in @lanes[from] { @check_cut(strand) }
    }
  }

  if is_main { @main = row.links.first()?.target }

  var above = replace(edit @lanes, Map()), links_seen = List<Int>(), cut_for_links = List<Strand>()
  var is_owed_a_stub = @open_stubs.any((_, target) => target == row.id)
  for segment in drawn.segments {
    match segment {
      :arrives(_) => {
        strands = above.swap_remove(drawn.dot) else panic("a line arrives from nowhere")
        expect strands.all(strand => strand.target == row.id)
      }
      :passes(from, to, _) => {
        expect from != drawn.dot and from < drawn.width and to < drawn.width
        expect to == from or to == from - 1 or (to == 0 and is_main)
        strands = above.swap_remove(from) else panic("a line passes from nowhere")
        expect strands.all(strand => strand.target != row.id)
        @lanes.get_or_insert(to, []).extend(strands)
      }
      :leaves(link, to, _) => {
        expect to < drawn.width
        links_seen.push(link)
        @lanes.get_or_insert(to, []).push(@strand(row, link, is_main))
      }
      :cut_line(from, label, target, _) => {
        strands = above.swap_remove(from) else panic("a stub comes from nowhere")
        expect from < drawn.width and target != row.id
        expect strands.all(strand => strand.target == target)
        @open_stub(label, target)
        if from != drawn.dot { cut_for_links.extend(strands) }
      }
      :cut_link(link, label, target) => {
        expect target == row.links[link].target
        links_seen.push(link)
        @open_stub(label, target)
        cut_for_links.push(@strand(row, link, is_main))
      }
      :resumes(label) => {
        expect @open_stubs.swap_remove(label) == row.id
        @matched_labels.add(label)
        is_owed_a_stub = false
      }
      else => panic("no row has a trunk")
    }
  }

  // No line just stops, no stub goes unanswered, and each link is drawn once.
  expect above.is_empty() and not is_owed_a_stub
  expect links_seen == List.filled_by(row.links.size, index => Int(index))

  // A line leads to one row, and a row has one line that leads to it.
  for _, strands in @lanes {
    expect strands.all(strand => strand.target == strands[0].target)
  }

  expect Set.of(@lanes.map((_, strands) => strands[0].target)).size == @lanes.size

  for lane, strands in @lanes {
    if @main == strands[0].target { expect lane == 0 }
  }

  for strand in cut_for_links { @check_cut(strand) }
  @check_colors(drawn, is_main)
  @row_count += 1
}

// A color changes only where a branch starts or joins another. This runs once `lanes` and `main`
// have moved past the row.
fn Reader.check_colors(edit self, drawn: DrawnRow<u8>, is_main: Bool) {
  above = replace(edit @colors, Map())
  if @lanes.get(0) is some(strands) and strands.any(strand => strand.is_main) {
    @colors[0] = main_color
  }

  if not is_main and not drawn.segments.any(segment => segment is :arrives(_)) {
    @start_branch(drawn.color)
  }

  for segment in drawn.segments {
    match segment {
      :arrives(color) => expect color == above[drawn.dot] and (is_main or color == drawn.color)
      :passes(from, to, color) => {
        expect color == above[from]
        if not @colors.has(to) { @colors[to] = color }
      }
      :cut_line(from, _, _, color) => expect color == above[from]
      :leaves(link, to, color) => {
        if not @colors.has(to) {
          if link > 0 { @start_branch(color) }
          @colors[to] = color
        }

        expect color == if link == 0 { drawn.color } else { @colors[to] }
      }
      :cut_link(_, _, _) | :resumes(_) => {}
      else => panic("no row has a trunk")
    }
  }
}

fn Reader.start_branch(edit self, color: Int) {
  expect color != main_color and not @used_colors.has(color)
  @used_colors.add(color)
}

// The targets of the links that haven't been followed to their end.
pub fn Reader.open_targets(self) -> Set<u8> {
  Set.of(@lanes.map((_, strands) => strands[0].target) + @open_stubs.values())
}

fn Reader.strand(self, row: Row<u8>, link: Int, is_main_row: Bool) -> Strand {
  Strand {
    target: row.links[link].target,
    importance: row.links[link].importance,
    row: @row_count,
    is_main: is_main_row and link == 0,
  }
}

// A label stands for one row, and a row has one label.
fn Reader.open_stub(edit self, label: Int, target: u8) {
  expect not @matched_labels.has(label)
  expect @open_stubs.all((other, its_target) => (other == label) == (its_target == target))
  @open_stubs[label] = target
}

// A link may be cut only if each lane is the main line's, or has a link that deserves it as much.
fn Reader.check_cut(self, cut: Strand) {
  expect not cut.is_main and (@main != cut.target or @max_lanes == 1)
  for lane in 0..@max_lanes {
    if lane == 0 and @main is not none and @max_lanes > 1 { continue }
    strands = @lanes.get(lane) else panic("a link was cut though lane {lane} is free")
    expect strands.any(
      kept => kept.is_main or (kept.importance, kept.row) >= (cut.importance, cut.row)
    )
  }
}
