// The rules that span several rows. Each is a function that makes the real calls, from a new
// Gutter or from any state that one can be in. The package's users can't import this file.

import ./branch_lanes {
  DrawnRow, Gutter, LaneLimit, Row, Segment, comes_after, draw, is_awaited, max_saved_count,
  one_by_one,
}
import ./layout { Dot, Layout, Weight }
import ./segments { has_right_color }
import ./stubs { Stubs }

// Where a reader's finger is, between two rows.
type Place = lane(Size) | stub(label: Size)

// Someone who follows a link, by looking only at the segments, reaches its target's dot and touches
// no other on the way.
pub fn trace_link(
  edit gutter: Gutter<Text>,
  source: Row<Text>,
  link: Size,
  between: [Row<Text>],
  target: Row<Text>,
) -> Bool {
  require link < source.links.size and source.links[link].target == target.id
  require every row in between { row.id != target.id }
  claim result

  first =
    gutter.add(source).segments.first_where(segment => segment.link() == link) else return false
  var place = end_of(first) else return false
  for row in between {
    invariant match place {
      :lane(lane) => gutter.has_line(lane, target.id)
      :stub(label) => gutter.has_stub(label, target.id)
    }

    place = go_past(gutter.add(row), place) else return false
  }

  ends_at_dot(gutter.add(target), place)
}

fn end_of(segment: Segment<Text>) -> Place? {
  match segment {
    :passes(_, to, _) | :leaves(_, to, _) | :opens_trunk(_, to, _) => :lane(to)
    :cut_line(_, label, _, _) | :cut_link(_, label, _) => :stub(label)
    :cut_trunk(_, label, _, _) | :cut_trunk_links(_, label, _) => :stub(label)
    :arrives(_) | :resumes(_) | :taps(_, _) => none
  }
}

// Returns none if the trail is lost, or runs into this row's dot.
fn go_past(drawn: DrawnRow<Text>, place: Place) -> Place? {
  match place {
    :lane(lane) => {
      segment = try drawn.segments.first_where(each => each.top_lane(drawn.dot) == lane)
      if segment is :passes(_, _, _) and lane == drawn.dot { none } else { end_of(segment) }
    }
    :stub(label) => if drawn.segments.has(:resumes(label)) { none } else { place }
  }
}

fn ends_at_dot(drawn: DrawnRow<Text>, place: Place) -> Bool {
  match place {
    :lane(lane) => lane == drawn.dot and drawn.segments.any(segment => segment is :arrives(_))
    :stub(label) => drawn.segments.has(:resumes(label))
  }
}

// Once a pair of stubs is matched, no later stub has its label, even if its target's id comes
// again.
pub fn retire_label(
  edit gutter: Gutter<Text>,
  target: Row<Text>,
  label: Size,
  later: [Row<Text>],
) -> Bool {
  claim result

  if not gutter.add(target).segments.has(:resumes(label)) { return true }
  for row in later {
    invariant gutter.has_used_up(label)

    drawn = gutter.add(row)
    if drawn.segments.any(
      segment => segment == :resumes(label) or end_of(segment) == :stub(label)
    ) {
      return false
    }
  }

  true
}

// Whatever rows came earlier, each segment of the next one is a piece of a link that was really
// given, and so nothing runs into the dot of a row that wasn't linked to.
pub fn draw_nothing_extra(
  max_lanes: LaneLimit,
  main: Text?,
  earlier: [Row<Text>],
  row: Row<Text>,
) -> ProofOnly<Bool> {
  claim result

  var gutter = Gutter<Text>.new(max_lanes, main)
  _ = gutter.add_page(earlier)
  spec above = gutter
  drawn = gutter.add(row)
  proof_only(
    every segment in drawn.segments {
      match segment {
        :arrives(_) | :resumes(_) => is_awaited(earlier, row.id)
        :passes(from, to, _) => any id: Text {
          is_awaited(earlier, id)
            and id != row.id
            and above.has_line(from, id)
            and gutter.has_line(to, id)
        }
        :cut_line(from, label, id, _) => is_awaited(earlier, id)
          and id != row.id
          and above.has_line(from, id)
          and gutter.has_stub(label, id)
        :leaves(link, to, _) =>
          link < row.links.size and gutter.has_line(to, row.links[link].target)
        :cut_link(link, label, id) =>
          row.links.get(link)?.target == id and gutter.has_stub(label, id)
        else => false
      }
    }
  )
}

// Someone who follows a link, and comes to a stub, finds that each lane there is the main line's or
// has a line that's more important than the link, or as important and no older.
pub fn trace_to_cut(
  edit gutter: Gutter<Text>,
  source: Row<Text>,
  link: Size,
  between: [Row<Text>],
) -> ProofOnly<Bool> {
  require link < source.links.size
  require every row in between { row.id != source.links[link].target }
  claim result

  spec weight = Weight { importance: source.links[link].importance, row: gutter.state().row_count }
  first = gutter.add(source).segments.first_where(segment => segment.link() == link)
    else return proof_only(false)
  :leaves(_, start, _) = first else return proof_only(gutter.state().is_full_for(weight))
  var lane = start
  for row in between {
    invariant gutter.state().carries(lane, :row(source.links[link].target), weight)

    spec above = gutter.state()
    drawn = gutter.add(row)
    segment = drawn.segments.first_where(each => each.top_lane(drawn.dot) == lane)
      else return proof_only(false)
    if lane == drawn.dot { return proof_only(above.is_full_for(weight)) }
    :passes(_, to, _) = segment else return proof_only(gutter.state().is_full_for(weight))
    lane = to
  }

  proof_only(true)
}

// No line keeps its lane by a made-up weight. Each has the importance and the row of a real link,
// whose target is still to come.
pub fn weigh_lines(max_lanes: LaneLimit, main: Text?, rows: [Row<Text>]) -> Gutter<Text> {
  claim has_real_weights(result, rows)

  var gutter = Gutter<Text>.new(max_lanes, main)
  for at, row in rows {
    invariant has_real_weights(gutter, rows[..at])

    _ = gutter.add(row)
  }

  gutter
}

spec fn has_real_weights(gutter: Gutter<Text>, rows: [Row<Text>]) -> Bool {
  gutter.state().row_count == rows.size and every slot in gutter.state().lanes {
    if slot is some(line) {
      line.weight.row < rows.size
        and line.stands_for_link(rows[line.weight.row], line.weight.row)
        and line.goal is :row(target)
        and not comes_after(rows, line.weight.row, target)
    }
  }
}

// The main line starts at the row that was chosen, however far down that is. The gutter that's left
// is one that `trace_main_line` can start from.
pub fn reach_main_line(max_lanes: LaneLimit, main: Text, earlier: [Row<Text>]) -> Gutter<Text> {
  require every row in earlier { row.id != main }
  claim result.awaits_main(main) and result.max_lanes() == max_lanes

  var gutter = Gutter<Text>.new(max_lanes, main)
  for row in earlier { _ = gutter.add(row) }

  gutter
}

// With two lanes or more, the main line goes from one of its dots to the next in lane 0, without a
// bend or a cut.
pub fn trace_main_line(
  edit gutter: Gutter<Text>,
  source: Row<Text>,
  between: [Row<Text>],
  target: Row<Text>,
) -> Bool {
  proved require gutter.max_lanes() > 1 and gutter.awaits_main(source.id)
  require source.links.first()?.target == target.id
  require every row in between { row.id != target.id }
  claim result

  first = gutter.add(source)
  if first.dot != 0 or not first.segments.any(segment => segment is :leaves(0, 0, _)) {
    return false
  }

  for row in between {
    invariant gutter.max_lanes() > 1
      and gutter.awaits_main(target.id)
      and gutter.has_line(0, target.id)

    if not gutter.add(row).segments.any(segment => segment is :passes(0, 0, _)) { return false }
  }

  // So the target meets this function's requirements in its turn.
  prove gutter.awaits_main(target.id)
  last = gutter.add(target)
  last.dot == 0 and ends_at_dot(last, :lane(0))
}

// A color stays the same along a branch, and a new branch gets one that's above all the earlier
// ones.
pub fn color_row(edit gutter: Gutter<Text>, row: Row<Text>) -> DrawnRow<Text> {
  claim is_colored_right((old gutter).state(), gutter.state(), row, result)

  gutter.add(row)
}

spec fn is_colored_right(
  above: Layout<Text>,
  below: Layout<Text>,
  row: Row<Text>,
  drawn: DrawnRow<Text>,
) -> Bool {
  dot = Dot { lane: drawn.dot, color: drawn.color }
  above.gives_dot_color(row.id, dot, drawn.segments.any(segment => segment is :arrives(_)))
    and below.last_color >= max(above.last_color, dot.color)
    and every segment in drawn.segments { has_right_color(segment, above.lanes, below.lanes, dot) }
    and every slot in below.lanes {
      if slot is some(line) { above.gives_line_color(line, row, dot) }
    }
}

// In a list that `draw` accepts, no line runs off the bottom, and the last row starts no stub. This
// call also has `draw`'s own claims proved for Text.
pub fn draw_to_the_end(rows: [Row<Text>], max_lanes: LaneLimit, main: Text?) -> Bool {
  claim result

  drawn = draw(rows, max_lanes, main) catch _ { return true }
  last = drawn.last() else return rows.is_empty()
  proof closed_run_ends(Gutter<Text>.new(max_lanes, main), rows)
  last.segments.all(segment => end_of(segment) is none)
}

// If a run leaves nothing open, no segment of its last row goes on.
proof fn closed_run_ends(gutter: Gutter<Text>, rows: [Row<Text>]) {
  claim if one_by_one(gutter, rows) is some(run)
      and run.drawn.last() is some(last)
      and every id: Text { not run.gutter.is_open(id) } {
    every segment in last.segments { end_of(segment) is none }
  }
}

// Lanes come back from their saved form as they were. Writing that form as JSON is only tested.
pub fn reload_lanes(kept: Layout<Text>) -> Layout<Text>? {
  claim if kept.is_settled() and max(kept.row_count, kept.last_color) <= max_saved_count {
    result is some(loaded) and identical(loaded, kept)
  }

  Layout<Text>.from_stand_in(kept.stand_in())
}

// Stubs come back from their saved form, each with the label that it had.
pub fn reload_stubs(kept: Stubs<Text>) -> Stubs<Text>? {
  claim if result is some(loaded) { loaded == kept } else { kept.last_label > max_saved_count }

  Stubs<Text>.from_stand_in(kept.stand_in())
}

// Splitting a page anywhere changes neither the drawing nor the state that's left, and so the same
// goes for any number of splits.
pub fn split_page(gutter: Gutter<Text>, rows: [Row<Text>], at: Size) -> ProofOnly<Bool> {
  require at <= rows.size
  claim result

  var whole = copy gutter, paged = copy gutter
  at_once = whole.add_page(rows)
  first = paged.add_page(rows[..at])
  second = paged.add_page(rows[at..])
  proof runs_join(gutter, rows, at)
  proof_only(identical(at_once, first + second) and identical(whole, paged))
}

proof fn runs_join(gutter: Gutter<Text>, rows: [Row<Text>], at: Size) {
  require at <= rows.size
  claim if one_by_one(gutter, rows[..at]) is some(first)
      and one_by_one(first.gutter, rows[at..]) is some(second) {
    one_by_one(gutter, rows) is some(whole)
      and identical(whole.gutter, second.gutter)
      and identical(whole.drawn, first.drawn + second.drawn)
  }

  if at < rows.size { runs_join(gutter, rows[..rows.size - 1], at) }
}
