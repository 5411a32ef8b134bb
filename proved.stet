// The rules that span several rows. Each is a function that makes the real calls, from a new
// Gutter or from any state that one can be in. The package's users can't import this file.

// No list of rows can cause a bad index, here or in any module that this imports. In a module that
// users import, this line would fail their releases, which lack the claims that prove those guards.
must only panic explicitly

import ./branch_lanes {
  DrawnRow, Gutter, LabelLimit, LaneLimit, Row, Segment, comes_after, draw, is_awaited,
  line_has_link, max_saved_count, one_by_one,
}
import ./layout { Layout, Weight }
import ./stubs { Stubs }
import ./trunks { Trunk }

// Where a reader's finger is, between two rows.
type Place = lane(Size) | stub(label: Size)

// Someone who follows a link, by looking only at the segments, reaches its target's dot. Unless
// it's on a trunk, which `trace_trunk` covers, they touch no other on the way.
pub fn trace_link(
  edit gutter: Gutter<Text>,
  source: Row<Text>,
  link: Size,
  between: [Row<Text>],
  target: Row<Text>,
) -> Bool {
  require link < source.links.size and source.links[link].target == target.id
  require every row in between { row.id != target.id }
  claim result

  first = gutter.add(source).segments.first_where(segment => segment.starts(link)) else return false
  is_trunk = starts_trunk(first)
  var place = end_of(first) else return false
  for row in between {
    invariant leads_to(gutter, place, target.id)
    invariant is_trunk or every id: Text { id == target.id or not leads_to(gutter, place, id) }

    drawn = gutter.add(row)
    if not is_trunk and reaches_dot(drawn, place) { return false }

    // A stub's label is still in use, so it has got no new target.
    prove if place is :stub(label) {
      gutter.has_stub(label, target.id)
        and (is_trunk or every id: Text { id == target.id or not gutter.has_stub(label, id) })
    }

    // Whichever segment goes on from this lane still leads to the target, and to no new row.
    prove every segment in drawn.segments {
      if place is :lane(lane)
          and segment.top_lane(drawn.dot) == lane
          and end_of(segment) is some(next) {
        leads_to(gutter, next, target.id)
          and (is_trunk or every id: Text { id == target.id or not leads_to(gutter, next, id) })
      }
    } by {
      cases segment
    }

    place = go_past(drawn, place) else return false
  }

  reaches_dot(gutter.add(target), place)
}

// Someone who follows a trunk, and its stub if it's cut, finds that it runs into the dot of the
// next row with each of its links' targets, and no other. `are_different` says that it's just once.
// If labels start over, the trail ends where its label is given out again, after its last target.
pub fn trace_trunk(edit gutter: Gutter<Text>, source: Row<Text>, later: [Row<Text>]) -> Bool {
  claim result

  first = gutter.add(source).segments.first_where(starts_trunk) else return true
  first_link = first.link() else return false
  var place = end_of(first), left = targets_from(source, first_link)
  for row in later {
    invariant every id: Text {
      left.has(id) == (place is some(at) and leads_to(gutter, at, id))
    }

    invariant if place is some(:stub(label)) { gutter.has_given_out(label) }

    at = place else {
      if left.has(row.id) { return false }
      continue
    }

    spec above = gutter
    drawn = gutter.add(row)
    prove reaches_dot(drawn, at) == left.has(row.id)
    if reaches_dot(drawn, at) != left.has(row.id) { return false }
    _ = left.swap_remove(row.id)
    if gutter.restart_labels_after() is not none
        and left.is_empty()
        and at is :stub(label)
        and drawn.segments.any(segment => segment.starts_stub(label)) {
      return true
    }

    prove every id: Text { left.has(id) == (id != row.id and leads_to(above, at, id)) }
    prove if left.keys().first() is some(id) { left.has(id) } else { left.is_empty() }
    prove if at is :stub(label) {
      every id: Text { left.has(id) == gutter.has_stub(label, id) }
    }

    place = go_past(drawn, at)
    prove if place is some(:lane(lane)) {
      any id: Text { gutter.has_line(lane, id) and left.has(id) }
    }

    if left.is_empty() and place is some(:lane(_)) { return false }
  }

  true
}

fn targets_from(row: Row<Text>, first_link: Size) -> Set<Text> {
  require first_link <= row.links.size
  claim every id: Text { result.has(id) == row.shares_link_to(id, first_link) }

  Set.of(row.links[first_link..].map(link => link.target))
}

fn starts_trunk(segment: Segment<Text>) -> Bool {
  segment is :opens_trunk(_, _, _) | :cut_trunk_links(_, _, _)
}

spec fn leads_to(gutter: Gutter<Text>, place: Place, id: Text) -> Bool {
  match place {
    :lane(lane) => gutter.has_line(lane, id)
    :stub(label) => gutter.has_stub(label, id)
  }
}

fn end_of(segment: Segment<Text>) -> Place? {
  match segment {
    :passes(_, to, _) | :leaves(_, to, _) | :opens_trunk(_, to, _) => :lane(to)
    :cut_line(_, label, _, _) | :cut_link(_, label, _) => :stub(label)
    :cut_trunk(_, label, _, _) | :cut_trunk_links(_, label, _) => :stub(label)
    :arrives(_) | :resumes(_) | :taps(_, _) => none
  }
}

// Returns none if the trail ends or is lost, or passes through this row's dot.
fn go_past(drawn: DrawnRow<Text>, place: Place) -> Place? {
  :lane(lane) = place else return place
  segment = try way_on(drawn, lane)
  if segment is :passes(_, _, _) and lane == drawn.dot { none } else { end_of(segment) }
}

// The segment that takes the line in this lane past the row, or cuts it.
fn way_on(drawn: DrawnRow<Text>, lane: Size) -> Segment<Text>? {
  drawn.segments.first_where(each => each.top_lane(drawn.dot) == lane and not each.meets_dot())
}

fn reaches_dot(drawn: DrawnRow<Text>, place: Place) -> Bool {
  match place {
    :lane(lane) => drawn.segments.any(each => each.top_lane(drawn.dot) == lane and each.meets_dot())
    :stub(label) => drawn.segments.has(:resumes(label))
  }
}

// Down to a stub's target, and in that row too, its label is on no stub that names another row, or
// arrives at one, unless the label led there already.
pub fn keep_label(
  edit gutter: Gutter<Text>,
  label: Size,
  target: Text,
  between: [Row<Text>],
  row: Row<Text>,
) -> DrawnRow<Text> {
  proved require gutter.has_stub(label, target)
  require every each in between { each.id != target }
  claim every segment in result.segments {
    match segment {
      :resumes(own) => own != label or (old gutter).has_stub(label, row.id)
      :cut_line(_, own, id, _) | :cut_link(_, own, id) => own != label or id == target
      :cut_trunk(_, own, _, _) | :cut_trunk_links(_, own, _) => own != label
      else => true
    }
  }

  for each in between {
    invariant gutter.has_stub(label, target) and every id: Text {
      if gutter.has_stub(label, id) { (old gutter).has_stub(label, id) }
    }

    _ = gutter.add(each)
  }

  drawn = gutter.add(row)
  prove if row.id == target {
    drawn.segments.has(:resumes(label))
  } else {
    gutter.has_stub(label, target)
  }

  drawn
}

// Unless labels start over, once one is matched at its last target, no later stub has it, even if
// that id comes again. Only a trunk's label has more than one target.
pub fn retire_label(
  edit gutter: Gutter<Text>,
  target: Row<Text>,
  label: Size,
  later: [Row<Text>],
) -> Bool {
  require gutter.restart_labels_after() is none
  claim result or any id: Text { id != target.id and (old gutter).has_trunk_stub(label, id) }

  spec is_last = every id: Text { id == target.id or not gutter.has_trunk_stub(label, id) }
  if not gutter.add(target).segments.has(:resumes(label)) { return true }
  for row in later {
    invariant gutter.restart_labels_after() is none
    invariant if is_last {
      gutter.has_given_out(label) and every id: Text { not gutter.has_stub(label, id) }
    }

    drawn = gutter.add(row)
    prove if is_last {
      every id: Text { not gutter.has_stub(label, id) }
    }

    prove every segment in drawn.segments {
      if is_last {
        segment != :resumes(label) and end_of(segment) != :stub(label)
      }
    } by {
      cases segment
    }

    if drawn.segments.any(
      segment => segment == :resumes(label) or end_of(segment) == :stub(label)
    ) {
      return false
    }
  }

  true
}

// Gutters that differ only in their labels, and where those start over, give a row the same dot,
// color and width, and still differ in nothing else.
pub fn ignore_labels(edit a: Gutter<Text>, edit b: Gutter<Text>, row: Row<Text>) -> Bool {
  proved require a.has_same_lines_as(b)
  claim result and a.has_same_lines_as(b)

  (first, second) = (a.add(row), b.add(row))
  first.dot == second.dot and first.color == second.color and first.width == second.width
}

// Whatever rows came earlier, each segment of the next one is a piece of a link that was really
// given, and so nothing runs into the dot of a row that wasn't linked to.
pub fn draw_nothing_extra(
  max_lanes: LaneLimit,
  main: Text?,
  restart_labels_after: LabelLimit?,
  earlier: [Row<Text>],
  row: Row<Text>,
) -> ProofOnly<Bool> {
  claim result

  var gutter = Gutter<Text>.new(max_lanes, main, restart_labels_after)
  _ = gutter.add_page(earlier)
  spec above = gutter
  prove every id: Text { above.is_open(id) == is_awaited(earlier, id) }
  drawn = gutter.add(row)
  proof_only(
    every segment in drawn.segments {
      match segment {
        :arrives(_) | :resumes(_) | :taps(_, _) => is_awaited(earlier, row.id)
        :passes(from, to, _) => any id: Text {
          is_awaited(earlier, id)
            and id != row.id
            and above.has_line(from, id)
            and gutter.has_line(to, id)
        }
        :cut_line(from, label, id, _) => is_awaited(earlier, id)
          and id != row.id
          and above.has_line(from, id)
          and gutter.has_stub(label, id)
        :leaves(link, to, _) =>
          link < row.links.size and gutter.has_line(to, row.links[link].target)
        :cut_link(link, label, id) =>
          row.links.get(link)?.target == id and gutter.has_stub(label, id)
        :cut_trunk(from, label, targets, _) => not targets.is_empty() and every id in targets {
          is_awaited(earlier, id)
            and id != row.id
            and above.has_line(from, id)
            and gutter.has_stub(label, id)
        }
        :opens_trunk(first, to, _) => first < row.links.size
          and every id: Text { gutter.has_line(to, id) == row.shares_link_to(id, first) }
        :cut_trunk_links(first, label, _) => first < row.links.size
          and every id: Text { gutter.has_stub(label, id) == row.shares_link_to(id, first) }
      }
    }
  )
}

// Someone who follows a link, and comes to a stub, finds that each lane there is the main line's or
// has a line that's more important than the link, or as important and no older.
pub fn trace_to_cut(
  edit gutter: Gutter<Text>,
  source: Row<Text>,
  link: Size,
  between: [Row<Text>],
) -> ProofOnly<Bool> {
  require link < source.links.size
  require every row in between { row.id != source.links[link].target }
  claim result

  spec weight = Weight {
    importance: source.links[link].importance,
    row: gutter.lane_layout().row_count,
  }

  first = gutter.add(source).segments.first_where(segment => segment.starts(link))
    else return proof_only(false)
  some(:lane(start)) =
    end_of(first) else return proof_only(gutter.lane_layout().is_full_for(weight))
  var lane = start
  for row in between {
    invariant gutter.carries(lane, source.links[link].target, weight)

    spec above = gutter
    drawn = gutter.add(row)
    segment = way_on(drawn, lane) else return proof_only(false)
    if lane == drawn.dot { return proof_only(above.is_full_above(row.id, weight)) }
    :passes(_, to, _) = segment else return proof_only(gutter.lane_layout().is_full_for(weight))
    lane = to
  }

  proof_only(true)
}

// No line keeps its lane by a made-up weight. Each has the importance and the row of a real link,
// whose target is still to come.
pub fn weigh_lines(
  max_lanes: LaneLimit,
  main: Text?,
  restart_labels_after: LabelLimit?,
  rows: [Row<Text>],
) -> Gutter<Text> {
  claim has_real_weights(result, rows)
  claim every lane, slot in result.lane_layout().lanes {
    if slot is some(line) {
      any id: Text { result.weight_to(lane, id) == line.weight }
    }
  } by {
    line_has_link(result, lane)
  }

  var gutter = Gutter<Text>.new(max_lanes, main, restart_labels_after)
  for at, row in rows {
    invariant has_real_weights(gutter, rows[..at])

    _ = gutter.add(row)
  }

  gutter
}

spec fn has_real_weights(gutter: Gutter<Text>, rows: [Row<Text>]) -> Bool {
  gutter.lane_layout().row_count == rows.size and every lane in 0..gutter.lane_layout().lanes.size {
    every id: Text {
      if gutter.weight_to(lane, id) is some(weight) {
        weight.row < rows.size
          and rows[weight.row].has_link(id, weight.importance)
          and not comes_after(rows, weight.row, id)
      }
    }
  }
}

// The main line starts at the row that was chosen, however far down that is. The gutter that's left
// is one that `trace_main_line` can start from.
pub fn reach_main_line(
  max_lanes: LaneLimit,
  main: Text,
  restart_labels_after: LabelLimit?,
  earlier: [Row<Text>],
) -> Gutter<Text> {
  require every row in earlier { row.id != main }
  claim result.awaits_main(main) and result.max_lanes() == max_lanes

  var gutter = Gutter<Text>.new(max_lanes, main, restart_labels_after)
  for row in earlier { _ = gutter.add(row) }

  gutter
}

// With two lanes or more, the main line goes from one of its dots to the next in lane 0, without a
// bend or a cut.
pub fn trace_main_line(
  edit gutter: Gutter<Text>,
  source: Row<Text>,
  between: [Row<Text>],
  target: Row<Text>,
) -> Bool {
  proved require gutter.max_lanes() > 1 and gutter.awaits_main(source.id)
  require source.links.first()?.target == target.id
  require every row in between { row.id != target.id }
  claim result

  first = gutter.add(source)
  if first.dot != 0 or not first.segments.any(segment => segment is :leaves(0, 0, _)) {
    return false
  }

  for row in between {
    invariant gutter.max_lanes() > 1
      and gutter.awaits_main(target.id)
      and gutter.has_line(0, target.id)

    if not gutter.add(row).segments.any(segment => segment is :passes(0, 0, _)) { return false }
  }

  // So the target meets this function's requirements in its turn.
  prove gutter.awaits_main(target.id)
  last = gutter.add(target)
  last.dot == 0 and reaches_dot(last, :lane(0))
}

// In a list that `draw` accepts, no line runs off the bottom, and the last row starts no stub. This
// call also has `draw`'s own claims proved for Text.
pub fn draw_to_the_end(
  rows: [Row<Text>],
  max_lanes: LaneLimit,
  main: Text?,
  restart_labels_after: LabelLimit?,
) -> Bool {
  claim result

  drawn = draw(rows, max_lanes, main, restart_labels_after) catch _ { return true }
  last = drawn.last() else return rows.is_empty()
  proof closed_run_ends(Gutter<Text>.new(max_lanes, main, restart_labels_after), rows)
  last.segments.all(segment => end_of(segment) is none)
}

// Someone who feeds pages is told of just the ids that were linked to, or named as the main line's
// first row, and haven't come since.
pub fn report_missing(
  rows: [Row<Text>],
  max_lanes: LaneLimit,
  main: Text?,
  restart_labels_after: LabelLimit?,
) -> Set<Text> {
  claim every id: Text {
    result.has(id) == (is_awaited(rows, id) or (main == id and not comes_after(rows, -1, id)))
  }

  var gutter = Gutter<Text>.new(max_lanes, main, restart_labels_after)
  _ = gutter.add_page(rows)
  gutter.missing_targets()
}

// So something is missing after the last page just if `draw` refuses the whole list.
pub fn agree_with_draw(
  rows: [Row<Text>],
  max_lanes: LaneLimit,
  main: Text?,
  restart_labels_after: LabelLimit?,
) -> Bool {
  claim result

  missing = report_missing(rows, max_lanes, main, restart_labels_after)
  _ = draw(rows, max_lanes, main, restart_labels_after) catch _ { return not missing.is_empty() }
  missing.is_empty()
}

// If a run leaves nothing open, no segment of its last row goes on.
proof fn closed_run_ends(gutter: Gutter<Text>, rows: [Row<Text>]) {
  claim if one_by_one(gutter, rows) is some(run)
      and run.drawn.last() is some(last)
      and every id: Text { not run.gutter.is_open(id) } {
    every segment in last.segments { end_of(segment) is none }
  }

  if one_by_one(gutter, rows) is some(run)
      and run.drawn.last() is some(last)
      and rows.last() is some(row) {
    prove every segment in last.segments {
      match segment {
        :passes(_, to, _) => any id: Text { run.gutter.has_line(to, id) and run.gutter.is_open(id) }
        :cut_line(_, _, id, _) | :cut_link(_, _, id) => run.gutter.is_open(id)
        :cut_trunk(_, label, targets, _) => targets.size > 0
          and run.gutter.has_stub(label, targets[0])
          and run.gutter.is_open(targets[0])
        :leaves(link, _, _) | :opens_trunk(link, _, _) | :cut_trunk_links(link, _, _) =>
          link < row.links.size and run.gutter.is_open(row.links[link].target)
        else => true
      }
    } by {
      cases segment
    }
  }
}

// Lanes come back from their saved form as they were. Writing that form as JSON is only tested.
pub fn reload_lanes(kept: Layout<Text>) -> Layout<Text>? {
  claim if kept.is_settled() and max(kept.row_count, kept.last_color) <= max_saved_count {
    result is some(loaded) and identical(loaded, kept)
  }

  Layout<Text>.from_stand_in(kept.stand_in())
}

// Stubs come back from their saved form, each with the label that it had, and so does the count.
// Between rows, the type's claims say that the rest of its cycle follows from those.
pub fn reload_stubs(kept: Stubs<Text>) -> Stubs<Text>? {
  claim if result is some(loaded) {
    loaded.labels == kept.labels
      and loaded.trunk_labels == kept.trunk_labels
      and loaded.highest_label == kept.highest_label
      and loaded.cycle?.count == kept.cycle?.count
  } else {
    kept.highest_label > max_saved_count
  }

  Stubs<Text>.from_stand_in(kept.stand_in())
}

// A trunk comes back from its saved form with the targets that it had, each as important as before.
pub fn reload_trunk(kept: Trunk<Text>) -> Trunk<Text>? {
  claim result is some(loaded) and loaded.left == kept.left

  Trunk<Text>.from_stand_in(kept.stand_in())
}

// The trunks of a real state are never refused for not fitting its lanes.
pub fn reload_gutter(kept: Gutter<Text>) -> Gutter<Text>? {
  claim result is some(loaded) and identical(loaded, kept)

  Gutter<Text>.from_stand_in(kept.stand_in())
}

// Splitting a page anywhere changes neither the drawing nor the state that's left, and so the same
// goes for any number of splits.
pub fn split_page(gutter: Gutter<Text>, rows: [Row<Text>], at: Size) -> ProofOnly<Bool> {
  require at <= rows.size
  claim result

  var whole = copy gutter, paged = copy gutter
  at_once = whole.add_page(rows)
  first = paged.add_page(rows[..at])
  second = paged.add_page(rows[at..])
  proof runs_join(gutter, rows, at)
  proof_only(identical(at_once, first + second) and identical(whole, paged))
}

proof fn runs_join(gutter: Gutter<Text>, rows: [Row<Text>], at: Size) {
  require at <= rows.size
  claim if one_by_one(gutter, rows[..at]) is some(first)
      and one_by_one(first.gutter, rows[at..]) is some(second) {
    one_by_one(gutter, rows) is some(whole)
      and identical(whole.gutter, second.gutter)
      and identical(whole.drawn, first.drawn + second.drawn)
  }

  if at < rows.size { runs_join(gutter, rows[..rows.size - 1], at) }
}
