// Works out a row's segments from the lanes above and below it. Whatever has no lane below is cut.

import ./branch_lanes { Row, Segment }
import ./layout { Dot, Goal, Line, Opening, Visits, has_goal, lane_to, leads_to }
import ./stubs { Stubs }
import ./trunks { Trunks }

pub fn between<Id: Key + Owned + Copy>(
  above: [Line<Id>?],
  below: [Line<Id>?],
  row: Row<Id>,
  dot: Dot,
  visits: Visits,
  opening: Opening?,
  trunks: Trunks<Id>,
  edit stubs: Stubs<Id>,
) -> List<Segment<Id>> {
  proved require every lane in 0..above.size {
    if leads_to(above, lane, row.id) { lane == dot.lane }
  }

  claim every segment in result {
    is_true(segment, above, below, row, dot.lane, (old stubs).labels.get(row.id), stubs.labels)
  }

  claim every lane in 0..above.size {
    if above[lane] is not none { result.any(segment => segment.top_lane(dot.lane) == lane) }
  }

  claim every segment in result { not is_needless_cut(segment, below, dot.lane) }
  claim every link in 0..row.links.size { result.any(segment => segment.link() == link) }
  claim if (old stubs).labels.get(row.id) is some(label) { result.has(:resumes(label)) }
  claim every id, label in (old stubs).labels { id == row.id or stubs.labels.get(id) == label }
  claim every segment in result { has_right_color(segment, above, below, dot) }
  claim are_different(result, dot.lane)
  claim reuses_no_label(old stubs, stubs, row.id)
  claim every id, _ in stubs.labels {
    row.links_to(id) or was_open(id, row, above, (old stubs).labels)
  }

  single_links = row.links[..opening?.first_link else row.links.size]
  var segments = List<Segment<Id>>()
  segments.reserve(above.size + single_links.size + 1)
  if stubs.close(row.id) is some(label) { segments.push(:resumes(label)) }
  for label in stubs.close_trunks(row.id) { segments.push(:resumes(label)) }

  spec owed = (old stubs).labels.get(row.id)
  for from, lane in above {
    invariant every segment in segments {
      is_true(segment, above, below, row, dot.lane, owed, stubs.labels)
    }

    invariant every done in 0..from {
      if above[done] is not none { segments.any(segment => segment.top_lane(dot.lane) == done) }
    }

    invariant every segment in segments { not is_needless_cut(segment, below, dot.lane) }
    invariant if owed is some(label) { segments.has(:resumes(label)) }
    invariant every id, label in (old stubs).labels {
      id == row.id or stubs.labels.get(id) == label
    }

    invariant every segment in segments { has_right_color(segment, above, below, dot) }
    invariant are_different(segments, dot.lane)
    invariant reuses_no_label(old stubs, stubs, row.id)
    invariant every segment in segments {
      segment.link() is none and (segment.top_lane(dot.lane) else -1) < from
    }

    invariant every id, _ in stubs.labels { was_open(id, row, above, (old stubs).labels) }

    line = lane else continue

    // Only a trunk can reach the dot from another lane, which saves comparing ids.
    if (from == dot.lane or line.goal is :trunk(_)) and line.reaches(row.id, visits) {
      segments.push(if from == dot.lane { :arrives(line.color) } else { :taps(from, line.color) })
      if line.ends_at(row.id, visits) { continue }
    }

    if from != dot.lane and lane_below(below, from, line.goal) is some(to) {
      segments.push(:passes(from, to, line.color))
    } else {
      match line.goal {
        :row(target) => segments.push(:cut_line(from, stubs.open(target), target, line.color))
        :trunk(start) => {
          targets = trunks[start].targets()
          segments.push(:cut_trunk(from, stubs.open_trunk(targets), targets, line.color))
        }
      }
    }
  }

  for index, link in single_links {
    invariant every segment in segments {
      is_true(segment, above, below, row, dot.lane, owed, stubs.labels)
    }

    invariant every done in 0..above.size {
      if above[done] is not none { segments.any(segment => segment.top_lane(dot.lane) == done) }
    }

    invariant every done in 0..index { segments.any(segment => segment.link() == done) }
    invariant every segment in segments { not is_needless_cut(segment, below, dot.lane) }
    invariant if owed is some(label) { segments.has(:resumes(label)) }
    invariant every id, label in (old stubs).labels {
      id == row.id or stubs.labels.get(id) == label
    }

    invariant every segment in segments { has_right_color(segment, above, below, dot) }
    invariant are_different(segments, dot.lane)
    invariant reuses_no_label(old stubs, stubs, row.id)
    invariant every segment in segments { (segment.link() else -1) < index }
    invariant every id, _ in stubs.labels {
      row.links_to(id) or was_open(id, row, above, (old stubs).labels)
    }

    if lane_to(below, link.target) is some(to) and below[to] is some(line) {
      segments.push(:leaves(index, to, if index == 0 { dot.color } else { line.color }))
    } else {
      segments.push(:cut_link(index, stubs.open(link.target), link.target))
    }
  }

  if opening is some(trunk) {
    start = trunk.weight.row
    if below.find_where(slot => slot?.goal == :trunk(start)) is some(to)
        and below[to] is some(line) {
      segments.push(:opens_trunk(trunk.first_link, to, line.color))
    } else {
      targets = trunks[start].targets()
      segments.push(:cut_trunk_links(trunk.first_link, stubs.open_trunk(targets), targets))
    }
  }

  segments
}

// Where the line in lane `from` goes on. It can only have stayed, shifted by one lane or joined the
// main line, and trying just those keeps a wide gutter fast.
fn lane_below<Id: Key + Owned + Copy>(below: [Line<Id>?], from: Size, goal: Goal<Id>) -> Size? {
  if has_goal(below, from, goal) { return from }
  if has_goal(below, from - 1, goal) { return from - 1 }
  if has_goal(below, 0, goal) { return 0 }
  none
}

// Whether both ends of a segment agree on where it leads. `owed` is the label of the stubs that
// were waiting for this row, and `labels` has those that are waiting after it.
pub spec fn is_true<Id: Key + Owned + Copy>(
  segment: Segment<Id>,
  above: [Line<Id>?],
  below: [Line<Id>?],
  row: Row<Id>,
  dot: Int,
  owed: Size?,
  labels: Map<Id, Size>,
) -> Bool {
  match segment {
    :arrives(_) => leads_to(above, dot, row.id)
    :passes(from, to, _) => from != dot
      and from < above.size
      and above[from] is some(line)
      and not line.goal.is_row(row.id)
      and has_goal(below, to, line.goal)
    :leaves(link, to, _) => link < row.links.size and leads_to(below, to, row.links[link].target)
    :cut_line(from, label, target, _) =>
      leads_to(above, from, target) and target != row.id and labels.get(target) == label
    :cut_link(link, label, target) =>
      link < row.links.size and row.links[link].target == target and labels.get(target) == label
    :resumes(label) => owed == label
    else => false
  }
}

// Whether a segment cuts a line that goes on below, or a link whose target has a line.
pub spec fn is_needless_cut<Id: Key + Owned + Copy>(
  segment: Segment<Id>,
  below: [Line<Id>?],
  dot: Int,
) -> Bool {
  match segment {
    :cut_line(from, _, target, _) => from != dot
      and (leads_to(below, from, target)
        or leads_to(below, from - 1, target)
        or leads_to(below, 0, target))
    :cut_link(_, _, target) => any lane in 0..below.size { leads_to(below, lane, target) }
    :arrives(_) | :passes(_, _, _) | :leaves(_, _, _) | :resumes(_) => false
    else => false
  }
}

// A segment has the color of its line, but a row's first link has the dot's.
pub spec fn has_right_color<Id: Key + Owned + Copy>(
  segment: Segment<Id>,
  above: [Line<Id>?],
  below: [Line<Id>?],
  dot: Dot,
) -> Bool {
  match segment {
    :arrives(color) => dot.lane < above.size and above[dot.lane]?.color == color
    :passes(from, _, color) | :cut_line(from, _, _, color) =>
      from < above.size and above[from]?.color == color
    :taps(from, color) | :cut_trunk(from, _, _, color) =>
      from < above.size and above[from]?.color == color
    :leaves(0, _, color) => color == dot.color
    :leaves(_, to, color) | :opens_trunk(_, to, color) =>
      to < below.size and below[to]?.color == color
    :cut_link(_, _, _) | :resumes(_) | :cut_trunk_links(_, _, _) => true
  }
}

// No two segments start in the same lane or for the same link, and only one resumes.
pub spec fn are_different<Id: Key + Owned + Copy>(segments: [Segment<Id>], dot: Size) -> Bool {
  every j in 0..segments.size {
    every i in 0..j {
      segments[i].top_lane(dot) != segments[j].top_lane(dot)
        or segments[i].link() != segments[j].link()
    }
  }
}

// No label changes its target, and the one that was matched at the row `id` is gone.
pub spec fn reuses_no_label<Id: Key + Owned + Copy>(
  above: Stubs<Id>,
  below: Stubs<Id>,
  id: Id,
) -> Bool {
  below.goes_on_from(above) and if below.labels.get(id) is some(label) { label > above.last_label }
}

// Whether a line or a stub from above leads past this row to `id`.
spec fn was_open<Id: Key + Owned + Copy>(
  id: Id,
  row: Row<Id>,
  above: [Line<Id>?],
  labels: Map<Id, Size>,
) -> Bool {
  id != row.id and (labels.has(id) or any lane in 0..above.size { leads_to(above, lane, id) })
}
