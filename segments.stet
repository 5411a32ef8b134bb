// Works out a row's segments from the lanes above and below it. Whatever has no lane below is cut.

import ./branch_lanes { Row, Segment }
import ./layout { Dot, Goal, Line, Opening, Visits, has_goal, lane_to, leads_to, reaches }
import ./stubs { Stubs, has_no_repeats }
import ./trunks { Trunks }

pub fn between<Id: Key + Owned + Copy>(
  above: [Line<Id>?],
  below: [Line<Id>?],
  row: Row<Id>,
  dot: Dot,
  visits: Visits,
  opening: Opening?,
  trunks: Trunks<Id>,
  edit stubs: Stubs<Id>,
) -> List<Segment<Id>> {
  proved require every lane in 0..above.size {
    if leads_to(above, lane, row.id) { lane == dot.lane }
  }

  proved require every lane in 0..above.size {
    if above[lane]?.goal is some(:trunk(start)) {
      visits.get(start) == :ends or has_targets(trunks, start)
    }
  }

  proved require if opening is some(trunk) {
    trunk.first_link < row.links.size and has_targets(trunks, trunk.weight.row)
  }

  proved require stubs.arrived.is_empty()
  claim stubs.arrived.is_empty()
  claim every segment in result {
    is_true(segment, above, below, row, dot.lane, visits, opening, trunks)
  }

  claim every segment in result { has_right_label(segment, row.id, old stubs, stubs) }
  claim every segment in result {
    not is_needless_cut(segment, above, below, dot.lane, opening)
  }

  claim every segment in result { has_right_color(segment, above, below, dot) }
  claim resume_all(result, old stubs, row.id)
  claim are_different(result, dot.lane)
  claim reuses_no_label(old stubs, stubs, row.id)
  claim start_all(result, old stubs, stubs, row.id)
  claim awaits_nothing_new(old stubs, stubs, row, above, trunks)
  claim every lane in 0..above.size {
    draw_line(result, above[lane], lane, row.id, dot.lane, visits)
  }

  claim every link in 0..(opening?.first_link else row.links.size) {
    result.any(segment => segment.link() == link)
  }

  claim if opening is some(trunk) { result.any(segment => segment.link() == trunk.first_link) }

  single_links = row.links[..opening?.first_link else row.links.size]
  var segments = List<Segment<Id>>()
  segments.reserve(above.size + single_links.size + 1)
  resume(edit segments, edit stubs, row.id)
  for from, lane in above {
    invariant every segment in segments {
      is_true(segment, above, below, row, dot.lane, visits, opening, trunks)
    }

    invariant every segment in segments { has_right_label(segment, row.id, old stubs, stubs) }
    invariant every segment in segments {
      not is_needless_cut(segment, above, below, dot.lane, opening)
    }

    invariant every segment in segments { has_right_color(segment, above, below, dot) }
    invariant resume_all(segments, old stubs, row.id) and holds_arrivals(old stubs, stubs, row.id)
    invariant are_different(segments, dot.lane)
    invariant reuses_no_label(old stubs, stubs, row.id)
    invariant start_all(segments, old stubs, stubs, row.id)
    invariant awaits_nothing_new(old stubs, stubs, row, above, trunks)
    invariant every done in 0..from {
      draw_line(segments, above[done], done, row.id, dot.lane, visits)
    }

    invariant every segment in segments {
      segment.link() is none and (segment.top_lane(dot.lane) else -1) < from
    }

    line = lane else continue

    // Only a trunk can reach the dot from another lane, which saves comparing ids.
    if (from == dot.lane or line.goal is :trunk(_)) and line.reaches(row.id, visits) {
      segments.push(if from == dot.lane { :arrives(line.color) } else { :taps(from, line.color) })
      if line.ends_at(row.id, visits) { continue }
    }

    if from != dot.lane and lane_below(below, from, line.goal) is some(to) {
      segments.push(:passes(from, to, line.color))
    } else {
      match line.goal {
        :row(target) => segments.push(:cut_line(from, stubs.open(target), target, line.color))
        :trunk(start) => {
          targets = trunks[start].targets()
          segments.push(:cut_trunk(from, stubs.open_trunk(targets), targets, line.color))
        }
      }
    }
  }

  for index, link in single_links {
    invariant every segment in segments {
      is_true(segment, above, below, row, dot.lane, visits, opening, trunks)
    }

    invariant every segment in segments { has_right_label(segment, row.id, old stubs, stubs) }
    invariant every segment in segments {
      not is_needless_cut(segment, above, below, dot.lane, opening)
    }

    invariant every segment in segments { has_right_color(segment, above, below, dot) }
    invariant resume_all(segments, old stubs, row.id) and holds_arrivals(old stubs, stubs, row.id)
    invariant are_different(segments, dot.lane)
    invariant reuses_no_label(old stubs, stubs, row.id)
    invariant start_all(segments, old stubs, stubs, row.id)
    invariant awaits_nothing_new(old stubs, stubs, row, above, trunks)
    invariant every done in 0..above.size {
      draw_line(segments, above[done], done, row.id, dot.lane, visits)
    }

    invariant every done in 0..index { segments.any(segment => segment.link() == done) }
    invariant every segment in segments { (segment.link() else -1) < index }

    if lane_to(below, link.target) is some(to) and below[to] is some(line) {
      segments.push(:leaves(index, to, if index == 0 { dot.color } else { line.color }))
    } else {
      segments.push(:cut_link(index, stubs.open(link.target), link.target))
    }
  }

  if opening is some(trunk) {
    start = trunk.weight.row
    if below.find_where(slot => slot?.goal == :trunk(start)) is some(to)
        and below[to] is some(line) {
      segments.push(:opens_trunk(trunk.first_link, to, line.color))
    } else {
      targets = trunks[start].targets()
      segments.push(:cut_trunk_links(trunk.first_link, stubs.open_trunk(targets), targets))
    }
  }

  stubs.end_row()
  segments
}

// Starts a row's segments with the stubs that it's owed.
fn resume<Id: Key + Owned + Copy>(edit segments: List<Segment<Id>>, edit stubs: Stubs<Id>, id: Id) {
  proved require segments.is_empty() and stubs.arrived.is_empty()
  claim holds_arrivals(old stubs, stubs, id)
  claim every segment in segments { segment is :resumes(label) and (old stubs).owes(label, id) }
  claim every j in 0..segments.size {
    every i in 0..j { segments[i] != segments[j] }
  }

  claim resume_all(segments, old stubs, id) and reuses_no_label(old stubs, stubs, id)
  claim every label: Size {
    every other: Id {
      stubs.owes(label, other) == (other != id and (old stubs).owes(label, other))
    }
  }

  claim every other: Id {
    stubs.awaits(other) == (other != id and (old stubs).awaits(other))
  }

  if stubs.close(id) is some(label) { segments.push(:resumes(label)) }
  for label in stubs.close_trunks(id) { segments.push(:resumes(label)) }
}

// Where the line in lane `from` goes on. It can only have stayed, shifted by one lane or joined the
// main line, and trying just those keeps a wide gutter fast.
fn lane_below<Id: Key + Owned + Copy>(below: [Line<Id>?], from: Size, goal: Goal<Id>) -> Size? {
  if has_goal(below, from, goal) { return from }
  if has_goal(below, from - 1, goal) { return from - 1 }
  if has_goal(below, 0, goal) { return 0 }
  none
}

// Whether both ends of a segment agree on where it leads.
pub spec fn is_true<Id: Key + Owned + Copy>(
  segment: Segment<Id>,
  above: [Line<Id>?],
  below: [Line<Id>?],
  row: Row<Id>,
  dot: Int,
  visits: Visits,
  opening: Opening?,
  trunks: Trunks<Id>,
) -> Bool {
  single_links = min(opening?.first_link else row.links.size, row.links.size)
  match segment {
    :arrives(_) => reaches(above, dot, row.id, visits)
    :taps(from, _) => from != dot and reaches(above, from, row.id, visits)
    :passes(from, to, _) => from != dot
      and from < above.size
      and above[from] is some(line)
      and not line.ends_at(row.id, visits)
      and has_goal(below, to, line.goal)
    :leaves(link, to, _) => link < single_links and leads_to(below, to, row.links[link].target)
    :cut_line(from, _, target, _) => leads_to(above, from, target) and target != row.id
    :cut_link(link, _, target) => link < single_links and row.links[link].target == target
    :resumes(_) => true
    :opens_trunk(first_link, to, _) => opening is some(trunk)
      and trunk.first_link == first_link
      and has_goal(below, to, :trunk(trunk.weight.row))
    :cut_trunk(from, _, targets, _) => from < above.size
      and above[from]?.goal is some(:trunk(start))
      and visits.get(start) != :ends
      and are_left(targets, trunks, start)
    :cut_trunk_links(first_link, _, targets) => opening is some(trunk)
      and trunk.first_link == first_link
      and are_left(targets, trunks, trunk.weight.row)
  }
}

spec fn has_targets<Id: Key + Owned + Copy>(trunks: Trunks<Id>, start: Size) -> Bool {
  trunks.get(start) is some(trunk) and not trunk.left.is_empty()
}

// Whether these are just the targets that a trunk has left, each once.
spec fn are_left<Id: Key + Owned + Copy>(targets: [Id], trunks: Trunks<Id>, start: Size) -> Bool {
  has_no_repeats(targets)
    and trunks.get(start) is some(trunk)
    and every id: Id { targets.has(id) == trunk.left.has(id) }
}

// A stub that arrives at the row `id` was owed to it. One that starts there wasn't, and is owed to
// just the targets that it names. A trunk's has a label that was free.
pub spec fn has_right_label<Id: Key + Owned + Copy>(
  segment: Segment<Id>,
  id: Id,
  above: Stubs<Id>,
  below: Stubs<Id>,
) -> Bool {
  match segment {
    :resumes(label) => above.owes(label, id)
    :cut_line(_, label, target, _) | :cut_link(_, label, target) => label <= below.last_label
      and not above.owes(label, id)
      and below.owes(label, target)
      and every each: Id { each == target or not below.owes(label, each) }
    :cut_trunk(_, label, targets, _) | :cut_trunk_links(_, label, targets) => label
        <= below.last_label
      and not above.is_taken(label)
      and targets.size > 0
      and below.owes(label, targets[0])
      and every each: Id { below.owes(label, each) == targets.has(each) }
    :arrives(_) | :passes(_, _, _) | :leaves(_, _, _) | :taps(_, _) | :opens_trunk(_, _, _) => true
  }
}

// Whether a segment cuts a line that goes on below, or a link that has a line.
pub spec fn is_needless_cut<Id: Key + Owned + Copy>(
  segment: Segment<Id>,
  above: [Line<Id>?],
  below: [Line<Id>?],
  dot: Int,
  opening: Opening?,
) -> Bool {
  match segment {
    :cut_line(from, _, _, _) | :cut_trunk(from, _, _, _) => from != dot
      and from < above.size
      and above[from] is some(line)
      and (has_goal(below, from, line.goal)
        or has_goal(below, from - 1, line.goal)
        or has_goal(below, 0, line.goal))
    :cut_link(_, _, target) => any lane in 0..below.size { leads_to(below, lane, target) }
    :cut_trunk_links(_, _, _) => opening is some(trunk)
      and any lane in 0..below.size { has_goal(below, lane, :trunk(trunk.weight.row)) }
    :arrives(_) | :passes(_, _, _) | :leaves(_, _, _) | :resumes(_) => false
    :taps(_, _) | :opens_trunk(_, _, _) => false
  }
}

// The line in `lane` runs into the dot if it reaches the row `id`, and goes on unless it ends
// there.
pub spec fn draw_line<Id: Key + Owned + Copy>(
  segments: [Segment<Id>],
  slot: Line<Id>?,
  lane: Int,
  id: Id,
  dot: Size,
  visits: Visits,
) -> Bool {
  line = slot else return true
  (not line.reaches(id, visits) or start_in(segments, lane, dot, meets_dot: true))
    and (line.ends_at(id, visits) or start_in(segments, lane, dot, meets_dot: false))
}

pub spec fn start_in<Id: Key + Owned + Copy>(
  segments: [Segment<Id>],
  lane: Int,
  dot: Size,
  meets_dot: Bool,
) -> Bool {
  any segment in segments {
    segment.top_lane(dot) == lane and segment.meets_dot() == meets_dot
  }
}

// Whether every stub that the row `id` is owed arrives.
pub spec fn resume_all<Id: Key + Owned + Copy>(
  segments: [Segment<Id>],
  stubs: Stubs<Id>,
  id: Id,
) -> Bool {
  every label: Size {
    if stubs.owes(label, id) { segments.has(:resumes(label)) }
  }
}

// Whether the labels that are kept in use for the row `id` are just those that it was owed.
spec fn holds_arrivals<Id: Key + Owned + Copy>(above: Stubs<Id>, now: Stubs<Id>, id: Id) -> Bool {
  every label: Size { now.arrived.has(label) == above.owes(label, id) }
}

// Whether each label that's owed below the row `id` was owed above it too, or has a stub there.
pub spec fn start_all<Id: Key + Owned + Copy>(
  segments: [Segment<Id>],
  above: Stubs<Id>,
  below: Stubs<Id>,
  id: Id,
) -> Bool {
  every label: Size {
    every each: Id {
      if below.owes(label, each) {
        (each != id and above.owes(label, each))
          or any segment in segments { segment.starts_stub(label) }
      }
    }
  }
}

// A segment has the color of its line, but a row's first link has the dot's.
pub spec fn has_right_color<Id: Key + Owned + Copy>(
  segment: Segment<Id>,
  above: [Line<Id>?],
  below: [Line<Id>?],
  dot: Dot,
) -> Bool {
  match segment {
    :arrives(color) => dot.lane < above.size and above[dot.lane]?.color == color
    :passes(from, _, color) | :cut_line(from, _, _, color) =>
      from < above.size and above[from]?.color == color
    :taps(from, color) | :cut_trunk(from, _, _, color) =>
      from < above.size and above[from]?.color == color
    :leaves(0, _, color) => color == dot.color
    :leaves(_, to, color) | :opens_trunk(_, to, color) =>
      to < below.size and below[to]?.color == color
    :cut_link(_, _, _) | :resumes(_) | :cut_trunk_links(_, _, _) => true
  }
}

// No two segments start in the same lane or for the same link, unless just one of them runs into
// the dot, and no stub arrives twice.
pub spec fn are_different<Id: Key + Owned + Copy>(segments: [Segment<Id>], dot: Size) -> Bool {
  every j in 0..segments.size {
    every i in 0..j {
      segments[i].top_lane(dot) != segments[j].top_lane(dot)
        or segments[i].link() != segments[j].link()
        or segments[i].meets_dot() != segments[j].meets_dot()
        or (segments[i] is :resumes(a) and segments[j] is :resumes(b) and a != b)
    }
  }
}

// No label that's taken changes its targets, but for losing the row `id`, where it was matched.
pub spec fn reuses_no_label<Id: Key + Owned + Copy>(
  above: Stubs<Id>,
  below: Stubs<Id>,
  id: Id,
) -> Bool {
  below.last_label >= above.last_label
    and below.restarts_after() == above.restarts_after()
    and every each: Id {
      if above.awaits(each) and each != id { below.awaits(each) }
    }
    and every label: Size {
      every each: Id {
        if above.is_taken(label) {
          below.owes(label, each) == (above.owes(label, each) and each != id)
        }
      }
    }
}

// A stub is owed only to the target of one of the row's links, of a trunk, or of a line or a stub
// from above that leads past the row.
pub spec fn awaits_nothing_new<Id: Key + Owned + Copy>(
  earlier: Stubs<Id>,
  stubs: Stubs<Id>,
  row: Row<Id>,
  above: [Line<Id>?],
  trunks: Trunks<Id>,
) -> Bool {
  every id: Id {
    if stubs.awaits(id) {
      row.links_to(id)
        or (any _, trunk in trunks { trunk.left.has(id) })
        or (id != row.id
          and (earlier.awaits(id) or any lane in 0..above.size { leads_to(above, lane, id) }))
    }
  }
}
