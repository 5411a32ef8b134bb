// The terms in which segments.stet says that a row's segments are right.

part of segments

// Whether both ends of a segment agree on where it leads.
pub spec fn ends_agree<Id: Key + Owned + Copy>(
  segment: Segment<Id>,
  above: [Line<Id>?],
  below: [Line<Id>?],
  row: Row<Id>,
  dot: Int,
  visits: Visits,
  opening: Opening?,
  trunks: Trunks<Id>,
) -> Bool {
  single_links = min(opening?.first_link else row.links.size, row.links.size)
  match segment {
    :arrives(_) => reaches(above, dot, row.id, visits)
    :taps(from, _) => from != dot and reaches(above, from, row.id, visits)
    :passes(from, to, _) => from != dot
      and from < above.size
      and above[from] is some(line)
      and not line.ends_at(row.id, visits)
      and has_goal(below, to, line.goal)
    :leaves(link, to, _) => link < single_links and leads_to(below, to, row.links[link].target)
    :cut_line(from, _, target, _) => leads_to(above, from, target) and target != row.id
    :cut_link(link, _, target) => link < single_links and row.links[link].target == target
    :resumes(_) => true
    :opens_trunk(first_link, to, _) => opening is some(trunk)
      and trunk.first_link == first_link
      and has_goal(below, to, :trunk(trunk.weight.row))
    :cut_trunk(from, _, targets, _) => from < above.size
      and above[from]?.goal is some(:trunk(start))
      and visits.get(start) != :ends
      and are_left(targets, trunks, start)
    :cut_trunk_links(first_link, _, targets) => opening is some(trunk)
      and trunk.first_link == first_link
      and are_left(targets, trunks, trunk.weight.row)
  }
}

spec fn has_targets<Id: Key + Owned + Copy>(trunks: Trunks<Id>, start: Size) -> Bool {
  trunks.get(start) is some(trunk) and not trunk.left.is_empty()
}

// Whether these are just the targets that a trunk has left, each once.
spec fn are_left<Id: Key + Owned + Copy>(targets: [Id], trunks: Trunks<Id>, start: Size) -> Bool {
  has_no_repeats(targets)
    and trunks.get(start) is some(trunk)
    and every id: Id { targets.has(id) == trunk.left.has(id) }
}

// A stub that arrives at the row `id` was owed to it. One that starts there wasn't, and is owed to
// just the targets that it names. A trunk's has a label that was free.
pub spec fn has_right_label<Id: Key + Owned + Copy>(
  segment: Segment<Id>,
  id: Id,
  above: Stubs<Id>,
  below: Stubs<Id>,
) -> Bool {
  match segment {
    :resumes(label) => above.owes(label, id)
    :cut_line(_, label, target, _) | :cut_link(_, label, target) => label <= below.last_label
      and not above.owes(label, id)
      and below.owes(label, target)
      and every each: Id { each == target or not below.owes(label, each) }
    :cut_trunk(_, label, targets, _) | :cut_trunk_links(_, label, targets) => label
        <= below.last_label
      and not above.is_taken(label)
      and targets.size > 0
      and below.owes(label, targets[0])
      and every each: Id { below.owes(label, each) == targets.has(each) }
    :arrives(_) | :passes(_, _, _) | :leaves(_, _, _) | :taps(_, _) | :opens_trunk(_, _, _) => true
  }
}

// Whether a segment cuts a line that goes on below, or a link that has a line.
pub spec fn is_needless_cut<Id: Key + Owned + Copy>(
  segment: Segment<Id>,
  above: [Line<Id>?],
  below: [Line<Id>?],
  dot: Int,
  opening: Opening?,
) -> Bool {
  match segment {
    :cut_line(from, _, _, _) | :cut_trunk(from, _, _, _) => from != dot
      and from < above.size
      and above[from] is some(line)
      and (has_goal(below, from, line.goal)
        or has_goal(below, from - 1, line.goal)
        or has_goal(below, 0, line.goal))
    :cut_link(_, _, target) => any lane in 0..below.size { leads_to(below, lane, target) }
    :cut_trunk_links(_, _, _) => opening is some(trunk)
      and any lane in 0..below.size { has_goal(below, lane, :trunk(trunk.weight.row)) }
    :arrives(_) | :passes(_, _, _) | :leaves(_, _, _) | :resumes(_) => false
    :taps(_, _) | :opens_trunk(_, _, _) => false
  }
}

// The line in `lane` runs into the dot if it reaches the row `id`, and goes on unless it ends
// there.
pub spec fn shows_line<Id: Key + Owned + Copy>(
  segments: [Segment<Id>],
  slot: Line<Id>?,
  lane: Int,
  id: Id,
  dot: Size,
  visits: Visits,
) -> Bool {
  line = slot else return true
  (not line.reaches(id, visits) or has_start_in(segments, lane, dot, meets_dot: true))
    and (line.ends_at(id, visits) or has_start_in(segments, lane, dot, meets_dot: false))
}

pub spec fn has_start_in<Id: Key + Owned + Copy>(
  segments: [Segment<Id>],
  lane: Int,
  dot: Size,
  meets_dot: Bool,
) -> Bool {
  any segment in segments {
    segment.top_lane(dot) == lane and segment.meets_dot() == meets_dot
  }
}

// Whether every stub that the row `id` is owed arrives.
pub spec fn has_each_owed_stub<Id: Key + Owned + Copy>(
  segments: [Segment<Id>],
  stubs: Stubs<Id>,
  id: Id,
) -> Bool {
  every label: Size {
    if stubs.owes(label, id) { segments.has(:resumes(label)) }
  }
}

// Whether the labels that are kept in use for the row `id` are just those that it was owed.
spec fn holds_arrivals<Id: Key + Owned + Copy>(above: Stubs<Id>, now: Stubs<Id>, id: Id) -> Bool {
  every label: Size { now.arrived.has(label) == above.owes(label, id) }
}

// Whether each label that's owed below the row `id` was owed above it too, or has a stub there.
pub spec fn has_stub_for_each_new_label<Id: Key + Owned + Copy>(
  segments: [Segment<Id>],
  above: Stubs<Id>,
  below: Stubs<Id>,
  id: Id,
) -> Bool {
  every label: Size {
    every each: Id {
      if below.owes(label, each) {
        (each != id and above.owes(label, each))
          or any segment in segments { segment.starts_stub(label) }
      }
    }
  }
}

// A segment has the color of its line, but a row's first link has the dot's.
pub spec fn has_right_color<Id: Key + Owned + Copy>(
  segment: Segment<Id>,
  above: [Line<Id>?],
  below: [Line<Id>?],
  dot: Dot,
) -> Bool {
  match segment {
    :arrives(color) => dot.lane < above.size and above[dot.lane]?.color == color
    :passes(from, _, color) | :cut_line(from, _, _, color) =>
      from < above.size and above[from]?.color == color
    :taps(from, color) | :cut_trunk(from, _, _, color) =>
      from < above.size and above[from]?.color == color
    :leaves(0, _, color) => color == dot.color
    :leaves(_, to, color) | :opens_trunk(_, to, color) =>
      to < below.size and below[to]?.color == color
    :cut_link(_, _, _) | :resumes(_) | :cut_trunk_links(_, _, _) => true
  }
}

// No two segments start in the same lane or for the same link, unless just one of them runs into
// the dot, and no stub arrives twice.
pub spec fn are_different<Id: Key + Owned + Copy>(segments: [Segment<Id>], dot: Size) -> Bool {
  every j in 0..segments.size {
    every i in 0..j {
      segments[i].top_lane(dot) != segments[j].top_lane(dot)
        or segments[i].link() != segments[j].link()
        or segments[i].meets_dot() != segments[j].meets_dot()
        or (segments[i] is :resumes(a) and segments[j] is :resumes(b) and a != b)
    }
  }
}

// No label that's taken changes its targets, but for losing the row `id`, where it was matched.
pub spec fn reuses_no_label<Id: Key + Owned + Copy>(
  above: Stubs<Id>,
  below: Stubs<Id>,
  id: Id,
) -> Bool {
  below.last_label >= above.last_label
    and below.restarts_after() == above.restarts_after()
    and every each: Id {
      if above.awaits(each) and each != id { below.awaits(each) }
    }
    and every label: Size {
      every each: Id {
        if above.is_taken(label) {
          below.owes(label, each) == (above.owes(label, each) and each != id)
        }
      }
    }
}

// A stub is owed only to the target of one of the row's links, of a trunk, or of a line or a stub
// from above that leads past the row.
pub spec fn awaits_nothing_new<Id: Key + Owned + Copy>(
  earlier: Stubs<Id>,
  stubs: Stubs<Id>,
  row: Row<Id>,
  above: [Line<Id>?],
  trunks: Trunks<Id>,
) -> Bool {
  every id: Id {
    if stubs.awaits(id) {
      row.links_to(id)
        or (any _, trunk in trunks { trunk.left.has(id) })
        or (id != row.id
          and (earlier.awaits(id) or any lane in 0..above.size { leads_to(above, lane, id) }))
    }
  }
}
