// Why each segment keeps a row's stubs right. The claims that use this are proved without it too,
// but slowly, and a user's release has to prove them again for their own type of id.

part of segments

// What drawing a segment does to the stubs. A cut's label is owed to its targets from then on.
spec fn is_noted<Id: Key + Owned + Copy>(
  segment: Segment<Id>,
  before: Stubs<Id>,
  after: Stubs<Id>,
) -> Bool {
  match segment {
    :cut_line(_, label, target, _) | :cut_link(_, label, target) => was_given(label, before, after)
      and every id: Id { after.owes(label, id) == (id == target) }
      and every id: Id { after.awaits(id) == (id == target or before.awaits(id)) }
    :cut_trunk(_, label, targets, _) | :cut_trunk_links(_, label, targets) => was_given(
      label, before, after,
    )
      and not before.is_taken(label)
      and targets.size > 0
      and every id: Id { after.owes(label, id) == targets.has(id) }
      and every id: Id { after.awaits(id) == (targets.has(id) or before.awaits(id)) }
    :resumes(_) => false
    else => identical(after, before)
  }
}

spec fn was_given<Id: Key + Owned + Copy>(
  label: Size,
  before: Stubs<Id>,
  after: Stubs<Id>,
) -> Bool {
  after.goes_on_from(before, label)
    and label <= after.highest_label
    and not after.arrived.has(label)
}

proof fn stubs_stay_right<Id: Key + Owned + Copy>(
  plan: Plan<Id>,
  segment: Segment<Id>,
  before: Stubs<Id>,
  after: Stubs<Id>,
) {
  require plan.ends_agree(segment) and is_noted(segment, before, after)
  claim plan.keeps_stubs_right(segment, before, after) by { cases segment }
}
