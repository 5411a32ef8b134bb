// Why Gutter.add's claims hold. The layout and the segments speak of lines and their goals, and
// these lemmas turn that into facts about the links that are on each line.
//
// A user's release proves much of this again for their own type of id, and the search goes a little
// differently for each. So keep a step that makes a proof quicker, even if Text doesn't need it.

part of branch_lanes

// The values in one call of `add`. `top` is the layout once its trunks are reweighed, and `trunks`
// still has those that end or are cut in this row.
spec data Step<Id: Key + Owned + Copy> {
  before: Gutter<Id>,
  row: Row<Id>,
  visits: Visits,
  opening: Opening?,
  top: Layout<Id>,
  trunks: Trunks<Id>,
  after: Gutter<Id>,
  drawn: DrawnRow<Id>,
}

spec fn Step.of(
  before: Gutter<Id>,
  top: Layout<Id>,
  plan: Plan<Id>,
  after: Gutter<Id>,
  drawn: DrawnRow<Id>,
) -> Step<Id> {
  Step {
    before,
    row: plan.row,
    visits: plan.visits,
    opening: plan.opening,
    top,
    trunks: plan.trunks,
    after,
    drawn,
  }
}

// The plan that the row was drawn from.
spec fn Step.plan(self) -> Plan<Id> {
  Plan {
    row: @row,
    dot: Dot { lane: @drawn.dot, color: @drawn.color },
    above: @top.lanes,
    below: @after.layout.lanes,
    visits: @visits,
    opening: @opening,
    trunks: @trunks,
  }
}

// A line is cut only if the lanes are full, and otherwise goes on with its weight.
spec fn Step.is_fair(self, segment: Segment<Id>) -> Bool {
  match segment {
    :cut_line(from, _, _, _) | :cut_trunk(from, _, _, _) => from < @top.lanes.size
      and @top.lanes[from] is some(line)
      and (line.color != main_color or (from == @drawn.dot and @top.max_lanes == 1))
      and if from == @drawn.dot {
        @top.is_full_for(line.weight)
      } else {
        @after.layout.has_no_room_for(line.goal, line.weight)
      }
    :cut_link(link, _, _) =>
      link < @row.links.size and @after.layout.is_full_for(@top.weight_of(@row.links[link]))
    :cut_trunk_links(_, _, _) => @opening is some(trunk) and @after.layout.is_full_for(trunk.weight)
    :passes(from, to, _) => from < @top.lanes.size
      and @top.lanes[from] is some(line)
      and @after.layout.carries(to, line.goal, line.weight)
      and (line.color != main_color or @after.layout.lanes[to]?.color == main_color)
    :leaves(link, to, _) => link < @row.links.size
      and @after.layout.carries(to, :row(@row.links[link].target), @top.weight_of(@row.links[link]))
    :arrives(_) | :resumes(_) | :taps(_, _) | :opens_trunk(_, _, _) => true
  }
}

spec fn Step.allows(self, segment: Segment<Id>) -> Bool {
  @plan().ends_agree(segment) and not @plan().is_needless_cut(segment) and @is_fair(segment)
}

// The row was crossed off in the trunks from above, and their lines were reweighed.
spec fn was_crossed_off<Id: Key + Owned + Copy>(before: Gutter<Id>, plan: Plan<Id>) -> Bool {
  plan.above.size == before.layout.lanes.size
    and every lane in 0..plan.above.size {
      plan.above[lane] == layout.reweighed(before.layout.lanes[lane], plan.visits)
    }
    and every start: Size {
      (plan.opening is not none and start == before.layout.row_count)
        or trunks.was_visited(
          before.trunks.get(start),
          plan.trunks.get(start),
          plan.row.id,
          plan.visits.get(start),
        )
    }
}

spec fn Step.has_visited(self) -> Bool {
  @top.has_same_frame_as(@before.layout) and was_crossed_off(@before, @plan())
}

spec fn Step.has_opened(self) -> Bool {
  opening = @opening else return true
  opening.first_link < @row.links.size
    and opening.start() == @before.layout.row_count
    and @trunks.get(opening.start()) is some(trunk)
    and trunks.has_best_of(trunk.left, @row.links[opening.first_link..])
    and trunk.has_importance(opening.weight.importance)
}

spec fn Step.has_kept(self) -> Bool {
  @top.row_count == @before.layout.row_count and every start, trunk in @after.trunks {
    @trunks.get(start) is some(same) and identical(same, trunk)
  }
}

// Each line below the row at this index is the row's own, or comes from above.
spec fn has_no_stray_line<Id: Key + Owned + Copy>(plan: Plan<Id>, index: Size) -> Bool {
  every lane in 0..plan.below.size {
    if plan.below[lane] is some(line) {
      line.starts_at(plan.row, index, plan.opening) or any from in 0..plan.above.size {
        from != plan.dot.lane
          and plan.above[from] == line
          and not line.ends_at(plan.row.id, plan.visits)
      }
    }
  }
}

spec fn Step.has_no_stray_line(self) -> Bool { has_no_stray_line(@plan(), @top.row_count) }

// The layout left a line or a link without a lane only if there was no room for it.
spec fn Step.has_fair_lanes(self) -> Bool {
  below = @after.layout
  (if @opening is some(trunk) {
    below.is_fair_to(:trunk(trunk.start()), trunk.weight)
  } else {
    every link in @row.links { below.is_fair_to(:row(link.target), @top.weight_of(link)) }
  })
    and every lane in 0..@top.lanes.size {
      if @top.lanes[lane] is some(line) and not line.ends_at(@row.id, @visits) {
        if lane == @drawn.dot {
          @top.is_full_for(line.weight)
        } else {
          below.carries_on(lane, line) or below.has_no_room_for(line.goal, line.weight)
        }
      }
    }
}

// A link that the row's trunk leaves out is the first, and carries the main line.
spec fn Step.carries_main_line_beside_trunk(self) -> Bool {
  if @opening is some(trunk) and trunk.first_link > 0 {
    trunk.first_link == 1
      and @after.layout.main == @row.links.first()?.target
      and @after.layout.has_main_line()
  }
}

// The main line goes past another row in its lane and its color, unless the dot needs the only
// lane.
spec fn Step.lets_main_line_pass(self) -> Bool {
  every lane in 0..@top.lanes.size {
    if @top.lanes[lane] is some(line)
        and line.color == main_color
        and not line.ends_at(@row.id, @visits) {
      if lane == @drawn.dot {
        @top.max_lanes == 1
      } else {
        layout.has_goal(@after.layout.lanes, 0, line.goal)
          and @after.layout.lanes[0]?.color == main_color
      }
    }
  }
}

// If any line ends at a row off the main line, the dot has the lane of one that does.
spec fn Step.cuts_no_line_needlessly(self) -> Bool {
  @top.prefers_ending_line(@drawn.dot, @row.id, @visits)
}

spec fn Step.draws_everything(self) -> Bool {
  @drawn.draws_links_of(@row) and @plan().shows_lines(@drawn.segments, @top.lanes.size)
}

spec fn Step.is_continuous(self, segment: Segment<Id>) -> Bool {
  @after.continues_line(segment, @before, @row.id) and @after.continues_link(segment, @row)
}

// A trunk that goes on past the row `id` is still as important as its best link.
proof fn line_still_suits<Id: Key + Owned + Copy>(
  before: Gutter<Id>,
  lane: Size,
  id: Id,
  visits: Visits,
  now: Trunks<Id>,
) {
  require lane < before.layout.lanes.size
  require every start: Size {
    start == before.layout.row_count
      or trunks.was_visited(before.trunks.get(start), now.get(start), id, visits.get(start))
  }

  claim if layout.reweighed(before.layout.lanes[lane], visits) is some(line)
      and not line.ends_at(id, visits) {
    trunks.suit(now, line)
  }

  // One that doesn't reach the row has the links that it had.
  if before.layout.lanes[lane]?.goal is some(:trunk(start))
      and not visits.has(start)
      and before.trunks.get(start) is some(earlier)
      and now.get(start) is some(later) {
    prove every target, importance in earlier.left { later.left.get(target) == importance }
    prove every target, importance in later.left { earlier.left.get(target) == importance }
  }
}

// The trunks match the lines below the row, as `trunks.keep_only` requires.
proof fn trunks_suit_lines<Id: Key + Owned + Copy>(before: Gutter<Id>, plan: Plan<Id>) {
  require was_crossed_off(before, plan)
  require if plan.opening is some(opening) {
    opening.start() == before.layout.row_count
      and plan.trunks.get(opening.start()) is some(trunk)
      and trunk.left.size >= 2
      and trunk.has_importance(opening.weight.importance)
  }

  require has_no_stray_line(plan, before.layout.row_count)
  claim trunks.has_no_short_trunk_at(plan.trunks, before.layout.row_count)
  claim every slot in plan.below {
    if slot is some(line) { trunks.suit(plan.trunks, line) }
  }

  // The trunks that go on are reweighed to match the links that they have left.
  prove every lane in 0..plan.above.size {
    if plan.above[lane] is some(line) and not line.ends_at(plan.row.id, plan.visits) {
      trunks.suit(plan.trunks, line)
    }
  } by {
    line_still_suits(before, lane, plan.row.id, plan.visits, plan.trunks)
  }
}

proof fn segments_are_fair<Id: Key + Owned + Copy>(step: Step<Id>) {
  require step.has_fair_lanes(), step.carries_main_line_beside_trunk(), step.lets_main_line_pass()
  require step.plan().is_followed_by(step.drawn.segments)
  claim every segment in step.drawn.segments { step.is_fair(segment) } by {
    cases segment  // Each kind is fair for its own reason.
  }
}

// A label is still owed to its other rows, and one that arrives starts no stub.
proof fn labels_are_kept<Id: Key + Owned + Copy>(step: Step<Id>) {
  require segments.reuses_no_label(step.before.stubs, step.after.stubs, step.row.id)
  require every segment in step.drawn.segments { step.is_labeled(segment) }
  claim every label: Size {
    every id: Id {
      if id != step.row.id and step.before.has_stub(label, id) { step.after.has_stub(label, id) }
    }
  }

  claim every label: Size {
    if step.drawn.segments.has(:resumes(label)) {
      every segment in step.drawn.segments { not segment.starts_stub(label) }
    }
  }
}

proof fn top_is_right<Id: Key + Owned + Copy>(step: Step<Id>, lane: Size) {
  require step.has_visited() and lane < step.top.lanes.size
  claim layout.reaches(step.top.lanes, lane, step.row.id, step.visits)
    == step.before.has_line(lane, step.row.id)
  claim (step.top.lanes[lane] is some(line) and not line.ends_at(step.row.id, step.visits))
    == any id: Id { id != step.row.id and step.before.has_line(lane, id) }
  claim if step.top.lanes[lane] is some(line) and not line.ends_at(step.row.id, step.visits) {
    every weight: Weight {
      step.top.holds(lane, weight) == step.before.carries_past(lane, step.row.id, weight)
    }
  }

  if step.top.lanes[lane] is some(line)
      and line.goal is :trunk(start)
      and step.trunks.get(start) is some(trunk) {
    prove line.ends_at(step.row.id, step.visits) or trunk.has_importance(line.weight.importance)
    prove every id, importance in trunk.left {
      id != step.row.id
        and step.before.has_line(lane, id)
        and step.before.weight_to(lane, id) == Weight { importance, row: start }
    }

    // No link that's left outweighs the line.
    prove every id: Id {
      if id != step.row.id and step.before.weight_to(lane, id) is some(weight) {
        trunk.left.get(id) == weight.importance and line.weight.is_at_least(weight)
      }
    }

    prove every id, importance in trunk.left {
      every weight: Weight {
        if importance == line.weight.importance and step.top.holds(lane, weight) {
          step.before.carries(lane, id, weight)
            and step.before.carries_past(lane, step.row.id, weight)
        }
      }
    }
  }

  if step.top.lanes[lane] is some(line) and line.goal is :row(id) {
    prove step.before.has_line(lane, id)
    prove every weight: Weight {
      step.top.holds(lane, weight) == step.before.carries(lane, id, weight)
    }
  }
}

proof fn trunk_has_links<Id: Key + Owned + Copy>(step: Step<Id>) {
  require step.has_opened()
  claim if step.opening is some(opening) and step.trunks.get(opening.start()) is some(trunk) {
    every link in opening.first_link..step.row.links.size {
      trunk.left.get(step.row.links[link].target) is some(best)
        and step.row.links[link].importance <= best <= opening.weight.importance
    }
  }

  claim if step.opening is some(opening) and step.trunks.get(opening.start()) is some(trunk) {
    every id, best in trunk.left {
      step.row.shares_link_to(id, opening.first_link) and step.row.has_link(id, best)
    }
  }
}

proof fn line_goes_on<Id: Key + Owned + Copy>(step: Step<Id>, segment: Segment<Id>) {
  require step.has_visited() and step.has_kept() and step.allows(segment)
  claim step.after.continues_line(segment, step.before, step.row.id)
  claim if segment is :passes(_, _, _) { step.after.keeps_weights(segment, step.before, step.row) }

  if segment.top_lane(step.drawn.dot) is some(from) { top_is_right(step, from) }
}

proof fn line_is_cut_fairly<Id: Key + Owned + Copy>(step: Step<Id>, segment: Segment<Id>) {
  require step.has_visited() and step.allows(segment) and step.cuts_no_line_needlessly()
  claim step.after.cuts_line_fairly(segment, step.before, step.row.id, step.drawn.dot)

  if segment.top_lane(step.drawn.dot) is some(from) { top_is_right(step, from) }
  prove every lane in 0..step.top.lanes.size {
    if step.top.lanes[lane] is some(line) and not line.ends_at(step.row.id, step.visits) {
      every weight: Weight {
        if step.top.holds(lane, weight) { step.before.carries_past(lane, step.row.id, weight) }
      }
    }
  } by {
    top_is_right(step, lane)
  }
}

proof fn link_starts<Id: Key + Owned + Copy>(step: Step<Id>, segment: Segment<Id>) {
  require step.has_opened() and step.has_kept() and step.allows(segment)
  claim step.after.continues_link(segment, step.row)
  claim step.after.cuts_link_fairly(segment, step.before, step.row)
  claim if segment is not :passes(_, _, _) {
    step.after.keeps_weights(segment, step.before, step.row)
  }
}

proof fn weights_are_real<Id: Key + Owned + Copy>(step: Step<Id>) {
  require step.has_visited() and step.has_opened() and step.has_kept() and step.has_no_stray_line()
  claim step.after.has_weights_from(step.before, step.row)

  trunk_has_links(step)  // A new trunk has its weights from the row's links.
}

// What the segments lead to is open below the row.
proof fn stays_open<Id: Key + Owned + Copy>(step: Step<Id>, id: Id) {
  require step.drawn.draws_lines_of(step.before, step.row.id)
    and step.drawn.draws_links_of(step.row)
  require every segment in step.drawn.segments {
    step.is_continuous(segment) and step.is_labeled(segment)
  }

  claim if step.row.links_to(id) { step.after.is_open(id) }
  claim every lane in 0..step.before.layout.lanes.size {
    if step.before.has_line(lane, id) and id != step.row.id { step.after.is_open(id) }
  }
}

spec fn Step.is_labeled(self, segment: Segment<Id>) -> Bool {
  segments.has_right_label(segment, @row.id, @before.stubs, @after.stubs)
}

spec fn Step.has_no_stray_stub(self) -> Bool {
  @plan().awaits_nothing_new(@before.stubs, @after.stubs)
    and every start, _ in @trunks { @before.trunks.has(start) or @opening?.start() == start }
}

proof fn nothing_else_opens<Id: Key + Owned + Copy>(step: Step<Id>, id: Id) {
  require step.has_visited() and step.has_opened() and step.has_no_stray_stub()
  require step.after.has_weights_from(step.before, step.row)
  claim if step.after.is_open(id) {
    step.row.links_to(id) or (step.before.is_open(id) and id != step.row.id)
  }

  trunk_has_links(step)
}

proof fn lane_is_entered<Id: Key + Owned + Copy>(step: Step<Id>, lane: Size) {
  require step.has_no_stray_line() and step.has_opened() and step.draws_everything()
  require step.top.row_count == step.before.layout.row_count
  require every segment in step.drawn.segments { step.allows(segment) }
  require lane < step.after.layout.lanes.size
  claim if step.after.layout.lanes[lane] is not none {
    step.drawn.segments.any(segment => segment.ends_in(lane))
  }

  if step.after.layout.lanes[lane] is some(line) {
    prove every link in 0..step.row.links.size {
      if link < (step.opening?.first_link else step.row.links.size)
          and line.goal.is_row(step.row.links[link].target) {
        any segment in step.drawn.segments { segment.starts(link) and segment.ends_in(lane) }
      }
    }
  }
}

proof fn main_line_is_straight<Id: Key + Owned + Copy>(step: Step<Id>) {
  require step.has_visited() and step.draws_everything()
  require every segment in step.drawn.segments { step.allows(segment) }
  claim if step.row.links.first() is some(link)
      and layout.leads_to(step.after.layout.lanes, 0, link.target)
      and step.opening?.first_link != 0 {
    step.drawn.segments.any(segment => segment.starts(0) and segment is :leaves(0, 0, _))
  }

  claim if step.top.main is some(id)
      and id != step.row.id
      and step.drawn.dot != 0
      and layout.leads_to(step.top.lanes, 0, id)
      and layout.leads_to(step.after.layout.lanes, 0, id) {
    step.drawn.segments.any(segment => segment is :passes(0, 0, _))
  }
}

// Reweighing changes no color.
proof fn colors_are_right<Id: Key + Owned + Copy>(step: Step<Id>) {
  require step.has_visited()
  require step.drawn.is_colored_right(
    step.top,
    step.after.layout,
    step.row,
    layout.reaches(step.top.lanes, step.drawn.dot, step.row.id, step.visits),
  )
  claim step.drawn.is_colored_right(
    step.before.layout,
    step.after.layout,
    step.row,
    step.before.has_line(step.drawn.dot, step.row.id),
  )
}

proof fn links_are_right<Id: Key + Owned + Copy>(step: Step<Id>) {
  require step.has_visited(), step.has_opened(), step.has_kept(), step.cuts_no_line_needlessly()
  require step.has_no_stray_line(), step.has_no_stray_stub(), step.draws_everything()
  require every segment in step.drawn.segments { step.allows(segment) and step.is_labeled(segment) }
  require segments.reuses_no_label(step.before.stubs, step.after.stubs, step.row.id)

  claim step.drawn.draws_lines_of(step.before, step.row.id)
  claim every segment in step.drawn.segments { step.is_continuous(segment) }
  claim every segment in step.drawn.segments {
    step.after.cuts_line_fairly(segment, step.before, step.row.id, step.drawn.dot)
      and step.after.cuts_link_fairly(segment, step.before, step.row)
      and step.after.keeps_weights(segment, step.before, step.row)
  } by {
    line_goes_on(step, segment)
    link_starts(step, segment)
    line_is_cut_fairly(step, segment)
  }

  claim step.after.has_weights_from(step.before, step.row)
  claim every lane in 0..step.after.layout.lanes.size {
    if step.after.layout.lanes[lane] is not none {
      step.drawn.segments.any(segment => segment.ends_in(lane))
    }
  } by {
    lane_is_entered(step, lane)
  }

  claim every id: Id {
    step.after.is_open(id)
      == (step.row.links_to(id) or (step.before.is_open(id) and id != step.row.id))
  } by {
    stays_open(step, id)
    nothing_else_opens(step, id)
  }

  // This is what `draws_lines_of` needs, lane by lane.
  prove every lane in 0..step.top.lanes.size {
    every target: Id {
      if step.before.has_line(lane, target) {
        segments.has_start_in(
          step.drawn.segments,
          lane,
          step.drawn.dot,
          meets_dot: target == step.row.id,
        )
      }
    }
  } by {
    top_is_right(step, lane)  // It says which rows the line reaches.
  }

  prove every segment in step.drawn.segments { step.is_continuous(segment) } by {
    line_goes_on(step, segment)
    link_starts(step, segment)
  }

  weights_are_real(step)
}

// A line weighs just as much as one of the links that it has left.
internal proof fn line_has_link<Id: Key + Owned + Copy>(gutter: Gutter<Id>, lane: Size) {
  require lane < gutter.layout.lanes.size
  claim if gutter.layout.lanes[lane] is some(line) {
    any id: Id { gutter.weight_to(lane, id) == line.weight }
  }

  if gutter.layout.lanes[lane] is some(line) {
    if line.goal is :row(id) { prove gutter.weight_to(lane, id) == line.weight }
  }
}
