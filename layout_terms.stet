// The terms in which layout.stet says what holds of its lanes, and what a row does to each line.

part of layout

// What holds of a layout.

// A trunk is as old as its row.
spec fn Goal.suits(self, weight: Weight) -> Bool {
  if self is :trunk(start) { start == weight.row } else { true }
}

// No two lines have the same goal, or the same color.
spec fn are_distinct<Id: Key + Owned + Copy>(lanes: [Line<Id>?]) -> Bool {
  every i in 0..lanes.size {
    every j in 0..lanes.size {
      if lanes[i] is some(a) and lanes[j] is some(b) and i != j {
        a.goal != b.goal and a.color != b.color
      }
    }
  }
}

// The main line is nowhere but in lane 0, and nothing else is there unless it's the only lane.
spec fn keeps_lane_0<Id: Key + Owned + Copy>(
  lanes: [Line<Id>?],
  main: Id?,
  max_lanes: Int,
) -> Bool {
  every lane in 0..lanes.size {
    if lanes[lane] is some(line) and main is some(id) {
      max_lanes == 1 or line.goal.is_row(id) == (lane == 0)
    }
  }
}

// The main color leads only to the main line's next row, and no line has a color that's still to be
// given out.
spec fn has_right_colors<Id: Key + Owned + Copy>(
  lanes: [Line<Id>?],
  main: Id?,
  last_color: Int,
) -> Bool {
  every lane in 0..lanes.size {
    if lanes[lane] is some(line) {
      line.color <= last_color and (line.color != main_color or line.goal.is_row_of(main))
    }
  }
}

// What holds between rows, though not partway through one: every line comes from an earlier row,
// and the outermost lane is in use.
pub spec fn Layout.is_settled(self) -> Bool {
  (@lanes.size == 0 or @lanes[@lanes.size - 1] is not none) and every lane in 0..@lanes.size {
    if @lanes[lane] is some(line) { line.weight.row < @row_count }
  }
}

pub spec fn Layout.has_main_line(self) -> Bool {
  @main is some(id) and leads_to(@lanes, 0, id) and @lanes[0]?.color == main_color
}

// What a whole row does.

// This is spelled out, so that the claims don't depend on the order of Weight's fields.
pub spec fn Weight.is_at_least(self, other: Weight) -> Bool {
  @importance > other.importance or (@importance == other.importance and @row >= other.row)
}

// Whether the line has its target and its weight from one of the links of the row at `index`.
pub spec fn Line.stands_for_link(self, row: Row<Id>, index: Int) -> Bool {
  @weight.row == index and any link in row.links {
    @goal.is_row(link.target) and link.importance == @weight.importance
  }
}

// Whether the row at `index` gave the line its goal and its weight. A row with a trunk starts no
// other line but the main one.
pub spec fn Line.starts_at(self, row: Row<Id>, index: Size, opening: Opening?) -> Bool {
  if @goal is :trunk(start) {
    start == index and opening?.weight == @weight
  } else {
    @stands_for_link(row, index)
      and (opening is none
        or (@color == main_color
          and @goal.is_row_of(row.links.first()?.target)
          and opening?.first_link == 1))
  }
}

pub spec fn reaches<Id: Key + Owned + Copy>(
  lanes: [Line<Id>?],
  lane: Int,
  id: Id,
  visits: Visits,
) -> Bool {
  0 <= lane < lanes.size and lanes[lane] is some(line) and line.reaches(id, visits)
}

// Whether this could be the trunk of the next row.
pub spec fn Layout.can_open(self, trunk: Opening, row: Row<Id>) -> Bool {
  every lane in 0..@lanes.size { not has_goal(@lanes, lane, :trunk(@row_count)) }
    and trunk.start() == @row_count
    and trunk.first_link < row.links.size
    and trunk.first_link == if @main == row.id { 1 } else { 0 }
}

// Whether the lane has the main line, or a line that weighs at least this much.
pub spec fn Layout.holds(self, lane: Int, weight: Weight) -> Bool {
  0 <= lane < @lanes.size
    and @lanes[lane] is some(line)
    and (line.color == main_color or line.weight.is_at_least(weight))
}

// Whether every lane that the limit allows is the main line's, or has a line at least this heavy.
pub spec fn Layout.is_full_for(self, weight: Weight) -> Bool {
  @lanes.size == @max_lanes and every lane in 0..@lanes.size {
    @holds(lane, weight) or (lane == 0 and @main is not none and @max_lanes > 1)
  }
}

pub spec fn Layout.carries(self, lane: Int, goal: Goal<Id>, weight: Weight) -> Bool {
  has_goal(@lanes, lane, goal) and @holds(lane, weight)
}

pub spec fn Layout.has_no_room_for(self, goal: Goal<Id>, weight: Weight) -> Bool {
  (not goal.is_row_of(@main) or @max_lanes == 1)
    and @is_full_for(weight)
    and every lane in 0..@lanes.size { not has_goal(@lanes, lane, goal) }
}

// A link is on a line that weighs at least as much as it does, unless there's no room for it.
pub spec fn Layout.is_fair_to(self, goal: Goal<Id>, weight: Weight) -> Bool {
  @has_no_room_for(goal, weight) or any lane in 0..@lanes.size { @carries(lane, goal, weight) }
}

// Whether a line that was in lane `from` has stayed there, shifted by one or joined the main line.
pub spec fn Layout.carries_on(self, from: Int, line: Line<Id>) -> Bool {
  @carries(from, line.goal, line.weight)
    or @carries(from - 1, line.goal, line.weight)
    or (line.goal.is_row_of(@main) and @has_main_line())
}

// If any line ends at the next row, its dot displaces no other.
pub spec fn Layout.prefers_ending_line(self, dot: Size, id: Id, visits: Visits) -> Bool {
  every lane in 0..@lanes.size {
    if @lanes[lane] is some(line)
        and line.ends_at(id, visits)
        and dot < @lanes.size
        and @lanes[dot] is some(chosen) {
      chosen.ends_at(id, visits)
    }
  }
}

// The color of the next row's dot: the main line's, that of the line that arrives, or a new one.
pub spec fn Layout.gives_dot_color(self, id: Id, dot: Dot, has_arrival: Bool) -> Bool {
  if @main == id {
    dot.color == main_color
  } else if has_arrival {
    dot.lane < @lanes.size and @lanes[dot.lane]?.color == dot.color
  } else {
    dot.color > @last_color
  }
}

// The color of a line below the next row. Only the first link of a row of the main line makes it
// the main color. Any other line has the color that it had above, or else the dot's if the first
// link is on it, or else a new one.
pub spec fn Layout.gives_line_color(self, line: Line<Id>, row: Row<Id>, dot: Dot) -> Bool {
  if @main == row.id and line.goal.is_row_of(row.links.first()?.target) {
    line.color == main_color
  } else if any from in 0..@lanes.size { from != dot.lane and has_goal(@lanes, from, line.goal) } {
    every from in 0..@lanes.size {
      if has_goal(@lanes, from, line.goal) { @lanes[from]?.color == line.color }
    }
  } else {
    @gives_new_line_color(line, row, dot)
  }
}

spec fn Layout.gives_new_line_color(self, line: Line<Id>, row: Row<Id>, dot: Dot) -> Bool {
  if line.goal.is_row_of(row.links.first()?.target)
      or (line.goal is :trunk(_) and dot.color != main_color) {
    line.color == dot.color
  } else {
    line.color > max(@last_color, dot.color)
  }
}

// What each step of a row does.

spec fn has_at<Id: Key + Owned + Copy>(lanes: [Line<Id>?], lane: Int, line: Line<Id>) -> Bool {
  0 <= lane < lanes.size and lanes[lane] == line
}

// What the steps that follow placing the dot leave alone.
spec fn Layout.goes_on_from(self, earlier: Layout<Id>) -> Bool {
  @max_lanes == earlier.max_lanes
    and @main == earlier.main
    and @row_count == earlier.row_count
    and @last_color >= earlier.last_color
    and (@has_main_line() or not earlier.has_main_line())
}

// The dot's lane exists, and if it's empty then any line may have it.
spec fn Layout.has_lane_for(self, dot: Dot) -> Bool {
  dot.lane < @lanes.size and (dot.lane >= @first_side_lane() or @lanes[dot.lane] is not none)
}

// The dot's color suits a line to `first`, and no other line has it.
spec fn Layout.keeps_color_for(self, dot: Dot, first: Goal<Id>?) -> Bool {
  dot.color <= @last_color
    and (dot.color != main_color or first == goal_of(@main))
    and every lane in 0..@lanes.size {
      if @lanes[lane] is some(line) and line.color == dot.color { first == line.goal }
    }
}

spec fn goal_of<Id: Key + Owned + Copy>(id: Id?) -> Goal<Id>? {
  if id is some(known) { Goal<Id>.row(known) } else { none }
}

// Whether nothing differs but what's in the lanes.
pub spec fn Layout.has_same_frame_as(self, earlier: Layout<Id>) -> Bool {
  @max_lanes == earlier.max_lanes
    and @lanes.size == earlier.lanes.size
    and @main == earlier.main
    and @row_count == earlier.row_count
    and @last_color == earlier.last_color
}

pub spec fn reweighed<Id: Key + Owned + Copy>(slot: Line<Id>?, visits: Visits) -> Line<Id>? {
  line = try slot
  if line.goal is :trunk(start) and visits.get(start) is some(:goes_on(importance)) {
    Line { ..line, weight: Weight { ..line.weight, importance } }
  } else {
    line
  }
}

spec fn unless_ended<Id: Key + Owned + Copy>(slot: Line<Id>?, visits: Visits) -> Line<Id>? {
  if slot?.goal is some(:trunk(start)) and visits.get(start) == :ends { none } else { slot }
}

// The only lines that are gone are those that were in the dot's lane, ended or joined the main
// line.
spec fn Layout.made_way_for(
  self,
  dot: Dot,
  earlier: Layout<Id>,
  row: Row<Id>,
  visits: Visits,
) -> Bool {
  (every lane in 0..earlier.lanes.size {
    if earlier.lanes[lane] is some(line) and lane != dot.lane and not line.ends_at(row.id, visits) {
      has_at(@lanes, lane, line) or (line.goal.is_row_of(@main) and @has_main_line())
    }
  })
    and every lane in 0..@lanes.size {
      if @lanes[lane] is some(line) {
        if lane == dot.lane {
          earlier.main == row.id
            and line.color == main_color
            and line.stands_for_link(row, @row_count)
        } else {
          has_at(earlier.lanes, lane, line) and not line.ends_at(row.id, visits)
        }
      }
    }
}

spec fn Layout.differs_only_in(self, changed: Int, earlier: Layout<Id>) -> Bool {
  @lanes.size >= earlier.lanes.size and every lane in 0..@lanes.size {
    lane == changed
      or @lanes[lane] == if lane < earlier.lanes.size { earlier.lanes[lane] } else { none }
  }
}

spec fn Layout.only_gained_weight(self, earlier: Layout<Id>, row: Row<Id>) -> Bool {
  @lanes.size == earlier.lanes.size
    and @last_color == earlier.last_color
    and every lane in 0..@lanes.size {
      if earlier.lanes[lane] is some(before) {
        @lanes[lane] is some(line)
          and line.goal == before.goal
          and line.color == before.color
          and line.weight.is_at_least(before.weight)
          and (line.weight == before.weight or line.stands_for_link(row, @row_count))
      } else {
        @lanes[lane] is none
      }
    }
}

// If a line leads to the link's target, it already weighs as much as the link.
spec fn Layout.has_counted(self, link: Link<Id>) -> Bool {
  every lane in 0..@lanes.size {
    if @lanes[lane] is some(line) and line.goal.is_row(link.target) {
      line.weight.is_at_least(@weight_of(link))
    }
  }
}

spec fn Layout.stays_fair(self, earlier: Layout<Id>) -> Bool {
  every goal: Goal<Id> {
    every weight: Weight {
      if earlier.is_fair_to(goal, weight) { @is_fair_to(goal, weight) }
    }
  }
}

spec fn Layout.keeps_what_fits(self, earlier: Layout<Id>) -> Bool {
  every lane in 0..earlier.lanes.size {
    if earlier.lanes[lane] is some(line) {
      has_at(@lanes, lane, line) or @has_no_room_for(line.goal, line.weight)
    }
  }
}

spec fn Layout.only_opened(self, earlier: Layout<Id>, row: Row<Id>) -> Bool {
  every lane in 0..@lanes.size {
    if @lanes[lane] is some(line) {
      has_at(earlier.lanes, lane, line) or line.stands_for_link(row, @row_count)
    }
  }
}

spec fn Layout.colored_new_lines(self, earlier: Layout<Id>, row: Row<Id>, dot: Dot) -> Bool {
  every lane in 0..@lanes.size {
    if @lanes[lane] is some(line) {
      has_at(earlier.lanes, lane, line) or earlier.gives_new_line_color(line, row, dot)
    }
  }
}

spec fn Layout.only_shifted(self, earlier: Layout<Id>) -> Bool {
  (every lane in 0..earlier.lanes.size {
    if earlier.lanes[lane] is some(line) {
      has_at(@lanes, lane, line) or has_at(@lanes, lane - 1, line)
    }
  })
    and (every lane in 0..@lanes.size {
      if @lanes[lane] is some(line) {
        has_at(earlier.lanes, lane, line) or has_at(earlier.lanes, lane + 1, line)
      }
    })
    and every weight: Weight {
      if earlier.is_full_for(weight) { @is_full_for(weight) }
    }
}

// Whether this is the outermost of the lightest side lines in the first `among` lanes.
spec fn Layout.is_next_to_cut(self, lane: Int, among: Int) -> Bool {
  0 <= lane < among <= @lanes.size
    and @lanes[lane] is some(chosen)
    and @is_side_line(lane, chosen)
    and every other in 0..among {
      if @lanes[other] is some(line) and @is_side_line(other, line) {
        line.weight.is_at_least(chosen.weight) and (line.weight != chosen.weight or other <= lane)
      }
    }
}

// What the saved form stands for.

spec fn Saved.has_lines(self, lines: [Line<Id>?]) -> Bool {
  lines.size == @lanes.size
    and every lane in 0..lines.size { @has_line(lane, lines[lane]) }
    and if @trunks is some(trunks) {
      trunks.size == lines.size and any slot in trunks { slot is not none }
    }
}

spec fn Saved.has_line(self, lane: Int, slot: Line<Id>?) -> Bool {
  0 <= lane < @lanes.size
    and @lanes[lane] == saved_line(slot)
    and (if slot is some(line) { line.goal.suits(line.weight) })
    and if @trunks is some(trunks) {
      lane < trunks.size and trunks[lane] == saved_trunk(slot)
    } else {
      saved_trunk(slot) is none
    }
}

spec fn Layout.is_saved_as(self, saved: Saved<Id>) -> Bool {
  identical(@stand_in(), saved) and max(@row_count, @last_color) <= max_saved_count
}
