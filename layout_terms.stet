// The terms in which layout.stet says what a row does to each line.

part of layout

// This is spelled out, so that the claims don't depend on the order of Weight's fields.
pub spec fn Weight.is_at_least(self, other: Weight) -> Bool {
  @importance > other.importance or (@importance == other.importance and @row >= other.row)
}

// Whether the line has its target and its weight from one of the links of the row at `index`.
pub spec fn Line.stands_for_link(self, row: Row<Id>, index: Int) -> Bool {
  @weight.row == index and any link in row.links {
    @goal.is_row(link.target) and link.importance == @weight.importance
  }
}

// Whether the row at `index` gave the line its goal and its weight. A row with a trunk starts no
// other line but the main one.
pub spec fn Line.starts_at(self, row: Row<Id>, index: Size, opening: Opening?) -> Bool {
  if @goal is :trunk(start) {
    start == index and opening?.weight == @weight
  } else {
    @stands_for_link(row, index)
      and (opening is none
        or (@color == main_color
          and @goal.is_row_of(row.links.first()?.target)
          and opening?.first_link == 1))
  }
}

pub spec fn reaches<Id: Key + Owned + Copy>(
  lanes: [Line<Id>?],
  lane: Int,
  id: Id,
  visits: Visits,
) -> Bool {
  0 <= lane < lanes.size and lanes[lane] is some(line) and line.reaches(id, visits)
}

// Whether this could be the trunk of the next row.
pub spec fn Layout.can_open(self, trunk: Opening, row: Row<Id>) -> Bool {
  every lane in 0..@lanes.size { not has_goal(@lanes, lane, :trunk(@row_count)) }
    and trunk.weight.row == @row_count
    and trunk.first_link < row.links.size
    and trunk.first_link == if @main == row.id { 1 } else { 0 }
}

// Whether the lane has the main line, or a line that weighs at least this much.
pub spec fn Layout.holds(self, lane: Int, weight: Weight) -> Bool {
  0 <= lane < @lanes.size
    and @lanes[lane] is some(line)
    and (line.color == main_color or line.weight.is_at_least(weight))
}

// Whether every lane that the limit allows is the main line's, or has a line at least this heavy.
pub spec fn Layout.is_full_for(self, weight: Weight) -> Bool {
  @lanes.size == @max_lanes and every lane in 0..@lanes.size {
    @holds(lane, weight) or (lane == 0 and @main is not none and @max_lanes > 1)
  }
}

pub spec fn Layout.carries(self, lane: Int, goal: Goal<Id>, weight: Weight) -> Bool {
  has_goal(@lanes, lane, goal) and @holds(lane, weight)
}

pub spec fn Layout.has_no_room_for(self, goal: Goal<Id>, weight: Weight) -> Bool {
  (not goal.is_row_of(@main) or @max_lanes == 1)
    and @is_full_for(weight)
    and every lane in 0..@lanes.size { not has_goal(@lanes, lane, goal) }
}

// A link is on a line that weighs at least as much as it does, unless there's no room for it.
pub spec fn Layout.is_fair_to(self, goal: Goal<Id>, weight: Weight) -> Bool {
  @has_no_room_for(goal, weight) or any lane in 0..@lanes.size { @carries(lane, goal, weight) }
}

// Whether a line that was in lane `from` has stayed there, shifted by one or joined the main line.
pub spec fn Layout.carries_on(self, from: Int, line: Line<Id>) -> Bool {
  @carries(from, line.goal, line.weight)
    or @carries(from - 1, line.goal, line.weight)
    or (line.goal.is_row_of(@main) and @has_main_line())
}

// If any line ends at the next row, its dot displaces no other.
pub spec fn Layout.prefers_ending_line(self, dot: Size, id: Id, visits: Visits) -> Bool {
  every lane in 0..@lanes.size {
    if @lanes[lane] is some(line)
        and line.ends_at(id, visits)
        and dot < @lanes.size
        and @lanes[dot] is some(chosen) {
      chosen.ends_at(id, visits)
    }
  }
}

// The color of the next row's dot: the main line's, that of the line that arrives, or a new one.
pub spec fn Layout.gives_dot_color(self, id: Id, dot: Dot, has_arrival: Bool) -> Bool {
  if @main == id {
    dot.color == main_color
  } else if has_arrival {
    dot.lane < @lanes.size and @lanes[dot.lane]?.color == dot.color
  } else {
    dot.color > @last_color
  }
}

// The color of a line below the next row. Only the first link of a row of the main line makes it
// the main color. Any other line has the color that it had above, or else the dot's if the first
// link is on it, or else a new one.
pub spec fn Layout.gives_line_color(self, line: Line<Id>, row: Row<Id>, dot: Dot) -> Bool {
  if @main == row.id and line.goal.is_row_of(row.links.first()?.target) {
    line.color == main_color
  } else if any from in 0..@lanes.size { from != dot.lane and has_goal(@lanes, from, line.goal) } {
    every from in 0..@lanes.size {
      if has_goal(@lanes, from, line.goal) { @lanes[from]?.color == line.color }
    }
  } else {
    @gives_new_line_color(line, row, dot)
  }
}

spec fn Layout.gives_new_line_color(self, line: Line<Id>, row: Row<Id>, dot: Dot) -> Bool {
  if line.goal.is_row_of(row.links.first()?.target)
      or (line.goal is :trunk(_) and dot.color != main_color) {
    line.color == dot.color
  } else {
    line.color > max(@last_color, dot.color)
  }
}

// What each step of a row does.

spec fn has_at<Id: Key + Owned + Copy>(lanes: [Line<Id>?], lane: Int, line: Line<Id>) -> Bool {
  0 <= lane < lanes.size and lanes[lane] == line
}

// Whether nothing differs but what's in the lanes.
pub spec fn Layout.has_same_frame_as(self, earlier: Layout<Id>) -> Bool {
  @max_lanes == earlier.max_lanes
    and @lanes.size == earlier.lanes.size
    and @main == earlier.main
    and @row_count == earlier.row_count
    and @last_color == earlier.last_color
}

pub spec fn reweighed<Id: Key + Owned + Copy>(slot: Line<Id>?, visits: Visits) -> Line<Id>? {
  line = try slot
  if line.goal is :trunk(start) and visits.get(start) is some(:goes_on(importance)) {
    Line { ..line, weight: Weight { ..line.weight, importance } }
  } else {
    line
  }
}

spec fn unless_ended<Id: Key + Owned + Copy>(slot: Line<Id>?, visits: Visits) -> Line<Id>? {
  if slot?.goal is some(:trunk(start)) and visits.get(start) == :ends { none } else { slot }
}

// The only lines that are gone are those that were in the dot's lane, ended or joined the main
// line.
spec fn Layout.made_way_for(
  self,
  dot: Dot,
  earlier: Layout<Id>,
  row: Row<Id>,
  visits: Visits,
) -> Bool {
  (every lane in 0..earlier.lanes.size {
    if earlier.lanes[lane] is some(line) and lane != dot.lane and not line.ends_at(row.id, visits) {
      has_at(@lanes, lane, line) or (line.goal.is_row_of(@main) and @has_main_line())
    }
  })
    and every lane in 0..@lanes.size {
      if @lanes[lane] is some(line) {
        if lane == dot.lane {
          earlier.main == row.id
            and line.color == main_color
            and line.stands_for_link(row, @row_count)
        } else {
          has_at(earlier.lanes, lane, line) and not line.ends_at(row.id, visits)
        }
      }
    }
}

spec fn Layout.differs_only_in(self, changed: Int, earlier: Layout<Id>) -> Bool {
  @lanes.size >= earlier.lanes.size and every lane in 0..@lanes.size {
    lane == changed
      or @lanes[lane] == if lane < earlier.lanes.size { earlier.lanes[lane] } else { none }
  }
}

spec fn Layout.only_gained_weight(self, earlier: Layout<Id>, row: Row<Id>) -> Bool {
  @lanes.size == earlier.lanes.size
    and @last_color == earlier.last_color
    and every lane in 0..@lanes.size {
      if earlier.lanes[lane] is some(before) {
        @lanes[lane] is some(line)
          and line.goal == before.goal
          and line.color == before.color
          and line.weight.is_at_least(before.weight)
          and (line.weight == before.weight or line.stands_for_link(row, @row_count))
      } else {
        @lanes[lane] is none
      }
    }
}

// If a line leads to the link's target, it already weighs as much as the link.
spec fn Layout.has_counted(self, link: Link<Id>) -> Bool {
  every lane in 0..@lanes.size {
    if @lanes[lane] is some(line) and line.goal.is_row(link.target) {
      line.weight.is_at_least(@weight_of(link))
    }
  }
}

spec fn Layout.stays_fair(self, earlier: Layout<Id>) -> Bool {
  every goal: Goal<Id> {
    every weight: Weight {
      if earlier.is_fair_to(goal, weight) { @is_fair_to(goal, weight) }
    }
  }
}

spec fn Layout.keeps_what_fits(self, earlier: Layout<Id>) -> Bool {
  every lane in 0..earlier.lanes.size {
    if earlier.lanes[lane] is some(line) {
      has_at(@lanes, lane, line) or @has_no_room_for(line.goal, line.weight)
    }
  }
}

spec fn Layout.only_opened(self, earlier: Layout<Id>, row: Row<Id>) -> Bool {
  every lane in 0..@lanes.size {
    if @lanes[lane] is some(line) {
      has_at(earlier.lanes, lane, line) or line.stands_for_link(row, @row_count)
    }
  }
}

spec fn Layout.colored_new_lines(self, earlier: Layout<Id>, row: Row<Id>, dot: Dot) -> Bool {
  every lane in 0..@lanes.size {
    if @lanes[lane] is some(line) {
      has_at(earlier.lanes, lane, line) or earlier.gives_new_line_color(line, row, dot)
    }
  }
}

spec fn Layout.only_shifted(self, earlier: Layout<Id>) -> Bool {
  (every lane in 0..earlier.lanes.size {
    if earlier.lanes[lane] is some(line) {
      has_at(@lanes, lane, line) or has_at(@lanes, lane - 1, line)
    }
  })
    and (every lane in 0..@lanes.size {
      if @lanes[lane] is some(line) {
        has_at(earlier.lanes, lane, line) or has_at(earlier.lanes, lane + 1, line)
      }
    })
    and every weight: Weight {
      if earlier.is_full_for(weight) { @is_full_for(weight) }
    }
}

// Whether this is the outermost of the lightest side lines in the first `among` lanes.
spec fn Layout.is_next_to_cut(self, lane: Int, among: Int) -> Bool {
  0 <= lane < among <= @lanes.size
    and @lanes[lane] is some(chosen)
    and @is_side_line(lane, chosen)
    and every other in 0..among {
      if @lanes[other] is some(line) and @is_side_line(other, line) {
        line.weight.is_at_least(chosen.weight) and (line.weight != chosen.weight or other <= lane)
      }
    }
}
