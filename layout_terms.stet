// The terms in which layout.stet says what a row does to each line.

part of layout

// This is spelled out, so that the claims don't depend on the order of Weight's fields.
pub spec fn Weight.is_at_least(self, other: Weight) -> Bool {
  @importance > other.importance or (@importance == other.importance and @row >= other.row)
}

// Whether the line has its target and its weight from one of the links of the row at `index`.
pub spec fn Line.stands_for_link(self, row: Row<Id>, index: Int) -> Bool {
  @weight.row == index and any link in row.links {
    @goal.is_row(link.target) and link.importance == @weight.importance
  }
}

// Whether the lane has the main line, or a line that weighs at least this much.
pub spec fn Layout.holds(self, lane: Int, weight: Weight) -> Bool {
  0 <= lane < @lanes.size
    and @lanes[lane] is some(line)
    and (line.color == main_color or line.weight.is_at_least(weight))
}

// Whether every lane that the limit allows is the main line's, or has a line at least this heavy.
pub spec fn Layout.is_full_for(self, weight: Weight) -> Bool {
  @lanes.size == @max_lanes and every lane in 0..@lanes.size {
    @holds(lane, weight) or (lane == 0 and @main is not none and @max_lanes > 1)
  }
}

pub spec fn Layout.carries(self, lane: Int, goal: Goal<Id>, weight: Weight) -> Bool {
  has_goal(@lanes, lane, goal) and @holds(lane, weight)
}

pub spec fn Layout.has_no_room_for(self, goal: Goal<Id>, weight: Weight) -> Bool {
  (not goal.is_row_of(@main) or @max_lanes == 1)
    and @is_full_for(weight)
    and every lane in 0..@lanes.size { not has_goal(@lanes, lane, goal) }
}

// A link is on a line that weighs at least as much as it does, unless there's no room for it.
pub spec fn Layout.is_fair_to(self, goal: Goal<Id>, weight: Weight) -> Bool {
  @has_no_room_for(goal, weight) or any lane in 0..@lanes.size { @carries(lane, goal, weight) }
}

// Whether a line that was in lane `from` has stayed there, shifted by one or joined the main line.
pub spec fn Layout.carries_on(self, from: Int, line: Line<Id>) -> Bool {
  @carries(from, line.goal, line.weight)
    or @carries(from - 1, line.goal, line.weight)
    or (line.goal.is_row_of(@main) and @has_main_line())
}

// The color of the next row's dot: the main line's, that of the line that arrives, or a new one.
pub spec fn Layout.gives_dot_color(self, id: Id, dot: Dot) -> Bool {
  if @main == id {
    dot.color == main_color
  } else if leads_to(@lanes, dot.lane, id) {
    @lanes[dot.lane]?.color == dot.color
  } else {
    dot.color > @last_color
  }
}

// The color of a line below the next row. Only the first link of a row of the main line makes it
// the main color. Any other line has the color that it had above, or else the dot's if the first
// link is on it, or else a new one.
pub spec fn Layout.gives_line_color(self, line: Line<Id>, row: Row<Id>, dot: Dot) -> Bool {
  if @main == row.id and line.goal.is_row_of(row.links.first()?.target) {
    line.color == main_color
  } else if any from in 0..@lanes.size { from != dot.lane and has_goal(@lanes, from, line.goal) } {
    every from in 0..@lanes.size {
      if has_goal(@lanes, from, line.goal) { @lanes[from]?.color == line.color }
    }
  } else {
    @gives_new_line_color(line, row, dot)
  }
}

spec fn Layout.gives_new_line_color(self, line: Line<Id>, row: Row<Id>, dot: Dot) -> Bool {
  if line.goal.is_row_of(row.links.first()?.target) {
    line.color == dot.color
  } else {
    line.color > max(@last_color, dot.color)
  }
}

// What each step of a row does.

spec fn has_at<Id: Key + Owned + Copy>(lanes: [Line<Id>?], lane: Int, line: Line<Id>) -> Bool {
  0 <= lane < lanes.size and lanes[lane] == line
}

spec fn Layout.differs_only_in(self, changed: Int, earlier: Layout<Id>) -> Bool {
  @lanes.size >= earlier.lanes.size and every lane in 0..@lanes.size {
    lane == changed
      or @lanes[lane] == if lane < earlier.lanes.size { earlier.lanes[lane] } else { none }
  }
}

spec fn Layout.only_gained_weight(self, earlier: Layout<Id>, row: Row<Id>) -> Bool {
  @lanes.size == earlier.lanes.size
    and @last_color == earlier.last_color
    and every lane in 0..@lanes.size {
      if earlier.lanes[lane] is some(before) {
        @lanes[lane] is some(line)
          and line.goal == before.goal
          and line.color == before.color
          and line.weight.is_at_least(before.weight)
          and (line.weight == before.weight or line.stands_for_link(row, @row_count))
      } else {
        @lanes[lane] is none
      }
    }
}

// If a line leads to the link's target, it already weighs as much as the link.
spec fn Layout.has_counted(self, link: Link<Id>) -> Bool {
  every lane in 0..@lanes.size {
    if @lanes[lane] is some(line) and line.goal.is_row(link.target) {
      line.weight.is_at_least(@weight_of(link))
    }
  }
}

spec fn Layout.stays_fair(self, earlier: Layout<Id>) -> Bool {
  every goal: Goal<Id> {
    every weight: Weight {
      if earlier.is_fair_to(goal, weight) { @is_fair_to(goal, weight) }
    }
  }
}

spec fn Layout.keeps_what_fits(self, earlier: Layout<Id>) -> Bool {
  every lane in 0..earlier.lanes.size {
    if earlier.lanes[lane] is some(line) {
      has_at(@lanes, lane, line) or @has_no_room_for(line.goal, line.weight)
    }
  }
}

spec fn Layout.only_opened(self, earlier: Layout<Id>, row: Row<Id>) -> Bool {
  every lane in 0..@lanes.size {
    if @lanes[lane] is some(line) {
      has_at(earlier.lanes, lane, line) or line.stands_for_link(row, @row_count)
    }
  }
}

spec fn Layout.colored_new_lines(self, earlier: Layout<Id>, row: Row<Id>, dot: Dot) -> Bool {
  every lane in 0..@lanes.size {
    if @lanes[lane] is some(line) {
      has_at(earlier.lanes, lane, line) or earlier.gives_new_line_color(line, row, dot)
    }
  }
}

spec fn Layout.only_shifted(self, earlier: Layout<Id>) -> Bool {
  (every lane in 0..earlier.lanes.size {
    if earlier.lanes[lane] is some(line) {
      has_at(@lanes, lane, line) or has_at(@lanes, lane - 1, line)
    }
  })
    and (every lane in 0..@lanes.size {
      if @lanes[lane] is some(line) {
        has_at(earlier.lanes, lane, line) or has_at(earlier.lanes, lane + 1, line)
      }
    })
    and every weight: Weight {
      if earlier.is_full_for(weight) { @is_full_for(weight) }
    }
}

// Whether this is the outermost of the lightest side lines in the first `among` lanes.
spec fn Layout.is_next_to_cut(self, lane: Int, among: Int) -> Bool {
  0 <= lane < among <= @lanes.size
    and @lanes[lane] is some(chosen)
    and @is_side_line(lane, chosen)
    and every other in 0..among {
      if @lanes[other] is some(line) and @is_side_line(other, line) {
        line.weight.is_at_least(chosen.weight) and (line.weight != chosen.weight or other <= lane)
      }
    }
}
