// Decides which line has which lane. It draws nothing: segments.stet works out the drawing from the
// lanes above and below a row. Start reading at `Layout.advance`.

part layout_saved, layout_terms

import ./branch_lanes { LaneLimit, Link, Row, main_color, max_saved_count }

// How much a link deserves a lane. Among links of equal importance, the one from the earliest row
// has run the longest, and weighs the least.
pub data Weight { importance: Int, row: Size }
Weight is Ordered

// Where a line leads: to the next row with an id, or to the targets of the trunk that starts at the
// row with an index. No two trunks have the same goal, so nothing ever joins one.
pub type Goal<Id: Key + Owned + Copy> = row(Id) | trunk(start: Size)

pub fn Goal.trunk_start(self) -> Size? {
  if self is :trunk(start) { start } else { none }
}

pub fn Goal.is_row(self, id: Id) -> Bool { self is :row(target) and target == id }
fn Goal.is_row_of(self, id: Id?) -> Bool { id is some(known) and @is_row(known) }

// All the links to one goal share a line, which weighs as much as the heaviest of them.
pub data Line<Id: Key + Owned + Copy> { goal: Goal<Id>, color: Size, weight: Weight }

// What becomes of a trunk at one of its targets. If it goes on, it's with the importance of the
// best link that it has left.
pub type Visit = goes_on(importance: Int) | ends

// The trunks that reach a row, by the index of the row that each starts at.
pub type Visits = Map<Size, Visit>

pub fn Line.reaches(self, id: Id, visits: Visits) -> Bool {
  match @goal {
    :row(target) => target == id
    :trunk(start) => visits.has(start)
  }
}

pub fn Line.ends_at(self, id: Id, visits: Visits) -> Bool {
  match @goal {
    :row(target) => target == id
    :trunk(start) => visits.get(start) == :ends
  }
}

// A row's new trunk, which carries its links from index `first_link` on.
pub data Opening { first_link: Size, weight: Weight }

// The index of the trunk's row, by which it's known. A trunk is as old as that row.
pub fn Opening.start(self) -> Size { @weight.row }

pub data Dot { lane: Size, color: Size }

pub type Layout<Id: Key + Owned + Copy> {
  pub readonly max_lanes: LaneLimit,

  // The lines that cross the bottom edge of the latest row, by lane.
  pub readonly lanes: List<Line<Id>?> = [],

  // The id of the main line's next row. A line that leads there is always in lane 0. It's only a
  // branch, with a color of its own, if the main line hasn't started or was cut.
  pub readonly main: Id?,
  pub readonly row_count: Size = 0,
  pub readonly last_color: Size = main_color,
}
  claim @lanes.size <= @max_lanes
  claim are_distinct(@lanes)
  claim keeps_lane_0(@lanes, @main, @max_lanes)
  claim has_right_colors(@lanes, @main, @last_color)
  claim every lane in 0..@lanes.size {
    if @lanes[lane] is some(line) {
      line.weight.row <= @row_count and line.goal.suits(line.weight)
    }
  }

pub fn Layout.new(max_lanes: LaneLimit, take main: Id?) -> Layout<Id> {
  claim result.is_settled()

  Layout { max_lanes, main }
}

pub fn lane_to<Id: Key + Owned + Copy>(lanes: [Line<Id>?], target: Id) -> Size? {
  lanes.find_where(lane => lane is some(line) and line.goal.is_row(target))
}

pub fn leads_to<Id: Key + Owned + Copy>(lanes: [Line<Id>?], lane: Int, target: Id) -> Bool {
  0 <= lane < lanes.size and lanes[lane] is some(line) and line.goal.is_row(target)
}

pub fn has_goal<Id: Key + Owned + Copy>(lanes: [Line<Id>?], lane: Int, goal: Goal<Id>) -> Bool {
  0 <= lane < lanes.size and lanes[lane] is some(line) and line.goal == goal
}

// A link stops counting at the top of the row that it reaches, so this comes before `advance`.
pub fn Layout.reweigh(edit self, visits: Visits) {
  claim @has_same_frame_as(old self)
  claim every lane in 0..@lanes.size { @lanes[lane] == reweighed((old @lanes)[lane], visits) }

  if visits.is_empty() { return }
  for edit slot in @lanes {
    if edit slot is some(line)
        and line.goal is :trunk(start)
        and visits.get(start) is some(:goes_on(importance)) {
      line.weight.importance = importance
    }
  }
}

// Moves past one row, and returns its dot.
pub fn Layout.advance(edit self, row: Row<Id>, visits: Visits, opening: Opening?) -> Dot {
  proved require if opening is some(trunk) { @can_open(trunk, row) }
  claim @max_lanes == old @max_lanes and result.lane < @max_lanes
  claim @is_settled() and result.lane <= (old @lanes).size + 1
  claim every lane in 0..(old @lanes).size {
    if leads_to(old @lanes, lane, row.id) { lane == result.lane }
  }

  claim if old @main == row.id {
    result.lane == 0 and @main == row.links.first()?.target
  } else {
    @main == old @main
  }

  // The main line gets a lane. With two lanes or more it keeps it, as does a branch to its first
  // row.
  claim if old @main == row.id and @main is not none { @has_main_line() }
  claim if @max_lanes > 1
      and old @main is some(id)
      and id != row.id
      and leads_to(old @lanes, 0, id) {
    result.lane != 0 and leads_to(@lanes, 0, id)
  }

  // A line or a link goes without a lane only if there's no room for it.
  claim @row_count == old @row_count + 1
  claim (old self).prefers_ending_line(result.lane, row.id, visits)
  claim if opening is some(trunk) {
    @is_fair_to(:trunk(old @row_count), trunk.weight)
  } else {
    every link in row.links { @is_fair_to(:row(link.target), (old self).weight_of(link)) }
  }

  claim every lane in 0..(old @lanes).size {
    if (old @lanes)[lane] is some(line) and not line.ends_at(row.id, visits) {
      if lane == result.lane {
        (old self).is_full_for(line.weight)
      } else {
        @carries_on(lane, line) or @has_no_room_for(line.goal, line.weight)
      }
    }
  }

  // No line gets a target or a weight that no link gave it.
  claim every lane in 0..@lanes.size {
    if @lanes[lane] is some(line) {
      line.starts_at(row, old @row_count, opening) or any from in 0..(old @lanes).size {
        from != result.lane and (old @lanes)[from] == line and not line.ends_at(row.id, visits)
      }
    }
  }

  claim (old self).gives_dot_color(row.id, result, reaches(old @lanes, result.lane, row.id, visits))
    and max(result.color, old @last_color) <= @last_color
  claim every lane in 0..@lanes.size {
    if @lanes[lane] is some(line) { (old self).gives_line_color(line, row, result) }
  }

  dot = if @main == row.id { @follow_main(row) } else { @place_dot(row.id, visits) }
  @end_trunks(row.id, visits)
  spec cleared = self
  prove @made_way_for(dot, old self, row, visits)
  if opening is some(trunk) {
    @open_trunk(trunk, dot)
  } else {
    // Joins come first, so that no line is cut before it has the weight that this row gives it.
    @join_links(row)
    @open_links(row, dot)
  }

  prove every lane in 0..cleared.lanes.size {
    if cleared.lanes[lane] is some(line) {
      @carries(lane, line.goal, line.weight) or @has_no_room_for(line.goal, line.weight)
    }
  }

  prove every lane in 0..@lanes.size {
    if @lanes[lane] is some(line) {
      line.starts_at(row, @row_count, opening) or has_at(cleared.lanes, lane, line)
    }
  }

  prove every lane in 0..@lanes.size {
    if @lanes[lane] is some(line) { (old self).gives_line_color(line, row, dot) }
  }

  @close_gaps()
  @row_count += 1
  dot
}

fn Layout.open_trunk(edit self, trunk: Opening, dot: Dot) {
  proved require @has_lane_for(dot) and trunk.start() == @row_count
  proved require every lane in 0..@lanes.size { not has_goal(@lanes, lane, :trunk(@row_count)) }
  proved require if trunk.first_link == 0 { @keeps_color_for(dot, :trunk(@row_count)) }
  claim @goes_on_from(old self) and @keeps_what_fits(old self)
  claim @is_fair_to(:trunk(@row_count), trunk.weight)
  claim every lane in 0..@lanes.size {
    if @lanes[lane] is some(line) and not has_at(old @lanes, lane, line) {
      line.goal == :trunk(@row_count)
        and line.weight == trunk.weight
        and if trunk.first_link == 0 {
          line.color == dot.color
        } else {
          line.color > old @last_color
        }
    }
  }

  @open_line(:trunk(@row_count), trunk.weight, dot, carries_first: trunk.first_link == 0)
}

// Frees the lanes of the trunks whose last target is this row.
fn Layout.end_trunks(edit self, id: Id, visits: Visits) {
  claim @has_same_frame_as(old self)
  claim every lane in 0..@lanes.size { @lanes[lane] == unless_ended((old @lanes)[lane], visits) }

  if visits.is_empty() { return }
  for edit slot in @lanes {
    if slot is some(line) and line.goal is :trunk(_) and line.ends_at(id, visits) { slot = none }
  }
}

fn Layout.join_links(edit self, row: Row<Id>) {
  claim @goes_on_from(old self) and @only_gained_weight(old self, row)
  claim every link in row.links { @has_counted(link) }

  for index, link in row.links {
    invariant @goes_on_from(old self) and @only_gained_weight(old self, row)
    invariant every done in row.links[..index] { @has_counted(done) }

    _ = @join(link)
  }
}

// Finds a lane for each link that has no line to join.
fn Layout.open_links(edit self, row: Row<Id>, dot: Dot) {
  proved require @has_lane_for(dot) and @keeps_color_for(dot, goal_of(row.links.first()?.target))
  proved require every link in row.links { @has_counted(link) }
  claim @goes_on_from(old self) and @keeps_what_fits(old self) and @only_opened(old self, row)
  claim every link in row.links { @is_fair_to(:row(link.target), @weight_of(link)) }
  claim @colored_new_lines(old self, row, dot)

  for index, link in row.links {
    invariant @has_lane_for(dot) and @keeps_color_for(dot, goal_of(row.links.first()?.target))
    invariant @goes_on_from(old self) and @keeps_what_fits(old self) and @only_opened(old self, row)

    // A later link displaces an earlier one only by outweighing it.
    invariant every done in row.links[..index] { @is_fair_to(:row(done.target), @weight_of(done)) }
    invariant @colored_new_lines(old self, row, dot)

    if @join(link) { continue }

    // The first link may have lost its lane, and get it back through a later link to that row.
    carries_first = link.target == row.links[0].target
    @open_line(:row(link.target), @weight_of(link), dot, carries_first)
  }
}

// Puts a row of the main line in lane 0, and carries the line on by the row's first link.
fn Layout.follow_main(edit self, row: Row<Id>) -> Dot {
  claim @max_lanes == old @max_lanes and @main == row.links.first()?.target
  claim result.lane == 0 and @has_lane_for(result) and @keeps_color_for(result, goal_of(@main))
  claim @row_count == old @row_count and (@main is none or @has_main_line())
  claim if @lanes[0] is some(line) { line.stands_for_link(row, @row_count) }
  claim result.color == main_color and @last_color == old @last_color
  claim @lanes.size == max(1, (old @lanes).size)
  claim every lane in 1..@lanes.size {
    @lanes[lane]
      == if @main is some(id) and leads_to(old @lanes, lane, id) {
        none
      } else {
        (old @lanes)[lane]
      }
  }

  @main = row.links.first()?.target
  @lanes.grow_to(1, none)
  @lanes[0] = none
  if row.links.first() is some(link) {
    // A branch that was already heading there joins the main line, so that it needn't bend.
    if lane_to(@lanes, link.target) is some(lane) { @lanes[lane] = none }
    @lanes[0] = Line { goal: :row(link.target), color: main_color, weight: @weight_of(link) }
  }

  Dot { lane: 0, color: main_color }
}

// Chooses the dot's lane, and empties it. A dot has to be drawn, so it can displace any line, and
// even the main line if there's only one lane.
fn Layout.place_dot(edit self, id: Id, visits: Visits) -> Dot {
  proved require @main != id
  claim @max_lanes == old @max_lanes and @main == old @main
  claim @first_side_lane() <= result.lane < @lanes.size and result.lane <= (old @lanes).size + 1
  claim every lane in 0..(old @lanes).size {
    if leads_to(old @lanes, lane, id) { lane == result.lane }
  }

  claim if @max_lanes > 1 and (old self).has_main_line() { @has_main_line() }
  claim @row_count == old @row_count
    and @keeps_color_for(result, none)
    and result.color != main_color
  claim (old self).gives_dot_color(id, result, reaches(old @lanes, result.lane, id, visits))
    and @last_color >= old @last_color
  claim (old self).prefers_ending_line(result.lane, id, visits)
  claim @lanes[result.lane] is none and @differs_only_in(result.lane, old self)
  claim if result.lane < (old @lanes).size and (old @lanes)[result.lane] is some(line) {
    line.ends_at(id, visits) or (old self).is_full_for(line.weight)
  }

  lane = lane_to(@lanes, id)
    else @lanes.find_where(slot => slot is some(line) and line.ends_at(id, visits))
    else @free_lane()
    else @lightest_lane()
    else 0  // No lane is free or has a side line, so there's just one, and the main line has it.

  if @lanes[lane].take() is some(line) and line.reaches(id, visits) {
    return Dot { lane, color: line.color }
  }

  Dot { lane, color: @new_color() }
}

// Adds the link to the line that already leads to its target. Returns false if there's none.
fn Layout.join(edit self, link: Link<Id>) -> Bool {
  claim @goes_on_from(old self) and @lanes.size == (old @lanes).size
  claim every lane in 0..@lanes.size { @lanes[lane]?.goal == (old @lanes)[lane]?.goal }
  claim result == (lane_to(@lanes, link.target) is not none)
  claim @stays_fair(old self) and (not result or @is_fair_to(:row(link.target), @weight_of(link)))

  lane = lane_to(@lanes, link.target) else return false
  weight = @weight_of(link)
  if edit @lanes[lane] is some(line) and line.weight < weight { line.weight = weight }
  true
}

// Gives a link or a trunk a line of its own, if there's room or it outweighs another line.
inline fn Layout.open_line(
  edit self,
  take goal: Goal<Id>,
  weight: Weight,
  dot: Dot,
  carries_first: Bool,
) {
  proved require every lane in 0..@lanes.size { not has_goal(@lanes, lane, goal) }
  proved require @has_lane_for(dot) and weight.row == @row_count and goal.suits(weight)
  proved require if carries_first { @keeps_color_for(dot, goal) }
  claim @goes_on_from(old self) and @has_lane_for(dot)
  claim @stays_fair(old self) and @is_fair_to(old goal, weight)

  lane = if goal.is_row_of(@main) {
    0
  } else if @lanes[dot.lane] is none {
    dot.lane
  } else {
    @free_lane() else @lightest_lane() else return
  }

  if @lanes[lane] is some(line) and line.weight >= weight { return }
  color = if carries_first { dot.color } else { @new_color() }
  @lanes[lane] = Line { goal, color, weight }
}

pub fn Layout.weight_of(self, link: Link<Id>) -> Weight {
  claim result.importance == link.importance and result.row == @row_count

  Weight { importance: link.importance, row: @row_count }
}

// Lane 0 is kept for the main line until it ends, unless there's no other.
fn Layout.first_side_lane(self) -> Size {
  if @main is not none and @max_lanes > 1 { 1 } else { 0 }
}

// Returns the first empty side lane, and adds one if they're all in use and the limit allows it.
fn Layout.free_lane(edit self) -> Size? {
  claim @max_lanes == old @max_lanes and @main == old @main and @lanes.size >= (old @lanes).size
  claim every lane in 0..@lanes.size {
    if lane < (old @lanes).size { @lanes[lane] == (old @lanes)[lane] } else { @lanes[lane] is none }
  }

  claim if result is some(lane) {
    @first_side_lane() <= lane < @lanes.size and @lanes[lane] is none
  } else {
    @lanes.size == @max_lanes
      and every lane in @first_side_lane()..@max_lanes { @lanes[lane] is not none }
  }

  var lane = @first_side_lane()
  while lane < @lanes.size and @lanes[lane] is not none { lane += 1 }
  if lane >= @max_lanes { return none }
  @lanes.grow_to(lane + 1, none)
  lane
}

// Whether a link may displace this line, which is in `lane`.
fn Layout.is_side_line(self, lane: Size, line: Line<Id>) -> Bool {
  lane >= @first_side_lane() and line.color != main_color
}

// The lane of the side line that's the next to be cut. In a tie it's the outermost.
fn Layout.lightest_lane(self) -> Size? {
  claim if result is some(lane) {
    lane < @lanes.size and @lanes[lane] is some(line) and @is_side_line(lane, line)
  } else {
    every lane, slot in @lanes {
      if slot is some(line) { not @is_side_line(lane, line) }
    }
  }

  claim if result is some(lane) { @is_next_to_cut(lane, among: @lanes.size) }

  var lightest: (Size, Weight)? = none
  for lane, slot in @lanes {
    invariant if lightest is some((best, weight)) {
      best < lane and @lanes[best]?.weight == weight and @is_next_to_cut(best, among: lane)
    } else {
      every done in 0..lane {
        if @lanes[done] is some(line) { not @is_side_line(done, line) }
      }
    }

    line = slot else continue
    if not @is_side_line(lane, line) { continue }
    if lightest is some((_, weight)) and weight < line.weight { continue }
    lightest = (lane, line.weight)
  }

  lightest?.0
}

fn Layout.new_color(edit self) -> Size {
  @last_color += 1
  @last_color
}

// Shifts each line that's beyond a gap by one lane, so that slopes stay gentle, and drops the empty
// lanes at the far side.
fn Layout.close_gaps(edit self) {
  claim @goes_on_from(old self)
  claim @lanes.size == 0 or @lanes[@lanes.size - 1] is not none
  claim @only_shifted(old self)

  for lane in @first_side_lane() + 1..@lanes.size {
    // No line shifts twice, since the lanes still to be visited are as they were.
    invariant @only_shifted(old self) and @lanes.size == (old @lanes).size
    invariant every rest in lane..@lanes.size { @lanes[rest] == (old @lanes)[rest] }

    if @lanes[lane - 1] is none { @lanes.swap(lane - 1, lane) }
  }

  last = @lanes.find_last_where(lane => lane is not none) else -1
  if last + 1 == @lanes.size { return }
  @lanes.truncate(last + 1)
  @lanes.shrink_to_fit()
}
