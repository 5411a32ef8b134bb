// Decides which line has which lane. It draws nothing: segments.stet works out the drawing from the
// lanes above and below a row.

import ./branch_lanes { LaneLimit, Link, Row }

// How much a link deserves a lane. Among links of equal importance, the one from the earliest row
// has run the longest, and weighs the least.
pub data Weight { importance: Int, row: Size }
Weight is Ordered

// All the links to one target share a line, which weighs as much as the heaviest of them.
pub data Line<Id: Key + Owned + Copy> { target: Id, color: Size, weight: Weight }

pub data Dot { lane: Size, color: Size }

pub type Layout<Id: Key + Owned + Copy> {
  pub readonly max_lanes: LaneLimit,

  // The lines that cross the bottom edge of the latest row, by lane.
  pub readonly lanes: List<Line<Id>?> = [],
  row_count: Size = 0,
  last_color: Size = 0,
}

pub fn Layout.new(max_lanes: LaneLimit) -> Layout<Id> { Layout { max_lanes } }

pub fn lane_to<Id: Key + Owned + Copy>(lanes: [Line<Id>?], target: Id) -> Size? {
  lanes.find_where(lane => lane is some(line) and line.target == target)
}

pub fn leads_to<Id: Key + Owned + Copy>(lanes: [Line<Id>?], lane: Int, target: Id) -> Bool {
  0 <= lane < lanes.size and lanes[lane] is some(line) and line.target == target
}

// Moves past one row, and returns its dot.
pub fn Layout.advance(edit self, row: Row<Id>) -> Dot {
  dot = @place_dot(row.id)

  // Joins come first, so that no line is cut before it has the weight that this row gives it.
  for link in row.links { _ = @join(link) }
  for index, link in row.links {
    if not @join(link) { @open_line(link, dot, is_first: index == 0) }
  }

  @close_gaps()
  @row_count += 1
  dot
}

// Chooses the dot's lane, and empties it. A dot has to be drawn, so it can displace any line.
fn Layout.place_dot(edit self, id: Id) -> Dot {
  if lane_to(@lanes, id) is some(lane) and @lanes[lane].take() is some(line) {
    return Dot { lane, color: line.color }
  }

  lane = @free_lane() else @lightest_lane() else panic("a full gutter has a line")
  @lanes[lane] = none
  Dot { lane, color: @new_color() }
}

// Adds the link to the line that already leads to its target. Returns false if there's none.
fn Layout.join(edit self, link: Link<Id>) -> Bool {
  lane = lane_to(@lanes, link.target) else return false
  weight = @weight_of(link)
  if edit @lanes[lane] is some(line) and line.weight < weight { line.weight = weight }
  true
}

// Gives the link a line of its own, if there's room or it outweighs another line.
fn Layout.open_line(edit self, link: Link<Id>, dot: Dot, is_first: Bool) {
  weight = @weight_of(link)
  lane = if @lanes[dot.lane] is none {
    dot.lane
  } else {
    @free_lane() else @lightest_lane() else return
  }

  if @lanes[lane] is some(line) and line.weight >= weight { return }
  color = if is_first { dot.color } else { @new_color() }
  @lanes[lane] = Line { target: link.target, color, weight }
}

fn Layout.weight_of(self, link: Link<Id>) -> Weight {
  Weight { importance: link.importance, row: @row_count }
}

// Returns the first empty lane, and adds one if they're all in use and the limit allows it.
fn Layout.free_lane(edit self) -> Size? {
  if @lanes.find_where(lane => lane is none) is some(lane) { return lane }
  if @lanes.size >= @max_lanes { return none }
  @lanes.push(none)
  @lanes.size - 1
}

// The lane whose line is the next to be cut. In a tie it's the outermost.
fn Layout.lightest_lane(self) -> Size? {
  var lightest: (Size, Weight)? = none
  for lane, slot in @lanes {
    line = slot else continue
    if lightest is some((_, weight)) and weight < line.weight { continue }
    lightest = (lane, line.weight)
  }

  lightest?.0
}

fn Layout.new_color(edit self) -> Size {
  @last_color += 1
  @last_color
}

// Shifts each line that's beyond a gap by one lane, so that slopes stay gentle, and drops the empty
// lanes at the far side.
fn Layout.close_gaps(edit self) {
  for lane in 1..@lanes.size {
    if @lanes[lane - 1] is none { @lanes.swap(lane - 1, lane) }
  }

  last = @lanes.find_last_where(lane => lane is not none) else -1
  @lanes.truncate(last + 1)
}
