// Decides which line has which lane. It draws nothing: segments.stet works out the drawing from the
// lanes above and below a row.

import ./branch_lanes { Row }

// All the links to one target share a line.
pub data Line<Id: Key + Owned + Copy> { target: Id, color: Size }

pub data Dot { lane: Size, color: Size }

// The lines that cross the bottom edge of the latest row, by lane.
pub type Layout<Id: Key + Owned + Copy> {
  pub readonly lanes: List<Line<Id>?> = [],
  last_color: Size = 0,
}

pub fn Layout.new() -> Layout<Id> { Layout {} }

pub fn lane_to<Id: Key + Owned + Copy>(lanes: [Line<Id>?], target: Id) -> Size? {
  lanes.find_where(lane => lane is some(line) and line.target == target)
}

pub fn leads_to<Id: Key + Owned + Copy>(lanes: [Line<Id>?], lane: Int, target: Id) -> Bool {
  0 <= lane < lanes.size and lanes[lane] is some(line) and line.target == target
}

// Moves past one row, and returns its dot.
pub fn Layout.advance(edit self, row: Row<Id>) -> Dot {
  dot = @place_dot(row.id)
  for index, link in row.links {
    if lane_to(@lanes, link.target) is not none { continue }

    lane = if @lanes[dot.lane] is none { dot.lane } else { @free_lane() }
    color = if index == 0 { dot.color } else { @new_color() }
    @lanes[lane] = Line { target: link.target, color }
  }

  @close_gaps()
  dot
}

// Chooses the dot's lane, and empties it.
fn Layout.place_dot(edit self, id: Id) -> Dot {
  if lane_to(@lanes, id) is some(lane) and @lanes[lane].take() is some(line) {
    return Dot { lane, color: line.color }
  }

  Dot { lane: @free_lane(), color: @new_color() }
}

// Returns the first empty lane, and adds one if they're all in use.
fn Layout.free_lane(edit self) -> Size {
  if @lanes.find_where(lane => lane is none) is some(lane) { return lane }
  @lanes.push(none)
  @lanes.size - 1
}

fn Layout.new_color(edit self) -> Size {
  @last_color += 1
  @last_color
}

// Shifts each line that's beyond a gap by one lane, so that slopes stay gentle, and drops the empty
// lanes at the far side.
fn Layout.close_gaps(edit self) {
  for lane in 1..@lanes.size {
    if @lanes[lane - 1] is none { @lanes.swap(lane - 1, lane) }
  }

  last = @lanes.find_last_where(lane => lane is not none) else -1
  @lanes.truncate(last + 1)
}
