// Works out a row's segments from the lanes above and below it.

import ./branch_lanes { Row, Segment }
import ./layout { Dot, Line, lane_to, leads_to }

pub fn between<Id: Key + Owned + Copy>(
  above: [Line<Id>?],
  below: [Line<Id>?],
  row: Row<Id>,
  dot: Dot,
) -> List<Segment> {
  var segments = List<Segment>()
  for from, lane in above {
    line = lane else continue
    if line.target == row.id {
      segments.push(:arrives(line.color))
    } else {
      to = lane_below(below, from, line.target) else panic("every line goes on")
      segments.push(:passes(from, to, line.color))
    }
  }

  for index, link in row.links {
    to = lane_to(below, link.target) else panic("every link has a lane")
    line = below[to] else panic("the lane has a line")
    segments.push(:leaves(index, to, if index == 0 { dot.color } else { line.color }))
  }

  segments
}

// Where the line in lane `from` goes on. It can only have stayed, or shifted by one lane, and
// trying just those keeps a wide gutter fast.
fn lane_below<Id: Key + Owned + Copy>(below: [Line<Id>?], from: Size, target: Id) -> Size? {
  if leads_to(below, from, target) { return from }
  if leads_to(below, from - 1, target) { return from - 1 }
  none
}
