// Works out a row's segments from the lanes above and below it.

import ./branch_lanes { Row, Segment }
import ./layout { Dot, Line, lane_to }

pub fn between<Id: Key + Owned + Copy>(
  above: [Line<Id>?],
  below: [Line<Id>?],
  row: Row<Id>,
  dot: Dot,
) -> List<Segment> {
  var segments = List<Segment>()
  for from, lane in above {
    line = lane else continue
    segments.push(
      if line.target == row.id { :arrives(line.color) } else { :passes(from, from, line.color) }
    )
  }

  for index, link in row.links {
    to = lane_to(below, link.target) else panic("every link has a lane")
    line = below[to] else panic("the lane has a line")
    segments.push(:leaves(index, to, if index == 0 { dot.color } else { line.color }))
  }

  segments
}
