// Works out a row's segments from the lanes above and below it. Whatever has no lane below is cut.

import ./branch_lanes { Row, Segment }
import ./layout { Dot, Line, lane_to, leads_to }
import ./stubs { Stubs }

pub fn between<Id: Key + Owned + Copy>(
  above: [Line<Id>?],
  below: [Line<Id>?],
  row: Row<Id>,
  dot: Dot,
  edit stubs: Stubs<Id>,
) -> List<Segment<Id>> {
  var segments = List<Segment<Id>>()
  if stubs.close(row.id) is some(label) { segments.push(:resumes(label)) }

  for from, lane in above {
    line = lane else continue
    if line.target == row.id {
      segments.push(:arrives(line.color))
    } else if from != dot.lane and lane_below(below, from, line.target) is some(to) {
      segments.push(:passes(from, to, line.color))
    } else {
      segments.push(:cut_line(from, stubs.open(line.target), line.target, line.color))
    }
  }

  for index, link in row.links {
    if lane_to(below, link.target) is some(to) and below[to] is some(line) {
      segments.push(:leaves(index, to, if index == 0 { dot.color } else { line.color }))
    } else {
      segments.push(:cut_link(index, stubs.open(link.target), link.target))
    }
  }

  segments
}

// Where the line in lane `from` goes on. It can only have stayed, shifted by one lane or joined the
// main line, and trying just those keeps a wide gutter fast.
fn lane_below<Id: Key + Owned + Copy>(below: [Line<Id>?], from: Size, target: Id) -> Size? {
  if leads_to(below, from, target) { return from }
  if leads_to(below, from - 1, target) { return from - 1 }
  if leads_to(below, 0, target) { return 0 }
  none
}
