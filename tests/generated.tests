// Checks the rules of NOTES.md on lists that are generated.

import branch_lanes { Gutter, Link, Row }
import ./reader { Reader }

// With few values, links often share a target or tie in importance, and ids come up again.
type Id = u8 where it < 8
type Importance = Int where -1 <= it <= 1
type Limit = Int where 1 <= it <= 6
data Sample { id: Id, links: List<(Id, Importance)> }

fn Sample.row(self) -> Row<u8> {
  Row { id: @id, links: @links.map(((target, importance)) => Link<u8> { target, importance }) }
}

test "every link can be followed" (samples: List<Sample>, max_lanes: Limit, main: Id?) {
  var gutter = Gutter<u8>.new(max_lanes, main), reader = Reader.new(max_lanes, main)
  for sample in samples { reader.read(sample.row(), gutter.add(sample.row())) }
}
