// Checks the rules of NOTES.md on lists that are generated.

import branch_lanes { Gutter, Link, Row }
import ./reader { Reader }

// With few ids, links often share a target, and ids come up again.
type Id = u8 where it < 8
data Sample { id: Id, targets: List<Id> }

fn Sample.row(self) -> Row<u8> {
  Row { id: @id, links: @targets.map(target => Link<u8> { target }) }
}

test "every link can be followed" (samples: List<Sample>) {
  var gutter = Gutter<u8>.new(), reader = Reader.new()
  for sample in samples { reader.read(sample.row(), gutter.add(sample.row())) }
}
