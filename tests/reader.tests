// Reads a drawing as a person would, by following its segments, and checks it against the rows. It
// uses nothing of the package's but its types.

import branch_lanes { DrawnRow, Row }

// One link of the input.
type Strand { target: u8 }

pub type Reader {
  // The links that have been followed as far as each lane of the latest bottom edge.
  lanes: Map<Int, List<Strand>> = Map(),
}

pub fn Reader.new() -> Reader { Reader {} }

pub fn Reader.read(edit self, row: Row<u8>, drawn: DrawnRow) {
  var above = replace(edit @lanes, Map()), links_seen = List<Int>()
  expect drawn.dot < drawn.width
  for segment in drawn.segments {
    match segment {
      :arrives(_) => {
        strands = above.swap_remove(drawn.dot) else panic("a line arrives from nowhere")
        expect strands.all(strand => strand.target == row.id)
      }
      :passes(from, to, _) => {
        expect from != drawn.dot and from < drawn.width and to < drawn.width
        expect to == from or to == from - 1
        strands = above.swap_remove(from) else panic("a line passes from nowhere")
        expect strands.all(strand => strand.target != row.id)
        @lanes.get_or_insert(to, []).extend(strands)
      }
      :leaves(link, to, _) => {
        expect to < drawn.width
        links_seen.push(link)
        @lanes.get_or_insert(to, []).push(Strand { target: row.links[link].target })
      }
    }
  }

  // No line just stops, and each link is drawn once.
  expect above.is_empty()
  expect links_seen == List.filled_by(row.links.size, index => Int(index))

  // A line leads to one row, and a row has one line that leads to it.
  for _, strands in @lanes {
    expect strands.all(strand => strand.target == strands[0].target)
  }

  expect Set.of(@lanes.map((_, strands) => strands[0].target)).size == @lanes.size
}
