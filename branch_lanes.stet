// Draws the links among a list's rows in a narrow gutter of lanes.
//
// Each row of the drawing has a top edge, a dot halfway down and a bottom edge, which is the next
// row's top edge. Lanes are counted from 0.

pub module

import ./layout { Layout }
import ./segments

// A link to the next later row whose id is `target`.
pub data Link<Id: Key + Owned + Copy> { target: Id }

pub data Row<Id: Key + Owned + Copy> { id: Id, links: List<Link<Id>> = [] }

// Makes a row that has a link to each of the targets.
pub fn Row.new(take id: Id, targets: [Id]) -> Row<Id> {
  Row { id, links: targets.map(target => Link { target }) }
}

// A piece of a line, within one row. A color is a number that stays the same along a branch.
pub type Segment =
  // From the top edge straight down to the dot.
  | arrives(color: Size)
  // From the top edge straight down to the level of the dot, and then to the bottom edge.
  | passes(from: Size, to: Size, color: Size)
  // The row's link at index `link`, from the dot to the bottom edge.
  | leaves(link: Size, to: Size, color: Size)

// What to draw beside one row. `dot` is the lane of its dot, and `width` is how many lanes it
// needs.
pub data DrawnRow { dot: Size, color: Size, width: Size, segments: List<Segment> }

// The state of a drawing after some rows.
pub type Gutter<Id: Key + Owned + Copy> { layout: Layout<Id> }

pub fn Gutter.new() -> Gutter<Id> { Gutter { layout: Layout.new() } }

// Draws the next row.
pub fn Gutter.add(edit self, row: Row<Id>) -> DrawnRow {
  above = copy @layout.lanes
  dot = @layout.advance(row)
  DrawnRow {
    dot: dot.lane,
    color: dot.color,
    width: max(dot.lane + 1, max(above.size, @layout.lanes.size)),
    segments: segments.between(above, @layout.lanes, row, dot),
  }
}
