// Checks the rules of NOTES.md on lists that are generated.

import branch_lanes { DrawnRow, Gutter, Link, Row, draw }
import json
import random
import ./model { Model, without_colors }
import ./reader { Reader }

// With few values, links often share a target or tie in importance, and ids come up again.
type Id = u8 where it < 8
type Importance = Int where -1 <= it <= 1
type Limit = Int where 1 <= it <= 6
data Sample { id: Id, links: List<(Id, Importance)>, shares_trunk: Bool }

fn Sample.row(self) -> Row<u8> {
  links = @links.map(((target, importance)) => Link<u8> { target, importance })
  Row { id: @id, links, shares_trunk: @shares_trunk }
}

test "every link can be followed" (samples: List<Sample>, max_lanes: Limit, main: Id?) {
  var gutter = Gutter<u8>.new(max_lanes, main), reader = Reader.new(max_lanes, main)
  for sample in samples {
    reader.read(sample.row(), gutter.add(sample.row()))
    expect gutter.missing_targets() == reader.open_targets()
  }
}

test "the layout matches a plain model" (samples: List<Sample>, max_lanes: Limit, main: Id?) {
  var gutter = Gutter<u8>.new(max_lanes, main), model = Model.new(max_lanes, main)
  for sample in samples {
    expect without_colors(gutter.add(sample.row())) == model.add(sample.row())
  }
}

test "pages give the same drawing as one row at a time" (
  pages: List<List<Sample>>,
  max_lanes: Limit,
  main: Id?,
) {
  var paged = Gutter<u8>.new(max_lanes, main), single = Gutter<u8>.new(max_lanes, main)
  for page in pages {
    rows = page.map(sample => sample.row())
    expect paged.add_page(rows) == rows.map(row => single.add(row))
  }
}

test "saving the state between pages changes nothing" (
  pages: List<List<Sample>>,
  max_lanes: Limit,
  main: Id?,
) {
  var kept = Gutter<u8>.new(max_lanes, main), saved = json.encode(kept)
  for page in pages {
    rows = page.map(sample => sample.row())
    var loaded = json.decode<Gutter<u8>>(saved)
    expect loaded.add_page(rows) == kept.add_page(rows)
    expect loaded.missing_targets() == kept.missing_targets()
    saved = json.encode(loaded)
  }
}

test "a whole list is refused just if something is missing" (
  samples: List<Sample>,
  max_lanes: Limit,
  main: Id?,
) {
  rows = samples.map(sample => sample.row())
  var dangling = List<(Size, Size)>()
  for index, row in rows {
    for at, link in row.links {
      if not rows[index + 1..].any(later => later.id == link.target) { dangling.push((index, at)) }
    }
  }

  has_main = main is none or rows.any(row => main == row.id)
  drawn = draw(rows, max_lanes, main) catch e {
    match e {
      :missing_main => expect not has_main
      :missing_target(row, link) => expect dangling.has((row, link))
    }

    return
  }

  var gutter = Gutter<u8>.new(max_lanes, main)
  expect has_main and dangling.is_empty() and drawn == gutter.add_page(rows)
}

// Generated lists are short, so this makes long ones, in which every link has its target.
fn long_list(reach: Size, percent_marked: Int) -> List<Row<u8>> {
  var rng = random.new(u64(reach)), rows = List<Row<u8>>()
  for id in 0..250 {
    links = List.filled_by(1 + rng.below(3), _ => Link {
      target: u8(min(id + 1 + rng.below(reach), 250)),
      importance: rng.below(3),
    })

    rows.push(Row { id: u8(id), links })
  }

  for edit row in rows { row.shares_trunk = rng.below(100) < percent_marked }

  rows + [Row { id: 250 }]
}

test "a long list can be followed to its end" {
  max_lanes = each(1, 2, 3, 8, 200)
  rows = long_list(reach: each(2, 10, 100), percent_marked: each(0, 50, 100))
  var reader = Reader.new(max_lanes, 5), model = Model.new(max_lanes, 5)
  for index, drawn in draw(rows, max_lanes, main: 5) {
    reader.read(rows[index], drawn)
    expect without_colors(drawn) == model.add(rows[index])
  }

  expect reader.open_targets().is_empty()
}

test "a long list can be saved and loaded after every row" {
  max_lanes = each(1, 2, 3, 8)
  rows = long_list(reach: 10, percent_marked: 50)
  var gutter = Gutter<u8>.new(max_lanes, 5)
  for index, drawn in draw(rows, max_lanes, main: 5) {
    expect gutter.add(rows[index]) == drawn
    gutter = json.decode<Gutter<u8>>(json.encode(gutter))
  }
}
