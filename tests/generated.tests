// Checks the rules of NOTES.md on lists that are generated.

import branch_lanes { DrawnRow, Gutter, LabelLimit, Link, Row, Segment, draw }
import json
import random
import ./model { Model, without_colors }
import ./reader { Reader }

// With few values, links often share a target or tie in importance, and ids come up again.
type Id = u8 where it < 8
type Importance = Int where -1 <= it <= 1
type Limit = Int where 1 <= it <= 6
data Sample { id: Id, links: List<(Id, Importance)>, shares_trunk: Bool }

fn Sample.row(self) -> Row<u8> {
  links = @links.map(((target, importance)) => Link<u8> { target, importance })
  Row { id: @id, links, shares_trunk: @shares_trunk }
}

test "every link can be followed" (
  samples: List<Sample>,
  max_lanes: Limit,
  main: Id?,
  after: Limit?,
) {
  var gutter = Gutter<u8>.new(max_lanes, main, after)
  var reader = Reader.new(max_lanes, main, labels_restart: after is not none)
  for sample in samples {
    reader.read(sample.row(), gutter.add(sample.row()))
    expect gutter.missing_targets() == reader.missing_targets()
  }
}

test "the layout matches a plain model" (
  samples: List<Sample>,
  max_lanes: Limit,
  main: Id?,
  after: Limit?,
) {
  var gutter = Gutter<u8>.new(max_lanes, main, after), model = Model.new(max_lanes, main, after)
  for sample in samples {
    expect without_colors(gutter.add(sample.row())) == model.add(sample.row())
  }
}

test "starting over changes only the labels" (
  samples: List<Sample>,
  max_lanes: Limit,
  main: Id?,
  after: Limit,
) {
  expect_only_labels_differ(samples.map(sample => sample.row()), max_lanes, main, after)
}

// Each label that counts up stands for one that starts over, wherever it comes.
fn expect_only_labels_differ(rows: [Row<u8>], max_lanes: Limit, main: u8?, after: LabelLimit) {
  var rising = Gutter<u8>.new(max_lanes, main), restarting = Gutter<u8>.new(max_lanes, main, after)
  var short_labels = Map<Size, Size>()
  for row in rows {
    plain = rising.add(row)
    short = restarting.add(row)
    expect DrawnRow { ..short, segments: plain.segments } == plain
    expect short.segments.size == plain.segments.size
    for at, segment in plain.segments {
      if segment is :resumes(label) {
        expect short.segments[at] is :resumes(_)
          and short.segments.has(:resumes(short_labels[label]))
      } else {
        (shape, label) = split_label(segment)
        (short_shape, short_label) = split_label(short.segments[at])
        expect short_shape == shape
          and short_labels.get_or_insert(label, short_label) == short_label
      }
    }
  }
}

// Takes the label out of a stub that starts, and leaves 0. Any other segment has label 0.
fn split_label(segment: Segment<u8>) -> (Segment<u8>, Size) {
  match segment {
    :cut_line(from, label, target, color) => (:cut_line(from, 0, target, color), label)
    :cut_link(link, label, target) => (:cut_link(link, 0, target), label)
    :cut_trunk(from, label, targets, color) => (:cut_trunk(from, 0, targets, color), label)
    :cut_trunk_links(first, label, targets) => (:cut_trunk_links(first, 0, targets), label)
    else => (segment, 0)
  }
}

test "pages give the same drawing as one row at a time" (
  pages: List<List<Sample>>,
  max_lanes: Limit,
  main: Id?,
  after: Limit?,
) {
  var paged = Gutter<u8>.new(max_lanes, main, after)
  var single = Gutter<u8>.new(max_lanes, main, after)
  for page in pages {
    rows = page.map(sample => sample.row())
    expect paged.add_page(rows) == rows.map(row => single.add(row))
  }
}

test "saving the state between pages changes nothing" (
  pages: List<List<Sample>>,
  max_lanes: Limit,
  main: Id?,
  after: Limit?,
) {
  var kept = Gutter<u8>.new(max_lanes, main, after), saved = json.encode(kept)
  for page in pages {
    rows = page.map(sample => sample.row())
    var loaded = json.decode<Gutter<u8>>(saved)
    expect loaded.add_page(rows) == kept.add_page(rows)
    expect loaded.missing_targets() == kept.missing_targets()
    saved = json.encode(loaded)
  }
}

test "a whole list is refused just if something is missing" (
  samples: List<Sample>,
  max_lanes: Limit,
  main: Id?,
) {
  rows = samples.map(sample => sample.row())
  var dangling = List<(Size, Size)>()
  for index, row in rows {
    for at, link in row.links {
      if not rows[index + 1..].any(later => later.id == link.target) { dangling.push((index, at)) }
    }
  }

  has_main = main is none or rows.any(row => main == row.id)
  var gutter = Gutter<u8>.new(max_lanes, main)
  paged = gutter.add_page(rows)
  expect gutter.missing_targets().is_empty() == (has_main and dangling.is_empty())

  drawn = draw(rows, max_lanes, main) catch e {
    match e {
      :missing_main => expect not has_main
      :missing_target(row, link) => expect dangling.has((row, link))
    }

    return
  }

  expect has_main and dangling.is_empty() and drawn == paged
}

// Generated lists are short, so this makes long ones, in which every link has its target.
fn long_list(reach: Size, percent_marked: Int) -> List<Row<u8>> {
  var rng = random.new(u64(reach)), rows = List<Row<u8>>()
  for id in 0..250 {
    links = List.filled_by(1 + rng.below(3), _ => Link {
      target: u8(min(id + 1 + rng.below(reach), 250)),
      importance: rng.below(3),
    })

    rows.push(Row { id: u8(id), links })
  }

  for edit row in rows { row.shares_trunk = rng.below(100) < percent_marked }

  rows + [Row { id: 250 }]
}

test "a long list can be followed to its end" {
  max_lanes = each(1, 2, 3, 8, 200)
  rows = long_list(reach: each(2, 10, 100), percent_marked: each(0, 50, 100))
  follow_to_the_end(rows, max_lanes, after: none)
}

test "a long list can be followed when its labels start over, and only they change" {
  (max_lanes, after) = (each(1, 3), each(1, 9, 99))
  rows = long_list(reach: each(2, 10, 100), percent_marked: each(0, 50))
  follow_to_the_end(rows, max_lanes, after)
  expect_only_labels_differ(rows, max_lanes, 5, after)
}

fn follow_to_the_end(rows: [Row<u8>], max_lanes: Size, after: Size?) {
  var reader = Reader.new(max_lanes, 5, labels_restart: after is not none)
  var model = Model.new(max_lanes, 5, after)
  for index, drawn in draw(rows, max_lanes, 5, after) {
    reader.read(rows[index], drawn)
    expect without_colors(drawn) == model.add(rows[index])
  }

  expect reader.missing_targets().is_empty()
}

test "a long list can be saved and loaded after every row" {
  max_lanes = each(1, 2, 3, 8)
  rows = long_list(reach: 10, percent_marked: 50)
  after: LabelLimit? = each(none, some(2), some(9))
  var gutter = Gutter<u8>.new(max_lanes, 5, after)
  for index, drawn in draw(rows, max_lanes, 5, after) {
    expect gutter.add(rows[index]) == drawn
    gutter = json.decode<Gutter<u8>>(json.encode(gutter))
  }
}
