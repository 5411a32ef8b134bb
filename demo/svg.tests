import branch_lanes { DrawnRow, Gutter, LaneLimit, Row, Segment }
import json
import random
import /tests/helpers { load, rows_of }
import ./legible { expect_clear_labels, row_groups }

// Draws the rows with labels that count up from `first_label`.
fn draw_rows(
  rows: [Row<Text>],
  max_lanes: LaneLimit,
  first_label: Int = 1,
) -> List<DrawnRow<Text>> {
  saved = json.encode(Gutter<Text>.new(max_lanes))
  var gutter = load(saved.replace(`"last_label":0`, "\"last_label\":{first_label - 1}"))
  gutter.add_page(rows)
}

fn svg_of(rows: [DrawnRow<Text>]) -> Text { picture(rows, rows.map(_ => "")).text() }

// The picture has just the taps and labels that the rows have, and nothing is in a label's way.
fn expect_complete_and_clear(rows: [DrawnRow<Text>]) {
  drawing = svg_of(rows)
  expect_clear_labels(drawing)
  for at, group in row_groups(drawing) {
    // Only a tap has a Q in its path.
    expect group.count(" Q") == rows[at].segments.count(segment => segment is :taps(_, _))

    texts =
      group.split_text("text-anchor").list()[1..].map(rest => rest.split_in(brackets).list()[1])
    shown = texts.flat_map(text => text.split(',').list())
    expect shown.map(label => label.to_int() else panic("not a label")).sorted()
      == rows[at].segments.filter_map(label_of).sorted()
  }
}

const brackets = ascii_set("<>")

fn label_of(segment: Segment<Text>) -> Int? {
  match segment {
    :cut_line(_, label, _, _) | :cut_trunk(_, label, _, _) | :resumes(label) => label
    :cut_link(_, label, _) | :cut_trunk_links(_, label, _) => label
    else => none
  }
}

test "stubs that arrive together can be read, beside taps and cut trunks" {
  segments: List<Segment<Text>> = [
    :resumes(7),
    :resumes(11),
    :resumes(12),
    :taps(1, 1),
    :cut_trunk(1, 13, ["x"], 1),
    :cut_trunk_links(1, 14, ["y", "z"]),
  ]

  (skipped, labels) = each((0, ">7,11,12<"), (2, ">12<"))
  row = DrawnRow { dot: each(0, 2), color: 2, width: 3, segments: copy segments[skipped..] }
  expect_complete_and_clear([row])
  expect [labels, ">13<", ">14<"].all(label => svg_of([row]).count(label) == 1)
}

test "a stub that arrives can be read beside a line that's cut" {
  expect_complete_and_clear(
    draw_rows([Row<Text>("a", ["x", "y", "b"]), Row<Text>("b", ["p", "q"])], 2)
  )
}

test "the labels of many cut links are all in the picture" {
  expect_complete_and_clear(draw_rows([Row<Text>("a", ["b", "c", "d", "e", "f"])], 1))
}

test "no line runs through the labels of cut links" {
  drawing = svg_of(draw_rows(rows_of("a>z!,b! b>c!,d,e c d e z"), 2, first_label: 11))
  expect drawing.contains(">11,12<")
  expect_clear_labels(drawing)
}

test "the arrow of a stub that arrives is clear of the label of a line that's cut" {
  drawing = svg_of(draw_rows(rows_of("a>z!,b!,y b y>c!!,d!! c d z"), 2, first_label: 11))
  expect drawing.count(">11<") == 2 and drawing.count(">12<") == 2
  expect_clear_labels(drawing)
}

// With few ids and lanes, stubs often meet in one row.
type Id = u8 where it < 8
type Limit = Int where 1 <= it <= 4

test "every label can be read" (
  samples: List<(Id, List<Id>, Bool)>,
  max_lanes: Limit,
  has_long_labels: Bool,
) {
  rows = samples.map(((id, targets, shares_trunk)) => {
    Row<Text>("{id}", targets.map(target => "{target}"), shares_trunk)
  })

  first_label = if has_long_labels { 1000 } else { 1 }
  expect_complete_and_clear(draw_rows(rows, max_lanes, first_label))
}

test "every label can be read in a long list, in which some rows have many" {
  (max_lanes, row_count, first_label) = each((3, 2000, 1), (1, 200, 1000), (20, 200, 1000))
  var rng = random.new(1)
  rows = List.filled_by(row_count, id => {
    count = if rng.below(10) == 0 { rng.below(30) } else { rng.below(4) }
    targets = List.filled_by(count, _ => "{id + 1 + rng.below(40)}")
    Row<Text>("{id}", targets, shares_trunk: rng.below(3) == 0)
  })

  expect_complete_and_clear(draw_rows(rows, max_lanes, first_label))
}

test "a post with very many replies is painted in time" {
  var gutter = Gutter<Text>.new(1)
  post = gutter.add(Row<Text>("post", List.filled_by(100_000, reply => "{reply}")))
  expect picture([post], ["post"]).text().count("99998,99999<") == 1
}
