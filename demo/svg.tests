import branch_lanes { DrawnRow, Gutter, LaneLimit, Row, Segment }
import /tests/helpers { rows_of }
import ./legible { expect_legible }

// The room that a stub's label takes in its row, if each character is 6 wide and 8 high.
data Area { left: Int, right: Int, baseline: Int }

fn Area.overlaps(self, other: Area) -> Bool {
  @left < other.right and other.left < @right and (@baseline - other.baseline).abs() < 8
}

fn number(text: Str) -> Int { text.to_int() else panic("not a number: {text}") }

// Reads the labels back from a row of the picture.
fn label_areas(group: Str) -> List<Area> {
  shift = number(group.cut(' ').0)
  group.split_text("<text x='").list()[1..].map(element => {
    [x, _, y, _, _, _, anchor, rest, ..] = element.split('\'').list() else panic("not a label")
    width = 6 * rest[1..].cut('<').0.size
    left = shift + number(x) - if anchor == "end" { width } else { 0 }
    Area { left, right: left + width, baseline: number(y) }
  })
}

// The height at which each tap runs across. Only a tap has a Q in its path.
fn tap_levels(group: Str) -> List<Int> {
  group.split_text(" Q").list()[1..].map(path => number(path.words().list()[1]))
}

fn expect_readable_labels(rows: [Row<Text>], max_lanes: LaneLimit) {
  var gutter = Gutter<Text>.new(max_lanes)
  expect_readable(gutter.add_page(rows))
}

fn expect_readable(rows: [DrawnRow<Text>]) {
  drawing = picture(rows, rows.map(_ => "")).text()
  for at, group in drawing.split_text("translate(").list()[1..] {
    areas = label_areas(group)
    levels = tap_levels(group)
    expect levels.size == rows[at].segments.count(segment => segment is :taps(_, _))
    for index, area in areas {
      expect area.left >= 0
      expect not areas[..index].any(other => other.overlaps(area))
      expect not levels.any(level => area.baseline - 9 <= level <= area.baseline + 1)
    }
  }
}

test "stubs that arrive together can be read, beside taps and cut trunks" {
  segments: List<Segment<Text>> = [
    :resumes(7),
    :resumes(11),
    :resumes(12),
    :taps(1, 1),
    :cut_trunk(1, 13, ["x"], 1),
    :cut_trunk_links(1, 14, ["y", "z"]),
  ]

  (skipped, labels) = each((0, ">7,11,12<"), (2, ">12<"))
  row = DrawnRow { dot: each(0, 2), color: 2, width: 3, segments: copy segments[skipped..] }
  expect_readable([row])
  expect [labels, ">13<", ">14<"].all(label => picture([row], [""]).text().count(label) == 1)
}

test "a stub that arrives can be read beside a line that's cut" {
  expect_readable_labels([Row<Text>("a", ["x", "y", "b"]), Row<Text>("b", ["p", "q"])], 2)
}

test "the labels of many cut links are all in the picture" {
  expect_readable_labels([Row<Text>("a", ["b", "c", "d", "e", "f"])], 1)
}

// Draws these rows in two lanes, once labels 1 to 10 have been used.
fn after_ten_labels(text: Str) -> Text {
  ids = List.filled_by(12, at => "r{at}")
  var gutter = Gutter<Text>.new(2)
  _ = gutter.add_page(rows_of("post>{ids.join(",")} {ids.join(" ")}"))
  drawn = gutter.add_page(rows_of(text))
  picture(drawn, drawn.map(_ => "")).text()
}

test "no line runs through the labels of cut links" {
  drawing = after_ten_labels("a>z!,b! b>c!,d,e c d e z")
  expect drawing.contains(">11,12<")
  expect_legible(drawing)
}

test "the arrow of a stub that arrives is clear of the label of a line that's cut" {
  drawing = after_ten_labels("a>z!,b!,y b y>c!!,d!! c d z")
  expect drawing.count(">11<") == 2 and drawing.count(">12<") == 2
  expect_legible(drawing)
}

// With few ids and lanes, stubs often meet in one row.
type Id = u8 where it < 8
type Limit = Int where 1 <= it <= 4

test "every label can be read" (samples: List<(Id, List<Id>, Bool)>, max_lanes: Limit) {
  rows = samples.map(((id, targets, shares_trunk)) => {
    Row<Text>("{id}", targets.map(target => "{target}"), shares_trunk)
  })

  expect_readable_labels(rows, max_lanes)
}

test "a post with very many replies is painted in time" {
  var gutter = Gutter<Text>.new(1)
  post = gutter.add(Row<Text>("post", List.filled_by(100_000, reply => "{reply}")))
  expect picture([post], ["post"]).text().count("99998,99999<") == 1
}
