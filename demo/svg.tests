import branch_lanes { Gutter, LaneLimit, Row }

// The room that a stub's label takes in its row, if each character is 6 wide and 8 high.
data Area { left: Int, right: Int, baseline: Int }

fn Area.overlaps(self, other: Area) -> Bool {
  @left < other.right and other.left < @right and (@baseline - other.baseline).abs() < 8
}

fn number(text: Str) -> Int { text.to_int() else panic("not a number: {text}") }

// Reads the labels back from a row of the picture.
fn label_areas(group: Str) -> List<Area> {
  shift = number(group.cut(' ').0)
  group.split_text("<text x='").list()[1..].map(element => {
    [x, _, y, _, _, _, anchor, rest, ..] = element.split('\'').list() else panic("not a label")
    width = 6 * rest[1..].cut('<').0.size
    left = shift + number(x) - if anchor == "end" { width } else { 0 }
    Area { left, right: left + width, baseline: number(y) }
  })
}

fn expect_readable_labels(rows: [Row<Text>], max_lanes: LaneLimit) {
  var gutter = Gutter<Text>.new(max_lanes)
  drawing = picture(gutter.add_page(rows), rows.map(row => row.id)).text()
  for group in drawing.split_text("translate(").list()[1..] {
    areas = label_areas(group)
    for index, area in areas {
      expect area.left >= 0
      expect not areas[..index].any(other => other.overlaps(area))
    }
  }
}

test "a stub that arrives can be read beside a line that's cut" {
  expect_readable_labels([Row<Text>("a", ["x", "y", "b"]), Row<Text>("b", ["p", "q"])], 2)
}

test "the labels of many cut links are all in the picture" {
  expect_readable_labels([Row<Text>("a", ["b", "c", "d", "e", "f"])], 1)
}

// With few ids and lanes, stubs often meet in one row.
type Id = u8 where it < 8
type Limit = Int where 1 <= it <= 4

test "every label can be read" (samples: List<(Id, List<Id>)>, max_lanes: Limit) {
  rows = samples.map(((id, targets)) => Row<Text>("{id}", targets.map(target => "{target}")))
  expect_readable_labels(rows, max_lanes)
}

test "a post with very many replies is painted in time" {
  var gutter = Gutter<Text>.new(1)
  post = gutter.add(Row<Text>("post", List.filled_by(100_000, reply => "{reply}")))
  expect picture([post], ["post"]).text().count("99998,99999<") == 1
}
