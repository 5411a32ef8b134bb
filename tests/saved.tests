import branch_lanes { Gutter }
import json
import ./helpers { rows_of }

fn saved() -> Text {
  var gutter = Gutter<Text>.new(2, main: "a")
  _ = gutter.add_page(rows_of("a>b,c,y,z"))
  json.encode(gutter)
}

test "the saved form stays the same" {
  expect saved()
    == `{"layout":{"max_lanes":2,"lanes":[`
      + `{"target":"b","color":0,"weight":{"importance":0,"row":0}},`
      + `{"target":"c","color":1,"weight":{"importance":0,"row":0}}],`
      + `"main":"b","row_count":1,"last_color":1},`
      + `"stubs":{"labels":[["y",1],["z",2]],"last_label":2}}`
}

test "a saved state that breaks a rule is refused" {
  (good, bad) = each(
    (`"max_lanes":2`, `"max_lanes":1`),
    (`"max_lanes":2`, `"max_lanes":0`),
    (`"target":"c"`, `"target":"b"`),
    (`"main":"b"`, `"main":"c"`),
    (`["z",2]`, `["z",1]`),
    (`["z",2]`, `["y",2]`),
    (`"last_label":2`, `"last_label":1`),
    (`"last_label":2`, `"last_label":72057594037927936`),
    (`"last_color":1`, `"last_color":72057594037927936`),
    (`"row_count":1`, `"row_count":72057594037927936`),
  )

  expect json.decode<Gutter<Text>>(saved().replace(good, bad)) fails json.Error { .. }
}
