// Saving the state as JSON, and loading it. helpers.tests explains how rows are written.

import branch_lanes { Gutter, LabelLimit, LaneLimit, Row, draw, main_color }
import json
import ./helpers { gutter_after, load, rows_of }

fn saved_after(
  rows: Str,
  max_lanes: LaneLimit,
  main: Text? = none,
  restart_labels_after: LabelLimit? = none,
) -> Text {
  json.encode(gutter_after(rows, max_lanes, main, restart_labels_after))
}

// Expects the state to be refused once `good`, which it has in so many places, is changed to `bad`.
fn expect_refusal(saved: Str, good: Str, bad: Str, places: Int = 1) {
  expect saved.count(good) == places
  expect load(saved.replace(good, bad)) fails json.Error { .. }
}

fn saved_with_lines() -> Text { saved_after("a>b,c,y,z", 2, main: "a") }
fn saved_with_trunks() -> Text { saved_after("m=n,a!!,b,c! a=x,y", 4, main: "m") }

fn saved_with_count() -> Text {
  saved_after("a>b x b c>d y d p=e,f q=e,f r>f z", 1, restart_labels_after: 3)
}

const first_trunk = `{"color":1,"weight":{"importance":1,"row":0}}`
const second_trunk = `{"color":2,"weight":{"importance":0,"row":1}}`
const second_links = `[{"target":"x","importance":0},{"target":"y","importance":0}]`

// What is written.

test "the saved form stays the same" {
  expect saved_with_lines()
    == `{"layout":{"max_lanes":2,"lanes":[`
      + `{"target":"b","color":0,"weight":{"importance":0,"row":0}},`
      + `{"target":"c","color":1,"weight":{"importance":0,"row":0}}],`
      + `"main":"b","row_count":1,"last_color":1},`
      + `"stubs":{"labels":[["y",1],["z",2]],"last_label":2}}`
}

test "the saved form of trunks stays the same" {
  expect saved_with_trunks()
    == `{"layout":{"max_lanes":4,"lanes":[`
      + `{"target":"n","color":0,"weight":{"importance":0,"row":0}},null,null],`
      + "\"trunks\":[null,{first_trunk},{second_trunk}],"
      + `"main":"n","row_count":2,"last_color":2},"stubs":{"labels":[],"last_label":0},`
      + `"trunks":[[0,[{"target":"c","importance":1},{"target":"b","importance":0}]],`
      + "[1,{second_links}]]}"
}

test "the saved form of labels that start over stays the same" {
  expect saved_with_count()
    == `{"layout":{"max_lanes":1,"lanes":[],"row_count":10,"last_color":10},`
      + `"stubs":{"labels":[["f",2]],"trunk_labels":{"e":[3,1],"f":[3,1]},"last_label":3,`
      + `"count":{"restarts_after":3,"latest":2}}}`
}

// How a drawing goes on from what is loaded.

// Both are real states, so loading can't tell if one color was changed to the other.
test "a saved line to the main line's next row may be the main line or a branch" {
  (main, rows, color) = each(("a", "x a>b", 0), ("b", "x>a a>b", 1))
  text = saved_after(rows, 3, main)
  expect text
    == `{"layout":{"max_lanes":3,"lanes":[{"target":"b","color":`
      + "{color}"
      + `,"weight":{"importance":0,"row":1}}],"main":"b","row_count":2,"last_color":1},`
      + `"stubs":{"labels":[],"last_label":0}}`

  var loaded = load(text)
  expect loaded.add(Row { id: "b" }).segments == [:arrives(color)]
}

test "with ids that are optional, no main line isn't confused with a main row whose id is none" {
  has_main = each(false, true)
  id: Int? = none
  gutter = Gutter<Int?>.new(2, if has_main { some(id) } else { none })
  var loaded = json.decode<Gutter<Int?>>(json.encode(gutter))
  expect (loaded.add(Row { id }).color == main_color) == has_main
}

test "a saved line whose target is left out leads to the row whose id is none" {
  text = `{"layout":{"max_lanes":2,"lanes":[{"color":1,"weight":{"importance":0,"row":0}}],`
    + `"row_count":1,"last_color":1},"stubs":{"labels":[],"last_label":0}}`

  var loaded = json.decode<Gutter<Int?>>(text)
  expect json.encode(loaded) == text
  expect loaded.add(Row<Int?> { id: none }).segments == [:arrives(1)]
}

test "a trunk goes on after saving, whether it's whole or cut" {
  max_lanes = each(1, 2)
  var whole = Gutter<Text>.new(max_lanes), paged = Gutter<Text>.new(max_lanes)
  first = paged.add_page(rows_of("p=a,b,c a"))
  var loaded = load(json.encode(paged))
  expect loaded.missing_targets() == Set<Text>.of(["b", "c"])
  expect first + loaded.add_page(rows_of("b c")) == whole.add_page(rows_of("p=a,b,c a b c"))
}

test "a saved trunk with an altered target is believed" {
  loaded = load(saved_with_trunks().replace(`"target":"b"`, `"target":"z"`))
  expect loaded.missing_targets() == Set<Text>.of(["n", "c", "z", "x", "y"])
}

test "a state from before labels could start over goes on counting up" {
  text = `{"layout":{"max_lanes":1,"lanes":[],"row_count":5,"last_color":5},`
    + `"stubs":{"labels":[["d",2]],"last_label":2}}`

  var loaded = load(text)
  expect json.encode(loaded) == text
  drawn = loaded.add_page(rows_of("d e>f z f"))
  expect drawn[0].segments == [:resumes(2)] and drawn[2].segments is [:cut_line(0, 3, "f", _)]
}

test "labels that start over are the same if the state is saved after every row" {
  after = each(1, 2, 3, Int.max_value())
  cases: List<(Text, Text?)> = [
    ("a>b x b c>d y d p=e,f q=e,f r>f z e f", none),
    ("p=a,b x a c>d b d", none),
    ("a>b x b>c,d c d", none),
    ("m=n,a,b a b n=o,c,d c d o", "m"),
  ]

  for (text, main) in cases {
    rows = rows_of(text)
    var gutter = Gutter<Text>.new(1, main, after)
    for index, drawn in draw(rows, 1, main, after) {
      expect gutter.add(rows[index]) == drawn
      gutter = load(json.encode(gutter))
    }
  }
}

test "a label in a saved state stays in use through the row at which it arrives" {
  text = `{"layout":{"max_lanes":1,"lanes":[{"target":"d","color":2,`
    + `"weight":{"importance":0,"row":1}}],"row_count":2,"last_color":2},`
    + `"stubs":{"labels":[["c",1]],"last_label":1,"count":{"restarts_after":1,"latest":1}}}`

  var loaded = load(text)
  drawn = loaded.add_page(rows_of("c d e>f x f"))
  expect drawn[0].segments == [:resumes(1), :cut_line(0, 2, "d", 2)]
  expect drawn == draw(rows_of("a>c b>d c d e>f x f"), 1, restart_labels_after: 1)[2..]
}

// What is refused.

test "a saved state that breaks a rule is refused" {
  (good, bad) = each(
    (`"max_lanes":2`, `"max_lanes":1`),
    (`"max_lanes":2`, `"max_lanes":0`),
    (`"target":"c"`, `"target":"b"`),
    (`"main":"b"`, `"main":"c"`),
    (`["z",2]`, `["z",1]`),
    (`["z",2]`, `["y",2]`),
    (`"last_label":2`, `"last_label":1`),
    (`"last_label":2`, `"last_label":72057594037927936`),
    (`"last_color":1`, `"last_color":72057594037927936`),
    (`"row_count":1`, `"row_count":72057594037927936`),
    (`"color":0`, `"color":7`),
    (`"color":1`, `"color":0`),
    (`"main":"b"`, `"main":null`),
    (`"last_color":1`, `"last_color":0`),
    (`["y",1]`, `["y",0]`),
    (`{"target":"c","color":1,"weight":{"importance":0,"row":0}}`, `null`),
  )

  expect_refusal(saved_with_lines(), good, bad)
}

test "saved lines can't come from a row that hasn't come" {
  expect_refusal(saved_with_lines(), `"row":0`, each(`"row":99`, `"row":1`), places: 2)
}

// Each of these breaks just one rule, so that no other check can refuse it.
test "a saved state with a color in the wrong place is refused" {
  (rows, good, bad) = each(("x>y", `"color":1`, `"color":0`), ("a>b,c,d", `"color":2`, `"color":1`))

  text = saved_after(rows, 3, main: "a")
  expect json.encode(load(text)) == text
  expect_refusal(text, good, bad)
}

test "a saved state with an impossible trunk is refused" {
  (good, bad) = each(
    (`"max_lanes":4`, `"max_lanes":2`),
    ("[null,{first_trunk}", "[{first_trunk},null"),
    ("{second_trunk}]", "{second_trunk},null]"),
    (",{second_trunk}]", "]"),
    (first_trunk, "null"),
    (second_trunk, first_trunk.replace(`"color":1`, `"color":2`)),
    (`"color":1`, `"color":0`),
    (`"color":1`, `"color":2`),
    (`"last_color":2`, `"last_color":1`),
    (`"row_count":2`, `"row_count":1`),
    (`"importance":1,"row":0`, `"importance":2,"row":0`),
    (`"target":"b","importance":0`, `"target":"b","importance":2`),
    (`"target":"b"`, `"target":"c"`),
    (second_links, "[]"),
    (second_links, `[{"target":"x","importance":0}]`),
    (",[1,{second_links}]", ""),
    ("[1,{second_links}]", "[1,{second_links}],[1,{second_links}]"),
    ("[1,{second_links}]", "[1,{second_links}],[2,{second_links}]"),
  )

  expect_refusal(saved_with_trunks(), good, bad)
}

test "a saved trunk can't have the lane that's kept for the main line" {
  expect_refusal(saved_after("p=m,a", 2), `"row_count"`, `"main":"m","row_count"`)
}

test "a saved side line can't come from a row that has a trunk" {
  expect_refusal(saved_after("p=a,b q>c", 2), `"row":1`, `"row":0`)
}

test "a saved state with an impossible count or label is refused" {
  (good, bad) = each(
    (`"restarts_after":3`, `"restarts_after":0`),
    (`"restarts_after":3`, `"restarts_after":-1`),
    (`"restarts_after":3,`, ""),
    (`"latest":2`, `"latest":4`),
    (`"latest":2`, `"latest":-1`),
    (`,"latest":2`, ""),
    (`["f",2]`, `["f",4]`),
    (`"e":[3,1]`, `"e":[]`),
    (`"e":[3,1]`, `"e":[3,0]`),
    (`"e":[3,1]`, `"e":[4,1]`),
    (`"e":[3,1]`, `"e":[3,2]`),
    (`"e":[3,1]`, `"e":[3,1,3]`),
  )

  expect_refusal(saved_with_count(), good, bad)
}
