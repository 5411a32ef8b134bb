// Small drawings, worked out by hand. helpers.tests explains the notation.

import branch_lanes { Gutter, Link, Problem, Row, draw, main_color }
import json
import ./helpers { color_sketch, drawing_of, gutter_after, load, rows_of, sketch, sketch_page }

test "a row made from targets links to each of them, in order" {
  expect Row<Text>("a", ["c", "b", "c"]) == rows_of("a>c,b,c")[0]
  expect Row<Text>("a", []) == rows_of("a")[0]
}

test "a chain stays in one lane" {
  expect sketch("a>b b>c c") == ["*0 *>0", "*0 >* *>0", "*0 >*"]
}

test "a second link opens a lane, and links to one target join" {
  expect sketch("a>b,c b>d c>d d") == ["*0 *>0 *>1", "*0 >* 1>1 *>0", "*1 0>0 >* *>0", "*0 >*"]
}

test "a row that nothing links to gets a lane of its own" {
  expect sketch("a>c b c") == ["*0 *>0", "*1 0>0", "*0 >*"]
}

test "a lane is used again once it's free" {
  expect sketch("a>b b c>d d") == ["*0 *>0", "*0 >*", "*0 *>0", "*0 >*"]
}

test "lines shift to close a gap" {
  expect sketch("a>b,c,d b c d") == ["*0 *>0 *>1 *>2", "*0 >* 1>0 2>1", "*0 >* 1>0", "*0 >*"]
}

test "a line shifts by one lane in each row" {
  expect sketch("a>b,c,d,e c>b d>b b>e e") == [
    "*0 *>0 *>1 *>2 *>3",
    "*1 0>0 >* 2>1 3>2 *>0",
    "*1 0>0 >* 2>1 *>0",
    "*0 >* 1>0 *>0",
    "*0 >*",
  ]
}

test "a link that's listed twice has one lane" {
  expect sketch("a>b,b b") == ["*0 *>0 *>0", "*0 >*"]
}

test "a link leads to the next row with its id" {
  expect sketch("a>a a>a a") == ["*0 *>0", "*0 >* *>0", "*0 >*"]
}

test "a branch keeps its color along first links" {
  drawn = drawing_of("a>b,c b>e c>d d>e e", 9)
  expect drawn.map(row => row.color) == [1, 1, 2, 2, 1]
  expect drawn.map(row => row.width) == [2, 2, 2, 2, 1]
}

test "a gutter that's just full cuts nothing" {
  expect sketch("a>b,c b>c c", 2) == ["*0 *>0 *>1", "*0 >* 1>0 *>0", "*0 >*"]
}

test "the least important link is cut" {
  expect sketch("a>b!,c,d! b c d", 2) == ["*0 *>0 *>(1) *>1", "*0 >* 1>0", "*1 (1)>* 0>0", "*0 >*"]
}

test "among equals, the line that has run the longest is cut" {
  expect sketch("a>b,z b>c,d c d z", 2)
    == ["*0 *>0 *>1", "*0 >* 1>(1) *>0 *>1", "*0 >* 1>0", "*0 >*", "*0 (1)>*"]
}

test "among lines that tie, the outermost is cut, for a link or for a dot" {
  expect sketch("a>x,y,z!", 2) == ["*0 *>0 *>(1) *>1"]
  expect sketch("a>b,x,y b>c,d", 3) == ["*0 *>0 *>1 *>2", "*0 >* 1>1 2>(1) *>0 *>2"]
  expect sketch("a>x,y b", 2) == ["*0 *>0 *>1", "*1 0>0 1>(1)"]
}

test "a link that only ties with a line doesn't displace it" {
  expect sketch("a>x,y,z", 2) == ["*0 *>0 *>1 *>(1)"]
}

test "a link that joins a line makes it as young as itself" {
  expect sketch("a>b,x b>c,y c>x,d,e", 3)[2] == "*0 >* 1>1 2>(1) *>1 *>0 *>2"
}

test "any Int can be an importance" {
  links: List<Link<Text>> = [
    Link { target: "low", importance: Int.min_value() },
    Link { target: "high", importance: Int.max_value() },
  ]

  var gutter = Gutter<Text>.new(1)
  expect gutter.add(Row { id: "a", links }).segments is [:cut_link(0, 1, "low"), :leaves(1, 0, _)]
}

test "an important line outlasts newer links" {
  expect sketch("a>b,z! b>c,d", 2) == ["*0 *>0 *>1", "*0 >* 1>1 *>0 *>(1)"]
}

test "a line is as important as any link that joins it, even one that's listed last" {
  expect sketch("a>b,z b>c!,d!,z!!", 2) == ["*0 *>0 *>1", "*0 >* 1>1 *>0 *>(1) *>1"]
}

test "a dot displaces even an important line" {
  expect sketch("a>c!!! b c", 1) == ["*0 *>0", "*0 0>(1)", "*0 (1)>*"]
}

test "a less important link may have the lane that its dot took" {
  expect sketch("a>x!!,y! b>z", 2) == ["*0 *>0 *>1", "*1 0>0 1>(1) *>1"]
}

test "a line doesn't pass through a dot that links to the same row" {
  expect sketch("a>c b>c c", 1) == ["*0 *>0", "*0 0>(1) *>0", "*0 (1)>* >*"]
}

test "cut links share a label only if they share a target" {
  expect sketch("a>b,y,z b>c,z c y z", 1) == [
    "*0 *>0 *>(1) *>(2)",
    "*0 >* *>0 *>(2)",
    "*0 >*",
    "*0 (1)>*",
    "*0 (2)>*",
  ]
}

test "lane 0 waits for a main line that starts further down" {
  expect sketch("x>y m>n y>n n", main: "m") == ["*1 *>1", "*0 1>1 *>0", "*1 0>0 >* *>0", "*0 >*"]
}

test "lane 0 waits for the main line even if a link has to be cut" {
  expect sketch("x>y,z y z m", 2, main: "m") == ["*1 *>1 *>(1)", "*1 >*", "*1 (1)>*", "*0"]
}

test "a link to the main line's first row takes lane 0" {
  expect sketch("x>m m", main: "m") == ["*1 *>0", "*0 >*"]
}

test "a branch bends to join the main line, and its lane is free at once" {
  expect sketch("m>n,p n>p,q p q", 2, main: "m") == [
    "*0 *>0 *>1",
    "*0 >* 1>0 *>0 *>1",
    "*0 >* 1>0",
    "*0 >*",
  ]
}

test "the main line outlasts any other link" {
  expect sketch("m>n,x!,y!! z", 2, main: "m") == ["*0 *>0 *>(1) *>1", "*1 0>0 1>(2)"]
}

test "with one lane, the main line is cut for a dot and then goes on" {
  expect sketch("m>n x>y y n>o,z! o", 1, main: "m") == [
    "*0 *>0",
    "*0 0>(1) *>0",
    "*0 >*",
    "*0 (1)>* *>0 *>(2)",
    "*0 >*",
  ]
}

test "with one lane, a link to a row of the main line counts only for its own importance" {
  expect sketch("x>y!,m y m", 1, main: "m") == ["*0 *>0 *>(1)", "*0 >*", "*0 (1)>*"]
  expect sketch("x>m,y! y m", 1, main: "m") == ["*0 *>(1) *>0", "*0 >*", "*0 (1)>*"]
  expect sketch("x>y,m! m y", 1, main: "m") == ["*0 *>(1) *>0", "*0 >*", "*0 (1)>*"]
  expect sketch("m>n x>y!,n y n", 1, main: "m")
    == ["*0 *>0", "*0 0>(1) *>0 *>(1)", "*0 >*", "*0 (1)>*"]
}

test "a branch keeps its color as far as a row of the main line, if it has no line to join" {
  expect color_sketch("x>m z m", main: "m") == ["*1#1 *>0#1", "*1#2 0>0#1", "*0#0 >*#1"]
  expect color_sketch("x>z,m z m", main: "m")
    == ["*1#1 *>1#1 *>0#2", "*1#1 0>0#2 >*#1", "*0#0 >*#2"]
  expect color_sketch("m>n x>n n", 1, main: "m")
    == ["*0#0 *>0#0", "*0#1 0>(1)#0 *>0#1", "*0#0 (1)>* >*#1"]
}

test "only the main line has the main color" {
  drawn = drawing_of("x>n m>n,y y>n n z", 3, main: "m")
  expect drawn.map(row => row.color == main_color) == [false, true, false, true, false]
}

test "once the main line has ended, a row with its id is like any other" {
  expect color_sketch("m x>m m", 2, main: "m") == ["*0#0", "*0#1 *>0#1", "*0#1 >*#1"]
}

test "a first link joins a line in its dot's color, and a later link in the line's" {
  expect color_sketch("a>y,z b>z,y y z")
    == ["*0#1 *>0#1 *>1#2", "*2#3 0>0#1 1>1#2 *>1#3 *>0#1", "*0#1 >*#1 1>0#2", "*0#2 >*#2"]
}

test "a line keeps its color into its stub, and the stub's row starts a new one" {
  expect color_sketch("a>c b c", 1) == ["*0#1 *>0#1", "*0#2 0>(1)#1", "*0#3 (1)>*"]
}

test "a branch keeps its color until it has joined the main line" {
  expect color_sketch("m>n,p n>p p", main: "m")
    == ["*0#0 *>0#0 *>1#1", "*0#0 >*#0 1>0#1 *>0#0", "*0#0 >*#0"]
}

test "a first link carries on its color, even if it owes its lane to a later link to that row" {
  expect color_sketch("a>b,c!,b!! b", 1) == ["*0#1 *>0#1 *>(1) *>0#1", "*0#1 >*#1"]
}

test "a gutter says which targets haven't come, whether their links are lines or stubs" {
  var gutter = gutter_after("a>b,y b>c,z", 1)
  expect gutter.missing_targets() == Set<Text>.of(["c", "y", "z"])
  _ = gutter.add_page(rows_of("c y z"))
  expect gutter.missing_targets().is_empty()
}

test "a copy of the state goes on by itself" {
  var original = gutter_after("a>b,c", 1)
  var kept = copy original
  expect sketch_page(original.add_page(rows_of("b c"))) == ["*0 >*", "*0 (1)>*"]
  expect kept.missing_targets() == Set<Text>.of(["b", "c"])
  expect sketch_page(kept.add_page(rows_of("c b"))) == ["*0 (1)>* 0>(2)", "*0 (2)>*"]
}

test "a main row that never comes is missing, though nothing links to it" {
  var gutter = gutter_after("a>b,c b c", 2, main: "typo")
  if each(false, true) { gutter = load(json.encode(gutter)) }
  expect gutter.missing_targets() == Set<Text>.of(["typo"])
  expect sketch("a>b,c b c", 2, main: "typo") == ["*1 *>1 *>(1)", "*1 >*", "*1 (1)>*"]
  expect draw(rows_of("a>b,c b c"), 2, main: "typo") fails :missing_main
}

test "the main line's first row is missing from the start until it comes" {
  var gutter = Gutter<Text>.new(2, main: "m")
  expect gutter.missing_targets().keys() == ["m"]
  missing = rows_of("x m>n n").map(row => {
    _ = gutter.add(row)
    gutter.missing_targets().keys()
  })

  expect missing == [["m"], ["n"], []]
}

test "a whole list may be empty" { expect draw(rows_of(""), 1).is_empty() }

test "a whole list is refused if a link leads to no later row" {
  max_lanes = each(1, 2)
  expect draw(rows_of("a>b,z b"), max_lanes) fails :missing_target(0, 1)
  expect draw(rows_of("a>b b>a"), max_lanes) fails :missing_target(1, 0)
  expect draw(rows_of("a>b b>b"), max_lanes) fails :missing_target(1, 0)
  expect "{Problem.missing_target(1, 0)}" == "rows[1].links[0] doesn't lead to a later row"
}

test "a whole list is refused if it lacks the main line's first row" {
  expect draw(rows_of("a>b b"), 2, main: "m") fails :missing_main
}
