// Small drawings with trunks, worked out by hand. helpers.tests explains the notation.

import branch_lanes { Row, draw }
import ./helpers { color_sketch, drawing_of, gutter_after, rows_of, sketch }

test "a row made from targets can share a trunk" {
  expect Row<Text>("p", ["a", "b"], shares_trunk: true) == rows_of("p=a,b")[0]
}

test "each reply taps its post's trunk, and the last one ends it" {
  expect color_sketch("p=a,b,c a=x,y x y b c", 3) == [
    "*0#1 *=0#1",
    "*1#2 0>*#1 0>0#1 *=1#2",
    "*2#3 0>0#1 1>*#2 1>1#2",
    "*1#2 0>0#1 >*#2",
    "*1#4 0>*#1 0>0#1",
    "*0#1 >*#1",
  ]
}

test "a post with 40 replies needs two lanes" {
  replies = List.filled_by(40, reply => "{reply}")
  drawn = draw(rows_of("p={replies.join(",")} {replies.join(" ")}"), 6)
  expect drawn.map(row => row.width).max() == 2
  expect drawn[0].segments == [:opens_trunk(0, 0, 1)] and drawn[40].segments == [:arrives(1)]
  expect drawn[1..40].all(row => row.segments == [:taps(0, 1), :passes(0, 0, 1)])
}

test "a trunk shifts like any line, and taps from its new lane" {
  rows = "x>y p=a,b y a b"
  expect sketch(rows, 3) == ["*0 *>0", "*1 0>0 *=1", "*0 >* 1>0", "*1 0>* 0>0", "*0 >*"]
  expect drawing_of(rows, 3).map(row => row.width) == [1, 2, 2, 2, 1]
}

test "a dot displaces the older trunk, whose stub arrives at each target that's left" {
  expect sketch("p=a,b,c a=x,y x y b c", 2)
    == ["*0 *=0", "*1 0>* 0>0 *=1", "*0 0=(1:b,c) 1>* 1>0", "*0 >*", "*0 (1)>*", "*0 (1)>*"]
}

test "a trunk in the dot's lane arrives, gives the dot its color, and is cut" {
  expect color_sketch("p=a,b,c a b c", 1)
    == ["*0#1 *=0#1", "*0#1 >*#1 0=(1:b,c)#1", "*0#2 (1)>*", "*0#3 (1)>*"]
}

test "a link doesn't join a trunk, and its line decides the dot's lane" {
  expect color_sketch("p=a,b q>b a b", 3)
    == ["*0#1 *=0#1", "*1#2 0>0#1 *>1#2", "*2#3 0>*#1 0>0#1 1>1#2", "*1#2 0>*#1 >*#2"]
}

test "a link doesn't join a trunk that has one target left" {
  expect sketch("p=a,b a>b b") == ["*0 *=0", "*1 0>* 0>0 *>1", "*1 0>* >*"]
}

test "a trunk is as important as the best link that it has left" {
  expect sketch("p=a!!,b,c a>x!,y! x y b c", 2)
    == ["*0 *=0", "*1 0>* 0=(1:b,c) *>1 *>0", "*1 0>0 >*", "*0 >*", "*0 (1)>*", "*0 (1)>*"]
  expect sketch("p=a,b!!,c a>x!,y! x y b c", 2)
    == ["*0 *=0", "*1 0>* 0>0 *>1 *>(1)", "*1 0>0 >*", "*1 (1)>* 0>0", "*1 0>* 0>0", "*0 >*"]
}

test "a link has stopped counting when its own row's dot needs a lane" {
  expect sketch("p=a!!,b q>z! a", 2)[2] == "*0 >* 0=(1:b) 1>0"
}

test "on a row of the main line, the links after the first make the trunk" {
  expect color_sketch("m=n,a,b a b n", 3, main: "m")
    == ["*0#0 *>0#0 *=1#1", "*2#2 0>0#0 1>*#1 1>1#1", "*1#1 0>0#0 >*#1", "*0#0 >*#0"]
  expect sketch("m=n,a,b a b n", 1, main: "m")
    == ["*0 *>0 *=(1:a,b)", "*0 (1)>* 0>(2)", "*0 (1)>*", "*0 (2)>*"]
}

test "a main row's trunk displaces only a lighter line" {
  expect sketch("x>z m=n,a,b", 2, main: "m")[1] == "*0 1>(1) *>0 *=1"
  expect sketch("x>z! m=n!!,a,b", 2, main: "m")[1] == "*0 1>1 *>0 *=(1:a,b)"
}

test "a trunk never joins the main line, and gives its dots no color" {
  expect color_sketch("m=n,a,n a n", main: "m")
    == ["*0#0 *>0#0 *=1#1", "*2#2 0>0#0 1>*#1 1>1#1", "*0#0 >*#0 1>*#1"]
  expect color_sketch("p=m,a m a", 1, main: "m")
    == ["*0#1 *=0#1", "*0#0 >*#1 0=(1:a)#1", "*0#2 (1)>*"]
}

test "several trunks reach one row, whose dot takes the innermost that ends" {
  expect sketch("p=a,b q=a,b a b", 3) == ["*0 *=0", "*1 0>0 *=1", "*2 0>* 0>0 1>* 1>1", "*0 >* 1>*"]
  expect sketch("p=a,b q=a,b a b", 2)
    == ["*0 *=0", "*1 0>0 *=1", "*0 >* 0=(1:b) 1>* 1>0", "*0 (1)>* >*"]
}

test "a trunk that ends with a tap frees its lane for that row's links" {
  expect sketch("p=a,b a>b b>x,y", 2)[2] == "*1 0>* >* *>1 *>0"
}

test "a row's ordinary stub arrives first, and then the trunks' in label order" {
  expect sketch("p=x,z q=y,z r>z s z", 1)[4] == "*0 (3)>* (1)>* (2)>*"
}

test "two links to one row make one tap, and a later row with that id gets none" {
  expect sketch("p=a,a,b a a b") == ["*0 *=0", "*1 0>* 0>0", "*1 0>0", "*0 >*"]
  expect sketch("p=p,a,b a a p p", 1) == ["*0 *=0", "*0 >* 0=(1:p,b)", "*0", "*0 (1)>*", "*0"]
}

test "a row whose trunk would have fewer than two targets is drawn as unmarked" {
  text = each("p=a,a a", "p=a a", "m=n,a,a a n", "m=n,a a n", "m=n n")
  max_lanes = each(1, 3)
  expect color_sketch(text, max_lanes, "m") == color_sketch(text.replace("=", ">"), max_lanes, "m")
  expect draw([Row<Text>("m", [], shares_trunk: true)], 1, "m")[0].segments.is_empty()
}

test "a trunk's targets are missing until they come, whether it's whole or cut" {
  max_lanes = each(1, 2)
  expect gutter_after("p=a,b,c a", max_lanes).missing_targets() == Set<Text>.of(["b", "c"])
  expect draw(rows_of("p=a,b,c a"), max_lanes) fails :missing_target(0, 1)
}

test "a trunk to a missing main row leaves lane 0 empty, and the list is refused for that row" {
  rows = "p=a,b,m a"
  expect sketch(rows, 2, main: "m") == ["*1 *=1", "*1 >* 1=(1:b,m)"]
  expect gutter_after(rows, 2, main: "m").missing_targets() == Set<Text>.of(["b", "m"])
  expect draw(rows_of(rows), 2, main: "m") fails :missing_main
}
