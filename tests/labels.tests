// Labels that start over, worked out by hand. helpers.tests explains the notation.

import branch_lanes { LabelLimit }
import ./helpers { stub_sketch }

test "labels start over after the setting" {
  cases: List<(LabelLimit?, Int, Int)> = [
    (1, 1, 1),
    (2, 2, 1),
    (3, 2, 3),
    (Int.max_value(), 2, 3),
    (none, 2, 3),
  ]
  for (after, second, third) in cases {
    expect stub_sketch("a>b x b c>d y d e>f z f", after) == [
      "x 0>(1)",
      "b (1)>*",
      "y 0>({second})",
      "d ({second})>*",
      "z 0>({third})",
      "f ({third})>*",
    ]
  }
}

test "cut links that share a label move the count on once" {
  expect stub_sketch("a>c x b>c y c d>e z e f>g w g", after: 2)
    == ["x 0>(1)", "y 0>(1)", "c (1)>*", "z 0>(2)", "e (2)>*", "w 0>(1)", "g (1)>*"]
}

test "the count can start over within a row" {
  expect stub_sketch("m>n,a,b,c a b c n>o,d o>p,e,f e d f p", after: 3, max_lanes: 2, main: "m")
    == ["m *>(1) *>(2)", "b (1)>*", "c (2)>*", "o 1>(3) *>(1)", "d (3)>*", "f (1)>*"]
}

test "trunks share the count with ordinary stubs" {
  expect stub_sketch("a>b x b c>d y d p=e,f,g e f g h>i z i", after: 2) == [
    "x 0>(1)", "b (1)>*", "y 0>(2)", "d (2)>*", "e 0=(1:f,g)", "f (1)>*", "g (1)>*", "z 0>(2)",
    "i (2)>*",
  ]
}

test "trunks' stubs arrive by their numbers, after the ordinary one" {
  expect stub_sketch("a>b x b c>d y d p=e,f q=e,f r>f z e f", after: 3)[4..]
    == ["q 0=(3:e,f)", "r 0=(1:e,f)", "z 0>(2)", "e (1)>* (3)>*", "f (2)>* (1)>* (3)>*"]
}

test "250 cuts start over twice after 99" {
  cuts = stub_sketch("a>b x b ".repeat(250), after: 99).filter(line => line.starts_with("x"))
  expect cuts.size == 250 and cuts[98] == "x 0>(99)" and cuts[99] == "x 0>(1)"
  expect cuts[249] == "x 0>(52)"
}

test "the count skips a label whose target hasn't come" {
  expect stub_sketch("l>far w a>b x b c>d y d far e>f z f", after: 2)
    == ["w 0>(1)", "x 0>(2)", "b (2)>*", "y 0>(2)", "d (2)>*", "far (1)>*", "z 0>(1)", "f (1)>*"]
}

test "a trunk's label is in use until its last target" {
  expect stub_sketch("p=a,b w a c>d x d b e>f y f", after: 1)
    == ["w 0=(1:a,b)", "a (1)>*", "x 0>(2)", "d (2)>*", "b (1)>*", "y 0>(1)", "f (1)>*"]
}

test "labels go above the setting only while all those up to it are in use" {
  expect stub_sketch("a>b,c,d b c d e>f x f", after: 1)
    == ["a *>(1) *>(2)", "c (1)>*", "d (2)>*", "x 0>(1)", "f (1)>*"]
}

test "after a label above the setting, the count goes back to the lowest free one" {
  expect stub_sketch("a>b,c,d b c>e x d e>f y f", after: 1)
    == ["a *>(1) *>(2)", "c (1)>*", "x 0>(1)", "d (2)>*", "e (1)>*", "y 0>(1)", "f (1)>*"]
}

test "trunks with no lane and a cut main line each get their label again" {
  expect stub_sketch("m=n,a,b a b n=o,c,d c d o", after: 2, main: "m") == [
    "m *=(1:a,b)", "a (1)>* 0>(2)", "b (1)>*", "n (2)>* *=(1:c,d)", "c (1)>* 0>(2)", "d (1)>*",
    "o (2)>*",
  ]
}

test "a label is in use through the row at which it last arrives" {
  expect stub_sketch("a>c b>d c d e>f x f", after: 1)
    == ["b 0>(1)", "c (1)>* 0>(2)", "d (2)>*", "x 0>(1)", "f (1)>*"]
  expect stub_sketch("a>b x b>c,d c d", after: 1) == ["x 0>(1)", "b (1)>* *>(2)", "d (2)>*"]
}

test "a label is free from the row after that" {
  expect stub_sketch("a>b x b>c y c", after: 1) == ["x 0>(1)", "b (1)>*", "y 0>(1)", "c (1)>*"]
}

test "the count skips a label that arrives at the row" {
  expect stub_sketch("a>z x b>c y c d>e z e", after: 2)
    == ["x 0>(1)", "y 0>(2)", "c (2)>*", "z (1)>* 0>(2)", "e (2)>*"]
}

test "a trunk's label is in use through the row of its last target" {
  expect stub_sketch("p=a,b x a c>d b d", after: 1)
    == ["x 0=(1:a,b)", "a (1)>*", "b (1)>* 0>(2)", "d (2)>*"]
}

test "a cut link to the row's own id doesn't share the label that arrives there" {
  expect stub_sketch("a>b x b>c,b c b", after: 1) == ["x 0>(1)", "b (1)>* *>(2)", "b (2)>*"]
}

test "the setting is 1 or more" {
  expect LabelLimit.of(each(0, -1)) is none and LabelLimit.of(1) == 1
}
