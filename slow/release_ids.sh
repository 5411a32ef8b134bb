#!/bin/sh
# A release proves some of the package's claims afresh for the program's type of id. So this
# releases a program that makes every call, for each kind of type. Run it from the package's folder
# after changing a claim. It takes about ten minutes.
. test/fresh_project.sh

# Takes the type, two different values of it, and any declarations that it needs.
expect_release_for() {
  expect_release "2 0" <<END
import json { Json }
import me/branch_lanes { Gutter, Row, draw }

${4:-}
type Id = $1
data Saved { gutter: Gutter<Id> }
Saved is Json

fn main() {
  first: Id = $2
  second: Id = $3
  rows = [Row<Id>(first, [second], shares_trunk: true), Row<Id>(second, [])]
  var gutter = Gutter<Id>.new(2, main: some(first), restart_labels_after: 99)
  _ = gutter.add(rows[0])
  gutter = json.decode<Saved>(json.encode(Saved { gutter })).gutter
  _ = gutter.add_page(rows[1..])
  Console.print("{draw(rows, gutter.max_lanes()).size} {gutter.missing_targets().size}")
}
END
}

expect_release_for Text '"a"' '"b"'
expect_release_for u64 1 2
expect_release_for Bool false true
expect_release_for Char "'a'" "'b'"
expect_release_for 'Int where 1 <= it <= 99' 1 2
expect_release_for 'Int?' none 'some(2)'
expect_release_for '(Int, Text)' '(1, "a")' '(2, "a")'
expect_release_for 'List<Text>' '["a"]' '["a", "b"]'
expect_release_for '[u8; 20]' '[1; 20]' '[2; 20]'
expect_release_for Node :root ':post(2)' 'type Node = root | post(Int) | user(Text)'
expect_release_for Job 'Job { name: "a", run: 1 }' 'Job { name: "a", run: 2 }' \
  'data Job { name: Text, run: Int }'
