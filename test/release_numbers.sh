#!/bin/sh
# A program with whole numbers for ids can be released.
. test/fresh_project.sh

expect_release 2 <<'END'
import me/branch_lanes { Row, draw }

fn main() { Console.print("{draw([Row<Int>(1, [2]), Row<Int>(2, [])], 2).size}") }
END
