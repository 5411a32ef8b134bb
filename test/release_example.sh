#!/bin/sh
# README.md's first example can be released, and prints what README.md shows.
. test/fresh_project.sh

first_block() {
  awk -v start='```'"$1" 'inside && $0 == "```" { exit } inside; $0 == start { inside = 1 }' \
    "$package/README.md"
}

first_block stet | expect_release "$(first_block text)"
