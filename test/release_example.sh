#!/bin/sh
# Each of README.md's programs prints what README.md shows, and the first can be released.
. test/fresh_project.sh

# Prints one of README.md's blocks. Takes its language, and its number among those, from 1.
block() {
  awk -v start='```'"$1" -v wanted="$2" \
    'inside && $0 == "```" { exit } inside; $0 == start && ++seen == wanted { inside = 1 }' \
    "$package/README.md"
}

block stet 1 | expect_release "$(block text 1)"

for number in $(seq "$(grep -c '^```stet$' "$package/README.md")"); do
  block stet "$number" > src/main.stet
  stet run > "$work/printed"
  block text "$number" | diff - "$work/printed"
done
