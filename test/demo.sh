#!/bin/sh
# The demo prints README.md's pictures, and refuses arguments that it doesn't understand.
set -eu

work=$(mktemp -d)
trap 'rm -rf "$work"' EXIT
stet build demo/main.stet -o "$work/demo"

# Takes the picture's file, and then the demo's arguments.
expect_picture() {
  picture=$1
  shift
  "$work/demo" "$@" > "$work/out"
  cmp "$work/out" "$picture"
}

expect_usage() {
  code=0
  "$work/demo" "$@" > "$work/out" 2> "$work/err" || code=$?
  if [ "$code" != 2 ]; then
    echo "demo $* exited with $code"
    exit 1
  fi

  cmp "$work/out" /dev/null
  echo 'usage: demo [thread] [MAX_LANES], where MAX_LANES is 1 or more' | cmp "$work/err" -
}

expect_picture demo/history.svg
expect_picture demo/thread.svg thread
expect_usage 0
expect_usage thread x
expect_usage 3 4
