// Draws large lists in a real build, and prints how long each one took.

import branch_lanes { Gutter, LabelLimit, LaneLimit, Link, Row }
import json
import random

const page_size = 1000

data Broken { why: Text }

Broken is Shown {
  fn text(self) -> Text { @why }
}

// Row ids are as long as a commit's hash.
fn id_of(index: Int) -> Text { index.zero_pad(40) }

fn draw_list(
  name: Str,
  row_count: Int,
  max_lanes: LaneLimit,
  after: LabelLimit?,
  targets_of: fn(Int) -> List<Int>,
) {
  var gutter = Gutter<Text>.new(max_lanes, main: id_of(0), restart_labels_after: after)
  var spent = 0s, unmatched = Map<Size, Text>()
  for start in 0..row_count by page_size {
    rows = List.filled_by(min(page_size, row_count - start), offset => {
      targets = targets_of(start + offset).filter(target => target < row_count)
      Row {
        id: id_of(start + offset),
        links: targets.map(target => Link { target: id_of(target) }),
      }
    })

    began = Clock.monotonic()
    page = gutter.add_page(rows)
    spent += Clock.monotonic() - began
    for row in page {
      if row.width > max_lanes { fail Broken { why: "{name}: a row is too wide" } }
      for segment in row.segments {
        match segment {
          :cut_line(_, label, target, _) | :cut_link(_, label, target) => {
            is_new = not unmatched.has(label)
            if unmatched.get_or_insert(label, target) != target {
              fail Broken { why: "{name}: label {label} leads to two rows" }
            }

            if is_new and after is some(limit) and label > max(limit, unmatched.size) {
              fail Broken { why: "{name}: label {label} is needlessly high" }
            }
          }
          :arrives(_) | :passes(_, _, _) | :leaves(_, _, _) | :resumes(_) => {}
          else => fail Broken { why: "{name}: a trunk was drawn" }
        }
      }

      // A label is in use through the row at which it arrives.
      for segment in row.segments {
        if segment is :resumes(label) { _ = unmatched.swap_remove(label) }
      }
    }
  }

  if not unmatched.is_empty() or not gutter.missing_targets().is_empty() {
    fail Broken { why: "{name}: a link is left open" }
  }

  Console.print("{name}: {row_count.with_commas()} rows in {spent.ms()} ms")
}

// Draws a marked post, and checks that each reply is reached once. With one lane, its trunk is cut.
fn draw_thread(
  reply_count: Size,
  max_lanes: LaneLimit,
  after: LabelLimit?,
  importance_of: fn(Int) -> Int,
) {
  name = "a trunk in {max_lanes.with_noun("lane", "lanes")}"
  links =
    List.filled_by(reply_count, at => Link { target: id_of(at), importance: importance_of(at) })
  began = Clock.monotonic()
  var gutter = Gutter<Text>.new(max_lanes, restart_labels_after: after)
  _ = gutter.add(Row { id: "post", links, shares_trunk: true })
  for page, replies in links.chunks(page_size).list() {
    for row in gutter.add_page(replies.map(link => Row { id: link.target })) {
      by_trunk = row.segments.count(segment => segment is :taps(_, _) | :arrives(_))
      by_stub = row.segments.count(segment => segment == :resumes(1))
      if by_trunk + by_stub != 1 or (max_lanes > 1 and by_stub > 0) {
        fail Broken { why: "{name}: a reply isn't reached as it should be" }
      }
    }

    if page == 0 { gutter = json.decode<Gutter<Text>>(json.encode(gutter)) }
  }

  if not gutter.missing_targets().is_empty() { fail Broken { why: "{name}: a link is left open" } }

  spent = Clock.monotonic() - began
  if spent > 10s { fail Broken { why: "{name}: it took {spent}" } }
  Console.print("{name}: {reply_count.with_commas()} replies in {spent.ms()} ms, with one save")
}

fn draw_all(after: LabelLimit?) {
  var rng = random.new(1)
  draw_list("a history in 8 lanes", 1_000_000, 8, after, row => [
    row + 1 + rng.below(5),
    row + 1 + rng.below(200),
  ])
  draw_list("one post with every reply", 1_000_000, 8, after, row => {
    if row == 0 { List.filled_by(999_999, reply => reply + 1) } else { [] }
  })

  draw_list("short cuts while 200,000 labels are in use", 600_000, 1, after, row => {
    if row == 0 { List.filled_by(200_000, reply => reply + 400_000) } else { [row + 2] }
  })

  draw_list("a gutter of 1,000 lanes", 20_000, 1000, after, row => [row + 1, row + 1500])
  for max_lanes in 1..=2 {
    draw_thread(200_000, max_lanes, after, _ => 0)
    draw_thread(200_000, max_lanes, after, _ => rng.below(1000))
  }
}

fn main() {
  draw_all(after: none)
  Console.print("With labels that start over after 99:")
  draw_all(after: 99)
}
