// Draws large lists in a real build, and prints how long each one took.

import branch_lanes { Gutter, LaneLimit, Link, Row }
import random

const page_size = 1000

data Broken { why: Text }

Broken is Shown {
  fn text(self) -> Text { @why }
}

// Row ids are as long as a commit's hash.
fn id_of(index: Int) -> Text { index.zero_pad(40) }

fn draw_list(name: Str, row_count: Int, max_lanes: LaneLimit, targets_of: fn(Int) -> List<Int>) {
  var gutter = Gutter<Text>.new(max_lanes, main: id_of(0)), spent = 0s, unmatched = Set<Size>()
  for start in 0..row_count by page_size {
    rows = List.filled_by(min(page_size, row_count - start), offset => {
      targets = targets_of(start + offset).filter(target => target < row_count)
      Row {
        id: id_of(start + offset),
        links: targets.map(target => Link { target: id_of(target) }),
      }
    })

    began = Clock.monotonic()
    page = gutter.add_page(rows)
    spent += Clock.monotonic() - began
    for row in page {
      if row.width > max_lanes { fail Broken { why: "{name}: a row is too wide" } }
      for segment in row.segments {
        match segment {
          :cut_line(_, label, _, _) | :cut_link(_, label, _) => unmatched.add(label)
          :resumes(label) => _ = unmatched.swap_remove(label)
          :arrives(_) | :passes(_, _, _) | :leaves(_, _, _) => {}
          else => fail Broken { why: "{name}: a trunk was drawn" }
        }
      }
    }
  }

  if not unmatched.is_empty() or not gutter.missing_targets().is_empty() {
    fail Broken { why: "{name}: a link is left open" }
  }

  Console.print("{name}: {row_count.with_commas()} rows in {spent.ms()} ms")
}

fn main() {
  var rng = random.new(1)
  draw_list("a history in 8 lanes", 1_000_000, 8, row => [
    row + 1 + rng.below(5),
    row + 1 + rng.below(200),
  ])
  draw_list("one post with every reply", 1_000_000, 8, row => {
    if row == 0 { List.filled_by(999_999, reply => reply + 1) } else { [] }
  })

  draw_list("a gutter of 1,000 lanes", 20_000, 1000, row => [row + 1, row + 1500])
}
