// Keeps a copy of the state for each page after a huge post has gone by, and checks the peak
// memory.

import branch_lanes { Gutter, Link, Row }
import unix

const reply_count = 200_000
const max_megabytes = 150

data TooLarge { name: Text, megabytes: Int }

TooLarge is Shown {
  fn text(self) -> Text { "{@name}: the peak is {@megabytes} MB" }
}

fn keep_copies(name: Str, take gutter: Gutter<Text>, shares_trunk: Bool, more: [Link<Text>] = []) {
  links = List.filled_by(reply_count, reply => Link<Text> { target: "reply {reply}" })
  _ = gutter.add(Row { id: "post", links: links + more, shares_trunk })
  for link in links { _ = gutter.add(Row { id: link.target }) }

  var copies = List<Gutter<Text>>()
  for page in 0..500 {
    _ = gutter.add_page(List.filled_by(100, row => Row<Text> { id: "{page}.{row}" }))
    copies.push(copy gutter)
  }

  :ok(_, _, peak) = Process.resource_usage() else panic("the peak memory can't be read")
  megabytes = peak / 1_000_000
  if megabytes >= max_megabytes { fail TooLarge { name, megabytes } }
  Console.print("{name}: {copies.size} copies, and the peak so far is {megabytes} MB")
}

fn main() {
  keep_copies("unmarked", Gutter.new(3), shares_trunk: false)
  keep_copies("starting over", Gutter.new(3, restart_labels_after: 99), shares_trunk: false)
  keep_copies("a cut trunk", Gutter.new(1), shares_trunk: true)
  keep_copies("one target left", Gutter.new(3), true, [Link { target: "late", importance: 1 }])
}
