// A copy of the state takes room for the links that are open now, whatever came earlier.

import branch_lanes { Gutter, LabelLimit, LaneLimit, Link, Row }
import random
import sim

// Tables may have some room to spare, and even an empty state takes a little.
const bytes_per_link = 600
const bytes_at_least = 4000

fn bytes_to_copy(gutter: Gutter<Int>) -> Int {
  var copies = List<Gutter<Int>>()
  sim.bytes_allocated(() => copies.push(copy gutter))
}

// Adds the posts, and then every row that they link to, in an order that the seed chooses.
fn expect_small_copies(take gutter: Gutter<Int>, posts: [Row<Int>], seed: u64) {
  _ = gutter.add_page(posts)
  var links_to = Map<Int, Int>()
  for post in posts {
    for link in post.links { links_to.increment(link.target) }
  }

  var rng = random.new(seed), replies = links_to.keys()
  rng.shuffle(edit replies)
  var open_links = links_to.values().sum()
  for at, id in replies {
    width = gutter.add(Row { id }).width
    open_links -= links_to[id]

    // Measuring each time that the replies left have halved keeps this quick.
    if u64(replies.size - at).count_ones() == 1 {
      lanes = if open_links > 0 { width } else { 0 }
      expect bytes_to_copy(gutter) <= bytes_at_least + bytes_per_link * open_links + 100 * lanes
    }
  }
}

type Count = Int where 0 <= it <= 400
type Limit = Int where 1 <= it <= 4

// A post that links to a run of ids. One of those links may matter more than the others.
data Post { first: Count, count: Count, best: Count, shares_trunk: Bool }

fn Post.row(self) -> Row<Int> {
  links =
    List.filled_by(@count, at => Link<Int> { target: @first + at, importance: Int(at == @best) })
  Row { id: -1, links, shares_trunk: @shares_trunk }
}

test "a copy shrinks as links close" (
  posts: List<Post>,
  max_lanes: Limit,
  after: Limit?,
  seed: u64,
) {
  expect_small_copies(Gutter.new(max_lanes, none, after), posts.map(post => post.row()), seed)
}

test "a copy shrinks after very many posts, whether their trunks are whole or cut" {
  (max_lanes, post_count): (LaneLimit, Size) = each((1, 20_000), (500, 500))
  after: LabelLimit? = each(none, some(99))
  posts = List.filled_by(post_count, _ => Row<Int>(-1, [0, 1], shares_trunk: true))
  expect_small_copies(Gutter.new(max_lanes, none, after), posts, seed: 1)
}
