// A discussion, in which each post's replies share a trunk.

import branch_lanes { Gutter, LaneLimit, Link, Row }
import markup
import ./svg

data Post { id: Text, depth: Size, text: Text, replies: List<Text> = [] }

const posts: List<Post> = [
  Post { id: "a", depth: 0, text: "Where shall we meet?", replies: ["b", "i", "j"] },
  Post { id: "b", depth: 1, text: "In the park", replies: ["c", "g", "h"] },
  Post { id: "c", depth: 2, text: "What if it rains?", replies: ["d", "e", "f"] },
  Post { id: "d", depth: 3, text: "There's a bandstand" },
  Post { id: "e", depth: 3, text: "Bring a coat" },
  Post { id: "f", depth: 3, text: "It won't" },
  Post { id: "g", depth: 2, text: "By which gate?" },
  Post { id: "h", depth: 2, text: "I'll bring a blanket" },
  Post { id: "i", depth: 1, text: "At the library" },
  Post { id: "j", depth: 1, text: "At my place", replies: ["k", "l"] },
  Post { id: "k", depth: 2, text: "Is there room?" },
  Post { id: "l", depth: 2, text: "That suits me" },
]

// Minus the depth keeps the outer trunks when room runs out.
fn row_of(post: Post) -> Row<Text> {
  links = post.replies.map(target => Link<Text> { target, importance: -post.depth })
  Row { id: post.id, links, shares_trunk: true }
}

pub fn picture(max_lanes: LaneLimit) -> Html {
  var gutter = Gutter<Text>.new(max_lanes)
  svg.picture(gutter.add_page(posts.map(row_of)), posts.map(post => post.text))
}
