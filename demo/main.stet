// Prints a picture of a document's history, newest first, or with `thread`, of a discussion. The
// last argument is the lane limit.

import branch_lanes { Gutter, LaneLimit, Link, Row }
import markup
import ./svg
import ./thread

data Revision { id: Text, title: Text, based_on: List<Text>, quotes: List<Text> = [] }

const history: List<Revision> = [
  Revision { id: "n", title: "Try a new cover", based_on: ["l"] },
  Revision { id: "m", title: "Publish", based_on: ["l", "k"], quotes: ["b"] },
  Revision { id: "l", title: "Merge the figures", based_on: ["h", "j"] },
  Revision { id: "k", title: "Legal review", based_on: ["d"] },
  Revision { id: "j", title: "Add captions", based_on: ["f"], quotes: ["c"] },
  Revision { id: "i", title: "Start a translation", based_on: ["g"] },
  Revision { id: "h", title: "Fix typos", based_on: ["e"] },
  Revision { id: "g", title: "Add a glossary", based_on: ["e"] },
  Revision { id: "f", title: "Draw the figures", based_on: ["d"] },
  Revision { id: "e", title: "Write the summary", based_on: ["d"], quotes: ["c"] },
  Revision { id: "d", title: "Second draft", based_on: ["b"] },
  Revision { id: "c", title: "Interview notes", based_on: ["a"] },
  Revision { id: "b", title: "First draft", based_on: ["a"] },
  Revision { id: "a", title: "Outline", based_on: [] },
]

// What a revision is based on matters more than what it quotes.
fn row_of(revision: Revision) -> Row<Text> {
  bases = revision.based_on.map(target => Link<Text> { target, importance: 1 })
  Row { id: revision.id, links: bases + revision.quotes.map(target => Link<Text> { target }) }
}

fn picture(max_lanes: LaneLimit) -> Html {
  var gutter = Gutter<Text>.new(max_lanes, main: "m")
  drawn = history.chunks(5).list().flat_map(page => gutter.add_page(page.map(row_of)))
  svg.picture(drawn, history.map(revision => revision.title))
}

fn lane_limit(arg: [u8]) -> LaneLimit? { LaneLimit.of(try arg.to_int()) }

fn chosen_picture() -> Html? {
  match Env.args() {
    [] => picture(3)
    ["thread"] => thread.picture(3)
    ["thread", limit] => thread.picture(try lane_limit(limit))
    [limit] => picture(try lane_limit(limit))
    else => none
  }
}

fn main() -> u8 {
  chosen = chosen_picture() else {
    Log.line("usage: demo [thread] [MAX_LANES], where MAX_LANES is 1 or more")
    return 2
  }

  Console.print(chosen.text())
  0
}
