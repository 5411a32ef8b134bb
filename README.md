# branch_lanes

A Stet package that draws the links among a list's rows in a narrow gutter of lanes, as for a
threaded discussion, job dependencies or a document's history. It opens, joins and shifts lanes,
keeps a main line straight, and cuts the least important links into pairs of stubs when it runs out
of room. It returns segments, which you paint however you like.

![A document's history in three lanes](demo/history.svg)

## Using it

Add this folder to your project with `stet add DIR me/branch_lanes`. Then:

```stet
import me/branch_lanes { Gutter, Link, Row, Segment }

fn main() {
  // At most two lanes. The main line starts at "ship", and follows each row's first link.
  var gutter = Gutter<Text>.new(2, main: "ship")

  links: List<Link<Text>> = [
    Link { target: "build" },
    Link { target: "docs" },
    Link { target: "test", importance: 1 },
  ]

  first_page = gutter.add_page([Row { id: "ship", links }, Row<Text>("test", ["build"])])
  second_page = gutter.add_page([Row<Text> { id: "docs" }, Row<Text> { id: "build" }])
  for row in first_page + second_page {
    Console.print("dot in lane {row.dot}: {row.segments.map(describe).join(", ")}")
  }
}

fn describe(segment: Segment<Text>) -> Text {
  match segment {
    :arrives(_) => "line arrives"
    :passes(from, to, _) => "line from lane {from} to {to}"
    :leaves(_, to, _) => "link to lane {to}"
    :cut_line(_, label, target, _) | :cut_link(_, label, target) => "stub {label} to {target}"
    :resumes(label) => "stub {label} arrives"
    :opens_trunk(_, to, _) => "trunk to lane {to}"
    :taps(from, _) => "tap from lane {from}"
    :cut_trunk(_, label, targets, _) | :cut_trunk_links(_, label, targets) =>
      "stub {label} to {targets.join(" and ")}"
  }
}
```

It prints:

```text
dot in lane 0: link to lane 0, stub 1 to docs, link to lane 1
dot in lane 1: line from lane 0 to 0, line arrives, link to lane 0
dot in lane 1: stub 1 arrives, line from lane 0 to 0
dot in lane 0: line arrives
```

Rows go in display order. A link leads to the next later row that has its target's id, and an id can
be of any type that a Map's key can. Your program's first release takes half a minute or more, since
Stet proves part of the package again for your type of id.

| Call | What it does |
|-|-|
| `Gutter<Id>.new(max_lanes, main, restart_labels_after)` | Starts a drawing. `max_lanes` is 1 or more, and the others are optional. |
| `gutter.add(row)`, `gutter.add_page(rows)` | Draws the next row or page. What has been drawn never changes. |
| `gutter.missing_targets()` | The ids that were linked to, or given as `main`, and haven't come. Check it after the last page. |
| `draw(rows, max_lanes, main, restart_labels_after)` | Draws a whole list, and fails if a link or `main` leads to no row. |

The Gutter is the state for the next page. It's an ordinary value, so you can keep a copy for each
page, or save it with `json.encode(gutter)` and load it with `json.decode<Gutter<Text>>(text)`. It
holds only the lanes and the links that are open now. The time and the memory that a copy takes go
with those, however many links were open earlier.

## Threads

Mark a row with `shares_trunk`, and all its links go on one line, its trunk, which taps each target
as it passes. A post with any number of replies then needs just two lanes.

```stet
data Post { id: Text, depth: Size, text: Text, replies: List<Text> = [] }

fn row_of(post: Post) -> Row<Text> {
  links = post.replies.map(target => Link<Text> { target, importance: -post.depth })
  Row { id: post.id, links, shares_trunk: true }
}
```

![A thread in three lanes](demo/thread.svg)

Minus the depth is a good importance in a thread, since it keeps the outer trunks. This one has
three lanes, so its deepest trunk is cut. A trunk that's cut has one stub, whose label arrives at
each target that it had left.

On a row of the main line, the first link carries that line, and the others make the trunk. A row
whose trunk would have fewer than two different targets is drawn as if it weren't marked. A trunk
never joins another line, and nothing joins it.

## Short labels

Stubs' labels count up from 1. To keep them short in a long list, give the number after which they
start over, which is 1 or more. With either of these, they go from 1 to 99, and then from 1 again:

```stet
var gutter = Gutter<Text>.new(3, restart_labels_after: 99)
drawn = draw(rows, 3, restart_labels_after: 99)
```

That changes only the numbers on stubs, and the order of those that arrive at a row. The setting and
the place in the count are saved with the state.

A label is in use through the whole row at which it last arrives. The count skips one that's still
in use, so that no stub seems to lead to the wrong row. If all 99 are in use at once, a new stub
gets the lowest free number above 99, so your renderer should still allow for a longer label.

## Painting a row

A drawn row has a `dot` (its lane, counted from 0), a `color`, a `width` in lanes, and `segments`.
The dot is halfway between the row's top and bottom edges.

| Segment | What to paint |
|-|-|
| `arrives(color)` | A line from the top edge straight down to the dot |
| `passes(from, to, color)` | A line from the top edge straight down lane `from` to the dot's level, and then over to lane `to` at the bottom edge |
| `leaves(link, to, color)` | A line from the dot to lane `to` at the bottom edge, for the row's link at index `link` |
| `cut_line(from, label, target, color)` | An arrow from the top edge in lane `from`. End it above the dot's level and turn it aside, since the dot may have taken that lane |
| `cut_link(link, label, target)` | An arrow out of the dot |
| `resumes(label)` | An arrow into the dot, which continues the arrows in earlier rows that its label was last given to. A row may have several: its ordinary one, and then trunks' in label order |
| `opens_trunk(first_link, to, color)` | A line from the dot to lane `to` at the bottom edge, for all the row's links from index `first_link` on |
| `taps(from, color)` | A line from the top edge in lane `from` to the dot, which may cross other lanes |
| `cut_trunk(from, label, targets, color)` | An arrow like `cut_line`'s, which stands for all of `targets` |
| `cut_trunk_links(first_link, label, targets)` | An arrow out of the dot, for a trunk that got no lane |

A trunk `passes` a row as any line does. At a target it `taps`, or `arrives` if it's in the dot's
lane. If it has targets left, it also `passes` that row or is cut there.

A color is a number that stays the same along a branch, and is `main_color` for the main line.
demo/svg.stet is a renderer to start from. `stet build demo/main.stet -o tmp/demo` builds the demo,
and `tmp/demo 3` and `tmp/demo thread 3` print the pictures above, for a limit of 3 lanes.

That renderer keeps labels of up to four digits readable, however many a row has. No line or arrow
shows through one, and none overlaps another. A row's list of labels may hide a short stretch of a
line that passes behind it, but never a dot or an arrow's head. For longer labels, widen its
`lane_width`, or have them start over.

## What gets cut

Links to one target share a line, which counts as much as the best of them. When every lane is in
use, the one with the lowest `importance` is cut, and among equals the one that has run the longest
so far. If you know how far your links go, minus that distance makes a good importance. A row's dot
always gets a lane, even if an important line has to be cut for it. With two lanes or more,
lane 0 is kept for the main line from the top of the list until that line ends, even if a link has
to be cut while that lane is empty. Stubs take no lane.

A trunk is as old as its row, and as important as the best link that it has left. A link stops
counting at the top of the row that it reaches.

On one core, a million rows with two links each take about 1.4 seconds in 8 lanes. The time for a
row grows with its links times the lanes in use. A marked post with 200,000 replies takes under a
second, cut or not. Saving or loading the state takes time for each link that's still open. Labels
that start over add about a tenth to the time. Skipping 200,000 that are in use, at every row,
doubles it.

## What's proved

These rules are proved for ids that are Text, and for calls that return. Unless a rule says
otherwise, it holds for any rows and any Gutter, new or loaded, whether or not labels start over.
proved.stet has the rules that span rows.

Links and lanes:

- Following a link's segments leads to its target's dot, along lines or through a stub and its
  match, provided that the target comes.
- A marked row has a trunk just if that would have at least two different targets. The trunk and its
  stubs run into each target's dot once, and into no other.
- Nothing extra is drawn. Starting from a new Gutter, every segment is a piece of a link that you
  gave. No row draws a line or a link twice, and no line starts from nowhere.
- No dot or segment is outside the lane limit.
- A line that passes a row isn't in the dot's lane at the dot's level. Only lines and stubs that
  lead to a row run into its dot.
- The main line starts at the row that you chose. With two lanes or more, it goes from dot to dot in
  lane 0, and is never bent or cut.

Cuts:

- A link is cut only when every lane is kept for the main line, or has a line that ranks at least as
  high: one that's more important, or as important and no older.
- A line that's cut to make way for a dot is ranked only against the other lines that go on past
  that row. So a less important link from the dot may then take its lane.
- Starting from a new Gutter, each line has the importance and age of a link that you gave, whose
  target is still to come.

Labels:

- A stub's label isn't given to a stub that leads elsewhere, in any row up to and including its last
  target.
- No row has the same number on a stub that arrives and on one that leaves.
- Unless labels start over, no row uses a label after its last target.
- The count skips just the labels that are in use. It goes above `restart_labels_after` only if
  every number up to that is in use.
- That setting changes no dot's lane or color, no row's width, and no line at the edge between two
  rows. That the segments within a row differ only in their labels, and in the order of arriving
  stubs, is only tested.

Colors:

- A line keeps its color until it ends, is cut or joins the main line. A dot that it arrives at has
  that color too, unless the dot is on the main line.
- A row's first link leaves in the dot's color, and keeps it if it starts a line. Any other new line
  gets a new color.
- Only the main line has `main_color`, and no two lines that are open at once have the same color.

Pages and whole lists:

- Splitting a page anywhere gives the same drawing and the same state, if you keep the Gutter in
  memory between pages.
- Turning a Gutter into the fields that are saved, and back, keeps its lines, its stubs, its trunks'
  targets and their importances, its settings and its place in the count. That holds for up to 2^53
  rows, colors and labels. Writing and reading those fields as JSON, and getting the same drawing
  after loading, are only tested.
- `missing_targets` is just the ids that an open line or stub leads to, and the main line's next
  row. Starting from a new Gutter, those are the ids that were linked to, or given as `main`, and
  haven't come since. So none is left after the last page just if `draw` accepts the whole list.
- `draw` refuses a list just if `main` or a link's target is missing, and names one that is.
  Otherwise it returns what a new Gutter draws for those rows, with no line or stub left open.
- No rows can make the package use an index that's out of range.

These are checked at run time:

- A `max_lanes` or a `restart_labels_after` below 1 panics, so check one that comes from your user.
- Counts of rows, colors and labels are checked for overflow.
- A state that's loaded is refused if it breaks one of the rules for it in NOTES.md. That can't show
  that it's the state you saved: one with an altered target or a lost stub is believed.

The rest is only tested, by examples, and on generated lists by a reader that follows the drawing
and a plain model of the layout:

- which free lane a dot or a line takes, when a line shifts, and that `width` is no more than needed
- which line or link is cut when several tie in both importance and age
- that labels start at 1, which cuts move the count on, and that two trunks cut in one row get
  different labels
- the order of a row's segments and of a stub's targets
- that a trunk with one target left joins no line, and that none joins it
- making a row from a list of targets
- that a copy of the state takes room only for what's open
- that the sample renderer's labels can be read, which is worked out from the SVG's coordinates

That a program which uses the package can be released is only tested too: by the scripts in test/
for ids that are Text or Int, and by slow/release_ids.sh for ten more types.
