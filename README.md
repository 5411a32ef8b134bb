# branch_lanes

This Stet package draws the links among a list's rows in a narrow strip beside the list. It suits
any list whose rows point to later rows, such as a threaded discussion, job dependencies or a
document's history. You give it the rows, all at once or a page at a time, and it returns the pieces
of line for each row, which you paint however you like.

![A document's history in three lanes](demo/history.svg)

These are the words for what the picture shows:

- The **gutter** is the strip beside the list. It's made of columns called **lanes**, which are
  counted from 0, and you set the most that it may have. This one has three.
- Each row has a **dot** in one of the lanes.
- A **link** leads from a row to a later row, its **target**. It's drawn as a **line** that runs
  down the lanes from one dot to the other.
- When there's no lane for a link, it's **cut** into a pair of short arrows called **stubs**. One
  shows where the link breaks off, and the other arrives at its target. Both have the same number,
  their **label**.
- The **main line**, which is black here, is a chain of rows that's kept straight in lane 0. If you
  want one, you name its first row, and it follows each row's first link from there.
- A **segment** is a stub, or the piece of a line that's within one row.

## Getting started

In an empty folder, make a program and add the package to it. DIR is the folder that has this file.

```sh
stet new . tool empty
stet add DIR me/branch_lanes
```

Replace src/main.stet with this program, which draws four jobs in two pages:

```stet
import me/branch_lanes { Gutter, Link, Row, Segment }

fn main() {
  // At most two lanes. The main line starts at "ship", and follows each row's first link.
  var gutter = Gutter<Text>.new(2, main: "ship")

  links: List<Link<Text>> = [
    Link { target: "build" },
    Link { target: "docs" },
    Link { target: "test", importance: 1 },
  ]

  first_page = gutter.add_page([Row { id: "ship", links }, Row<Text>("test", ["build"])])
  second_page = gutter.add_page([Row<Text> { id: "docs" }, Row<Text> { id: "build" }])
  for row in first_page + second_page {
    Console.print("dot in lane {row.dot}: {row.segments.map(describe).join(", ")}")
  }
}

fn describe(segment: Segment<Text>) -> Text {
  match segment {
    :arrives(_) => "line arrives"
    :passes(from, to, _) => "line from lane {from} to {to}"
    :leaves(_, to, _) => "link to lane {to}"
    :cut_line(_, label, target, _) | :cut_link(_, label, target) => "stub {label} to {target}"
    :resumes(label) => "stub {label} arrives"
    :opens_trunk(_, to, _) => "trunk to lane {to}"
    :taps(from, _) => "tap from lane {from}"
    :cut_trunk(_, label, targets, _) | :cut_trunk_links(_, label, targets) =>
      "stub {label} to {targets.join(" and ")}"
  }
}
```

Then `stet run` prints a line for each row:

```text
dot in lane 0: link to lane 0, stub 1 to docs, link to lane 1
dot in lane 1: line from lane 0 to 0, line arrives, link to lane 0
dot in lane 1: stub 1 arrives, line from lane 0 to 0
dot in lane 0: line arrives
```

There's no third lane, so the link to "docs" is cut, and the more important one to "test" is kept.

Rows go in display order. A link leads to the next later row that has its target's id, and an id can
be of any type that a Map's key can. Your program's first release takes half a minute or more, since
Stet proves part of the package again for your type of id.

These are the main calls:

| Call | What it does |
|-|-|
| `Gutter<Id>.new(max_lanes, main, restart_labels_after)` | Starts a drawing. `max_lanes` is 1 or more, and the others are optional. |
| `gutter.add(row)`, `gutter.add_page(rows)` | Draws the next row or page. What has been drawn never changes. |
| `gutter.missing_targets()` | Returns the ids that were linked to, or given as `main`, and haven't come. Check it after the last page. |
| `draw(rows, max_lanes, main, restart_labels_after)` | Draws a whole list, and fails if a link or `main` leads to no row. |

The Gutter is the state for the next page. It's an ordinary value, so you can keep a copy for each
page, or save it with `json.encode(gutter)` and load it with `json.decode<Gutter<Text>>(text)`. It
holds only the lanes and the links that are open now. The time and the memory that a copy takes go
with those, however many links were open earlier.

## Threads

Mark a row with `shares_trunk`, and all its links go on one line, its **trunk**. As the trunk passes
each target, one short line called a **tap** joins it to that row's dot. A post with any number of
replies then needs just two lanes. This is a whole program too:

```stet
import me/branch_lanes { Link, Row, draw }

data Post { id: Text, depth: Size, replies: List<Text> = [] }

fn row_of(post: Post) -> Row<Text> {
  links = post.replies.map(target => Link<Text> { target, importance: -post.depth })
  Row { id: post.id, links, shares_trunk: true }
}

fn main() {
  posts = [
    Post { id: "question", depth: 0, replies: ["yes", "no", "maybe"] },
    Post { id: "yes", depth: 1 },
    Post { id: "no", depth: 1 },
    Post { id: "maybe", depth: 1 },
  ]

  for index, row in draw(posts.map(row_of), 2) {
    taps = row.segments.count(segment => segment is :taps(_, _))
    Console.print("{posts[index].id}: dot in lane {row.dot}, taps: {taps}")
  }
}
```

The trunk runs down lane 0 and ends in the last reply's dot, so the program prints:

```text
question: dot in lane 0, taps: 0
yes: dot in lane 1, taps: 1
no: dot in lane 1, taps: 1
maybe: dot in lane 0, taps: 0
```

demo/thread.stet draws a longer thread in the same way:

![A thread in three lanes](demo/thread.svg)

Minus the depth is a good importance in a thread, since it keeps the outer trunks. This one has
three lanes, so its deepest trunk is cut. A trunk that's cut has one stub, whose label arrives at
each target that it had left.

On a row of the main line, the first link carries that line, and the others make the trunk. A row
whose trunk would have fewer than two different targets is drawn as if it weren't marked. A trunk
never joins another line, and nothing joins it, even when it has one target left.

## Short labels

Stubs' labels count up from 1. To keep them short in a long list, give the number after which they
start over to `draw` or `Gutter.new`. It's 1 or more, and 99 suits a real list. This whole program
uses 2:

```stet
import me/branch_lanes { Row, draw }

fn main() {
  // There's just one lane, so each x's dot cuts the link from a to b.
  trio: List<Row<Text>> = [Row("a", ["b"]), Row("x", []), Row("b", [])]
  for row in draw(trio + trio + trio, 1, restart_labels_after: 2) {
    for segment in row.segments {
      if segment is :resumes(label) { Console.print("stub {label} arrives") }
    }
  }
}
```

It prints:

```text
stub 1 arrives
stub 2 arrives
stub 1 arrives
```

The setting changes only the numbers on stubs, and the order of those that arrive at a row. It and
the place in the count are saved with the state.

A label is in use from its first stub through the whole row at which it last arrives. The count
skips one that's still in use, so that no stub seems to lead to the wrong row. If every number up to
the setting is in use, a new stub gets the lowest free one above it, so your renderer should still
allow for a longer label.

## Painting a row

A drawn row has a `dot` (its lane, counted from 0), a `color`, a `width` in lanes, and `segments`.
The dot is halfway between the row's top and bottom edges.

| Segment | What to paint |
|-|-|
| `arrives(color)` | A line from the top edge straight down to the dot |
| `passes(from, to, color)` | A line from the top edge straight down lane `from` to the dot's level, and then over to lane `to` at the bottom edge |
| `leaves(link, to, color)` | A line from the dot to lane `to` at the bottom edge, for the row's link at index `link` |
| `cut_line(from, label, target, color)` | An arrow from the top edge in lane `from`. End it above the dot's level and turn it aside, since the dot may have taken that lane |
| `cut_link(link, label, target)` | An arrow out of the dot |
| `resumes(label)` | An arrow into the dot, which continues the arrows in earlier rows that its label was last given to. A row may have several: its ordinary one, and then trunks' in label order |
| `opens_trunk(first_link, to, color)` | A line from the dot to lane `to` at the bottom edge, for all the row's links from index `first_link` on |
| `taps(from, color)` | A line from the top edge in lane `from` to the dot, which may cross other lanes |
| `cut_trunk(from, label, targets, color)` | An arrow like `cut_line`'s, which stands for all of `targets` |
| `cut_trunk_links(first_link, label, targets)` | An arrow out of the dot, for a trunk that got no lane |

A trunk `passes` a row as any line does. At a target it `taps`, or `arrives` if it's in the dot's
lane. If it has targets left, it also `passes` that row or is cut there.

A color is a number that stays the same along a branch, and is `main_color` for the main line.
demo/svg.stet is a renderer that you can copy, and the sizes to adjust are at its top. In this
package's folder, these commands build the demo and print the pictures above, in three lanes:

```sh
stet build demo/main.stet -o tmp/demo
tmp/demo 3
tmp/demo thread 3
```

That renderer keeps labels of up to four digits readable, however many a row has. No line or arrow
shows through one, and none overlaps another. A row's list of labels may hide a short stretch of a
line that passes behind it, but never a dot or an arrow's head. For longer labels, widen its
`lane_width`, or have them start over.

## What gets cut

Links to one target share a line, which counts as much as the best of them. When every lane is in
use, the one with the lowest `importance` is cut, and among equals the one that has run the longest
so far. If you know how far your links go, minus that distance makes a good importance. A row's dot
always gets a lane, even if an important line has to be cut for it. With two lanes or more,
lane 0 is kept for the main line from the top of the list until that line ends, even if a link has
to be cut while that lane is empty. Stubs take no lane.

A trunk is as old as its row, and as important as the best link that it has left. A link stops
counting at the top of the row that it reaches.

## Speed

On one core, a million rows with two links each take about 1.4 seconds in 8 lanes. The time for a
row grows with its links times the lanes in use. A marked post with 200,000 replies takes under a
second, cut or not. Saving or loading the state takes time for each link that's still open. Labels
that start over add about a tenth to the time. Skipping 200,000 that are in use, at every row,
doubles it.

## What's proved

Stet proves the promises that you rely on most:

1. You can follow every link to its target, along a line or through a matching pair of stubs,
   provided that the target comes. Starting from a new Gutter, nothing that's drawn leads to a row
   that wasn't linked.
2. The gutter never has more lanes than you allow.
3. No line passes through the dot of a row that it doesn't lead to.
4. With two lanes or more, the main line runs straight down lane 0.
5. You get the same drawing however you split the rows into pages, if you keep the Gutter in memory.
   Getting the same drawing after saving it as JSON is only tested.

The proofs are for ids that are Text, and for calls that return. They end at the segments, so the
sample renderer is only tested. In this package's folder, `stet prove --thorough` checks the proofs,
and `stet test --thorough --scripts` runs the tests.

### The proved rules in full

Unless a rule says otherwise, it holds for any rows and any Gutter, new or loaded, whether or not
labels start over. proved.stet has the rules that span rows.

Links and lanes:

- Following a link's segments leads to its target's dot, along lines or through a stub and its
  match, provided that the target comes.
- A marked row has a trunk just if that would have at least two different targets. The trunk and its
  stubs run into each target's dot once, and into no other.
- Nothing extra is drawn. Starting from a new Gutter, every segment is a piece of a link that you
  gave. No row draws a line or a link twice, and no line starts from nowhere.
- No dot or segment is outside the lane limit.
- A line that passes a row isn't in the dot's lane at the dot's level. Only lines and stubs that
  lead to a row run into its dot.
- The main line starts at the row that you chose. With two lanes or more, it goes from dot to dot in
  lane 0, and is never bent or cut.

Cuts:

- A link is cut only when every lane is kept for the main line, or has a line that ranks at least as
  high: one that's more important, or as important and no older.
- A line that's cut to make way for a dot is ranked only against the other lines that go on past
  that row. So a less important link from the dot may then take its lane.
- Starting from a new Gutter, each line has the importance and age of a link that you gave, whose
  target is still to come.

Labels:

- A stub's label isn't given to a stub that leads elsewhere, in any row up to and including its last
  target.
- No row has the same number on a stub that arrives and on one that leaves.
- Unless labels start over, no row uses a label after its last target.
- The count skips just the labels that are in use. It goes above `restart_labels_after` only if
  every number up to that is in use.
- That setting changes no dot's lane or color, no row's width, and no line at the edge between two
  rows. That the segments within a row differ only in their labels, and in the order of arriving
  stubs, is only tested.

Colors:

- A line keeps its color until it ends, is cut or joins the main line. A dot that it arrives at has
  that color too, unless the dot is on the main line.
- A row's first link leaves in the dot's color, and keeps it if it starts a line. Any other new line
  gets a new color.
- Only the main line has `main_color`, and no two lines that are open at once have the same color.

Pages and whole lists:

- Splitting a page anywhere gives the same drawing and the same state, if you keep the Gutter in
  memory between pages.
- Turning a Gutter into the fields that are saved, and back, keeps its lines, its stubs, its trunks'
  targets and their importances, its settings and its place in the count. That holds for up to 2^53
  rows, colors and labels. Writing and reading those fields as JSON, and getting the same drawing
  after loading, are only tested.
- `missing_targets` is just the ids that an open line or stub leads to, and the main line's next
  row. Starting from a new Gutter, those are the ids that were linked to, or given as `main`, and
  haven't come since. So none is left after the last page just if `draw` accepts the whole list.
- `draw` refuses a list just if `main` or a link's target is missing, and names one that is.
  Otherwise it returns what a new Gutter draws for those rows, with no line or stub left open.
- No rows can make the package use an index that's out of range.

### What is checked at run time

- A `max_lanes` or a `restart_labels_after` below 1 panics, so check one that comes from your user.
- Counts of rows, colors and labels are checked for overflow.
- A state that's loaded is refused if it breaks one of the rules for it in NOTES.md. That can't show
  that it's the state you saved: one with an altered target or a lost stub is believed.

### What is only tested

The rest is only tested, by examples, and on generated lists by a reader that follows the drawing
and a plain model of the layout:

- which free lane a dot or a line takes, when a line shifts, and that `width` is no more than needed
- which line or link is cut when several tie in both importance and age
- that labels start at 1, which cuts move the count on, and that two trunks cut in one row get
  different labels
- the order of a row's segments and of a stub's targets
- that a trunk with one target left joins no line, and that none joins it
- making a row from a list of targets
- that a copy of the state takes room only for what's open
- that the sample renderer's labels can be read, which is worked out from the SVG's coordinates

That a program which uses the package can be released is only tested too: by the scripts in test/
for ids that are Text or Int, and by slow/release_ids.sh for ten more types.
