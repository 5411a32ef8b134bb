# Notes

## Rules that must always hold

1. I can follow every link to its target, along a line or through a matching pair of stubs, and
   nothing that is drawn leads to a row that wasn't linked.
2. The gutter is never wider than the limit that I set.
3. No line passes through the dot of a row that it has nothing to do with.
4. I get exactly the same drawing however I split the rows into pages.
5. My main line runs straight down one lane.
6. A link is cut only when there is no room for it, and never in favor of a less important one,
   other than the main line. A row's dot and the main line's lane take up room too.
7. A trunk and its stubs reach every row that its links lead to, once each, and no other row.
8. Having labels start over changes only the numbers on stubs, and the order of those that arrive at
   a row. Every dot, line, color and cut is as it is without the setting.
9. Without that setting, a label is never used again after its last target.
10. A program that uses the package can be released, whatever its ids' type.
11. No row has the same number on a stub that arrives and on one that leaves.
12. A state that I keep takes room in proportion to the links that are still open, and not to the
    most that ever were.

## Other rules

- Nothing looks ahead, so a "long" link is one that has run long so far. Importance decides what is
  cut, and among equals it's the link that has run the longest.
- The caller names the main line's first row, and it follows each row's first link from there. Lane
  0 is kept for it from the top of the list, even if a link has to be cut while that lane is empty.
- A dot takes up a lane, and can cut any side line, however important. In a gutter of one lane it
  cuts the main line too. With two lanes or more, the main line is never cut.
- A link leads to the next later row with its target's id. Until there is one, the target is
  missing, and drawing a whole list refuses it.
- The main line's first row is missing from the start until it comes, even if nothing links to it,
  and drawing a whole list refuses that too.
- Stubs take no lane. All the cut links to one row share a label, and one stub at that row, unless
  they're on a trunk.
- Labels count up from 1. Within a row, the lines that are cut get theirs from lane 0 outward, and
  then the row's own links.
- A line that was cut stays cut, even if a lane frees up. A later link to its target may get a line.
- A link that only ties with a line doesn't displace it. Among lines that tie, the outermost is cut.
- A dot that needs a lane displaces the lightest line before its own row's links count. One of those
  links may then take that lane, even if it's less important than the line that was cut.
- A new line takes the dot's lane if that's free, and otherwise the free lane nearest to lane 0.
- A line shifts toward lane 0 by one lane in each row. A line that joins the main line goes at once.
- The main line ends at a row of it that has no links, and then any line may have lane 0.
- A branch that leads to a row of the main line takes lane 0. If the main line isn't there to join,
  the branch keeps its own color, and in a gutter of one lane it's weighed like any other link.
- A row's first link carries on its color. A row that no line arrives at starts a new color, even if
  a stub does, unless it's on the main line.
- A link that joins a line has the dot's color if it's the row's first, and otherwise the line's.
- A saved state is refused if it has too many lanes, an empty outermost lane, a line in the wrong
  lane for the main line or from a row that hasn't come, the main color on a line that doesn't lead
  to the main line's next row, a color or a label that wasn't given out yet, two lines or two stubs
  with the same target, color or label, or a count above 2^53.
- A saved state that was altered, but is possible, is believed.
- A state also keeps a slot for each empty lane inside its outermost line, until that shifts in.

### Trunks

- All of a marked row's links go on one line, its trunk, which takes a lane as a new line does, in
  the dot's color. On a row of the main line, the first link carries that line, and the others make
  the trunk, in a new color. A row whose trunk would have fewer than two different targets is drawn
  as unmarked.
- A trunk shifts like any line, but never joins another, and nothing joins it, even when it has one
  target left. So it doesn't take lane 0 for leading to a row of the main line.
- At each target, one tap in the trunk's color runs from its lane at the top edge to the dot,
  however many links lead there. The trunk ends at its last target, and that row's links may have
  its lane.
- A dot's lane is the main line's, or else that of an ordinary line that arrives, or else that of
  the innermost trunk that ends there. Otherwise it takes a free lane or displaces the lightest line.
- A trunk that reaches a row from the dot's own lane arrives instead of tapping, and gives a dot off
  the main line its color. If it has targets left, it's cut there. Taps and stubs give no color.
- A trunk is as old as its row, and as important as the best link that it has left. A link stops
  counting at the top of the row that it reaches. A trunk that's cut at a target still reaches it.
- A trunk that's cut, or gets no lane, has one stub with a label of its own, and stays cut. The stub
  lists the targets that are left, the most important first, and otherwise in the order of the links.
  Each gets an arriving stub with that label.
- A row's ordinary arriving stub comes first, and then trunks' in label order.
- A trunk's targets are missing until they come, whether it's whole or cut.
- A saved state is also refused if a trunk has no lane or shares one, has no target or the same one
  twice, has just one though it's from the latest row, has the main color, isn't as important as its
  best link, or is from the same row as another trunk or side line. So is one in which a row is owed
  a trunk's label twice, out of order, or with a number that an ordinary stub has.

### Labels that start over

- A drawing may be given the number after which labels start over, which is 1 or more. Ordinary
  stubs and trunks' share the one count, and cut links that share a label move it on once.
- A label, a trunk's too, is in use from its first stub through the whole row at which it last
  arrives, and is free from the next row on.
- The count skips a label that's in use, and goes above the setting if every number up to that is in
  use. So the setting isn't a hard limit on a label's width.
- A new label is the next number after the latest new one that isn't in use, if there's one up to
  the setting. Otherwise it's the lowest that isn't in use, even if that's above the setting.
- Trunks' stubs arrive by their numbers, lowest first, whichever was cut first.
- The setting and the place in the count are saved. A state with no setting goes on counting up.
- A saved state is also refused if its setting is below 1, or its place is a number that wasn't
  given out yet. With a setting, the trunks' labels that a row is owed may be in any order.
