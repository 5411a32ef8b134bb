# Notes

## Rules that must always hold

1. I can follow every link to its target, along a line or through a matching pair of stubs, and
   nothing that is drawn leads to a row that wasn't linked.
2. The gutter is never wider than the limit that I set.
3. No line passes through the dot of a row that it has nothing to do with.
4. I get exactly the same drawing however I split the rows into pages.
5. My main line runs straight down one lane.
6. A link is cut only when there is no room for it, and never in favor of a less important one,
   other than the main line. A row's dot and the main line's lane take up room too.
7. A trunk and its stubs reach every row that its links lead to, once each, and no other row.
8. Having labels start over changes only the numbers on stubs, and the order of those that arrive at
   a row. Every dot, line, color and cut is as it is without the setting.
9. Without that setting, a label is never used again after its last target.
10. A program that uses the package can be released, whatever its ids' type.
11. No row has the same number on a stub that arrives and on one that leaves.
12. A state that I keep takes room in proportion to the links that are still open, and not to the
    most that ever were.

## Other rules

These are the ones that neither SPEC.md nor README.md gives.

### Lanes

- A dot's lane is the main line's, or else that of an ordinary line that arrives, or else that of
  the innermost trunk that ends there, or else a free one. Failing those, it displaces the lightest
  line before its own row's links count. In a gutter of one lane, that may be the main line.
- A new line or trunk takes the dot's lane if that's free, and otherwise the free lane nearest to
  lane 0. A link that only ties with a line doesn't displace it. Among lines that tie, the outermost
  is cut.
- A line or trunk shifts toward lane 0 by one lane in each row. A line that joins the main line goes
  at once.
- A line or trunk that was cut stays cut, even if a lane frees up. A later link to its target may
  get a line.
- The main line ends at a row of it that has no links, and then any line may have lane 0.
- A branch that leads to a row of the main line takes lane 0, though a trunk doesn't. If the main
  line isn't there to join, the branch keeps its own color, and in a gutter of one lane it's weighed
  like any other link.
- A trunk ends at its last target, and that row's links may have its lane. One that arrives in the
  dot's own lane, and has targets left, is cut there. It still reaches a target at which it's cut.

### Colors

- A dot off the main line has the color of the line or trunk that arrives at it, or else a new one.
  Taps and stubs give it no color.
- A link that joins a line has the line's color, unless it's the row's first.
- A trunk and its taps have the color of the dot that it starts at, or a new one if that dot is on
  the main line.

### Labels

- All the cut links to one row share a label, which moves the count on once, and one stub at that
  row. A trunk that's cut, or gets no lane, has a label of its own from the same count.
- Within a row, the lines that are cut get their labels from lane 0 outward, and then the row's own
  links.
- If labels start over, a new one is the next number after the latest new one that isn't in use, if
  there's one up to the setting. Otherwise it's the lowest that isn't in use.
- A trunk's stub lists the targets that are left, the most important first, and otherwise in the
  order of the links.

### The state

- A link's target is missing until it comes, whether the link is on a line, a trunk or a stub. So is
  the main line's first row, from the start, even if nothing links to it.
- A state keeps a slot for each empty lane inside its outermost line, until that shifts in.
- A saved state is believed if it's possible, even if it was altered. It's refused if it has:
  - too many lanes, or an empty outermost lane
  - a line in the wrong lane for the main line, or from a row that hasn't come
  - the main color on a trunk, or on a line that doesn't lead to the main line's next row
  - two lines or two stubs with the same target, color or label
  - a color, a label or a place in the count that wasn't given out yet
  - a count above 2^53, or a `restart_labels_after` below 1
  - a trunk that has no lane or shares one, has no target or the same one twice, has just one though
    it's from the latest row, isn't as important as its best link, or is from the same row as
    another trunk or side line
  - a row that's owed a trunk's label twice, or with a number that an ordinary stub has, or out of
    order though labels don't start over
