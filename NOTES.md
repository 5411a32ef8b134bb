# Notes

## Open questions about the spec

- **What is a "long" link, when its target may be on a page that hasn't come?** Pages have to give
  the same drawing as the whole list, so nothing may look ahead. Importance decides first, and
  among equals the link that has run the longest so far is cut.
- **How is the main line chosen?** The caller names its first row, and it follows each row's first
  link from there, as a first parent does in version control. It has lane 0, which is kept for it
  from the top of the list, even if it starts further down.
- **May a link be cut while lane 0 is empty?** It is, above the main line's first row, so two lanes
  act as one there. Lane 0 could be lent out, but a line that still had it would then be cut when
  that row came, however important it was.
- **Should a dot be able to cut an important line?** It can, since a dot takes up a lane. The other
  way is a column for dots that no line uses, which leaves one lane fewer for links.
- **What if the main line and another row's dot both need the only lane?** The limit and the dot
  win, and the main line is cut. With two lanes or more, it never is.
- **What about a link to a row that never comes, or came earlier?** The state doesn't remember
  every id, so a link leads to the next later row with that id. Until there is one, the link stays
  open and its target is reported as missing. Drawing a whole list in one call refuses such a link.
- **Should someone who feeds pages be told that the main line's first row never came?** They aren't,
  unless a row links to it, and lane 0 stays empty. Drawing a whole list refuses that. It could be
  listed among the missing targets, or have a call of its own.

## Rules that must always hold

1. I can follow every link to its target, along a line or through a matching pair of stubs, and
   nothing that is drawn leads to a row that wasn't linked.
2. The gutter is never wider than the limit that I set.
3. No line passes through the dot of a row that it has nothing to do with.
4. I get exactly the same drawing however I split the rows into pages.
5. My main line runs straight down one lane.
6. A link is cut only when there is no room for it, and never in favor of a less important one,
   other than the main line. A row's dot and the main line's lane take up room too.

## Other rules

- Stubs take no lane. All the cut links to one row share a label, and one stub at that row.
- Labels count up from 1, and are never used again.
- A line that was cut stays cut, even if a lane frees up. A later link to its target may get a line.
- A link that only ties with a line doesn't displace it. Among lines that tie, the outermost is cut.
- A dot that needs a lane displaces the lightest line before its own row's links count. One of those
  links may then take that lane, even if it's less important than the line that was cut.
- A new line takes the dot's lane if that's free, and otherwise the free lane nearest to lane 0.
- A line shifts toward lane 0 by one lane in each row. A line that joins the main line goes at once.
- The main line ends at a row of it that has no links, and then any line may have lane 0.
- A branch that leads to a row of the main line takes lane 0. If the main line isn't there to join,
  the branch keeps its own color, and in a gutter of one lane it's weighed like any other link.
- A row's first link carries on its color. A row that no line arrives at starts a new color, even if
  a stub does, unless it's on the main line.
- A link that joins a line has the dot's color if it's the row's first, and otherwise the line's.
- A saved state is refused if it has too many lanes, an empty outermost lane, a line in the wrong
  lane for the main line or from a row that hasn't come, the main color on a line that doesn't lead
  to the main line's next row, a color or a label that wasn't given out yet, two lines or two stubs
  with the same target, color or label, or a count above 2^53.
