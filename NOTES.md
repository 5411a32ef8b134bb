# Notes

## Open questions about the spec

- **What is a "long" link, when its target may be on a page that hasn't come?** Pages have to give
  the same drawing as the whole list, so nothing may look ahead. Importance decides first, and
  among equals the link that has run the longest so far is cut.
- **How is the main line chosen?** The caller names its first row, and it follows each row's first
  link from there, as a first parent does in version control. It has lane 0, which is kept for it
  from the top of the list, even if it starts further down.
- **What if the main line and another row's dot both need the only lane?** The limit and the dot
  win, and the main line is cut. With two lanes or more, it never is.
- **What about a link to a row that never comes, or came earlier?** The state doesn't remember
  every id, so a link leads to the next later row with that id. Until there is one, the link stays
  open and its target is reported as missing. Drawing a whole list in one call refuses such a link.

## Rules that must always hold

1. I can follow every link to its target, along a line or through a matching pair of stubs, and
   nothing that is drawn leads to a row that wasn't linked.
2. The gutter is never wider than the limit that I set.
3. No line passes through the dot of a row that it has nothing to do with.
4. I get exactly the same drawing however I split the rows into pages.
5. My main line runs straight down one lane.
6. A link is cut only when there is no room for it, and never in favor of a less important one.
