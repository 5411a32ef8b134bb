# Reviews

## 2027-01-08, at 8746aa4

Rows are written as in TICKET.md, and each `!` adds 1 to a link's importance.

### Bug: a program that uses the package can't be released

**Input.** Run `stet new app tool`, and in that folder `stet add DIR me/branch_lanes`. Remove the
starter's sources and tests, put README.md's first example in src/main.stet, and run `stet release`.

**The right answer** is a program in out/. SPEC.md asks for "a package that other programs import",
these are README.md's own steps, and a release is how a Stet program is shipped. The starter
releases before the package is added.

**What it did.** It exits with 1 and "FAILED: 10 errors. Nothing was built." One of them is:

```text
deps/me.branch_lanes/layout.stet:354:53: error: unproved: This index may be out of range, and
`must only panic explicitly` covers it. This is in package `me/branch_lanes`. Its author needs to
fix it.
```

They're at branch_lanes.stet:282, layout.stet:354, 389, 405, 425 and 431, and segments.stet:57, 99,
129 and 142. A program that only calls `draw`, with Int ids, gets those and branch_lanes.stet:342.
In the example's project, `stet check`, `build`, `prove` and `prove deps` all pass, and the release
still fails after them. It also fails at 5655609, before labels could start over. The gate doesn't
notice.

### For the owner to decide

NOTES.md names each of these, so they aren't counted as bugs, but they could hurt a user.

1. **One row can show the same label on two stubs that don't match.** With `a>c b>d c d` in one
   lane, starting over after 1, b's line ends in stub 1 just above c's dot, and a stub 1 arrives at
   that dot. So b seems to lead to c, though it leads to d. It's common with 99 too. In three lanes,
   2,000 revisions that each link to the next and to a random one up to about 200 rows on had 16
   such rows. With links of up to about 300 rows, they had 293. Should a label wait a row before
   it's given out again?
2. **Labels can go above the setting.** `a>b,c,d b c d` in one lane, after 1, has labels 1 and 2.
   The second history above reaches 125, after 99.
3. **An important line can lose its lane to an unimportant one.** With `m>n,z!!!! b>c c n z` in two
   lanes and main m, b's dot cuts the line to z, and b's link of importance 0 then takes that lane.
4. **A mistyped `main` silently costs a lane when rows are fed in pages.** `a>b,c b c` fits in two
   lanes. With main `typo`, lane 0 stays empty, the link to c is cut, and `missing_targets` is empty.
5. **A saved state that has lost a field can load, and drop links.** Save after `p=e,f r>f z` in one
   lane, starting over after 3, and misspell `trunk_labels` in the JSON. It loads, the trunk's stub
   never arrives at e or f, and nothing is reported.

### Tried, with nothing wrong

- The ticket's cases 1 to 5, the output of README.md's example, and both of its pictures.
- 12,000 random lists (450,000 rows), read by a separate checker that follows every link, weighs
  every cut and works out every label. They had trunks, ties, repeated ids, missing targets, the
  largest and smallest importances, settings from 1 to the largest Int, and up to 6,829 labels in use
  at once. Each was compared with the same list with no setting, and with saving and loading.
- Saving after every row with 15 types of id, among them odd text, optionals, bytes, records and
  variants. A saved state cut short at any byte is refused, as is one whose setting is 0.
- An empty list, a row that links to itself, and a lane limit or a setting below 1 at run time.
- Ten shapes of list with 300,000 rows, each with no setting and after 1, 99 and 100,000. Each was
  drawn in about half a second or less, and saved and loaded halfway in under a tenth.

## 2027-01-08, a second review, at c87cfd2

No code has changed since the review above, so its bug and its five questions are still open.

### Bug: a Gutter stays large after its links have closed, so a copy for each page takes gigabytes

**Input.** Start `Gutter<Text>.new(3)`. Add a post with links to 200,000 replies, and then the
replies, in order. Add 500 more pages of 100 rows that have no links, and after each page do
`copies.push(copy gutter)`.

**The right answer** is 500 small copies. README.md says that "you can keep a copy for each page",
and that the Gutter "holds only the links that are still open, however many rows have gone by". A
post with 200,000 replies is its own example.

**What it did.** Each copy takes 2 MB though no link is open, or 11 MB though just one is.

| The post | Open links | The state as JSON | Peak memory |
|-|-|-|-|
| Unmarked | 0 | 118 bytes | 1,014 MB |
| Marked, in one lane instead of three | 0 | 113 bytes | 1,017 MB |
| Marked, with one more link, of importance 1, to a row that comes after those pages | 1 | 223 bytes | 5,625 MB |

If the Gutter is saved and loaded once after the replies, the first run peaks at 36 MB and the last
at 39 MB. The last one's pages then take 3 ms, and not 2.5 to 6 seconds. With 20,000 replies, it
still takes 591 MB. Someone who keeps just one Gutter wouldn't notice.

### For the owner to decide

**The sample renderer can paint a line through a label.** These were worked out from the SVG's
coordinates, with digits 5.6 wide, and not seen in a picture, so they aren't counted as a bug.

- With `a>z!,b! b>c!,d,e c d e z` in two lanes, after ten labels have been used, the line in lane 0
  runs through b's label `11,12`.
- The arrow of a stub that arrives crosses the two-digit label of a line that's cut in the lane to
  its left. In 2,000 random rows in six lanes, that happened to 68 of 3,165 labels.

### Tried, with nothing wrong

- The package as it was before trunks (c24be40) and before short labels (5655609), on 20,000 random
  lists each. Today's draws and saves the same, and goes on correctly from the states that those
  saved.
- 150,000 saved states with one to three parts altered, of which 49,815 loaded. None panicked in the
  next eight rows, and each could still be saved and loaded, unless a count was forged near 2^53.
- 10,000 states with their JSON members shuffled, and Gutters inside a caller's own JSON record.
- Saving after every row with 16 types of id, among them moments a microsecond apart, decimals,
  i128s, tuples and lists.
- A JavaScript build, which paints 2,000 rows with trunks and short labels just as a native one does.
- Threads 5,000 deep and 5,000 trunks that tap the same rows, with limits from 8 lanes to the
  largest Int, a million trunks to the same two rows, and a post with 3 million replies. Each took
  under 2 seconds.
- The sample renderer with no rows, with markup in a caption, and on 8,000 rows in up to 30 lanes,
  where no line crosses a dot that it doesn't lead to.
- `stet release` in the package's own folder passes, so it doesn't catch the first review's bug.
