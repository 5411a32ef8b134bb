# Reviews

## 2027-01-08, at 8746aa4

Rows are written as in TICKET.md, and each `!` adds 1 to a link's importance.

### Bug: a program that uses the package can't be released

**Input.** Run `stet new app tool`, and in that folder `stet add DIR me/branch_lanes`. Remove the
starter's sources and tests, put README.md's first example in src/main.stet, and run `stet release`.

**The right answer** is a program in out/. SPEC.md asks for "a package that other programs import",
these are README.md's own steps, and a release is how a Stet program is shipped. The starter
releases before the package is added.

**What it did.** It exits with 1 and "FAILED: 10 errors. Nothing was built." One of them is:

```text
deps/me.branch_lanes/layout.stet:354:53: error: unproved: This index may be out of range, and
`must only panic explicitly` covers it. This is in package `me/branch_lanes`. Its author needs to
fix it.
```

They're at branch_lanes.stet:282, layout.stet:354, 389, 405, 425 and 431, and segments.stet:57, 99,
129 and 142. A program that only calls `draw`, with Int ids, gets those and branch_lanes.stet:342.
In the example's project, `stet check`, `build`, `prove` and `prove deps` all pass, and the release
still fails after them. It also fails at 5655609, before labels could start over. The gate doesn't
notice.

### For the owner to decide

NOTES.md names each of these, so they aren't counted as bugs, but they could hurt a user.

1. **One row can show the same label on two stubs that don't match.** With `a>c b>d c d` in one
   lane, starting over after 1, b's line ends in stub 1 just above c's dot, and a stub 1 arrives at
   that dot. So b seems to lead to c, though it leads to d. It's common with 99 too. In three lanes,
   2,000 revisions that each link to the next and to a random one up to about 200 rows on had 16
   such rows. With links of up to about 300 rows, they had 293. Should a label wait a row before
   it's given out again?
2. **Labels can go above the setting.** `a>b,c,d b c d` in one lane, after 1, has labels 1 and 2.
   The second history above reaches 125, after 99.
3. **An important line can lose its lane to an unimportant one.** With `m>n,z!!!! b>c c n z` in two
   lanes and main m, b's dot cuts the line to z, and b's link of importance 0 then takes that lane.
4. **A mistyped `main` silently costs a lane when rows are fed in pages.** `a>b,c b c` fits in two
   lanes. With main `typo`, lane 0 stays empty, the link to c is cut, and `missing_targets` is empty.
5. **A saved state that has lost a field can load, and drop links.** Save after `p=e,f r>f z` in one
   lane, starting over after 3, and misspell `trunk_labels` in the JSON. It loads, the trunk's stub
   never arrives at e or f, and nothing is reported.

### Tried, with nothing wrong

- The ticket's cases 1 to 5, the output of README.md's example, and both of its pictures.
- 12,000 random lists (450,000 rows), read by a separate checker that follows every link, weighs
  every cut and works out every label. They had trunks, ties, repeated ids, missing targets, the
  largest and smallest importances, settings from 1 to the largest Int, and up to 6,829 labels in use
  at once. Each was compared with the same list with no setting, and with saving and loading.
- Saving after every row with 15 types of id, among them odd text, optionals, bytes, records and
  variants. A saved state cut short at any byte is refused, as is one whose setting is 0.
- An empty list, a row that links to itself, and a lane limit or a setting below 1 at run time.
- Ten shapes of list with 300,000 rows, each with no setting and after 1, 99 and 100,000. Each was
  drawn in about half a second or less, and saved and loaded halfway in under a tenth.
