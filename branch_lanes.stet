// Draws the links among a list's rows in a narrow gutter of lanes.
//
// Each row of the drawing has a top edge, a dot halfway down and a bottom edge, which is the next
// row's top edge. Lanes are counted from 0.
//
// `draw` draws a whole list. For a list that comes in pages, start with `Gutter.new`, call `add` or
// `add_page`, and check `missing_targets` at the end.

pub module

part gutter_saved, gutter_terms, proofs/add

import json { Json }
import ./layout { Dot, Layout, Opening, Visits, Weight }
import ./segments { Plan }
import ./stubs { Stubs }
import ./trunks { Trunks }

// The most lanes that a gutter may have.
pub type LaneLimit = Int where it >= 1

// The number after which labels start over. They pass it while all those up to it are in use.
pub type LabelLimit = Int where it >= 1

// The color of the main line, which nothing else has.
pub const main_color = 0

// A link to the next later row whose id is `target`. When room runs out, the link with the lowest
// importance is cut first.
pub data Link<Id: Key + Owned + Copy> { target: Id, importance: Int = 0 }

// If a row `shares_trunk`, its links all go on one line, which taps each target as it passes.
pub data Row<Id: Key + Owned + Copy> {
  id: Id,
  links: List<Link<Id>> = [],
  shares_trunk: Bool = false,
}

// Makes a row that has a link to each of the targets.
pub fn Row.new(take id: Id, targets: [Id], shares_trunk: Bool = false) -> Row<Id> {
  Row { id, links: targets.map(target => Link { target }), shares_trunk }
}

// A piece of a line, within one row. A color is a number that stays the same along a branch.
// Stubs that match have the same label. No other target or trunk ever gets it, unless labels start
// over, and then only in a row after its last target.
pub type Segment<Id: Key + Owned + Copy> =
  // From the top edge straight down to the dot.
  | arrives(color: Size)
  // From the top edge straight down to the level of the dot, and then to the bottom edge.
  | passes(from: Size, to: Size, color: Size)
  // The row's link at index `link`, from the dot to the bottom edge.
  | leaves(link: Size, to: Size, color: Size)
  // A stub from the top edge, where a line ends because its lane is needed.
  | cut_line(from: Size, label: Size, target: Id, color: Size)
  // A stub from the dot, for a link that got no lane.
  | cut_link(link: Size, label: Size, target: Id)
  // A stub into the dot, which continues the stubs in earlier rows that its label was last given
  // to.
  | resumes(label: Size)
  // From a trunk's lane at the top edge to the dot. If the trunk has targets left, it also passes
  // or is cut.
  | taps(from: Size, color: Size)
  // The trunk for the row's links from index `first_link` on, from the dot to the bottom edge.
  | opens_trunk(first_link: Size, to: Size, color: Size)
  // A stub from the top edge, where a trunk ends before these targets.
  | cut_trunk(from: Size, label: Size, targets: List<Id>, color: Size)
  // A stub from the dot, for a trunk that got no lane.
  | cut_trunk_links(first_link: Size, label: Size, targets: List<Id>)

// The lane in which a segment starts at the top edge, in a row whose dot is in lane `dot`.
pub fn Segment.top_lane(self, dot: Size) -> Size? {
  match self {
    :arrives(_) => dot
    :passes(from, _, _) | :cut_line(from, _, _, _) => from
    :taps(from, _) | :cut_trunk(from, _, _, _) => from
    :leaves(_, _, _) | :cut_link(_, _, _) | :resumes(_) => none
    :opens_trunk(_, _, _) | :cut_trunk_links(_, _, _) => none
  }
}

// The index of the row's link that a segment starts. A trunk starts all the later ones too.
pub fn Segment.link(self) -> Size? {
  match self {
    :leaves(link, _, _) | :cut_link(link, _, _) => link
    :opens_trunk(link, _, _) | :cut_trunk_links(link, _, _) => link
    :arrives(_) | :passes(_, _, _) | :cut_line(_, _, _, _) | :resumes(_) => none
    :taps(_, _) | :cut_trunk(_, _, _, _) => none
  }
}

// Whether a segment runs into the dot.
internal fn Segment.meets_dot(self) -> Bool { self is :arrives(_) | :taps(_, _) | :resumes(_) }

// What to draw beside one row. `dot` is the lane of its dot, and `width` is how many lanes it
// needs.
pub data DrawnRow<Id: Key + Owned + Copy> {
  dot: Size,
  color: Size,
  width: Size,
  segments: List<Segment<Id>>,
}

// The state of a drawing after some rows. Keep it, or a copy of it, to go on with the next page.
pub type Gutter<Id: Key + Owned + Copy> {
  layout: Layout<Id>,
  stubs: Stubs<Id>,
  trunks: Trunks<Id> = Map(),
}
  claim trunks.fit(@trunks, @layout)
  claim @stubs.arrived.is_empty()

// The state can be kept as JSON between pages, if an Id can. NOTES.md says which are refused.
pub Gutter<Id: Json> is Json

// `main` is the id of the main line's first row. From there, the line follows each row's first
// link. Labels count up from 1, and start over after `restart_labels_after`. They skip any that's
// still in use, and so go above that number if all those up to it are.
pub fn Gutter.new(
  max_lanes: LaneLimit,
  take main: Id? = none,
  restart_labels_after: LabelLimit? = none,
) -> Gutter<Id> {
  claim result.max_lanes() == max_lanes and result.restart_labels_after() == restart_labels_after
  claim if old main is some(id) { result.awaits_main(id) }

  Gutter { layout: Layout.new(max_lanes, main), stubs: Stubs.new(restart_labels_after) }
}

pub fn Gutter.max_lanes(self) -> LaneLimit { @layout.max_lanes }

// Draws the next row.
pub fn Gutter.add(edit self, row: Row<Id>) -> DrawnRow<Id> {
  claim @max_lanes() == (old self).max_lanes() and result.dot < result.width <= @max_lanes()
  claim every segment in result.segments { segment.fits(result.width) }
  claim @layout.row_count == (old @layout).row_count + 1

  // Only a line that leads to this row touches its dot.
  claim every segment in result.segments {
    (old self).respects_dot(segment, row.id, result.dot)
  } by {
    cases segment  // This shortens the search.
  }

  // A line or a stub that leads to this row runs into its dot, and a line to another row goes on.
  claim segments.has_each_owed_stub(result.segments, old @stubs, row.id)
  claim result.draws_lines_of(old self, row.id)

  // Each link is drawn, by itself or on the row's trunk.
  claim result.draws_links_of(row)
  claim every segment in result.segments { row.calls_for(segment, (old self).awaits_main(row.id)) }

  // Both ends of a segment lead to the same rows.
  claim every segment in result.segments { @continues_line(segment, old self, row.id) }
  claim every segment in result.segments { @continues_link(segment, row) }
  claim every segment in result.segments {
    segments.has_right_label(segment, row.id, old @stubs, @stubs)
  }

  // A line or a link is cut only if the gutter is full of lines that deserve their lanes as much.
  // For a line that's in the dot's way, that's the gutter above the row.
  claim every segment in result.segments {
    @cuts_line_fairly(segment, old self, row.id, result.dot)
  }

  claim every segment in result.segments { @cuts_link_fairly(segment, old self, row) }

  // A line weighs as much as each link that's on it, and has no weight that a link didn't give it.
  claim every segment in result.segments { @keeps_weights(segment, old self, row) }
  claim @has_weights_from(old self, row)

  // Nothing is drawn twice, and a line is left open only where a segment reaches the bottom edge.
  claim segments.are_different(result.segments, result.dot)
  claim every lane in 0..@layout.lanes.size {
    if @layout.lanes[lane] is not none { result.segments.any(segment => segment.ends_in(lane)) }
  }

  // A line or a stub leads to an id from when it's linked to until its row comes, and at no other
  // time.
  claim every id: Id {
    @is_open(id) == (row.links_to(id) or ((old self).is_open(id) and id != row.id))
  }

  // A label keeps its targets until each is matched, and gets no other until a later row. Unless
  // labels start over, it never does.
  claim segments.reuses_no_label(old @stubs, @stubs, row.id)
  claim segments.has_stub_for_each_new_label(result.segments, old @stubs, @stubs, row.id)
  claim every label: Size {
    every id: Id {
      if id != row.id and (old self).has_stub(label, id) { @has_stub(label, id) }
    }
  }

  // No row has the same number on a stub that arrives and on one that leaves.
  claim every label: Size {
    if result.segments.has(:resumes(label)) {
      every segment in result.segments { not segment.starts_stub(label) }
    }
  }

  // A color stays the same along a branch, and a new branch gets one that's above all the earlier
  // ones.
  claim result.is_colored_right(old @layout, @layout, row, (old self).has_line(result.dot, row.id))

  // A row of the main line is in lane 0, and its first link carries the line on there.
  claim if (old self).awaits_main(row.id) { result.dot == 0 }
  claim if (old self).awaits_main(row.id) and row.links.first() is some(link) {
    @awaits_main(link.target)
      and @has_line(0, link.target)
      and result.segments.any(segment => segment is :leaves(0, 0, _))
  }

  // The main line moves on only by one of the row's links.
  claim every id: Id {
    if @awaits_main(id) {
      row.links_to(id) or (id != row.id and (old self).awaits_main(id))
    }
  }

  // Another row leaves the main line where it is.
  claim every id: Id {
    if id != row.id and (old self).awaits_main(id) { @awaits_main(id) }
  }

  claim every id: Id {
    if @max_lanes() > 1
        and id != row.id
        and (old self).awaits_main(id)
        and (old self).has_line(0, id) {
      @awaits_main(id)
        and @has_line(0, id)
        and result.segments.any(segment => segment is :passes(0, 0, _))
    }
  }

  // The trunks cross this row off, and the row may start one of its own.
  visits = trunks.visit(edit @trunks, row.id)
  @layout.reweigh(visits)
  opening = trunks.open(edit @trunks, row, @layout)

  // The layout gives out the lanes.
  above = copy @layout.lanes
  spec top = @layout
  dot = @layout.advance(row, visits, opening)

  // The segments join the lanes above to those below.
  plan = Plan { row, dot, above, below: @layout.lanes, visits, opening, trunks: @trunks }
  pieces = plan.draw(edit @stubs)
  drawn = DrawnRow { dot: dot.lane, color: dot.color, width: plan.width(), segments: pieces }

  // The trunks that have ended or been cut are forgotten.
  spec planned = plan
  proof trunks_suit_lines(old self, plan)
  trunks.keep_only(edit @trunks, @layout)

  // The rest is only for the proof, and is in proofs/add.stet.
  spec step = Step.of(old self, top, planned, self, drawn)
  proof segments_are_fair(step)
  proof links_are_right(step)
  proof main_line_is_straight(step)
  proof colors_are_right(step)
  proof labels_are_kept(step)  // Without this, some types of id come close to the search's limit.
  drawn
}

// Draws the next page, which may have any number of rows.
pub fn Gutter.add_page(edit self, rows: [Row<Id>]) -> List<DrawnRow<Id>> {
  claim one_by_one(old self, rows) is some(run)
    and identical(run.gutter, self)
    and identical(run.drawn, result)
  claim @has_open_links_of(rows, old self) and @misses_targets_of(rows, old self)

  var drawn = List<DrawnRow<Id>>()
  for at, row in rows {
    invariant one_by_one(old self, rows[..at]) is some(run)
      and identical(run.gutter, self)
      and identical(run.drawn, drawn)
    invariant @has_open_links_of(rows[..at], old self)
    invariant @misses_targets_of(rows[..at], old self)

    drawn.push(@add(row))
  }

  drawn
}

// The ids that rows have linked to, and that of the main line's first row, until they come. After
// the last page, these are the ones that lead nowhere.
pub fn Gutter.missing_targets(self) -> Set<Id> {
  claim every id: Id { result.has(id) == @is_missing(id) }

  var targets = @open_targets()
  if @layout.main is some(id) { targets.add(id) }
  targets
}

// The ids that a line or a stub leads to. Unlike `missing_targets`, this leaves out the main line's
// first row if nothing links to it.
fn Gutter.open_targets(self) -> Set<Id> {
  claim every id: Id { result.has(id) == @is_open(id) }

  var targets = Set<Id>()
  for lane in 0..@layout.lanes.size { targets.extend(@targets_in(lane)) }
  targets.extend(@stubs.labels.keys())
  targets.extend(@stubs.trunk_labels.keys())
  targets
}

fn Gutter.targets_in(self, lane: Size) -> List<Id> {
  require lane < @layout.lanes.size
  claim every id: Id { result.has(id) == @has_line(lane, id) }

  line = @layout.lanes[lane] else return []
  match line.goal {
    :row(id) => [id]
    :trunk(start) => @trunks[start].left.keys()
  }
}

// Why a whole list can't be drawn. `row` and `link` are indexes.
pub type Problem = missing_target(row: Size, link: Size) | missing_main

Problem is Shown {
  fn text(self) -> Text {
    match self {
      :missing_target(row, link) => "rows[{row}].links[{link}] doesn't lead to a later row"
      :missing_main => "no row has the main line's id"
    }
  }
}

// Draws a whole list. A link that leads to no later row is refused, since it would run off the
// bottom or leave a stub with no match. For a list that's cut short on purpose, use a Gutter.
pub fn draw<Id: Key + Owned + Copy>(
  rows: [Row<Id>],
  max_lanes: LaneLimit,
  main: Id? = none,
  restart_labels_after: LabelLimit? = none,
) -> List<DrawnRow<Id>> fails Problem {
  spec has_main = main is none or any row in rows { main == row.id }
  spec has_targets = every index, row in rows {
    every link in row.links { comes_after(rows, index, link.target) }
  }

  // A list is refused just if something is missing, and the refusal names something that is.
  claim succeeds == (has_main and has_targets)
  claim if fails :missing_main { not has_main }
  claim if fails :missing_target(index, link) {
    index < rows.size
      and link < rows[index].links.size
      and not comes_after(rows, index, rows[index].links[link].target)
  }

  // The drawing is the one that a new Gutter gives, and it leaves no line or stub open.
  claim if succeeds {
    one_by_one(Gutter<Id>.new(max_lanes, main, restart_labels_after), rows) is some(run)
      and identical(run.drawn, result)
      and every id: Id { not run.gutter.is_open(id) }
  }

  if main is some(id) and not rows.any(row => row.id == id) { fail :missing_main }

  var gutter = Gutter<Id>.new(max_lanes, main, restart_labels_after)
  drawn = gutter.add_page(rows)
  left_open = gutter.open_targets()

  // An id can come up twice, so only the last link to an open target is sure to lead nowhere.
  for index, row in reverse rows {
    if row.links.find_where(link => left_open.has(link.target)) is some(link) {
      fail :missing_target(index, link)
    }
  }

  drawn
}
