// Works out a row's segments from the lanes above and below it. Whatever has no lane below is cut.

part proofs/segments, segments_terms

import ./branch_lanes { Row, Segment }
import ./layout { Dot, Goal, Line, Opening, Visits, has_goal, lane_to, leads_to, reaches }
import ./stubs { Stubs, has_no_repeats }
import ./trunks { Trunks }

// All that has been decided about a row before it's drawn. `above` and `below` are the lanes at its
// top and bottom edges. `trunks` has the row's own, and still has those that end or are cut in it.
pub data Plan<Id: Key + Owned + Copy> {
  row: read Row<Id>,
  dot: Dot,
  above: [Line<Id>?],
  below: [Line<Id>?],
  visits: read Visits,
  opening: Opening?,
  trunks: read Trunks<Id>,
}

// This is inline so that its sum is proved where the dot is known to be in the gutter.
pub inline fn Plan.width(self) -> Size { max(@dot.lane + 1, max(@above.size, @below.size)) }

// Draws the stubs that arrive, the lines from above, the row's links and its trunk, in that order.
// This and `draw_arriving_stubs` are inline because that saves about 2% of a row's work.
pub inline fn Plan.draw(self, edit stubs: Stubs<Id>) -> List<Segment<Id>> {
  proved require @can_be_drawn() and stubs.arrived.is_empty()
  claim @is_followed_by(result)
  claim @has_right_stubs(result, old stubs, stubs) and stubs.arrived.is_empty()
  claim @shows_lines(result, @above.size) and shows_links(result, @single_link_count())
  claim if @opening is some(trunk) { result.any(segment => segment.link() == trunk.first_link) }

  var segments = List<Segment<Id>>()
  segments.reserve(@above.size + @single_link_count() + 1)
  draw_arriving_stubs(@row.id, edit segments, edit stubs)
  for from, slot in @above {
    invariant @has_drawn(segments, lane_count: from, link_count: 0)
    invariant @has_right_stubs_so_far(segments, old stubs, stubs)

    line = slot else continue
    if @reaches_dot(from, line) {
      segments.push(@segment_to_dot(from, line.color))
      if line.ends_at(@row.id, @visits) { continue }
    }

    segments.push(@line_segment(from, line, edit stubs))
  }

  for index, link in @row.links[..@single_link_count()] {
    invariant @has_drawn(segments, lane_count: @above.size, link_count: index)
    invariant @has_right_stubs_so_far(segments, old stubs, stubs)

    segments.push(@link_segment(index, link.target, edit stubs))
  }

  if @opening is some(trunk) { segments.push(@trunk_segment(trunk, edit stubs)) }
  stubs.release_arrived()
  segments
}

// How many of the row's links aren't on its trunk. They come first.
fn Plan.single_link_count(self) -> Size { @opening?.first_link else @row.links.size }

// Starts a row's segments with the stubs that it's owed.
inline fn draw_arriving_stubs<Id: Key + Owned + Copy>(
  id: Id,
  edit segments: List<Segment<Id>>,
  edit stubs: Stubs<Id>,
) {
  proved require segments.is_empty() and stubs.arrived.is_empty()
  claim every label: Size { stubs.arrived.has(label) == (old stubs).owes(label, id) }
  claim every segment in segments { segment is :resumes(label) and (old stubs).owes(label, id) }
  claim every j in 0..segments.size {
    every i in 0..j { segments[i] != segments[j] }
  }

  claim has_each_owed_stub(segments, old stubs, id) and reuses_no_label(old stubs, stubs, id)
  claim every label: Size {
    every other: Id {
      stubs.owes(label, other) == (other != id and (old stubs).owes(label, other))
    }
  }

  claim every other: Id {
    stubs.awaits(other) == (other != id and (old stubs).awaits(other))
  }

  if stubs.mark_arrived(id) is some(label) { segments.push(:resumes(label)) }
  for label in stubs.mark_trunks_arrived(id) { segments.push(:resumes(label)) }
}

fn Plan.reaches_dot(self, from: Size, line: Line<Id>) -> Bool {
  // Only a trunk can reach the dot from another lane, which saves comparing ids.
  (from == @dot.lane or line.goal is :trunk(_)) and line.reaches(@row.id, @visits)
}

// A line that reaches this row arrives if it's in the dot's lane, and otherwise taps the dot.
fn Plan.segment_to_dot(self, from: Size, color: Size) -> Segment<Id> {
  claim every stubs: Stubs<Id> { @keeps_stubs_right(result, stubs, stubs) }

  if from == @dot.lane { :arrives(color) } else { :taps(from, color) }
}

// A line that doesn't end at this row passes it, or is cut if it has lost its lane.
fn Plan.line_segment(self, from: Size, line: Line<Id>, edit stubs: Stubs<Id>) -> Segment<Id> {
  proved require @can_be_drawn() and from < @above.size and @above[from] == line
  proved require not line.ends_at(@row.id, @visits)
  claim result.top_lane(@dot.lane) == from and not result.meets_dot() and @calls_for(result)
  claim @keeps_stubs_right(result, old stubs, stubs) by {
    stubs_stay_right(self, result, old stubs, stubs)
  }

  if from != @dot.lane and @lane_below(from, line.goal) is some(to) {
    return :passes(from, to, line.color)
  }

  match line.goal {
    :row(target) => :cut_line(from, stubs.open(target), target, line.color)
    :trunk(start) => {
      (label, targets) = @cut_trunk(start, edit stubs)
      :cut_trunk(from, label, targets, line.color)
    }
  }
}

// Where the line in lane `from` goes on. It can only have stayed, shifted by one lane or joined the
// main line, and trying just those keeps a wide gutter fast.
fn Plan.lane_below(self, from: Size, goal: Goal<Id>) -> Size? {
  if has_goal(@below, from, goal) { return from }
  if has_goal(@below, from - 1, goal) { return from - 1 }
  if has_goal(@below, 0, goal) { return 0 }
  none
}

// The row's link at this index leaves for its target's lane, or is cut if there's none.
fn Plan.link_segment(self, index: Size, target: Id, edit stubs: Stubs<Id>) -> Segment<Id> {
  proved require @can_be_drawn() and index < @single_link_count()
  proved require @row.links[index].target == target
  claim result.link() == index and @calls_for(result)
  claim @keeps_stubs_right(result, old stubs, stubs) by {
    stubs_stay_right(self, result, old stubs, stubs)
  }

  if lane_to(@below, target) is some(to) and @below[to] is some(line) {
    :leaves(index, to, if index == 0 { @dot.color } else { line.color })
  } else {
    :cut_link(index, stubs.open(target), target)
  }
}

// The row's trunk opens in its lane, or is cut if it got none.
fn Plan.trunk_segment(self, trunk: Opening, edit stubs: Stubs<Id>) -> Segment<Id> {
  proved require @can_be_drawn() and @opening == trunk
  claim result.link() == trunk.first_link and @calls_for(result)
  claim @keeps_stubs_right(result, old stubs, stubs) by {
    stubs_stay_right(self, result, old stubs, stubs)
  }

  start = trunk.start()
  if @below.find_where(slot => slot?.goal == :trunk(start)) is some(to)
      and @below[to] is some(line) {
    :opens_trunk(trunk.first_link, to, line.color)
  } else {
    (label, targets) = @cut_trunk(start, edit stubs)
    :cut_trunk_links(trunk.first_link, label, targets)
  }
}

// Gives a trunk's stub its label, and returns that with the targets that are owed it. This is
// inline so that its lookup is proved from what its callers know.
inline fn Plan.cut_trunk(self, start: Size, edit stubs: Stubs<Id>) -> (Size, List<Id>) {
  targets = @trunks[start].targets()
  (stubs.open_trunk(targets), targets)
}
