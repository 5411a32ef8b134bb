// The form in which a Layout is saved, and the check of one that's loaded.

part of layout

pub data SavedLine<Id: Key + Owned + Copy> { target: Id, color: Size, weight: Weight }
pub data SavedTrunk { color: Size, weight: Weight }

// A trunk's start isn't saved by itself, since a trunk is as old as its row.
fn SavedTrunk.start(self) -> Size { @weight.row }

fn saved_line<Id: Key + Owned + Copy>(slot: Line<Id>?) -> SavedLine<Id>? {
  line = try slot
  :row(target) = line.goal else return none
  SavedLine { target, color: line.color, weight: line.weight }
}

fn saved_trunk<Id: Key + Owned + Copy>(slot: Line<Id>?) -> SavedTrunk? {
  line = try slot
  if line.goal is :trunk(_) { SavedTrunk { color: line.color, weight: line.weight } } else { none }
}

// Trunks have a list of their own, by lane, since a line with no target means something else: the
// target is an optional id that's none. That list is left out if there are no trunks.
pub data Saved<Id: Key + Owned + Copy> {
  max_lanes: LaneLimit,
  lanes: List<SavedLine<Id>?>,
  trunks: List<SavedTrunk?>? = none,
  main: Id?,
  row_count: Size,
  last_color: Size,
}

// Puts the two lists together. Returns none if they don't fit.
fn Saved.lines(self) -> List<Line<Id>?>? {
  claim if result is some(lines) { @has_lines(lines) }
  claim every layout: Layout<Id> {
    if @has_lines(layout.lanes) { result == layout.lanes }
  }

  if @trunks is some(trunks) and (trunks.size != @lanes.size or trunks.all(slot => slot is none)) {
    return none
  }

  var lines = List<Line<Id>?>()
  for lane, slot in @lanes {
    if @trunks is some(trunks) and trunks[lane] is some(trunk) {
      if slot is not none { return none }
      lines.push(Line { goal: :trunk(trunk.start()), color: trunk.color, weight: trunk.weight })
    } else if slot is some(line) {
      lines.push(Line { goal: :row(line.target), color: line.color, weight: line.weight })
    } else {
      lines.push(none)
    }
  }

  lines
}

// This checks a saved layout in one pass, where running its claims would compare every pair of
// lanes.
pub Layout<Id> is StandIn {
  fn stand_in(self) -> Saved<Id> {
    claim result.has_lines(@lanes)

    trunks = @lanes.map(slot => saved_trunk(slot))
    Saved {
      max_lanes: @max_lanes,
      lanes: @lanes.map(slot => saved_line(slot)),
      trunks: if trunks.any(trunk => trunk is not none) { trunks } else { none },
      main: @main,
      row_count: @row_count,
      last_color: @last_color,
    }
  }

  rejection = "has lanes or counts that no drawing could have"

  fn from_stand_in(take saved: Saved<Id>) -> Layout<Id>? {
    claim if result is some(layout) { layout.is_settled() and layout.is_saved_as(old saved) }

    // What was really saved is never refused.
    claim every layout: Layout<Id> {
      if layout.is_settled() and layout.is_saved_as(old saved) { result is not none }
    }

    lanes = try saved.lines()
    Saved { max_lanes, main, row_count, last_color, .. } = take saved
    if lanes.size > max_lanes or max(row_count, last_color) > max_saved_count { return none }
    if lanes.size > 0 and lanes[lanes.size - 1] is none { return none }

    var goals = Set<Goal<Id>>(), colors = Set<Size>()
    for lane, slot in lanes {
      invariant every done in 0..lane {
        if lanes[done] is some(line) { goals.has(line.goal) and colors.has(line.color) }
      }

      invariant every goal in goals {
        any done in 0..lane { lanes[done]?.goal == goal }
      }

      invariant every color in colors {
        any done in 0..lane { lanes[done]?.color == color }
      }

      line = slot else continue
      if goals.has(line.goal) or colors.has(line.color) { return none }
      if line.color > last_color or line.weight.row >= row_count { return none }
      if line.color == main_color and not line.goal.is_row_of(main) { return none }
      if main is some(id) and max_lanes > 1 and line.goal.is_row(id) != (lane == 0) { return none }
      goals.add(line.goal)
      colors.add(line.color)
    }

    Layout { max_lanes, lanes, main, row_count, last_color }
  }
}
