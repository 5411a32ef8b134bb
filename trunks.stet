// Remembers which targets each trunk has still to reach. A trunk may have very many, so they're
// kept out of the lanes, which are copied for every row.

import ./branch_lanes { Link, Row, main_color }
import ./layout { Layout, Line, Opening, Visit, Visits, Weight, has_goal }
import ./peak { Peak }
import ./stubs { has_no_repeats }

// The trunks that have a lane, by the index of the row that each starts at.
pub type Trunks<Id: Key + Owned + Copy> = Map<Size, Trunk<Id>>

pub type Trunk<Id: Key + Owned + Copy> {
  // Each target that's still to come, with the importance of the best link to it.
  pub readonly left: Map<Id, Int>,

  // The same links, with the most important last. One that was reached stays until it's the last or
  // the trunk shrinks, so that no row has to search for it.
  ranked: List<Link<Id>>,
  peak: Peak = Peak(),
}
  claim is_ranking(@ranked, @left)
  claim if @ranked.last() is some(link) { @left.has(link.target) }

spec fn is_ranking<Id: Key + Owned + Copy>(ranked: [Link<Id>], left: Map<Id, Int>) -> Bool {
  (every j in 0..ranked.size {
    every i in 0..j {
      ranked[i].importance <= ranked[j].importance and ranked[i].target != ranked[j].target
    }
  })
    and (every link in ranked {
      if left.get(link.target) is some(importance) { importance == link.importance }
    })
    and every target, _ in left {
      any link in ranked { link.target == target }
    }
}

// Whether `left` has just the links' targets, each with the importance of the best link to it.
pub spec fn has_best_of<Id: Key + Owned + Copy>(left: Map<Id, Int>, links: [Link<Id>]) -> Bool {
  every link in links {
    left.get(link.target) is some(best) and best >= link.importance
  }
    and every target, best in left {
      any link in links { link.target == target and link.importance == best }
    }
}

spec fn have_different_targets<Id: Key + Owned + Copy>(links: [Link<Id>]) -> Bool {
  every j in 0..links.size {
    every i in 0..j { links[i].target != links[j].target }
  }
}

pub fn Trunk.new(links: [Link<Id>]) -> Trunk<Id> {
  claim has_best_of(result.left, links)
  claim if have_different_targets(links) { result.left.size == links.size }

  var left = Map<Id, Int>()
  for at, link in links {
    invariant has_best_of(left, links[..at])
    invariant if have_different_targets(links) { left.size == at }

    left[link.target] = max(link.importance, left.get(link.target) else link.importance)
  }

  // The ranking is read from its end, and the sort is stable. So reversing first makes links that
  // tie come out in their row's order.
  var ranked = left.map((target, importance) => Link { target, importance })
  ranked.reverse()
  ranked.sort_by(link => link.importance)
  Trunk { left, ranked }
}

// The importance of the best link that's left, if any is.
pub fn Trunk.importance(self) -> Int? {
  claim if result is some(best) { @has_importance(best) } else { @left.is_empty() }

  @ranked.last()?.importance
}

pub spec fn Trunk.has_importance(self, best: Int) -> Bool {
  every _, importance in @left { importance <= best }
    and any _, importance in @left { importance == best }
}

// The links that are left, the most important first, and otherwise in their row's order.
pub fn Trunk.links(self) -> List<Link<Id>> {
  claim has_best_of(@left, result) and have_different_targets(result)

  @ranked.filter(link => @left.has(link.target)).reversed()
}

pub fn Trunk.targets(self) -> List<Id> {
  claim every id: Id { result.has(id) == @left.has(id) }
  claim has_no_repeats(result) and result.is_empty() == @left.is_empty()

  @links().map(link => link.target)
}

// Crosses off the row with this id. Returns false if it isn't a target.
pub fn Trunk.reach(edit self, id: Id) -> Bool {
  claim result == (old @left).has(id) and @is_rest_of(old self, id)

  if @left.swap_remove(id) is none { return false }
  last = @ranked.find_last_where(link => @left.has(link.target)) else -1
  @ranked.truncate(last + 1)
  if @peak.falls_to(@left.size) { @shrink() }
  true
}

// Gives back the room of the links that were reached.
fn Trunk.shrink(edit self) {
  claim every id: Id { @left.get(id) == (old @left).get(id) }

  @left.shrink_to_fit()
  @ranked = @ranked.filter(link => @left.has(link.target))
}

// Whether this is the earlier trunk without its link to the row `reached`.
pub spec fn Trunk.is_rest_of(self, earlier: Trunk<Id>, reached: Id) -> Bool {
  every id: Id {
    @left.get(id) == if id == reached { none } else { earlier.left.get(id) }
  }
}

pub Trunk<Id> is StandIn {
  fn stand_in(self) -> List<Link<Id>> { @links() }

  rejection = "has the same target twice"

  fn from_stand_in(take links: List<Link<Id>>) -> Trunk<Id>? {
    claim if result is some(trunk) {
      has_best_of(trunk.left, old links)
    } else {
      not have_different_targets(old links)
    }

    trunk = Trunk.new(links)
    if trunk.left.size == links.size { trunk } else { none }
  }
}

// Whether a drawing could have these trunks in this layout's lanes.
pub spec fn fit<Id: Key + Owned + Copy>(trunks: Trunks<Id>, layout: Layout<Id>) -> Bool {
  (every lane in 0..layout.lanes.size {
    if layout.lanes[lane] is some(line) {
      line.weight.row < layout.row_count and suit(trunks, line)
    }
  })
    and every start, trunk in trunks {
      has_trunk(layout.lanes, start) and (start + 1 != layout.row_count or trunk.left.size >= 2)
    }
}

// A trunk is as important as its best link, and its row has no other line but the main one.
pub spec fn suit<Id: Key + Owned + Copy>(trunks: Trunks<Id>, line: Line<Id>) -> Bool {
  match line.goal {
    :row(_) => line.color == main_color or not trunks.has(line.weight.row)
    :trunk(start) =>
      trunks.get(start) is some(trunk) and trunk.has_importance(line.weight.importance)
  }
}

spec fn has_trunk<Id: Key + Owned + Copy>(lanes: [Line<Id>?], start: Size) -> Bool {
  any lane in 0..lanes.size { has_goal(lanes, lane, :trunk(start)) }
}

// This checks loaded trunks in one pass.
pub fn are_possible<Id: Key + Owned + Copy>(trunks: Trunks<Id>, layout: Layout<Id>) -> Bool {
  claim result == fit(trunks, layout)

  starts = starts_in(layout.lanes)
  layout.lanes.all(slot => {
    line = slot else return true
    line.weight.row < layout.row_count and fit_line(trunks, line)
  })
    and trunks.all((start, trunk) => {
      is_new = start + 1 == layout.row_count
      starts.has(start) and (not is_new or trunk.left.size >= 2)
    })
}

// This is checked against `suit`, so keep the two apart.
fn fit_line<Id: Key + Owned + Copy>(trunks: Trunks<Id>, line: Line<Id>) -> Bool {
  match line.goal {
    :row(_) => line.color == main_color or not trunks.has(line.weight.row)
    :trunk(start) =>
      trunks.get(start) is some(trunk) and trunk.importance() == line.weight.importance
  }
}

// Crosses this row off in every trunk, and says what becomes of those that reach it.
pub inline fn visit<Id: Key + Owned + Copy>(edit trunks: Trunks<Id>, id: Id) -> Visits {
  claim every start: Size {
    was_visited((old trunks).get(start), trunks.get(start), id, result.get(start))
  }

  var visits = Map<Size, Visit>()
  for start, edit trunk in trunks {
    invariant every each: Size {
      if _rest.has(each) {
        identical(trunks.get(each), (old trunks).get(each)) and not visits.has(each)
      } else {
        was_visited((old trunks).get(each), trunks.get(each), id, visits.get(each))
      }
    }

    if not trunk.reach(id) { continue }
    visits[start] = if trunk.importance() is some(best) { :goes_on(best) } else { :ends }
  }

  visits
}

pub spec fn was_visited<Id: Key + Owned + Copy>(
  earlier: Trunk<Id>?,
  later: Trunk<Id>?,
  id: Id,
  visit: Visit?,
) -> Bool {
  before = earlier else return later is none and visit is none
  after = later else return false
  after.is_rest_of(before, id) and before.left.has(id) == (visit is not none) and match visit {
    none => true
    some(:ends) => after.left.is_empty()
    some(:goes_on(best)) => after.has_importance(best)
  }
}

// Starts the trunk of the row that comes next in the layout, if that row has one.
pub fn open<Id: Key + Owned + Copy>(
  edit trunks: Trunks<Id>,
  row: Row<Id>,
  layout: Layout<Id>,
) -> Opening? {
  claim result?.first_link == row.first_shared_link(is_main: layout.main == row.id)
  claim if result is some(opening) {
    opening.first_link < row.links.size
      and opening.start() == layout.row_count
      and trunks.get(layout.row_count) is some(trunk)
      and trunk.left.size >= 2
      and has_best_of(trunk.left, row.links[opening.first_link..])
      and trunk.has_importance(opening.weight.importance)
  }

  claim every start: Size {
    if start != layout.row_count or result is none {
      identical(trunks.get(start), (old trunks).get(start))
    }
  }

  if not row.shares_trunk or row.links.is_empty() { return none }

  // On a row of the main line, the first link carries that line.
  first_link = if layout.main == row.id { 1 } else { 0 }
  trunk = Trunk.new(row.links[first_link..])
  if trunk.left.size < 2 { return none }
  importance = try trunk.importance()
  trunks[layout.row_count] = trunk
  Opening { first_link, weight: Weight { importance, row: layout.row_count } }
}

// Forgets the trunks that have ended or been cut.
pub fn keep_only<Id: Key + Owned + Copy>(edit trunks: Trunks<Id>, layout: Layout<Id>) {
  proved require layout.is_settled() and has_no_short_trunk_at(trunks, layout.row_count - 1)
  proved require every slot in layout.lanes {
    if slot is some(line) { suit(trunks, line) }
  }

  claim fit(trunks, layout)
  claim every start: Size {
    if has_trunk(layout.lanes, start) {
      identical(trunks.get(start), (old trunks).get(start))
    } else {
      not trunks.has(start)
    }
  }

  if trunks.is_empty() { return }
  starts = starts_in(layout.lanes)
  earlier_size = trunks.size
  trunks.retain((start, _) => starts.has(start))

  // Each row visits every trunk anyway, so there's no cost to spread, as a Peak would.
  if trunks.size < earlier_size { trunks.shrink_to_fit() }
}

// If the row at this index has a trunk, it has two targets or more.
pub spec fn has_no_short_trunk_at<Id: Key + Owned + Copy>(trunks: Trunks<Id>, index: Int) -> Bool {
  every start, trunk in trunks { start != index or trunk.left.size >= 2 }
}

fn starts_in<Id: Key + Owned + Copy>(lanes: [Line<Id>?]) -> Set<Size> {
  claim every start: Size { result.has(start) == has_trunk(lanes, start) }

  Set.of(lanes.filter_map(slot => slot?.goal.trunk_start()))
}
