// Remembers which targets each trunk has still to reach. A trunk may have very many, so they're
// kept out of the lanes, which are copied for every row.

import ./branch_lanes { Link }

pub type Trunk<Id: Key + Owned + Copy> {
  // Each target that's still to come, with the importance of the best link to it.
  pub readonly left: Map<Id, Int>,

  // The same links, with the most important last. One that was reached stays until it's the last,
  // so that no row has to search for it.
  ranked: List<Link<Id>>,
}

pub fn Trunk.new(links: [Link<Id>]) -> Trunk<Id> {
  var left = Map<Id, Int>()
  for link in links {
    left[link.target] = max(link.importance, left.get(link.target) else link.importance)
  }

  var ranked = left.map((target, importance) => Link { target, importance })
  ranked.reverse()
  ranked.sort_by(link => link.importance)
  Trunk { left, ranked }
}

// The importance of the best link that's left, if any is.
pub fn Trunk.importance(self) -> Int? { @ranked.last()?.importance }

// The links that are left, the most important first, and otherwise in their row's order.
pub fn Trunk.links(self) -> List<Link<Id>> {
  @ranked.filter(link => @left.has(link.target)).reversed()
}

// Crosses off the row with this id. Returns false if it isn't a target.
pub fn Trunk.reach(edit self, id: Id) -> Bool {
  if @left.swap_remove(id) is none { return false }
  last = @ranked.find_last_where(link => @left.has(link.target)) else -1
  @ranked.truncate(last + 1)
  true
}
