type Id = u8 where it < 8

fn trunk_of(links: [(Id, Int)]) -> Trunk<u8> {
  Trunk.new(links.map(((target, importance)) => Link<u8> { target, importance }))
}

test "a trunk lists each target once, by importance and then in the order of the links" {
  trunk = trunk_of([(5, 0), (2, 0), (7, 0), (1, 3), (7, 1), (5, -1)])
  expect trunk.links().map(link => (link.target, link.importance))
    == [(1, 3), (7, 1), (5, 0), (2, 0)]
}

test "a trunk is as important as the best link that it has left" (
  links: List<(Id, Int)>,
  rows: List<Id>,
) {
  var trunk = trunk_of(links), left = copy links
  for id in rows {
    expect trunk.reach(id) == left.any(link => link.0 == id)
    left.retain(link => link.0 != id)
    expect trunk.importance() == left.map(link => link.1).max()
    expect Set.of(trunk.links().map(link => link.target)) == Set<u8>.of(left.map(link => link.0))
  }
}
