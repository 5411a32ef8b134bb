fn Cycle.take_next(edit self) -> Size {
  label = @next()
  @hold(label)
  label
}

test "the count starts over after its setting" {
  var cycle = Cycle.new(Count { restart_labels_after: 3, latest: 0 })
  expect List.filled_by(7, _ => cycle.next()) == [1, 2, 3, 1, 2, 3, 1]
}

test "a label is skipped until the last row that it's owed to" {
  var cycle = Cycle.new(Count { restart_labels_after: 2, latest: 0 })
  cycle.hold(cycle.take_next())
  for _ in 0..2 {
    expect cycle.next() == 2 and cycle.next() == 2
    cycle.release(1)
  }

  expect cycle.next() == 1
}

test "if every label is in use, the next is the lowest free one above the setting" {
  var cycle = Cycle.new(Count { restart_labels_after: 2, latest: 0 })
  expect List.filled_by(5, _ => cycle.take_next()) == [1, 2, 3, 4, 5]
  cycle.release(4)
  cycle.release(2)
  expect List.filled_by(3, _ => cycle.take_next()) == [2, 4, 6]
}
