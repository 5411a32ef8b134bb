// Runs of numbers fill whole words, which single ones seldom would.
type Number = Int where 0 <= it < 300
data Change { adds: Bool, start: Number, count: Number }

test "it matches a plain set" (changes: List<Change>, start: Number) {
  var numbers = NumberSet.new(), plain = Set<Size>()
  for change in changes {
    for number in change.start..change.start + change.count {
      numbers.set(number, change.adds)
      if change.adds { plain.add(number) } else { _ = plain.swap_remove(number) }
    }

    var missing: Size = start
    while plain.has(missing) { missing += 1 }
    expect numbers.first_missing(start) == missing and numbers.contains(start) == plain.has(start)
  }
}

test "one gap is found in a run that fills several levels" {
  gap = each(0, 63, 64, 4095, 4096, 8191, 8999)
  var numbers = NumberSet.new()
  for number in 0..9000 { numbers.set(number, is_member: true) }
  numbers.set(gap, is_member: false)
  expect numbers.first_missing(0) == gap and numbers.first_missing(gap + 1) == 9000
  numbers.set(gap, is_member: true)
  expect numbers.first_missing(0) == 9000
}

test "numbers that were removed take no room" {
  start = each(0, 1 << 53)
  var numbers = NumberSet.new()
  for number in start..start + 5000 { numbers.set(number, is_member: true) }
  expect numbers.first_missing(start) == start + 5000
  for number in start..start + 5000 { numbers.set(number, is_member: false) }
  expect numbers.words.is_empty()
}
