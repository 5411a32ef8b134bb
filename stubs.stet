// Remembers which rows are owed the second half of a pair of stubs.

// All the cut links to one target share a label, so that the target needs just one stub.
pub type Stubs<Id: Key + Owned + Copy> {
  pub readonly labels: Map<Id, Size> = Map(),
  last_label: Size = 0,
}
  claim every _, label in @labels { label <= @last_label }
  claim every a, label_a in @labels {
    every b, label_b in @labels { a == b or label_a != label_b }
  }

pub fn Stubs.new() -> Stubs<Id> { Stubs {} }

// Notes that a link to the target was cut, and returns the label for its stub.
pub fn Stubs.open(edit self, target: Id) -> Size {
  claim @labels.get(target) == result
  claim every id, label in old @labels { @labels.get(id) == label }

  if @labels.get(target) is some(label) { return label }
  @last_label += 1
  @labels[target] = @last_label
  @last_label
}

// Returns the label of the stub that this row is owed, if any link to it was cut.
pub fn Stubs.close(edit self, id: Id) -> Size? { @labels.swap_remove(id) }
