// Remembers which rows are owed the second half of a pair of stubs.

import json { Json }
import ./branch_lanes { max_saved_count }

// All the cut links to one target share a label, so that the target needs just one stub. But a
// trunk has a label of its own, which each of its targets is owed.
pub type Stubs<Id: Key + Owned + Copy> {
  pub readonly labels: Map<Id, Size> = Map(),
  pub readonly trunk_labels: Map<Id, List<Size>> = Map(),
  pub readonly last_label: Size = 0,
}
  claim every _, label in @labels { 0 < label <= @last_label }
  claim every a, label_a in @labels {
    every b, label_b in @labels { a == b or label_a != label_b }
  }

pub fn Stubs.new() -> Stubs<Id> { Stubs {} }

// Notes that a link to the target was cut, and returns the label for its stub.
pub fn Stubs.open(edit self, target: Id) -> Size {
  claim @labels.get(target) == result
  claim every id, label in old @labels { @labels.get(id) == label }
  claim every id, _ in @labels { id == target or (old @labels).has(id) }
  claim @goes_on_from(old self)

  if @labels.get(target) is some(label) { return label }
  @last_label += 1
  @labels[target] = @last_label
  @last_label
}

// Returns the label of the stub that this row is owed, if any link to it was cut.
pub fn Stubs.close(edit self, id: Id) -> Size? { @labels.swap_remove(id) }

// Notes that a trunk was cut before these targets, and returns the label for its stub.
pub fn Stubs.open_trunk(edit self, targets: [Id]) -> Size {
  @last_label += 1
  for target in targets { @trunk_labels.get_or_insert(target, []).push(@last_label) }
  @last_label
}

// Returns the labels of the trunks' stubs that this row is owed, in rising order.
pub fn Stubs.close_trunks(edit self, id: Id) -> List<Size> { @trunk_labels.swap_remove(id) else [] }

// Each label has the target that it had earlier, or is above all that had been given out by then.
pub spec fn Stubs.goes_on_from(self, earlier: Stubs<Id>) -> Bool {
  @last_label >= earlier.last_label and every id, label in @labels {
    earlier.labels.get(id) == label or label > earlier.last_label
  }
}

// The labels are saved in rising order, which makes it quick to see that none is repeated.
pub data Saved<Id: Key + Owned + Copy> {
  labels: List<(Id, Size)>,
  trunk_labels: Map<Id, List<Size>> = Map(),
  last_label: Size,
}

// A state with no trunks is written as it was before there were any.
pub Saved<Id: Json> is Json { omits_defaults = true }

pub Stubs<Id> is StandIn {
  fn stand_in(self) -> Saved<Id> {
    claim result.last_label == @last_label and has_just(@labels, result.labels)
    claim are_in_order(result.labels, result.last_label)

    labels = @labels.map((target, label) => (target, label)).sorted_by(entry => entry.1)
    Saved { labels, trunk_labels: @trunk_labels, last_label: @last_label }
  }

  rejection = "has labels that no drawing could have"

  fn from_stand_in(take saved: Saved<Id>) -> Stubs<Id>? {
    claim if result is some(loaded) {
      loaded.last_label == old saved.last_label and has_just(loaded.labels, old saved.labels)
    }

    claim (result is not none)
      == (old saved.last_label <= max_saved_count
        and are_in_order(old saved.labels, old saved.last_label))

    if saved.last_label > max_saved_count { return none }

    var labels = Map<Id, Size>(), previous = 0
    for at, (target, label) in saved.labels {
      invariant previous <= saved.last_label and every _, each in labels { each <= previous }
      invariant has_just(labels, saved.labels[..at])
        and are_in_order(saved.labels[..at], saved.last_label)

      if not (previous < label <= saved.last_label) or labels.has(target) { return none }
      labels[target] = label
      previous = label
    }

    taken = Set.of(labels.values())
    for _, owed in saved.trunk_labels {
      if not are_rising(owed, saved.last_label) or owed.any(label => taken.has(label)) {
        return none
      }
    }

    Stubs { labels, trunk_labels: saved.trunk_labels, last_label: saved.last_label }
  }
}

// There's at least one label, and they were all given out, and rise.
fn are_rising(labels: [Size], last_label: Size) -> Bool {
  var previous = 0
  for label in labels {
    if not (previous < label <= last_label) { return false }
    previous = label
  }

  not labels.is_empty()
}

spec fn has_just<Id: Key + Owned + Copy>(labels: Map<Id, Size>, entries: [(Id, Size)]) -> Bool {
  every entry in entries { labels.get(entry.0) == entry.1 } and every target, _ in labels {
    any entry in entries { entry.0 == target }
  }
}

// The labels were all given out, and rise, and no target has two.
spec fn are_in_order<Id: Key + Owned + Copy>(entries: [(Id, Size)], last_label: Int) -> Bool {
  every j in 0..entries.size {
    0 < entries[j].1 <= last_label
      and every i in 0..j { entries[i].1 < entries[j].1 and entries[i].0 != entries[j].0 }
  }
}
