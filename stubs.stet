// Remembers which rows are owed the second half of a pair of stubs.

part stubs_saved

import json { Json }
import ./branch_lanes { LabelLimit, max_saved_count }
import ./cycle { Count, Cycle }
import ./peak { Peak }

// All the cut links to one target share a label, so that the target needs just one stub. But a
// trunk has a label of its own, which each of its targets is owed.
pub type Stubs<Id: Key + Owned + Copy> {
  pub readonly labels: Map<Id, Size> = Map(),
  pub readonly trunk_labels: Map<Id, List<Size>> = Map(),
  labels_peak: Peak = Peak(),
  trunk_labels_peak: Peak = Peak(),

  // The labels that have arrived at the row that's being drawn. They're in use until it ends, so
  // that it doesn't show one number on two stubs that don't match.
  pub readonly arrived: List<Size> = [],

  // The highest that has been given out. If labels start over, the latest may be lower.
  pub readonly highest_label: Size = 0,

  // It's none if labels only count up.
  pub readonly cycle: Cycle? = none,
}
  claim every _, label in @labels { 0 < label <= @highest_label and not @arrived.has(label) }
  claim every label in @arrived { label <= @highest_label }
  claim every a, label_a in @labels {
    every b, label_b in @labels { a == b or label_a != label_b }
  }
  claim every _, owed in @trunk_labels {
    are_given_once(owed, @highest_label, must_rise: @cycle is none)
  }
  claim every _, owed in @trunk_labels {
    every _, label in @labels { not owed.has(label) }
  }
  claim if @cycle is some(cycle) {
    cycle.count.latest <= @highest_label and is_up_to_date(cycle, @labels, @trunk_labels, @arrived)
  }

// Whether the cycle knows how many rows each label is owed to, counting the one being drawn.
spec fn is_up_to_date<Id: Key + Owned + Copy>(
  cycle: Cycle,
  labels: Map<Id, Size>,
  trunk_labels: Map<Id, List<Size>>,
  arrived: [Size],
) -> Bool {
  every label: Size {
    cycle.rows_owed(label)
      == ordinary_rows(labels, label) + trunk_rows(trunk_labels, label) + times_in(arrived, label)
  }
}

spec fn ordinary_rows<Id: Key + Owned + Copy>(labels: Map<Id, Size>, label: Size) -> Int {
  labels.values().count(each => each == label)
}

spec fn trunk_rows<Id: Key + Owned + Copy>(labels: Map<Id, List<Size>>, label: Size) -> Int {
  labels.values().count(owed => owed.has(label))
}

spec fn times_in(labels: [Size], label: Size) -> Int { labels.count(each => each == label) }

proof fn is_counted_once(labels: [Size], label: Size) {
  require has_no_repeats(labels)
  claim times_in(labels, label) == Int(labels.has(label))
}

proof fn rows_are_counted<Id: Key + Owned + Copy>(stubs: Stubs<Id>, label: Size) {
  claim (ordinary_rows(stubs.labels, label) + trunk_rows(stubs.trunk_labels, label) > 0)
    == any id: Id { stubs.owes(label, id) }
}

pub fn Stubs.new(restart_labels_after: LabelLimit? = none) -> Stubs<Id> {
  Stubs {
    cycle: restart_labels_after.map(after => Cycle.new(Count {
      restart_labels_after: after,
      latest: 0,
    })),
  }
}

// Notes that a link to the target was cut, and returns the label for its stub.
pub fn Stubs.open(edit self, target: Id) -> Size {
  claim result <= @highest_label and every id: Id { @owes(result, id) == (id == target) }
  claim every id: Id { @awaits(id) == (id == target or (old self).awaits(id)) }
  claim @goes_on_from(old self, result) and not @arrived.has(result)
  claim if (old @labels).has(target) {
    identical(self, old self)
  } else {
    @counted_to(result, old self)
  }

  if @labels.get(target) is some(label) { return label }
  label = @next_label()
  @labels[target] = label
  if edit @cycle is some(cycle) { cycle.hold(label) }
  label
}

fn Stubs.next_label(edit self) -> Size {
  claim @counted_to(result, old self)

  prove every label: Size {
    if @cycle is some(cycle) { (cycle.rows_owed(label) > 0) == @is_taken(label) }
  } by {
    rows_are_counted(self, label)
  }

  if edit @cycle is some(cycle) {
    label = cycle.next()
    @highest_label = max(@highest_label, label)
    return label
  }

  @highest_label += 1
  @highest_label
}

// Returns the label of the stub that this row is owed, if any link to it was cut.
pub fn Stubs.close(edit self, id: Id) -> Size? {
  claim result == (old @labels).get(id)
  claim every label: Size {
    @arrived.has(label) == ((old @arrived).has(label) or result == label)
  }

  claim @cycle?.count == (old @cycle)?.count and not @labels.has(id)
  claim every other: Id {
    other == id or @labels.get(other) == (old @labels).get(other)
  }

  label = try @labels_peak.remove(edit @labels, id)
  @arrived.push(label)
  label
}

// Notes that a trunk was cut before these targets, and returns the label for its stub.
pub fn Stubs.open_trunk(edit self, targets: [Id]) -> Size {
  proved require has_no_repeats(targets)
  claim @counted_to(result, old self)
  claim every id: Id { @owes(result, id) == targets.has(id) }
  claim every id: Id { @awaits(id) == (targets.has(id) or (old self).awaits(id)) }
  claim @goes_on_from(old self, result) and not @arrived.has(result)

  label = @next_label()
  spec counted = self
  for at, target in targets {
    invariant @cycle?.count == counted.cycle?.count
    invariant if @cycle is some(cycle) { is_up_to_date(cycle, @labels, @trunk_labels, @arrived) }
    invariant every id: Id {
      if targets[..at].has(id) {
        @trunk_labels.get(id) is some(owed) and owed == labels_of(old @trunk_labels, id) + [label]
      } else {
        @trunk_labels.get(id) == (old @trunk_labels).get(id)
      }
    }

    @trunk_labels.get_or_insert(target, []).push(label)
    if edit @cycle is some(cycle) { cycle.hold(label) }
  }

  label
}

// Returns the labels of the trunks' stubs that this row is owed, in rising order.
pub fn Stubs.close_trunks(edit self, id: Id) -> List<Size> {
  claim every label: Size {
    result.has(label) == labels_of(old @trunk_labels, id).has(label)
  }

  claim result.is_empty() or are_given_once(result, @highest_label, must_rise: true)
  claim every label: Size {
    @arrived.has(label) == ((old @arrived).has(label) or result.has(label))
  }

  claim @cycle?.count == (old @cycle)?.count and not @trunk_labels.has(id)
  claim every other: Id {
    other == id or @trunk_labels.get(other) == (old @trunk_labels).get(other)
  }

  var owed = @trunk_labels_peak.remove(edit @trunk_labels, id) else return []
  @arrived.extend(owed)

  // Each label is still counted once for this row.
  prove every label: Size {
    trunk_rows(@trunk_labels, label) == trunk_rows(old @trunk_labels, label) - Int(owed.has(label))
  }

  prove every label: Size {
    times_in(@arrived, label) == times_in(old @arrived, label) + Int(owed.has(label))
  } by {
    is_counted_once(owed, label)
  }

  if @cycle is not none { owed.sort() }
  owed
}

// Frees the labels whose last target was this row.
pub fn Stubs.end_row(edit self) {
  claim @arrived.is_empty() and @cycle?.count == (old @cycle)?.count

  if edit @cycle is some(cycle) {
    spec before = cycle
    for at, label in @arrived {
      invariant cycle.count == before.count and every each: Size {
        cycle.rows_owed(each) == before.rows_owed(each) - times_in(@arrived[..at], each)
      }

      cycle.release(label)
    }
  }

  @arrived = []
}

// Whether the next row with this id is owed a stub with this label.
pub spec fn Stubs.owes(self, label: Size, id: Id) -> Bool {
  @labels.get(id) == label or (@trunk_labels.get(id) is some(owed) and owed.has(label))
}

pub spec fn Stubs.awaits(self, id: Id) -> Bool { @labels.has(id) or @trunk_labels.has(id) }

pub fn Stubs.restart_labels_after(self) -> LabelLimit? { @cycle?.count.restart_labels_after }

// Whether a new stub can't have this label.
pub spec fn Stubs.is_taken(self, label: Size) -> Bool {
  if @cycle is none {
    label <= @highest_label
  } else {
    @arrived.has(label) or any id: Id { @owes(label, id) }
  }
}

// Whether the count has moved on to this label, which was free, and passed no other that was.
spec fn Stubs.counted_to(self, label: Size, earlier: Stubs<Id>) -> Bool {
  0 < label <= @highest_label
    and not earlier.is_taken(label)
    and if earlier.cycle?.count is some(count) {
      @cycle?.count == Count { ..count, latest: label } and every other: Size {
        if other > 0 and count.reaches_first(other, label) { earlier.is_taken(other) }
      }
    } else {
      @cycle is none and label == @highest_label and label == earlier.highest_label + 1
    }
}

// Each label is owed to just the rows that it was earlier, unless it's `given` and was free.
pub spec fn Stubs.goes_on_from(self, earlier: Stubs<Id>, given: Size) -> Bool {
  @highest_label >= earlier.highest_label
    and @restart_labels_after() == earlier.restart_labels_after()
    and @arrived == earlier.arrived
    and every label: Size {
      every id: Id {
        if label != given or earlier.is_taken(label) { @owes(label, id) == earlier.owes(label, id) }
      }
    }
}

spec fn labels_of<Id: Key + Owned + Copy>(labels: Map<Id, List<Size>>, id: Id) -> [Size] {
  if labels.get(id) is some(owed) { owed } else { [] }
}

pub spec fn has_no_repeats<Id: Key + Owned + Copy>(ids: [Id]) -> Bool {
  every j in 0..ids.size {
    every i in 0..j { ids[i] != ids[j] }
  }
}
