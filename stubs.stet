// Remembers which rows are owed the second half of a pair of stubs.
//
// A label's life has three steps:
// 1. A cut gives it out, by `open` or `open_trunk`. It's then owed to each of its targets.
// 2. It arrives at a target, by `mark_arrived` or `mark_trunks_arrived`. That row is no longer owed
//    it, but it stays in use, so that the row doesn't show one number on two stubs that don't
//    match.
// 3. Once that row is drawn, `release_arrived` frees it, unless another of its trunk's targets is
//    still to come. A free label is given out again only if labels start over.

part stubs_saved, stubs_terms

import json { Json }
import ./branch_lanes { LabelLimit, max_saved_count }
import ./cycle { Count, Cycle }
import ./peak { Peak }

// All the cut links to one target share a label, so that the target needs just one stub. But a
// trunk has a label of its own, which each of its targets is owed.
pub type Stubs<Id: Key + Owned + Copy> {
  pub readonly labels: Map<Id, Size> = Map(),
  pub readonly trunk_labels: Map<Id, List<Size>> = Map(),
  labels_peak: Peak = Peak(),
  trunk_labels_peak: Peak = Peak(),

  // The labels that have arrived at the row that's being drawn. It's empty between rows.
  pub readonly arrived: List<Size> = [],

  // The highest that has been given out. If labels start over, the latest may be lower.
  pub readonly highest_label: Size = 0,

  // Keeps track of which labels are in use. It's none if labels only count up.
  pub readonly cycle: Cycle? = none,
}
  claim every _, label in @labels { 0 < label <= @highest_label and not @arrived.has(label) }
  claim every label in @arrived { label <= @highest_label }
  claim every a, label_a in @labels {
    every b, label_b in @labels { a == b or label_a != label_b }
  }
  claim every _, owed in @trunk_labels {
    are_given_once(owed, @highest_label, must_rise: @cycle is none)
  }
  claim every _, owed in @trunk_labels {
    every _, label in @labels { not owed.has(label) }
  }
  claim if @cycle is some(cycle) {
    cycle.count.latest <= @highest_label and is_up_to_date(cycle, @labels, @trunk_labels, @arrived)
  }

pub fn Stubs.new(restart_labels_after: LabelLimit? = none) -> Stubs<Id> {
  Stubs {
    cycle: restart_labels_after.map(after => Cycle.new(Count {
      restart_labels_after: after,
      latest: 0,
    })),
  }
}

pub fn Stubs.restart_labels_after(self) -> LabelLimit? { @cycle?.count.restart_labels_after }

// Notes that a link to the target was cut, and returns the label for its stub.
pub fn Stubs.open(edit self, target: Id) -> Size {
  claim result <= @highest_label and every id: Id { @owes(result, id) == (id == target) }
  claim every id: Id { @awaits(id) == (id == target or (old self).awaits(id)) }
  claim @goes_on_from(old self, result) and not @arrived.has(result)
  claim if (old @labels).has(target) {
    identical(self, old self)
  } else {
    @counted_to(result, old self)
  }

  if @labels.get(target) is some(label) { return label }
  label = @next_label()
  @labels[target] = label
  if edit @cycle is some(cycle) { cycle.hold(label) }
  label
}

// Notes that a trunk was cut before these targets, and returns the label for its stub.
pub fn Stubs.open_trunk(edit self, targets: [Id]) -> Size {
  proved require has_no_repeats(targets)
  claim @counted_to(result, old self)
  claim every id: Id { @owes(result, id) == targets.has(id) }
  claim every id: Id { @awaits(id) == (targets.has(id) or (old self).awaits(id)) }
  claim @goes_on_from(old self, result) and not @arrived.has(result)

  label = @next_label()
  spec counted = self
  for at, target in targets {
    invariant @cycle?.count == counted.cycle?.count
    invariant if @cycle is some(cycle) { is_up_to_date(cycle, @labels, @trunk_labels, @arrived) }
    invariant every id: Id {
      if targets[..at].has(id) {
        @trunk_labels.get(id) is some(owed) and owed == labels_of(old @trunk_labels, id) + [label]
      } else {
        @trunk_labels.get(id) == (old @trunk_labels).get(id)
      }
    }

    @trunk_labels.get_or_insert(target, []).push(label)
    if edit @cycle is some(cycle) { cycle.hold(label) }
  }

  label
}

// Moves the count on to a label that's free.
fn Stubs.next_label(edit self) -> Size {
  claim @counted_to(result, old self)

  prove every label: Size {
    if @cycle is some(cycle) { (cycle.rows_owed(label) > 0) == @is_taken(label) }
  } by {
    rows_are_counted(self, label)
  }

  if edit @cycle is some(cycle) {
    label = cycle.next()
    @highest_label = max(@highest_label, label)
    return label
  }

  @highest_label += 1
  @highest_label
}

// Notes that the row `id` has come, and returns the label that it was owed, if a link to it was
// cut.
pub fn Stubs.mark_arrived(edit self, id: Id) -> Size? {
  claim result == (old @labels).get(id)
  claim every label: Size {
    @arrived.has(label) == ((old @arrived).has(label) or result == label)
  }

  claim @cycle?.count == (old @cycle)?.count and not @labels.has(id)
  claim every other: Id {
    other == id or @labels.get(other) == (old @labels).get(other)
  }

  label = try @labels_peak.remove(edit @labels, id)
  @arrived.push(label)
  label
}

// Does the same for the labels that the row was owed by trunks, and returns them in rising order.
pub fn Stubs.mark_trunks_arrived(edit self, id: Id) -> List<Size> {
  claim every label: Size {
    result.has(label) == labels_of(old @trunk_labels, id).has(label)
  }

  claim result.is_empty() or are_given_once(result, @highest_label, must_rise: true)
  claim every label: Size {
    @arrived.has(label) == ((old @arrived).has(label) or result.has(label))
  }

  claim @cycle?.count == (old @cycle)?.count and not @trunk_labels.has(id)
  claim every other: Id {
    other == id or @trunk_labels.get(other) == (old @trunk_labels).get(other)
  }

  var owed = @trunk_labels_peak.remove(edit @trunk_labels, id) else return []
  @arrived.extend(owed)

  // Each label is still counted once for this row.
  prove every label: Size {
    trunk_rows(@trunk_labels, label) == trunk_rows(old @trunk_labels, label) - Int(owed.has(label))
  }

  prove every label: Size {
    times_in(@arrived, label) == times_in(old @arrived, label) + Int(owed.has(label))
  } by {
    is_counted_once(owed, label)
  }

  if @cycle is not none { owed.sort() }
  owed
}

// Ends the row that's being drawn, and frees the labels whose last target it was.
pub fn Stubs.release_arrived(edit self) {
  claim @arrived.is_empty() and @cycle?.count == (old @cycle)?.count

  if edit @cycle is some(cycle) {
    spec before = cycle
    for at, label in @arrived {
      invariant cycle.count == before.count and every each: Size {
        cycle.rows_owed(each) == before.rows_owed(each) - times_in(@arrived[..at], each)
      }

      cycle.release(label)
    }
  }

  @arrived = []
}
