// The terms in which stubs.stet says which labels are owed, and which are in use.

part of stubs

// Whether the next row with this id is owed a stub with this label.
pub spec fn Stubs.owes(self, label: Size, id: Id) -> Bool {
  @labels.get(id) == label or (@trunk_labels.get(id) is some(owed) and owed.has(label))
}

pub spec fn Stubs.awaits(self, id: Id) -> Bool { @labels.has(id) or @trunk_labels.has(id) }

// Whether a new stub can't have this label.
pub spec fn Stubs.is_taken(self, label: Size) -> Bool {
  if @cycle is none {
    label <= @highest_label
  } else {
    @arrived.has(label) or any id: Id { @owes(label, id) }
  }
}

// Whether the count has moved on to this label, which was free, and passed no other that was.
spec fn Stubs.counted_to(self, label: Size, earlier: Stubs<Id>) -> Bool {
  0 < label <= @highest_label
    and not earlier.is_taken(label)
    and if earlier.cycle?.count is some(count) {
      @cycle?.count == Count { ..count, latest: label } and every other: Size {
        if other > 0 and count.reaches_first(other, label) { earlier.is_taken(other) }
      }
    } else {
      @cycle is none and label == @highest_label and label == earlier.highest_label + 1
    }
}

// Each label is owed to just the rows that it was earlier, unless it's `given` and was free.
pub spec fn Stubs.goes_on_from(self, earlier: Stubs<Id>, given: Size) -> Bool {
  @highest_label >= earlier.highest_label
    and @restart_labels_after() == earlier.restart_labels_after()
    and @arrived == earlier.arrived
    and every label: Size {
      every id: Id {
        if label != given or earlier.is_taken(label) { @owes(label, id) == earlier.owes(label, id) }
      }
    }
}

spec fn labels_of<Id: Key + Owned + Copy>(labels: Map<Id, List<Size>>, id: Id) -> [Size] {
  if labels.get(id) is some(owed) { owed } else { [] }
}

pub spec fn has_no_repeats<Id: Key + Owned + Copy>(ids: [Id]) -> Bool {
  every j in 0..ids.size {
    every i in 0..j { ids[i] != ids[j] }
  }
}

// There's at least one label, and they were all given out, and are all different.
spec fn are_given_once(labels: [Size], highest_label: Int, must_rise: Bool) -> Bool {
  labels.size > 0 and every j in 0..labels.size {
    0 < labels[j] <= highest_label and every i in 0..j {
      if must_rise { labels[i] < labels[j] } else { labels[i] != labels[j] }
    }
  }
}

// How the cycle counts each label's rows.

// Whether the cycle knows how many rows each label is owed to, counting the one being drawn.
spec fn is_up_to_date<Id: Key + Owned + Copy>(
  cycle: Cycle,
  labels: Map<Id, Size>,
  trunk_labels: Map<Id, List<Size>>,
  arrived: [Size],
) -> Bool {
  every label: Size {
    cycle.rows_owed(label)
      == ordinary_rows(labels, label) + trunk_rows(trunk_labels, label) + times_in(arrived, label)
  }
}

spec fn ordinary_rows<Id: Key + Owned + Copy>(labels: Map<Id, Size>, label: Size) -> Int {
  labels.values().count(each => each == label)
}

spec fn trunk_rows<Id: Key + Owned + Copy>(labels: Map<Id, List<Size>>, label: Size) -> Int {
  labels.values().count(owed => owed.has(label))
}

spec fn times_in(labels: [Size], label: Size) -> Int { labels.count(each => each == label) }

proof fn is_counted_once(labels: [Size], label: Size) {
  require has_no_repeats(labels)
  claim times_in(labels, label) == Int(labels.has(label))
}

proof fn rows_are_counted<Id: Key + Owned + Copy>(stubs: Stubs<Id>, label: Size) {
  claim (ordinary_rows(stubs.labels, label) + trunk_rows(stubs.trunk_labels, label) > 0)
    == any id: Id { stubs.owes(label, id) }
}

// What holds of the saved form.

spec fn Saved.has_good_trunk_labels(self) -> Bool {
  every _, owed in @trunk_labels {
    are_given_once(owed, @highest_label, must_rise: @count is none)
      and every entry in @labels { not owed.has(entry.1) }
  }
}

spec fn has_just<Id: Key + Owned + Copy>(labels: Map<Id, Size>, entries: [(Id, Size)]) -> Bool {
  every entry in entries { labels.get(entry.0) == entry.1 } and every target, _ in labels {
    any entry in entries { entry.0 == target }
  }
}

// The labels were all given out, and rise, and no target has two.
spec fn are_in_order<Id: Key + Owned + Copy>(entries: [(Id, Size)], highest_label: Int) -> Bool {
  every j in 0..entries.size {
    0 < entries[j].1 <= highest_label
      and every i in 0..j { entries[i].1 < entries[j].1 and entries[i].0 != entries[j].0 }
  }
}
