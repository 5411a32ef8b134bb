// The form in which Stubs are saved, and the check of those that are loaded.

part of stubs

// The labels are saved in rising order, which makes it quick to see that none is repeated.
pub data Saved<Id: Key + Owned + Copy> {
  labels: List<(Id, Size)>,
  trunk_labels: Map<Id, List<Size>> = Map(),
  highest_label: Size,
  count: Count? = none,
}

// A state with no "trunk_labels" has no cut trunk, and one with no "count" has labels that only
// count up. Such states have to stay readable, and so does the name "last_label".
pub Saved<Id: Json> is Json {
  omits_defaults = true
  highest_label as "last_label"
}

pub Stubs<Id> is StandIn {
  fn stand_in(self) -> Saved<Id> {
    claim result.highest_label == @highest_label and has_just(@labels, result.labels)
    claim are_in_order(result.labels, result.highest_label)
    claim identical(result.trunk_labels, @trunk_labels) and result.has_good_trunk_labels()
    claim result.count == @cycle?.count

    labels = @labels.map((target, label) => (target, label)).sorted_by(entry => entry.1)
    Saved {
      labels,
      trunk_labels: @trunk_labels,
      highest_label: @highest_label,
      count: @cycle?.count,
    }
  }

  rejection = "has labels that no drawing could have"

  fn from_stand_in(take saved: Saved<Id>) -> Stubs<Id>? {
    claim if result is some(loaded) {
      loaded.highest_label == old saved.highest_label
        and loaded.arrived.is_empty()
        and has_just(loaded.labels, old saved.labels)
        and identical(loaded.trunk_labels, old saved.trunk_labels)
        and loaded.cycle?.count == old saved.count
    }

    claim (result is not none)
      == (old saved.highest_label <= max_saved_count
        and ((old saved.count)?.latest else 0) <= old saved.highest_label
        and are_in_order(old saved.labels, old saved.highest_label)
        and (old saved).has_good_trunk_labels())

    if saved.highest_label > max_saved_count { return none }
    if saved.count is some(count) and count.latest > saved.highest_label { return none }

    var labels = Map<Id, Size>(), previous = 0
    for at, (target, label) in saved.labels {
      invariant previous <= saved.highest_label and every _, each in labels { each <= previous }
      invariant has_just(labels, saved.labels[..at])
        and are_in_order(saved.labels[..at], saved.highest_label)

      if not (previous < label <= saved.highest_label) or labels.has(target) { return none }
      labels[target] = label
      previous = label
    }

    taken = Set.of(labels.values())
    if not saved.trunk_labels.all((_, owed) => saved.can_owe(owed, taken)) { return none }

    cycle = saved.count.map(count => cycle_of(count, labels, saved.trunk_labels))
    Stubs { labels, trunk_labels: saved.trunk_labels, highest_label: saved.highest_label, cycle }
  }
}

// Which labels are in use isn't saved, but worked out again from the stubs.
fn cycle_of<Id: Key + Owned + Copy>(
  count: Count,
  labels: Map<Id, Size>,
  trunk_labels: Map<Id, List<Size>>,
) -> Cycle {
  proved require every _, owed in trunk_labels { has_no_repeats(owed) }
  claim result.count == count and is_up_to_date(result, labels, trunk_labels, [])

  var cycle = Cycle.new(count)
  for _, label in labels {
    invariant cycle.count == count and every each: Size {
      cycle.rows_owed(each) + _rest.entry_list().count(entry => entry.value == each)
        == ordinary_rows(labels, each)
    }

    cycle.hold(label)
  }

  for _, owed in trunk_labels {
    invariant cycle.count == count and every each: Size {
      cycle.rows_owed(each) + _rest.entry_list().count(entry => entry.value.has(each))
        == ordinary_rows(labels, each) + trunk_rows(trunk_labels, each)
    }

    spec before = cycle
    for at, label in owed {
      invariant cycle.count == count and every each: Size {
        cycle.rows_owed(each) == before.rows_owed(each) + Int(owed[..at].has(each))
      }

      cycle.hold(label)
    }
  }

  cycle
}

// Whether trunks could owe one row these labels, if ordinary stubs have those in `taken`.
fn Saved.can_owe(self, owed: [Size], taken: Set<Size>) -> Bool {
  claim result
    == (are_given_once(owed, @highest_label, must_rise: @count is none)
      and every label in owed { not taken.has(label) })

  // They're in the order that the trunks were cut, so they needn't rise if labels start over.
  rising: [Size] = if @count is none { owed } else { owed.sorted() }
  var previous = 0
  for at, label in rising {
    invariant previous == if at == 0 { 0 } else { rising[at - 1] }
    invariant at == 0 or are_given_once(rising[..at], @highest_label, must_rise: true)
    invariant every done in rising[..at] { not taken.has(done) }

    if not (previous < label <= @highest_label) or taken.has(label) { return false }
    previous = label
  }

  not owed.is_empty()
}
