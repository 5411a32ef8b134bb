// Counts out labels that start over. It skips those that are still in use, since two stubs with one
// label would seem to lead to the same row.

import json { Json }
import ./branch_lanes { LabelLimit }
import ./number_set { NumberSet }
import ./peak { Peak }

// The number after which the count starts over, and the latest that it gave out, or 0 at first.
pub data Count { restart_labels_after: LabelLimit, latest: Size }

// Saved states have this name for the setting, and have to stay readable.
pub Count is Json { restart_labels_after as "restarts_after" }

pub type Cycle {
  pub readonly count: Count,
  in_use: NumberSet,

  // For each label that's owed to several rows, how many there are beyond the first.
  extra_rows: Map<Size, Int> = Map(),
  peak: Peak = Peak(),
}
  claim every label, extra in @extra_rows { extra > 0 and @in_use.has(label) }

// No label is in use at first.
pub fn Cycle.new(count: Count) -> Cycle {
  claim result.count == count and every label: Size { result.rows_owed(label) == 0 }

  Cycle { count, in_use: NumberSet.new() }
}

pub spec fn Cycle.rows_owed(self, label: Size) -> Int {
  if @in_use.has(label) { 1 + (@extra_rows.get(label) else 0) } else { 0 }
}

// Moves the count on to a label that isn't in use. That's above the setting only if all the others
// are.
pub fn Cycle.next(edit self) -> Size {
  claim (old self).comes_next(result) and @count == Count { ..old @count, latest: result }
  claim every label: Size { @rows_owed(label) == (old self).rows_owed(label) }

  // `+= 1` makes this a count, which is the one overflow that proved.stet leaves to run time.
  var start = @count.latest
  start += 1
  ahead = @in_use.first_missing(start)
  @count.latest = if ahead <= @count.restart_labels_after {
    ahead
  } else {
    @in_use.first_missing(1)
  }

  @count.latest
}

// Whether the label is free, and the count comes to no other free one on its way there.
pub spec fn Cycle.comes_next(self, label: Size) -> Bool {
  label > 0 and @rows_owed(label) == 0 and every other: Size {
    if other > 0 and @count.reaches_first(other, label) { @rows_owed(other) > 0 }
  }
}

// The count tries the rest of the numbers up to its setting, and then every number from 1.
pub spec fn Count.reaches_first(self, a: Size, b: Size) -> Bool {
  if @is_ahead(a) == @is_ahead(b) { a < b } else { @is_ahead(a) }
}

spec fn Count.is_ahead(self, label: Size) -> Bool { @latest < label <= @restart_labels_after }

// Notes that one more row is owed this label.
pub fn Cycle.hold(edit self, label: Size) {
  claim @count == old @count
  claim every each: Size {
    @rows_owed(each) == (old self).rows_owed(each) + Int(each == label)
  }

  if @in_use.contains(label) {
    @extra_rows.get_or_insert(label, 0) += 1
  } else {
    @in_use.set(label, is_member: true)
  }
}

// Notes that one of the label's rows has gone by. It's free after the last.
pub fn Cycle.release(edit self, label: Size) {
  proved require @rows_owed(label) > 0
  claim @count == old @count
  claim every each: Size {
    @rows_owed(each) == (old self).rows_owed(each) - Int(each == label)
  }

  match @extra_rows.get(label) {
    none => @in_use.set(label, is_member: false)
    some(1) => _ = @peak.remove(edit @extra_rows, label)
    some(extra) => @extra_rows[label] = extra - 1
  }
}
