// The form in which a Gutter is saved, and the check that the parts of a loaded one fit together.

part of branch_lanes

internal data Saved<Id: Key + Owned + Copy> {
  layout: Layout<Id>,
  stubs: Stubs<Id>,
  trunks: Trunks<Id> = Map(),
}

// A state with no trunk in its lanes is saved without "trunks", and has to stay readable that way.
Saved<Id: Json> is Json { omits_defaults = true }

pub Gutter<Id> is StandIn {
  fn stand_in(self) -> Saved<Id> { Saved { layout: @layout, stubs: @stubs, trunks: @trunks } }

  rejection = "has trunks that don't fit its lanes"

  fn from_stand_in(take saved: Saved<Id>) -> Gutter<Id>? {
    if not trunks.are_possible(saved.trunks, saved.layout) { return none }

    // `arrived` is never saved, so this refuses no JSON, and needs no message of its own. It's here
    // because Gutter's claim has to be proved for any Saved, and not just one that was read.
    if not saved.stubs.arrived.is_empty() { return none }
    Gutter { layout: saved.layout, stubs: saved.stubs, trunks: saved.trunks }
  }
}

// No real list counts this high, and a forged count near Size's limit would overflow.
internal const max_saved_count = 1 << 53
