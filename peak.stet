// A Map keeps its table when entries are removed, and each copy of it gets one just as large. So a
// Map that a Gutter keeps has a Peak beside it, which says when to give that room back.

// Less room than this isn't worth giving back.
const spare_entries = 8

// The most entries that a collection has had since it last shrank.
pub type Peak { size: Size = 0 }

pub fn Peak.new() -> Peak { Peak {} }

// Notes that an entry was removed, and `left` remain. Returns true if it's time to shrink. Waiting
// until three quarters have gone spreads the cost of that over their removals.
pub fn Peak.falls_to(edit self, left: Size) -> Bool {
  should_shrink = @size > 4 * left + spare_entries
  @size = if should_shrink { left } else { max(@size, left) }
  should_shrink
}

// Use this in place of `swap_remove`.
pub inline fn Peak.remove<K: Key, V>(edit self, edit map: Map<K, V>, key: K) -> V? {
  value = try map.swap_remove(key)
  if @falls_to(map.size) { map.shrink_to_fit() }
  value
}
