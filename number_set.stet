// A set of numbers that finds the next one it lacks in a few steps, however many it has to skip.

import ./peak { Peak }

const full = u64.max_value()
const levels = 10  // 64^10 is more than any Size.

// Words by level and index. Level 0 has a bit for each number, and each level above it has a bit
// for each word of the one below, which is set if that word is full. Empty words are left out, so a
// large number takes no more room than a small one.
type Words = Map<(Size, Size), u64>

pub type NumberSet { words: Words = Map(), peak: Peak = Peak() }
  claim every level in 1..levels {
    every index: Size { marks_if_full(@words, level, index) }
  }

spec fn marks_if_full(words: Words, level: Size, index: Size) -> Bool {
  level == 0 or is_set(words, level, index) == (word_at(words, level - 1, index) == full)
}

spec fn is_set(words: Words, level: Size, at: Size) -> Bool {
  has_bit(word_at(words, level, at / 64), at % 64)
}

fn word_at(words: Words, level: Size, index: Size) -> u64 { words.get((level, index)) else 0 }

pub fn NumberSet.new() -> NumberSet {
  claim every number: Size { not result.has(number) }

  NumberSet {}
}

pub spec fn NumberSet.has(self, number: Size) -> Bool { is_set(@words, 0, number) }

pub fn NumberSet.contains(self, number: Size) -> Bool {
  claim result == @has(number)

  ((word_at(@words, 0, number / 64) >> (number % 64)) & 1) == 1
}

// Adds a number or removes it.
pub fn NumberSet.set(edit self, number: Size, is_member: Bool) {
  claim every each: Size {
    @has(each) == if each == number { is_member } else { (old self).has(each) }
  }

  var at = number
  for level in 0..levels {
    invariant every other in 1..levels {
      every index: Size {
        marks_if_full(@words, other, index) or (other == level and index == at)
      }
    }

    invariant if level == 0 {
      at == number
    } else {
      (word_at(@words, level - 1, at) == full) == is_member
    }

    invariant every each: Size {
      is_set(@words, 0, each)
        == if each == number and level > 0 { is_member } else { (old self).has(each) }
    }

    if not set_bit(edit @words, edit @peak, level, at, is_member) { return }
    at /= 64
  }
}

// Returns true if the bit's word has become full, or stopped being so.
fn set_bit(edit words: Words, edit peak: Peak, level: Size, at: Size, is_on: Bool) -> Bool {
  claim every other: Size {
    every each: Size {
      is_set(words, other, each)
        == if other == level and each == at { is_on } else { is_set(old words, other, each) }
    }
  }

  claim every other: Size {
    every index: Size {
      (other == level and index == at / 64)
        or word_at(words, other, index) == word_at(old words, other, index)
    }
  }

  claim (word_at(words, level, at / 64) == full)
    == if result { is_on } else { word_at(old words, level, at / 64) == full }

  index = at / 64
  before = word_at(words, level, index)
  after = with_bit(before, at % 64, is_on)
  if after == 0 {
    _ = peak.remove(edit words, (level, index))
  } else {
    words[(level, index)] = after
  }

  (before == full) != (after == full)
}

fn with_bit(word: u64, bit: Size, is_on: Bool) -> u64 {
  require bit < 64
  claim every each in 0..64 {
    has_bit(result, each) == if each == bit { is_on } else { has_bit(word, each) }
  }

  if is_on { word | (u64(1) << bit) } else { word & ~(u64(1) << bit) }
}

// The lowest number that's `start` or more, and isn't in the set.
pub fn NumberSet.first_missing(self, start: Size) -> Size {
  claim start <= result and not @has(result) and every each in start..result { @has(each) }

  @first_unset(0, start)
}

fn NumberSet.first_unset(self, level: Size, start: Size) -> Size {
  require level < levels
  decreases levels - level
  claim start <= result and not is_set(@words, level, result)
  claim every each in start..result { is_set(@words, level, each) }

  var index = start / 64
  var bit = first_zero(word_at(@words, level, index), start % 64)
  if bit == 64 {
    if level + 1 == levels { panic("no set has every number up to Size's limit") }
    index = @first_unset(level + 1, index + 1)
    bit = first_zero(word_at(@words, level, index), 0)
  }

  Size.of(index * 64 + bit) else panic("no set has every number up to Size's limit")
}

// The word's lowest zero from bit `start` on, or 64 if it has none.
fn first_zero(word: u64, start: Size) -> Size {
  require start < 64
  claim start <= result <= 64 and not has_bit(word, result)
  claim every each in 0..64 {
    if start <= each < result { has_bit(word, each) }
  }

  claim if start == 0 and word != full { result < 64 }

  (~word & (full <<% start)).trailing_zeros()
}
