// Lemmas about counting the bits of a word.

import masks

pub spec fn ones_below(word: u64, end: Int) -> Int {
  range_list(0, end).count(k => has_bit(word, k))
}

pub proof fn ones_are_counted(word: u64) { claim word.count_ones() == ones_below(word, 64) }

pub proof fn low_bits_are_counted(word: u64, low: u64, end: Int) {
  require 0 <= end <= 64, every k in 0..64 { has_bit(low, k) == (k < end and has_bit(word, k)) }
  claim low.count_ones() == ones_below(word, end)

  ones_are_counted(low)
  range_list_join(0, end, 64)
  count_same(range_list(0, end), k => has_bit(low, k), k => has_bit(word, k))
}

pub proof fn ones_below_first(word: u64, mask: u64) {
  require mask != 0
  claim (word & (mask - 1) & ~mask).count_ones() == ones_below(word, masks.first_set_bit(mask))

  low_bits_are_counted(word, word & (mask - 1) & ~mask, masks.first_set_bit(mask))
}

pub proof fn clearing_drops_one(mask: u64) {
  require mask != 0
  claim masks.clear_first_set_bit(mask).count_ones() == mask.count_ones() - 1
}

// `now` is `was` with a stretch of bits set, which were all clear.
pub proof fn stretch_adds_ones(was: u64, now: u64, from: Int, to: Int) {
  require 0 <= from <= to <= 64, every k in from..to { not has_bit(was, k) }
  require every k in 0..64 { has_bit(now, k) == (has_bit(was, k) or from <= k < to) }
  claim now.count_ones() == was.count_ones() + to - from

  ones_are_counted(was)
  ones_are_counted(now)
  prove every end in 0..=64 {
    ones_below(now, end) == ones_below(was, end) + end.clamp(from, to) - from
  }
}

pub proof fn xor_clears(word: u64, part: u64) {
  require part & ~word == 0
  claim word ^ part == word & ~part
}

pub proof fn or_keeps_subset(part: u64, word: u64, more: u64) {
  require part & ~word == 0
  claim part & ~(word | more) == 0
}
