// Lemmas about counting the bits of a word.

import masks

pub spec fn ones_below(word: u64, end: Int) -> Int {
  range_list(0, end).count(k => has_bit(word, k))
}

pub proof fn ones_are_counted(word: u64) { claim word.count_ones() == ones_below(word, 64) }

pub proof fn low_bits_are_counted(word: u64, low: u64, end: Int) {
  require 0 <= end <= 64, every k in 0..64 { has_bit(low, k) == (k < end and has_bit(word, k)) }
  claim low.count_ones() == ones_below(word, end)

  ones_are_counted(low)
  same_ones_below(word, low, end, 64)
}

proof fn same_ones_below(word: u64, low: u64, end: Int, upto: Int) {
  require 0 <= end,
    0 <= upto,
    every k in 0..upto { has_bit(low, k) == (k < end and has_bit(word, k)) }
  claim ones_below(low, upto) == ones_below(word, min(upto, end))
  decreases upto

  if upto > 0 { same_ones_below(word, low, end, upto - 1) }
}

pub proof fn ones_below_first(word: u64, mask: u64) {
  require mask != 0
  claim (word & (mask - 1) & ~mask).count_ones() == ones_below(word, masks.first_set_bit(mask))

  low_bits_are_counted(word, word & (mask - 1) & ~mask, masks.first_set_bit(mask))
}

pub proof fn clearing_drops_one(mask: u64) {
  require mask != 0
  claim masks.clear_first_set_bit(mask).count_ones() == mask.count_ones() - 1
}

// `now` is `was` with a stretch of bits set, which were all clear.
pub proof fn stretch_adds_ones(was: u64, now: u64, from: Int, to: Int) {
  require 0 <= from <= to <= 64, every k in from..to { not has_bit(was, k) }
  require every k in 0..64 { has_bit(now, k) == (has_bit(was, k) or from <= k < to) }
  claim now.count_ones() == was.count_ones() + to - from

  ones_are_counted(was)
  ones_are_counted(now)
  stretch_adds_ones_below(was, now, from, to, 64)
}

proof fn stretch_adds_ones_below(was: u64, now: u64, from: Int, to: Int, end: Int) {
  require 0 <= from <= to, 0 <= end, every k in from..to { not has_bit(was, k) }
  require every k in 0..end { has_bit(now, k) == (has_bit(was, k) or from <= k < to) }
  claim ones_below(now, end) == ones_below(was, end) + max(min(end, to) - from, 0)
  decreases end

  if end > 0 { stretch_adds_ones_below(was, now, from, to, end - 1) }
}

pub proof fn xor_clears(word: u64, part: u64) {
  require part & ~word == 0
  claim word ^ part == word & ~part
}

pub proof fn or_keeps_subset(part: u64, word: u64, more: u64) {
  require part & ~word == 0
  claim part & ~(word | more) == 0
}

pub proof fn changes_compare_neighbors(word: u64, previous: u64, mask: u64) {
  spec changes = (word ^ ((word <<% 1) | previous)) & mask

  require previous <= 1

  claim has_bit(changes, 0) == (has_bit(mask, 0) and has_bit(word, 0) != (previous == 1))
  claim every k in 1..64 {
    has_bit(changes, k) == (has_bit(mask, k) and has_bit(word, k) != has_bit(word, k - 1))
  }
}
