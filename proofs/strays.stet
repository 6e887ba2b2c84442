// Lemmas about the rows that a list of words and masks stands for.

part of strays

// The rows of one word's mask, in order.
spec fn rows_in(word: Int, mask: u64) -> [u32] {
  decreases mask
  claim result.size == mask.count_ones() by {
    if mask != 0 { bits.clearing_drops_one(mask) }
  }

  if mask == 0 { return [] }
  [u32.wrap(64 * word + masks.first_set_bit(mask))] + rows_in(word, masks.clear_first_set_bit(mask))
}

// The rows of the masks in `from..to`.
spec fn rows_listed(words: [u32], found: [u64], from: Int, to: Int) -> [u32] {
  decreases to - from

  if to <= from { return [] }
  rows_listed(words, found, from, to - 1)
    + rows_in(words.get(to - 1) else 0, found.get(to - 1) else 0)
}

proof fn first_is_listed(words: [u32], found: [u64], from: Int, to: Int) {
  require 0 <= from < to, to <= words.size, to <= found.size
  claim rows_listed(words, found, from, to)
    == rows_in(words[from], found[from]) + rows_listed(words, found, from + 1, to)
  decreases to - from

  if from + 1 < to { first_is_listed(words, found, from, to - 1) }
}

proof fn same_listing(
  words: [u32],
  found: [u64],
  other_words: [u32],
  other_found: [u64],
  from: Int,
  to: Int,
) {
  require every i in from..to {
    words.get(i) == other_words.get(i) and found.get(i) == other_found.get(i)
  }

  claim rows_listed(words, found, from, to) == rows_listed(other_words, other_found, from, to)
  decreases to - from

  if from < to {
    same_listing(words, found, other_words, other_found, from, to - 1)
  }
}

proof fn no_strays(site: [Bool], labels: [Label], unusual: Alleles, from: Int, to: Int) {
  require 0 <= from <= to, every row in from..to { not is_stray(site, labels, unusual, row) }
  claim strays_before(site, labels, unusual, to) == strays_before(site, labels, unusual, from)
  decreases to - from

  if from < to { no_strays(site, labels, unusual, from, to - 1) }
}

proof fn same_strays(site: [Bool], labels: [Label], unusual: Alleles, size: Int, end: Int) {
  require 0 <= end <= size, size <= site.size, size <= labels.size
  claim strays_before(site[..size], labels[..size], unusual, end)
    == strays_before(site, labels, unusual, end)
  decreases end

  if end > 0 { same_strays(site, labels, unusual, size, end - 1) }
}

// A mask that has a word's strays from some bit on stands for just those.
proof fn mask_has_strays(
  site: [Bool],
  labels: [Label],
  unusual: Alleles,
  word: Int,
  mask: u64,
  from: Int,
) {
  require 0 <= word, 0 <= from <= 64
  require every k in 0..64 {
    has_bit(mask, k) == (k >= from and is_stray(site, labels, unusual, 64 * word + k))
  }

  claim strays_before(site, labels, unusual, 64 * word + 64)
    == strays_before(site, labels, unusual, 64 * word + from) + rows_in(word, mask)
  decreases 64 - from

  if from < 64 {
    prove has_bit(mask, from) == is_stray(site, labels, unusual, 64 * word + from)
    if has_bit(mask, from) {
      prove masks.first_set_bit(mask) == from
      mask_has_strays(site, labels, unusual, word, masks.clear_first_set_bit(mask), from + 1)
    } else {
      mask_has_strays(site, labels, unusual, word, mask, from + 1)
    }
  }
}

proof fn strays_are_exact(site: [Bool], labels: [Label], unusual: Alleles, end: Int) {
  spec rows = strays_before(site, labels, unusual, end)

  require site.size < 1 << 32

  claim every row in rows { row < end and is_stray(site, labels, unusual, row) }
  claim every row in 0..end {
    not is_stray(site, labels, unusual, row) or rows.has(u32.wrap(row))
  }

  claim rows.all_distinct(row => row)

  decreases max(end, 0)

  if end > 0 { strays_are_exact(site, labels, unusual, end - 1) }
}

// Moving a mask's first row to those that are done, and its others to the next round, loses none.
proof fn taking_one_keeps_all(
  done: [u32],
  next: [u32],
  row: u32,
  others: [u32],
  later: [u32],
  all: [u32],
) {
  require is_permutation(done + next + ([row] + others + later), all)
  claim is_permutation((done + [row]) + (next + others) + later, all)
}
