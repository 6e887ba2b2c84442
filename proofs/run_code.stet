// Lemmas about run codes, which end with the one that reading undoes writing.

part of run_code

proof fn widths_bound(number: u64) {
  spec zeros = number.bit_width() - 1

  require 1 <= number <= 1 << 32

  claim 0 <= zeros <= max_zeros, 2 * (2 * zeros + 1) <= 3 * number
}

// How `write` puts a code together, in one piece or in two.
proof fn pieces_are_code(number: u64) {
  spec zeros = number.bit_width() - 1
  spec top_bit = u64(1) << zeros

  require 1 <= number <= 1 << 32

  claim 0 <= zeros <= max_zeros
  claim top_bit >> (zeros + 1) == 0, (number ^ top_bit) >> zeros == 0
  claim code_of(number) == low_bits_of(top_bit, zeros + 1) + low_bits_of(number ^ top_bit, zeros)
}

proof fn pieces_join(low: u64, low_width: Int, high: u64, high_width: Int) {
  spec both = high <<% low_width | low

  require 0 <= low_width, 0 <= high_width, low_width + high_width <= max_piece
  require low >> low_width == 0, high >> high_width == 0

  claim both >> (low_width + high_width) == 0, high << low_width < 1 << max_piece
  claim every k in 0..64 {
    has_bit(both, k) == if k < low_width { has_bit(low, k) } else { has_bit(high, k - low_width) }
  }

  claim low_bits_of(both, low_width + high_width)
    == low_bits_of(low, low_width) + low_bits_of(high, high_width)
}

proof fn word_takes_bits(word: u64, count: Int, value: u64, width: Int) {
  spec both = word | (value <<% count)

  require 0 <= count < 8, 0 <= width <= max_piece, word >> count == 0, value >> width == 0

  claim both >> (count + width) == 0
  claim every k in 0..64 {
    has_bit(both, k) == if k < count { has_bit(word, k) } else { has_bit(value, k - count) }
  }
}

proof fn word_drops_bytes(word: u64, count: Int) {
  spec rest = word >> (count & 56)

  require 0 <= count < 64, word >> count == 0

  claim rest >> (count % 8) == 0
  claim every k in 0..count % 8 { has_bit(rest, k) == has_bit(word, 8 * (count / 8) + k) }
}

proof fn same_bytes_same_bits(a: [u8], b: [u8], size: Int) {
  require 0 <= size <= a.size, size <= b.size, a[..size] == b[..size]
  claim every i in 0..8 * size { is_set(a, i) == is_set(b, i) }
}

proof fn slice_has_bits(bytes: [u8], from: Int, to: Int) {
  require 0 <= from <= to <= bytes.size
  claim every i in 0..8 * (to - from) { is_set(bytes[from..to], i) == is_set(bytes, 8 * from + i) }
}

proof fn word_has_bits(word: u64, bytes: [u8], position: Int, count: Int) {
  require low_bits.word_matches(word, bytes, position, 0, count)
  claim every k in 0..count { has_bit(word, k) == is_set(bytes, position + k) }
}

// What `read` works out from two words is the code at this position.
proof fn zeros_are_found(word: u64, bytes: [u8], position: Int) {
  require every k in 0..57 { has_bit(word, k) == is_set(bytes, position + k) }
  claim zeros_at(bytes, position)
    == if word.trailing_zeros() > max_zeros { none } else { some(word.trailing_zeros()) }

  prove every k in 0..word.trailing_zeros() { not has_bit(word, k) }
}

proof fn number_is_found(word: u64, bytes: [u8], position: Int, zeros: Int) {
  spec top_bit = u64(1) << zeros

  require 0 <= zeros <= max_zeros,
    every k in 0..zeros { has_bit(word, k) == is_set(bytes, position + k) }

  claim top_bit | (word & (top_bit - 1)) == number_at(bytes, position, zeros)

  low_bits.word_at_matches(bytes, position)
  same_low_bits(word, low_bits.word_at(bytes, position), zeros)
}

proof fn same_low_bits(a: u64, b: u64, count: Int) {
  require 0 <= count < 64, every k in 0..count { has_bit(a, k) == has_bit(b, k) }
  claim a & ((u64(1) << count) - 1) == b & ((u64(1) << count) - 1)
  decreases count

  if count > 0 { same_low_bits(a, b, count - 1) }
}

proof fn zeros_end_at_one(bytes: [u8], position: Int, zeros: Int) {
  require 0 <= zeros <= max_zeros, is_set(bytes, position + zeros)
  require every k in 0..zeros { not is_set(bytes, position + k) }
  claim zeros_at(bytes, position) == zeros

  prove range_list(0, max_zeros + 1)[zeros] == zeros
}

proof fn code_reads_back(bytes: [u8], position: Int, number: u64) {
  spec zeros = number.bit_width() - 1

  require 1 <= number <= 1 << 32, has_bits(bytes, position, code_of(number))

  claim zeros_at(bytes, position) == zeros, number_at(bytes, position + zeros + 1, zeros) == number

  zeros_end_at_one(bytes, position, zeros)
  number_is_found(number, bytes, position + zeros + 1, zeros)
  prove (u64(1) << zeros) | (number & ((u64(1) << zeros) - 1)) == number
}

proof fn runs_read_back(bytes: [u8], haplotypes: Int, ends: [u32], count: Int) {
  spec size = bits_of(ends, count).size

  require transform.are_run_ends(ends, haplotypes), 0 <= count <= ends.size
  require has_bits(bytes, 0, bits_of(ends, count)), size <= 8 * bytes.size

  claim runs_from(bytes, haplotypes, 0, []) == runs_from(bytes, haplotypes, size, ends[..count])

  decreases count

  if count > 0 {
    transform.ends_rise(ends, haplotypes)
    number = number_of(ends, count - 1)
    position = bits_of(ends, count - 1).size
    runs_read_back(bytes, haplotypes, ends, count - 1)
    code_reads_back(bytes, position, number)
  }
}

// A site's code gives back its run ends, whatever follows it.
pub proof fn reads_back(code: [u8], later: [u8], haplotypes: Int, ends: [u32]) {
  require transform.are_run_ends(ends, haplotypes), is_code_of(code, ends)
  claim runs_in(code + later, haplotypes) is some(runs)
    and runs.ends == ends
    and runs.size == code.size

  runs_read_back(code + later, haplotypes, ends, ends.size)
}
