// Writes a site's runs as bits, and reads them back. transform.stet describes run ends.
//
// Each run's length is an Elias gamma code. A number with k + 1 bits is written as k zeros, a one,
// and then its k low bits. The first run may be empty, so its length is written plus one. Bits fill
// each byte from the lowest up, and a site is padded with zeros to a whole byte. There's no count
// of runs, since a site stops when its runs have covered every row.

import cursor/low_bits
import ./transform { Haplotypes }

part proofs/run_code

// The largest number that's written is 2^32, for a first run that covers the most rows possible.
const max_zeros = 32
const max_code_size = (2 * max_zeros + 1).ceil_div(8)

// The most bits that are written at once.
const max_piece = 56

// The most bytes that a site can take. The worst number is 2, which takes three bits, and a site's
// numbers add up to one more than its rows.
pub fn max_size(haplotypes: Haplotypes) -> Size { (3 * (haplotypes + 1)).ceil_div(16) }

// Appends a site, given its run ends.
pub simd fn write(ends: [u32], edit out: List<u8>) {
  spec first = old out.size

  require not ends.is_empty()
  proved require transform.are_run_ends(ends, ends[ends.size - 1])
  claim never panics
  claim terminates
  claim first < out.size <= first + max_size(ends[ends.size - 1])
  claim out[..first] == old out, is_code_of(out[first..], ends)

  // Each code is stored with a whole word, so there are eight bytes to spare until the end.
  var bits = PendingBits { at: out.size }, start = -1  // That adds one to the first length.
  out.grow_by(min(max_code_size * ends.size, max_size(ends[ends.size - 1])) + 8, 0)
  spec room = out.size
  proof transform.ends_rise(ends, ends[ends.size - 1])
  for i, end in ends {
    invariant start == if i == 0 { -1 } else { Int(ends[i - 1]) }
    invariant out.size == room and out[..first] == old out
    invariant bits.has_written(out, first, bits_of(ends, i))
    invariant i <= bits_of(ends, i).size <= 65 * i and 2 * bits_of(ends, i).size <= 3 * (start + 1)

    number = u64(Int(end) - start)
    zeros = number.bit_width() - 1
    top_bit = u64(1) << zeros
    spec earlier = bits_of(ends, i)
    proof widths_bound(number)
    proof pieces_are_code(number)
    prove bits_of(ends, i + 1) == earlier + code_of(number)

    // Nearly every code fits in one piece, which is faster than two.
    if 2 * zeros + 1 <= max_piece {
      proof pieces_join(top_bit, zeros + 1, number ^ top_bit, zeros)
      bits.put(
        (number ^ top_bit) << (zeros + 1) | top_bit,
        2 * zeros + 1,
        edit out,
        proof_only(first),
        proof_only(earlier),
      )
    } else {
      bits.put(top_bit, zeros + 1, edit out, proof_only(first), proof_only(earlier))
      bits.put(
        number ^ top_bit,
        zeros,
        edit out,
        proof_only(first),
        proof_only(earlier + low_bits_of(top_bit, zeros + 1)),
      )
    }

    start = end
  }

  spec whole = out
  out.truncate(bits.at + Int(bits.count > 0))
  prove out[first..] == whole[first..out.size]
  proof slice_has_bits(whole, first, out.size)
}

// Reads the site at the start of `bytes` into `ends`, and returns how many bytes it took. Returns
// none if the bytes run out first, or if a run goes past the last row.
pub fn read(bytes: [u8], haplotypes: Haplotypes, edit ends: List<u32>) -> Size? {
  claim never panics
  claim terminates
  claim if result is some(size) { 1 <= size <= bytes.size }

  // Whatever the bytes are, the runs that it accepts cover each row exactly once.
  claim if result is not none { transform.are_run_ends(ends, haplotypes) }

  claim if runs_in(bytes, haplotypes) is some(runs) {
    result is some(size) and size == runs.size and ends == runs.ends
  } else {
    result is none
  }

  ends.clear()
  var position: Size = 0, end = -1
  while end < haplotypes {
    invariant end == last_end(ends)
      and end <= haplotypes
      and position <= 8 * bytes.size
      and (end < 0 or position > 0)
    invariant runs_from(bytes, haplotypes, position, ends) == runs_in(bytes, haplotypes)

    proof zeros_are_found(bits_at(bytes, position), bytes, position)
    zeros = bits_at(bytes, position).trailing_zeros()
    if zeros > max_zeros or position + 2 * zeros + 1 > 8 * bytes.size { return none }
    proof number_is_found(bits_at(bytes, position + zeros + 1), bytes, position + zeros + 1, zeros)
    top_bit = u64(1) << zeros
    end += Int(top_bit | (bits_at(bytes, position + zeros + 1) & (top_bit - 1)))
    if end > haplotypes { return none }
    ends.push(u32(end))
    position += 2 * zeros + 1
  }

  position.ceil_div(8)
}

// The bits that don't yet make up a byte, and where that byte goes.
type PendingBits { at: Int, word: u64 = 0, count: Int = 0 } where 0 <= count < 8

// It stores the word whether or not that has a whole byte, which saves a branch.
inline fn PendingBits.put(
  edit self,
  value: u64,
  width: Int,
  edit out: [u8],
  first: ProofOnly<Int>,
  earlier: ProofOnly<List<Bool>>,
) {
  require 0 <= width <= max_piece, value < 1 << max_piece
  proved require value >> width == 0, @has_written(out, first, earlier), @at + 8 <= out.size
  claim never panics
  claim @has_written(out, first, earlier + low_bits_of(value, width)),
    out[..first] == (old out)[..first]

  word = @word | (value << @count)
  count = @count + width
  proof word_takes_bits(@word, @count, value, width)
  proof word_drops_bytes(word, count)
  out.store_le64(@at, word)
  proof {
    low_bits.stored_word_matches(word, out, @at)
    word_has_bits(word, out, 8 * @at, 64)
    same_bytes_same_bits(old out, out, @at)
  }

  @at += count / 8
  @word = word >> (count & 56)
  @count = count % 8
}

// Returns at least 57 bits from the given position on, with zeros for those past the end.
inline fn bits_at(bytes: [u8], position: Size) -> u64 {
  require position <= 8 * bytes.size
  claim every k in 0..57 { has_bit(result, k) == is_set(bytes, position + k) }

  at = position / 8
  word = if at + 8 <= bytes.size { bytes.load_le64(at) } else { bytes[at..].load_le64_padded() }
  proof {
    if at + 8 <= bytes.size {
      low_bits.load_matches(bytes, at)
    } else {
      low_bits.padded_load_matches(word, bytes, at)
    }
  }

  word >> (position % 8)
}

// The rest of this file says what the format is, for the claims.

// Whether these bytes are a site's code. It says nothing about the padding, which isn't read.
pub spec fn is_code_of(code: [u8], ends: [u32]) -> Bool {
  code.size == bits_of(ends, ends.size).size.ceil_div(8)
    and has_bits(code, 0, bits_of(ends, ends.size))
}

// The codes of the first so many runs.
spec fn bits_of(ends: [u32], count: Int) -> [Bool] {
  if count <= 0 {
    []
  } else {
    bits_of(ends, count - 1) + code_of(number_of(ends, count - 1))
  }
}

spec fn number_of(ends: [u32], run: Int) -> u64 {
  u64.wrap(transform.start_of(ends, run + 1) - transform.start_of(ends, run) + Int(run == 0))
}

spec fn code_of(number: u64) -> [Bool] {
  zeros = number.bit_width() - 1
  range_list(0, zeros).map(_ => false) + [true] + low_bits_of(number, zeros)
}

spec fn low_bits_of(word: u64, count: Int) -> [Bool] {
  range_list(0, count).map(k => has_bit(word, k))
}

// A site's run ends, and how many bytes they took.
pub spec data Runs { ends: List<u32>, size: Int }

// Reads the site at the start of some bytes.
pub spec fn runs_in(bytes: [u8], haplotypes: Int) -> Runs? {
  claim if result is some(runs) {
    runs.size <= bytes.size and (haplotypes < 0 or runs.size >= 1)
  }

  runs_from(bytes, haplotypes, 0, [])
}

// Reads the rest of a site from a position in bits, given the run ends before it.
spec fn runs_from(bytes: [u8], haplotypes: Int, position: Int, ends: [u32]) -> Runs? {
  decreases 8 * bytes.size - position
  claim if result is some(runs) and 0 <= position <= 8 * bytes.size {
    position <= 8 * runs.size <= 8 * bytes.size and (last_end(ends) >= haplotypes or runs.size >= 1)
  }

  if last_end(ends) >= haplotypes { return Runs { ends, size: position.ceil_div(8) } }
  zeros = try zeros_at(bytes, position)
  if position + 2 * zeros + 1 > 8 * bytes.size { return none }
  end = last_end(ends) + number_at(bytes, position + zeros + 1, zeros)
  if end > haplotypes { return none }
  runs_from(bytes, haplotypes, position + 2 * zeros + 1, ends + [u32.wrap(end)])
}

spec fn last_end(ends: [u32]) -> Int {
  if ends.is_empty() { -1 } else { ends[ends.size - 1] }
}

// How many zeros come before the next one, unless that's more than any code has.
spec fn zeros_at(bytes: [u8], position: Int) -> Int? {
  claim if result is some(zeros) { 0 <= zeros <= max_zeros }

  range_list(0, max_zeros + 1).find_where(k => is_set(bytes, position + k))
}

// The number that has these `count` bits below its top bit.
spec fn number_at(bytes: [u8], position: Int, count: Int) -> u64 {
  opaque

  require 0 <= count <= max_zeros

  top_bit = u64(1) << count
  top_bit | (low_bits.word_at(bytes, position) & (top_bit - 1))
}

spec fn is_set(bytes: [u8], position: Int) -> Bool {
  opaque
  low_bits.bit_at(bytes, position) == 1
}

spec fn has_bits(bytes: [u8], position: Int, bits: [Bool]) -> Bool {
  every at in position..position + bits.size { is_set(bytes, at) == bits[at - position] }
}

// Whether these bits have been stored from byte `first` on, and the last few are also pending.
spec fn PendingBits.has_written(self, out: [u8], first: Int, bits: [Bool]) -> Bool {
  0 <= first <= @at
    and 8 * @at + @count == 8 * first + bits.size
    and has_bits(out, 8 * first, bits)
    and @word >> @count == 0
    and every k in 0..@count { has_bit(@word, k) == is_set(out, 8 * @at + k) }
}
