// Writes a site's runs as bits, and reads them back. transform.stet describes run ends.
//
// Each run's length is an Elias gamma code. A number with k + 1 bits is written as k zeros, a one,
// and then its k low bits. The first run may be empty, so its length is written plus one. Bits fill
// each byte from the lowest up, and a site is padded with zeros to a whole byte. There's no count
// of runs, since a site stops when its runs have covered every row.

import ./transform { Haplotypes }

// The largest number that's written is 2^32, for a first run that covers the most rows possible.
const max_zeros = 32
const max_code_size = (2 * max_zeros + 1).ceil_div(8)

// The most bits that are written at once.
const max_piece = 56

// The most bytes that a site can take. The worst number is 2, which takes three bits, and a site's
// numbers add up to one more than its rows.
pub fn max_size(haplotypes: Haplotypes) -> Size { (3 * (haplotypes + 1)).ceil_div(16) }

// Appends a site, given its run ends.
pub simd fn write(ends: [u32], edit out: List<u8>) {
  require not ends.is_empty()

  // Each code is stored with a whole word, so there are eight bytes to spare until the end.
  var bits = PendingBits { at: out.size }, start = -1  // That adds one to the first length.
  out.grow_by(min(max_code_size * ends.size, max_size(ends[ends.size - 1])) + 8, 0)
  for end in ends {
    number = u64(Int(end) - start)
    zeros = number.bit_width() - 1
    top_bit = u64(1) << zeros

    // Nearly every code fits in one piece, which is faster than two.
    if 2 * zeros + 1 <= max_piece {
      bits.put((number ^ top_bit) << (zeros + 1) | top_bit, 2 * zeros + 1, edit out)
    } else {
      bits.put(top_bit, zeros + 1, edit out)
      bits.put(number ^ top_bit, zeros, edit out)
    }

    start = end
  }

  out.truncate(bits.at + Int(bits.count > 0))
}

// Reads the site at the start of `bytes` into `ends`, and returns how many bytes it took. Returns
// none if the bytes run out first, or if a run goes past the last row.
pub fn read(bytes: [u8], haplotypes: Haplotypes, edit ends: List<u32>) -> Size? {
  claim never panics
  claim terminates
  claim if result is some(size) { 1 <= size <= bytes.size }

  // Whatever the bytes are, the runs that it accepts cover each row exactly once.
  claim if result is not none { transform.are_run_ends(ends, haplotypes) }

  ends.clear()
  var position: Size = 0, end = -1
  while end < haplotypes {
    zeros = bits_at(bytes, position).trailing_zeros()
    if zeros > max_zeros or position + 2 * zeros + 1 > 8 * bytes.size { return none }
    top_bit = u64(1) << zeros
    end += Int(top_bit | (bits_at(bytes, position + zeros + 1) & (top_bit - 1)))
    if end > haplotypes { return none }
    ends.push(u32(end))
    position += 2 * zeros + 1
  }

  position.ceil_div(8)
}

// The bits that don't yet make up a byte, and where that byte goes.
type PendingBits { at: Int, word: u64 = 0, count: Int = 0 } where 0 <= count < 8

// It stores the word whether or not that has a whole byte, which saves a branch.
inline fn PendingBits.put(edit self, value: u64, width: Int, edit out: [u8]) {
  require 0 <= width <= max_piece, value < 1 << max_piece

  word = @word | (value << @count)
  count = @count + width
  out.store_le64(@at, word)
  @at += count / 8
  @word = word >> (count & 56)
  @count = count % 8
}

// Returns at least 57 bits from the given position on, with zeros for those past the end.
inline fn bits_at(bytes: [u8], position: Size) -> u64 {
  require position <= 8 * bytes.size

  at = position / 8
  word = if at + 8 <= bytes.size { bytes.load_le64(at) } else { bytes[at..].load_le64_padded() }
  word >> (position % 8)
}
