import ./model { run_ends }

fn written(ends: [u32]) -> List<u8> {
  var bytes = List<u8>()
  write(ends, edit bytes)
  bytes
}

// A round trip would pass if `write` and `read` shared a mistake, so this follows the format one
// bit at a time.
fn plainly_written(ends: [u32]) -> List<u8> {
  var bits = List<Int>()
  for i, end in ends {
    number = if i == 0 { Int(end) + 1 } else { Int(end - ends[i - 1]) }
    low_bits = number.to_radix(2).size - 1
    bits.grow_by(low_bits, 0)
    bits.push(1)
    for k in 0..low_bits { bits.push((number >> k) & 1) }
  }

  var bytes = List.filled(bits.size.ceil_div(8), u8(0))
  for at, bit in bits { bytes[at / 8] |= u8(bit << (at % 8)) }
  bytes
}

fn check_round_trip(ends: [u32], later: [u8]) {
  haplotypes = ends[ends.size - 1]
  bytes = written(ends)
  expect bytes == plainly_written(ends)
  expect bytes.size <= max_size(haplotypes)

  var found: List<u32> = [7]
  expect read(concat([bytes, later]), haplotypes, edit found) == bytes.size
  expect found == ends
  for size in 0..bytes.size { expect read(bytes[..size], haplotypes, edit found) is none }
}

test "the code, worked by hand" {
  // The numbers are 1, 2 and 5. From the right, their codes are 1, 0_10 and 01_100.
  expect written([0, 2, 7]) == [0b1_100_010_1, 0b0]
  expect written([0]) == [0b1]
}

test "reading undoes writing, whatever follows" (alleles: List<Bool>, later: List<u8>) {
  check_round_trip(run_ends(alleles), later)
}

test "runs of every width come back, at every position in a word" {
  for width in 1..=31 {
    for short_runs in 1..=32 {
      for length in [1 << (width - 1), (1 << width) - 1] {
        ends = List.filled_by(short_runs, i => u32(i))
        check_round_trip(ends + [u32(short_runs - 1 + length)], [])
      }
    }
  }
}

test "the longest possible runs come back" {
  check_round_trip([0xffff_ffff], [])
  check_round_trip([0, 0xffff_ffff], [])
  check_round_trip([0xffff_fffe, 0xffff_ffff], [0xff])
}

test "runs of two are as large as a site gets" {
  for runs in 1..=40 {
    ends = List.filled_by(runs, i => u32(2 * i + 1))
    expect written(ends).size == max_size(2 * runs - 1)
  }
}

test "runs that go past the last row, and codes that are too long, are refused" {
  var ends = List<u32>()
  expect read(written([0, 2, 7]), 6, edit ends) is none
  expect read([0, 0, 0, 0, 0b10, 0, 0, 0, 0, 0], 0xffff_ffff, edit ends) is none
  expect read([u8(0); 40], 5, edit ends) is none
}
