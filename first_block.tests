// A stream that has been written over is refused, and one that's only damaged isn't taken for that.

import random
import ./callers { Caller, Unplugged }
import ./haplopack { Counts, Region }
import ./landmarks
import ./model { random_sites, site_of }
import ./outcomes {
  Outcome, all_steps, backwards_of, bytes_needed, counted, refused, region_by, region_of,
  stated_spacing, step,
}
import ./streams { Block, blocks_of, bred, packed, sites_of_a, stretch_starts }

// What's left in a file that's written to from its start, without being truncated.
fn written_over(earlier: [u8], later: [u8]) -> List<u8> { later + earlier[later.size..] }

// Where each block starts, from the index's root down to the first block.
fn path_to_first_block(stream: [u8]) -> List<Size> {
  var starts: List<Size> = [Int(stream.load_le32(stream.size - 32))]
  while starts.last() is some(start) and start > 12 {
    starts.push(Int(stream.load_le32(start + 13)))
  }

  starts
}

// Returns a stream that may have an index of one, two or three levels, and be many times 64 KB.
fn any_stream(haplotypes: Haplotypes, edit rng: random.Rng) -> List<u8> {
  sites = random_sites(haplotypes, rng.below([3, 40, 600][rng.below(3)]), rng.below(1000))
  packed(haplotypes, sites, [1, 2, 7, 150, 1000][rng.below(5)])
}

// Counts a stream, and expects that to take at most 64 KB on top of its first block.
fn counted_cheaply(stream: [u8], first_block: Block) -> Counts {
  var caller = Caller.new(stream)
  haplopack.count(stream.size, (at, size) => {
    expect caller.bytes_asked() + size <= 64_000 + first_block.end - first_block.start
    caller.answer(at, size)
  })
}

// Reads one site, and expects the same outcome in either direction.
fn both_ways(stream: [u8], site: Size) -> Outcome {
  outcome = region_of(stream, site, 1)
  expect backwards_of(stream, site, 1) == outcome
  outcome
}

test "A is refused once a shorter stream has been written over it" {
  later = packed(4, [site_of("0011")][..each(1, 0)], 3)
  stream = written_over(packed(4, sites_of_a(), 3), later)
  expect counted(stream) fails :bad_checksum
  expect stated_spacing(stream) fails :bad_checksum
  expect region_of(stream, 6, 1) == refused(:bad_checksum)
  expect backwards_of(stream, 6, 1) == refused(:bad_checksum)
  expect region_of(stream, 0, 0) == refused(:bad_checksum)
}

test "the sample collection is refused once it's written over, even if its first index has gone" {
  sites = bred(1000, 2)
  stream = written_over(packed(3000, bred(3000, 1), 500), packed(3000, sites, 500))
  expect counted(stream) fails :bad_checksum
  expect region_of(stream, 2900, 100) == refused(:bad_checksum)
  expect backwards_of(stream, 2900, 100) == refused(:bad_checksum)

  var unpacker = haplopack.Unpacker.new()
  unpacker.push(stream)
  for site in sites { expect unpacker.next() == site }
  expect unpacker.next() fails :trailing_bytes
}

test "whichever stream is written over whichever other, nothing of the old one is read" (
  seed: Int,
) {
  set_time_limit(120s)
  var rng = random.new(seed)
  haplotypes = [0, 4, 300, 1500][rng.below(4)]
  [later, earlier] = List
      .filled_by(2, _ => any_stream(haplotypes, edit rng))
      .sorted_by(it => it.size)
    else panic("there are two")
  first_block = blocks_of(later)[0]
  if later.size == earlier.size or earlier.starts_with(later[..first_block.end]) { return }

  stream = written_over(earlier, later)
  expect counted_cheaply(stream, first_block) fails _
  first = rng.below(counted(earlier).sites + 2)
  for outcome in [region_of(stream, first, 0), backwards_of(stream, first, 1)] {
    expect outcome.steps.is_empty() and outcome.problem is some(:refused(_))
  }
}

test "an overwritten stream is told from a damaged one even if its blocks are over 64 KB" {
  set_time_limit(120s)
  var rng = random.new(1)
  sites = List.filled_by(7, _ => rng.bytes(600_000).map(byte => byte < 128))
  earlier = packed(600_000, sites, 3)
  for count in 1..=6 {
    for spacing in [2, 100] {
      later = packed(600_000, sites[1..1 + count], spacing)
      if later.size < earlier.size { expect counted(written_over(earlier, later)) fails _ }
    }
  }

  // A flipped bit in the index still costs a count neither its answer nor a large block.
  var stream = copy earlier
  layout = blocks_of(stream)
  for block in layout.filter(found => found.kind == :index).first_items(2) {
    for bit in 8 * block.start..8 * (block.start + 30) {
      stream[bit / 8] ^= u8(1) << (bit % 8)
      expect counted_cheaply(stream, layout[0]).sites == 7
      stream[bit / 8] ^= u8(1) << (bit % 8)
    }
  }
}

test "an overwritten stream is refused if the writing stopped anywhere before the index" {
  (earlier, later) = (packed(4, sites_of_a(), 3), packed(4, sites_of_a().reversed(), each(1, 3)))
  [root, _] = path_to_first_block(earlier) else panic("the first stretch is one block")
  for size in blocks_of(later)[0].end..=root {
    expect counted(written_over(earlier, later[..size])) fails :bad_checksum
  }
}

test "an overwritten stream is refused if its index is damaged too, just past the new one's end" {
  earlier = packed(4, sites_of_a(), 3)
  var stream = written_over(earlier, packed(4, [site_of("0011")], 3))
  stream[path_to_first_block(earlier)[0] + 30] ^= 1
  expect counted(stream) fails :bad_checksum
}

test "one garbled answer doesn't make a stream that's been written over pass for a damaged one" {
  later = packed(4, sites_of_a().reversed()[..each(1, 6)], 2)
  stream = written_over(packed(4, sites_of_a(), 1), later)
  for answer in 0..12 {
    for byte in 0..stream.size {
      var caller = Caller.new(stream)
      outcome = region_by(stream.size, (at, size) => {
        caller.answer(at, size, flip: if caller.asked.size == answer { 8 * byte } else { none })
      }, 6, 1)

      expect outcome.steps.is_empty() and outcome.problem is some(:refused(_))
    }
  }
}

test "a stream that begins like the one it's written over is only refused where they differ" {
  later = packed(4, sites_of_a()[..3], 3)
  stream = written_over(packed(4, sites_of_a(), 3), later)
  expect later.size == 93 and counted(stream).sites == 7
  expect both_ways(stream, 0) == Outcome { steps: [step("1010", [1, 3, 0, 2])] }
  expect both_ways(stream, 6) == Outcome { steps: [step("1001", [2, 1, 0, 3])] }
  expect both_ways(stream, 3) == refused(:bad_checksum)
}

test "a stream with no landmarks that's written over one with them has bytes after its end" {
  stream = written_over(packed(4, sites_of_a(), 3), packed(4, sites_of_a()))
  expect stated_spacing(stream) is none
  expect counted(stream) fails :trailing_bytes
  expect both_ways(stream, 6)
    == Outcome { ..refused(:trailing_bytes), steps: [step("1001", [2, 1, 0, 3])] }
}

test "with no landmarks, a region gives the site that overwrote the start, and is then refused" {
  later = packed(4, [site_of("0011")])
  stream = written_over(packed(4, sites_of_a()), later[..21])
  expect later.size == 29
  expect counted(stream) fails :malformed
  expect both_ways(stream, 0)
    == Outcome { ..refused(:malformed), steps: [step("0011", [0, 1, 2, 3])] }
}

test "plain damage to the first block stops just the regions that touch it" {
  var stream = packed(4, sites_of_a(), 3)
  stream[17] ^= 1
  expect counted(stream) == Counts { haplotypes: 4, sites: 7 } and stated_spacing(stream) == 3
  expect region_of(stream, 6, 1) == Outcome { steps: [step("1001", [2, 1, 0, 3])] }
  expect backwards_of(stream, 6, 1) == Outcome { steps: [step("1001", [2, 1, 0, 3])] }
  expect region_of(stream, 0, 1) == refused(:bad_checksum)
}

// The calls that check the first block.
type Call = count | spacing_of | open

fn Call.make(self, stream_size: Size, fetch: fn(Size, Size) -> List<u8>? fails Unplugged) {
  match self {
    :count => _ = haplopack.count(stream_size, fetch)
    :spacing_of => _ = haplopack.spacing_of(stream_size, fetch)
    :open => _ = Region.open(stream_size, fetch, 6, 1)
  }
}

test "a caller has to supply the first block, if only as zeros" {
  var stream = packed(4, sites_of_a(), 3)
  for call in Call.all {
    expect call.make(stream.size, (at, size) => {
      if at <= 17 < at + size { fail Unplugged {} }
      stream[at..at + size]
    }) fails Unplugged(_)

    expect call.make(stream.size, (at, size) => {
      if at <= 17 < at + size { return none }
      stream[at..at + size]
    }) fails Refusal(:truncated)
  }

  stream[12..24].fill(0)
  expect counted(stream).sites == 7
  expect region_of(stream, 6, 1) == Outcome { steps: [step("1001", [2, 1, 0, 3])] }
  expect region_of(stream, 0, 1) == refused(:bad_checksum)
}

test "a flipped bit in the index that lists the first block stops no count, and no later stretch" {
  set_time_limit(120s)
  sites = bred(4000, 1)
  var stream = packed(3000, sites, 100)
  stream[stretch_starts(stream)[16] - 200] ^= 1
  expect counted_cheaply(stream, blocks_of(stream)[0]) == Counts { haplotypes: 3000, sites: 4000 }
  expect region_of(stream, 1599, 1) == refused(:bad_checksum)
  expect region_of(stream, 1600, 2400) == Outcome { steps: all_steps(3000, sites)[1600..] }
}

type Damage = flipped_bit | zeros | noise | misplaced

test "plain damage between the two ends stops no count, and no region that doesn't rest on it" (
  seed: Int,
  damage: Damage,
) {
  set_time_limit(120s)
  var rng = random.new(seed)
  sound = any_stream([0, 4, 300, 1500][rng.below(4)], edit rng)
  (layout, counts) = (blocks_of(sound), counted(sound))
  first = rng.below(counts.sites + 1)
  sites = min(2, counts.sites - first)
  (is_needed, outcome) = (bytes_needed(sound, first, sites), region_of(sound, first, sites))

  // It aims at the first block, and at the index blocks that lead to that.
  for target in path_to_first_block(sound) {
    size = 1 + rng.below([30, 4096, 100_000][rng.below(if damage == :misplaced { 2 } else { 3 })])
    start = max(target + rng.below(9) - rng.below(size), 12)
    end = min(start + size, sound.size - landmarks.tail_size)

    var stream = copy sound
    match damage {
      :flipped_bit => stream[start] ^= u8(1) << rng.below(8)
      :zeros => stream[start..end].fill(0)
      :noise => stream[start..end].copy_from(rng.bytes(end - start))
      :misplaced =>
        stream[start..end].copy_from(sound[rng.below(sound.size - end + start)..][..end - start])
    }

    expect counted_cheaply(stream, layout[0]) == counts
    if not is_needed[start..end].has(true) { expect region_of(stream, first, sites) == outcome }
  }
}
