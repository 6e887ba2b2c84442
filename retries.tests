// A region that fails loses no site, and carries on once it's given the right bytes.

import random
import ./callers { Caller, Unplugged }
import ./haplopack { PastTheEnd, Refusal, Region, Spacing }
import ./model { random_sites, site_of }
import ./outcomes { Step, all_steps, refused, step }
import ./streams { blocks_of, each_spacing, forge_checksums, packed, sites_of_a }

type Setback = unplugged | refused(Refusal)

// Opens a region with the right bytes, and then reads it by `fetch`, trying again after each
// setback. Returns its steps, as they'd come forwards, and the setbacks. It gives up after
// `patience` of those.
fn persevere(
  stream: [u8],
  first: Size,
  sites: Size,
  backwards: Bool,
  fetch: fn(Size, Size) -> List<u8>? fails Unplugged,
  patience: Size,
) -> (List<Step>, List<Setback>) {
  var region = Region.open(
    stream.size,
    (at, size) => stream[at..at + size],
    first,
    sites,
    backwards: backwards,
  )
  var steps = List<Step>(), setbacks = List<Setback>()
  while setbacks.size < patience {
    given = region.next(fetch) catch e {
      expect region.order() == (steps.last()?.order else [])
      setbacks.push(match e {
        Unplugged(_) => :unplugged
        Refusal(refusal) => :refused(refusal)
        PastTheEnd(past) => fail past
      })

      continue
    }

    steps.push(Step { site: given else break, order: region.order() })
  }

  if backwards { steps.reverse() }
  (steps, setbacks)
}

test "a region carries on after the caller fails, or supplies a range of the wrong size" (
  seed: Int,
  backwards: Bool,
) {
  sites = random_sites(400, 200, 1)
  stream = packed(400, sites, Spacing.of(seed.floor_mod(3) * 40))
  var rng = random.new(seed)
  (steps, setbacks) = persevere(
    stream,
    50,
    120,
    backwards,
    (at, size) => match rng.below(6) {
      0 => fail Unplugged {}
      1 => none
      2 => some(stream[at..at + size] + [0])
      else => some(copy stream[at..at + size])
    },
    patience: 1_000,
  )

  expect setbacks.size < 1_000
  expect setbacks.all(setback => setback is :unplugged | :refused(:truncated))
  expect steps == all_steps(400, sites)[50..170]
}

test "backwards, a caller that fails the first time for each range gets each site just once" {
  stream = packed(4, sites_of_a(), each_spacing())
  var asked = Set<(Size, Size)>()
  (steps, setbacks) = persevere(stream, 0, 3, true, (at, size) => {
    is_new = not asked.has((at, size))
    asked.add((at, size))
    if is_new { fail Unplugged {} }
    stream[at..at + size]
  }, patience: 50)

  expect setbacks.size < 50 and setbacks.all(setback => setback is :unplugged)
  expect steps
    == [step("1010", [1, 3, 0, 2]), step("0110", [3, 0, 1, 2]), step("1100", [3, 2, 0, 1])]
}

test "backwards, a refusal is repeated, and leaves the order as it was" {
  var stream = packed(4, sites_of_a(), 3)
  layout = blocks_of(stream)
  stream[layout.filter(block => block.kind == :sites)[1].start + 6] = 0
  refusal: Refusal = each(:bad_checksum, :malformed)
  if refusal == :malformed { forge_checksums(edit stream, layout) }

  var region = Region.open(stream.size, (at, size) => stream[at..at + size], 0, 7, backwards: true)
  expect region.next((at, size) => stream[at..at + size]) == site_of("1001")
  for _ in 0..3 {
    expect region.next((at, size) => stream[at..at + size]) fails Refusal(reason)
      and reason == refusal
    expect region.order() == [2, 1, 0, 3]
  }
}

test "with no landmarks, a region carries on after a garbled answer, but not while they last" {
  stream = packed(4, sites_of_a(), none)
  (byte, backwards, times) = (each(16, 12), each(false, true), each(1, 99))
  var caller = Caller.new(stream)
  (given, refusals) = persevere(stream, 0, 3, backwards, (at, size) => {
    caller.answer(at, size, flip: if caller.garbled < times { 8 * byte } else { none })
  }, patience: 5)

  steps = [step("1010", [1, 3, 0, 2]), step("0110", [3, 0, 1, 2]), step("1100", [3, 2, 0, 1])]
  expect (given, refusals.size) == if times == 1 { (steps, 1) } else { ([], 5) }
}

// Expects each garbled answer to cost a region at most one refusal, and nothing else. `bit_to_flip`
// is given each answer's number, position and size, and may return one of the stream's bits.
fn expect_to_get_past(
  stream: [u8],
  first: Size,
  sites: Size,
  backwards: Bool,
  steps: [Step],
  bit_to_flip: fn(Size, Size, Size) -> Int?,
) {
  var caller = Caller.new(stream)
  (given, refusals) = persevere(stream, first, sites, backwards, (at, size) => {
    caller.answer(at, size, flip: bit_to_flip(caller.asked.size, at, size))
  }, patience: 50)

  expect refusals.size <= caller.garbled and given == steps[first..first + sites]
}

test "whichever bit of whichever answer is flipped, a region of A gets past it" {
  set_time_limit(120s)
  (stream, steps) = (packed(4, sites_of_a(), Spacing.of(each(0, 3))), all_steps(4, sites_of_a()))
  (first, sites) = each((0, 0), (0, 3), (2, 5))
  backwards = each(false, true)
  for answer in 0..8 {
    for bit in 0..8 * stream.size {
      expect_to_get_past(stream, first, sites, backwards, steps, (number, _, _) => {
        if number == answer { bit } else { none }
      })
    }
  }
}

test "over many blocks, a region gets past any garbled answers, with no site lost or repeated" (
  seed: Int,
  backwards: Bool,
  has_landmarks: Bool,
) {
  set_time_limit(120s)
  sites = random_sites(1200, 400, 1)
  stream = packed(1200, sites, if has_landmarks { 90 } else { none })
  var rng = random.new(seed), block_starts: List<Size> = [12]
  while block_starts.last() is some(start) and stream.load_le32(start) > 0 {
    block_starts.push(start + Int(stream.load_le32(start)) + 8)
  }

  // Half of the flips aim at the low bytes of a block's size, where they may not show at once.
  first = rng.below(401)
  (length, steps) = (rng.below(401 - first), all_steps(1200, sites))
  expect_to_get_past(stream, first, length, backwards, steps, (number, at, size) => {
    if number > 60 or rng.chance(0.7) { return none }
    start = block_starts.first_where(found => found >= at) else at
    if rng.chance(0.5) { 8 * start + rng.below(16) } else { 8 * at + rng.below(8 * size) }
  })
}
