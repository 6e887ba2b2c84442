// What a count and a region give for a sound stream, and which bytes they ask for. For other
// streams and callers, see damage.tests, first_block.tests, forgery.tests and retries.tests.

import codec
import random
import ./callers { Caller }
import ./haplopack { Collection }
import ./model { random_sites, related_sites, site_of }
import ./outcomes {
  Outcome, all_steps, backwards_of, bytes_seen, caller_of_count, counted, refused, region_by,
  region_of, stated_spacing, step,
}
import ./streams { blocks_of, each_spacing, packed, sites_of_a, stretch_starts }

test "a stream is counted, with or without landmarks" {
  spacing = each_spacing()
  expect counted(packed(4, sites_of_a(), spacing)) == Counts { haplotypes: 4, sites: 7 }
  expect counted(packed(4, [], spacing)) == Counts { haplotypes: 4, sites: 0 }
  expect counted(packed(0, random_sites(0, 5, 1), spacing)) == Counts { haplotypes: 0, sites: 5 }
  expect counted(packed(400, random_sites(400, 400, 1), spacing)).sites == 400
}

test "a stream says what its spacing is, or that it has none, for no more bytes than a count" {
  spacing = each_spacing()
  stream = packed(4, sites_of_a()[..each(0, 7)], spacing)
  var caller = Caller.new(stream)
  expect haplopack.spacing_of(stream.size, (at, size) => caller.answer(at, size)) == spacing
  expect caller.bytes_asked() <= caller_of_count(stream).bytes_asked()
}

test "the owner's regions of A, at every spacing" {
  stream = packed(4, sites_of_a(), each_spacing())
  expect region_of(stream, 3, 3) == Outcome {
    steps: [step("0001", [2, 0, 1, 3]), step("1111", [2, 0, 1, 3]), step("0100", [2, 0, 3, 1])],
  }

  expect region_of(stream, 2, 2)
    == Outcome { steps: [step("1100", [3, 2, 0, 1]), step("0001", [2, 0, 1, 3])] }
  expect region_of(stream, 6, 1, 4) == Outcome { steps: [step("1001", [2, 1, 0, 3])] }
  expect region_of(stream, 7, 0) == Outcome {}
  expect region_of(stream, 8, 0) == Outcome { problem: :past_the_end(7) }
  expect region_of(stream, 0, each(0, 1), 3)
    == Outcome { problem: :refused(:too_many_haplotypes(3)) }
  expect haplopack.unpack(stream) == Collection { haplotypes: 4, sites: sites_of_a() }
}

test "the owner's regions of A backwards, at every spacing" {
  stream = packed(4, sites_of_a(), each_spacing())
  expect backwards_of(stream, 3, 3) == Outcome {
    steps: [step("0100", [2, 0, 3, 1]), step("1111", [2, 0, 1, 3]), step("0001", [2, 0, 1, 3])],
  }

  expect backwards_of(stream, 2, 2)
    == Outcome { steps: [step("0001", [2, 0, 1, 3]), step("1100", [3, 2, 0, 1])] }

  Outcome { steps, problem } = backwards_of(stream, 0, 7)
  expect problem is none and steps.map(given => given.site) == sites_of_a().reversed()
  expect steps[0] == step("1001", [2, 1, 0, 3]) and steps[6] == step("1010", [1, 3, 0, 2])
}

test "a region is what reading from the start gives" (
  haplotypes: u8,
  seed: Int,
  gap: u8,
  a: u8,
  b: u8,
) {
  sites = random_sites(haplotypes, 40, seed)
  stream = packed(haplotypes, sites, Spacing.of(gap % 12))
  (first, end) = (min(a % 41, b % 41), max(a % 41, b % 41))
  expect region_of(stream, first, end - first)
    == Outcome { steps: all_steps(haplotypes, sites)[first..end] }
  expect backwards_of(stream, first, end - first)
    == Outcome { steps: all_steps(haplotypes, sites)[first..end].reversed() }
}

test "a region is right with rows of each size, with groups, and with stretches of many blocks" {
  set_time_limit(120s)
  haplotypes = each(256, 257, 1000, 1001, 4096, 65_536, 65_537)
  sites = related_sites(haplotypes, 8, 3) + random_sites(haplotypes, 8, 3)
  (stream, steps) = (packed(haplotypes, sites, 6), all_steps(haplotypes, sites))
  for first in [0, 5, 6, 11, 13] {
    expect region_of(stream, first, 3) == Outcome { steps: steps[first..first + 3] }
    expect backwards_of(stream, first, 3) == Outcome { steps: steps[first..first + 3].reversed() }
  }
}

test "a collection with no sites or no haplotypes has regions" {
  spacing = each_spacing()
  expect region_of(packed(4, [], spacing), 0, 0) == Outcome {}
  expect region_of(packed(0, random_sites(0, 5, 1), spacing), 3, 2)
    == Outcome { steps: [step("", []), step("", [])] }
  expect backwards_of(packed(4, [], spacing), 0, 0) == Outcome {}
  expect backwards_of(packed(0, random_sites(0, 5, 1), spacing), 3, 2)
    == Outcome { steps: [step("", []), step("", [])] }
}

test "a stream can have the largest spacing that there is" {
  stream = packed(4, sites_of_a(), Int.max_value())
  expect stream.size == 97 and stated_spacing(stream) == 9_223_372_036_854_775_807
  expect region_of(stream, 6, 1) == Outcome { steps: [step("1001", [2, 1, 0, 3])] }
  expect backwards_of(stream, 6, 1) == Outcome { steps: [step("1001", [2, 1, 0, 3])] }
}

// These bytes were worked out without this package, from the description in landmarks.stet.
test "a stored stream with landmarks still reads, and is still what's written" {
  lines = [
    "48504c3104000000e67eb13905000000001f2b521baaae27f00500000001020001036b2718b0040000000009",
    "1e52a662c6bf3100000002040000000000000019000000000000000d0000006844a653040000000000000026",
    "000000000000000c000000c1c06973395a6b19310000000200000000000000000c000000000000000d000000",
    "6d7d44ba0400000000000000320000000000000039000000a917b8e82b9e98d53500000003e9000000000000",
    "000700000000000000040000000000000004000000000000006b00000000000000390000004db021082ca316",
    "24d81e9f87000000008ae44042",
  ]
  stream = codec.from_hex(lines.join("")) else panic("it's hex")
  expect region_of(stream, 5, 2) == Outcome { steps: all_steps(4, sites_of_a())[5..] }
  expect packed(4, sites_of_a(), 4) == stream
}

test "a region past the end gives no site with landmarks, and only right ones without" {
  (marked, plain) = (packed(4, sites_of_a(), 3), packed(4, sites_of_a(), none))
  sites = each(2, 1 << 56)
  expect region_of(marked, each(6, 1 << 56), sites) == Outcome { problem: :past_the_end(7) }
  expect region_of(plain, 6, sites)
    == Outcome { steps: [step("1001", [2, 1, 0, 3])], problem: :past_the_end(7) }
}

test "a region past the end says how many sites there are" {
  stream = packed(4, [site_of("0011")], each_spacing())
  expect region_of(stream, 1, 1) == Outcome { problem: :past_the_end(1) }
  expect "{PastTheEnd { sites: 1 }}" == "the region goes past the end of the stream's 1 site"
}

test "backwards, a region that's empty, past the end or over the limit gives no site" {
  stream = packed(4, sites_of_a(), each_spacing())
  expect backwards_of(stream, 7, 0) == Outcome {}
  for (first, sites) in [(6, 2), (8, 0), (0, 1 << 56), (1 << 56, 1 << 56)] {
    expect backwards_of(stream, first, sites) == Outcome { problem: :past_the_end(7) }
  }

  expect backwards_of(stream, 0, each(0, 1), 3) == refused(:too_many_haplotypes(3))
}

test "a region asks for its own stretches, each byte once, and little besides" {
  set_time_limit(120s)
  spacing = each(1, 7, 5000)
  sites = List.filled_by(100_000, i => site_of((i % 8).to_radix(2, 3)))
  stream = packed(3, sites, spacing)
  (starts, first_block) = (stretch_starts(stream), blocks_of(stream)[0])
  for (first, end) in [(0, 1), (54_321, 54_323), (65_535, 75_000), (99_999, 100_000)] {
    (low, high) = (starts[first / spacing], starts[end.ceil_div(spacing)])
    var caller = Caller.new(stream)
    outcome = region_by(stream.size, (at, size) => caller.answer(at, size), first, end - first)

    // Like a count, it first checks the first block, by the index that leads there.
    counter = caller_of_count(stream)
    checked = counter.bytes_asked_between(1, stream.size - landmarks.tail_size)
    inside = caller.bytes_asked_between(low, high) - counter.bytes_asked_between(low, high)
    outside = caller.bytes_asked() - checked - inside

    expect outcome.steps.map(given => given.site) == sites[first..end]
    expect inside <= high - low and outside < 2_500 and checked < first_block.end + 2_000
    if first == 54_321 {
      expect outcome == Outcome { steps: [step("001", [1, 0, 2]), step("010", [0, 2, 1])] }
      expect inside + outside + checked < 66_000
    }
  }
}

test "over many blocks, backwards gives the steps and asks for the bytes that forwards does" {
  set_time_limit(120s)
  stream = packed(1200, random_sites(1200, 1500, 1), Spacing.of(each(0, 1, 5, 200, 1300)))
  var rng = random.new(1)
  for _ in 0..12 {
    first = rng.below(1500)
    sites = min(rng.below([3, 100, 1500][rng.below(3)]), 1500 - first)
    expect backwards_of(stream, first, sites)
      == Outcome { steps: region_of(stream, first, sites).steps.reversed() }
    expect bytes_seen(stream, first, sites, true) == bytes_seen(stream, first, sites, false)
  }
}
