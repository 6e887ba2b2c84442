import codec
import random
import ./callers { Caller }
import ./haplopack { Collection }
import ./model { random_sites, related_sites, site_of, slow_order }
import ./outcomes {
  Outcome, all_steps, backwards_of, bytes_needed, bytes_seen, caller_of_count, counted, refused,
  region_by, region_of, stated_spacing, step,
}
import ./streams {
  blocks_of, bred, each_spacing, forge_checksums, packed, sites_of_a, stretch_starts,
}

test "a stream is counted, with or without landmarks" {
  spacing = each_spacing()
  expect counted(packed(4, sites_of_a(), spacing)) == Counts { haplotypes: 4, sites: 7 }
  expect counted(packed(4, [], spacing)) == Counts { haplotypes: 4, sites: 0 }
  expect counted(packed(0, random_sites(0, 5, 1), spacing)) == Counts { haplotypes: 0, sites: 5 }
  expect counted(packed(400, random_sites(400, 400, 1), spacing)).sites == 400
}

test "a stream says what its spacing is, or that it has none, for no more bytes than a count" {
  spacing = each_spacing()
  stream = packed(4, sites_of_a()[..each(0, 7)], spacing)
  var caller = Caller.new(stream)
  expect haplopack.spacing_of(stream.size, (at, size) => caller.answer(at, size)) == spacing
  expect caller.bytes_asked() <= caller_of_count(stream).bytes_asked()
}

test "a count obeys the caller's limit" {
  stream = packed(4, sites_of_a(), each_spacing())
  expect counted(stream, 4) succeeds
  expect counted(stream, 3) fails :too_many_haplotypes(3)
}

test "a stream that's cut short, or has bytes after its end, isn't counted" {
  spacing = each_spacing()
  stream = packed(4, sites_of_a(), spacing)
  for size in 0..stream.size { expect counted(stream[..size]) fails :truncated }
  expect counted(stream + stream) fails :trailing_bytes
  if spacing is none {
    expect counted(stream + [0]) fails :trailing_bytes
  } else {
    expect counted(stream + [0]) fails :truncated
  }
}

test "a count is refused for a flipped bit anywhere, or with landmarks, just at either end" {
  spacing = Spacing.of(each(0, 3))
  var stream = packed(4, sites_of_a(), spacing)
  for bit in 0..8 * stream.size {
    stream[bit / 8] ^= u8(1) << (bit % 8)
    if spacing is not none and 12 <= bit / 8 < stream.size - landmarks.tail_size {
      expect counted(stream) == Counts { haplotypes: 4, sites: 7 }
    } else {
      expect counted(stream) fails _
    }

    stream[bit / 8] ^= u8(1) << (bit % 8)
  }
}

test "the owner's regions of A, at every spacing" {
  stream = packed(4, sites_of_a(), each_spacing())
  expect region_of(stream, 3, 3) == Outcome {
    steps: [step("0001", [2, 0, 1, 3]), step("1111", [2, 0, 1, 3]), step("0100", [2, 0, 3, 1])],
  }

  expect region_of(stream, 2, 2)
    == Outcome { steps: [step("1100", [3, 2, 0, 1]), step("0001", [2, 0, 1, 3])] }
  expect region_of(stream, 6, 1, 4) == Outcome { steps: [step("1001", [2, 1, 0, 3])] }
  expect region_of(stream, 7, 0) == Outcome {}
  expect region_of(stream, 8, 0) == Outcome { problem: :past_the_end(7) }
  expect region_of(stream, 0, each(0, 1), 3)
    == Outcome { problem: :refused(:too_many_haplotypes(3)) }
  expect haplopack.unpack(stream) == Collection { haplotypes: 4, sites: sites_of_a() }
}

test "a region past the end gives no site with landmarks, and only right ones without" {
  (marked, plain) = (packed(4, sites_of_a(), 3), packed(4, sites_of_a(), none))
  sites = each(2, 1 << 56)
  expect region_of(marked, each(6, 1 << 56), sites) == Outcome { problem: :past_the_end(7) }
  expect region_of(plain, 6, sites)
    == Outcome { steps: [step("1001", [2, 1, 0, 3])], problem: :past_the_end(7) }
}

test "a collection with no sites or no haplotypes has regions" {
  spacing = each_spacing()
  expect region_of(packed(4, [], spacing), 0, 0) == Outcome {}
  expect region_of(packed(0, random_sites(0, 5, 1), spacing), 3, 2)
    == Outcome { steps: [step("", []), step("", [])] }
  expect backwards_of(packed(4, [], spacing), 0, 0) == Outcome {}
  expect backwards_of(packed(0, random_sites(0, 5, 1), spacing), 3, 2)
    == Outcome { steps: [step("", []), step("", [])] }
}

test "the owner's regions of A backwards, at every spacing" {
  stream = packed(4, sites_of_a(), each_spacing())
  expect backwards_of(stream, 3, 3) == Outcome {
    steps: [step("0100", [2, 0, 3, 1]), step("1111", [2, 0, 1, 3]), step("0001", [2, 0, 1, 3])],
  }

  expect backwards_of(stream, 2, 2)
    == Outcome { steps: [step("0001", [2, 0, 1, 3]), step("1100", [3, 2, 0, 1])] }

  Outcome { steps, problem } = backwards_of(stream, 0, 7)
  expect problem is none and steps.map(given => given.site) == sites_of_a().reversed()
  expect steps[0] == step("1001", [2, 1, 0, 3]) and steps[6] == step("1010", [1, 3, 0, 2])
}

test "backwards, a region that's empty, past the end or over the limit gives no site" {
  stream = packed(4, sites_of_a(), each_spacing())
  expect backwards_of(stream, 7, 0) == Outcome {}
  for (first, sites) in [(6, 2), (8, 0), (0, 1 << 56), (1 << 56, 1 << 56)] {
    expect backwards_of(stream, first, sites) == Outcome { problem: :past_the_end(7) }
  }

  expect backwards_of(stream, 0, each(0, 1), 3) == refused(:too_many_haplotypes(3))
}

test "a region is what reading from the start gives" (
  haplotypes: u8,
  seed: Int,
  gap: u8,
  a: u8,
  b: u8,
) {
  sites = random_sites(haplotypes, 40, seed)
  stream = packed(haplotypes, sites, Spacing.of(gap % 12))
  (first, end) = (min(a % 41, b % 41), max(a % 41, b % 41))
  expect region_of(stream, first, end - first)
    == Outcome { steps: all_steps(haplotypes, sites)[first..end] }
  expect backwards_of(stream, first, end - first)
    == Outcome { steps: all_steps(haplotypes, sites)[first..end].reversed() }
}

test "so it is with rows of each size, groups, and stretches of many blocks" {
  set_time_limit(120s)
  haplotypes = each(256, 257, 1000, 1001, 4096, 65_536, 65_537)
  sites = related_sites(haplotypes, 8, 3) + random_sites(haplotypes, 8, 3)
  (stream, steps) = (packed(haplotypes, sites, 6), all_steps(haplotypes, sites))
  for first in [0, 5, 6, 11, 13] {
    expect region_of(stream, first, 3) == Outcome { steps: steps[first..first + 3] }
    expect backwards_of(stream, first, 3) == Outcome { steps: steps[first..first + 3].reversed() }
  }
}

// These bytes were worked out without this package, from the description in landmarks.stet.
test "a stored stream with landmarks still reads, and is still what's written" {
  lines = [
    "48504c3104000000e67eb13905000000001f2b521baaae27f00500000001020001036b2718b0040000000009",
    "1e52a662c6bf3100000002040000000000000019000000000000000d0000006844a653040000000000000026",
    "000000000000000c000000c1c06973395a6b19310000000200000000000000000c000000000000000d000000",
    "6d7d44ba0400000000000000320000000000000039000000a917b8e82b9e98d53500000003e9000000000000",
    "000700000000000000040000000000000004000000000000006b00000000000000390000004db021082ca316",
    "24d81e9f87000000008ae44042",
  ]
  stream = codec.from_hex(lines.join("")) else panic("it's hex")
  expect region_of(stream, 5, 2) == Outcome { steps: all_steps(4, sites_of_a())[5..] }
  expect packed(4, sites_of_a(), 4) == stream
}

test "damage to one stretch's sites stops just the regions that touch it" {
  var stream = packed(4, sites_of_a(), 3)
  middle = blocks_of(stream).filter(block => block.kind == :sites)[1]
  stream[middle.start + 6] ^= 1  // Site 3 takes a byte, so this is site 4.
  expect region_of(stream, 0, 3) == Outcome { steps: all_steps(4, sites_of_a())[..3] }
  expect region_of(stream, 6, 1) == Outcome { steps: [step("1001", [2, 1, 0, 3])] }
  expect region_of(stream, 4, 0) == Outcome {}
  expect region_of(stream, each(4, 5), 1) == refused(:bad_checksum)
  expect backwards_of(stream, 0, 3) == Outcome { steps: all_steps(4, sites_of_a())[..3].reversed() }
  expect backwards_of(stream, 4, 0) == Outcome {}
  expect backwards_of(stream, 4, 2) == refused(:bad_checksum)
  expect haplopack.unpack(stream) fails :bad_checksum
}

test "a long stretch can be wiped out, with its order and its own index, and the rest be saved" {
  set_time_limit(120s)
  sites = random_sites(3000, 1500, 1)
  var stream = packed(3000, sites, 500)
  (starts, steps) = (stretch_starts(stream), all_steps(3000, sites))
  expect blocks_of(stream).count(block => starts[1] <= block.start < starts[2]) > 20
  stream[starts[1]..starts[2]].fill(0)
  expect region_of(stream, 0, 500) == Outcome { steps: steps[..500] }
  expect region_of(stream, 1000, 500) == Outcome { steps: steps[1000..] }
  expect region_of(stream, 499, 2) == Outcome { ..refused(:bad_checksum), steps: steps[499..500] }
  expect backwards_of(stream, 0, 500) == Outcome { steps: steps[..500].reversed() }
  expect backwards_of(stream, 1000, 500) == Outcome { steps: steps[1000..].reversed() }
  expect backwards_of(stream, 0, 1001)
    == Outcome { ..refused(:bad_checksum), steps: steps[1000..1001] }
}

test "a flipped bit is refused exactly if the region rests on it, and never gives a wrong step" {
  spacing = Spacing.of(each(0, 1, 3))
  (first, sites) = each((0, 0), (0, 1), (2, 3), (4, 1), (6, 1))
  var stream = packed(4, sites_of_a(), spacing)
  (is_needed, sound) = (bytes_needed(stream, first, sites), region_of(stream, first, sites))
  expect spacing is not none or not is_needed.has(false)
  for bit in 0..8 * stream.size {
    stream[bit / 8] ^= u8(1) << (bit % 8)
    outcome = region_of(stream, first, sites)
    expect (outcome.problem is some(:refused(_))) == is_needed[bit / 8]
    expect sound.steps.starts_with(outcome.steps)
    stream[bit / 8] ^= u8(1) << (bit % 8)
  }
}

test "a stream that's cut short, or has bytes after its end, gives no site of a region" {
  stream = packed(4, sites_of_a(), 3)
  for size in 0..stream.size {
    expect region_of(stream[..size], 0, 1) == refused(:truncated)
    expect backwards_of(stream[..size], 0, 1) == refused(:truncated)
  }

  expect region_of(stream + [0], 0, 1) == refused(:truncated)
  expect region_of(stream + stream, 0, 1) == refused(:trailing_bytes)
  expect backwards_of(stream + stream, 0, 1) == refused(:trailing_bytes)
}

test "with no landmarks, those are refused too, though the region came before them" {
  stream = packed(4, sites_of_a(), none)
  for size in 0..stream.size {
    expect region_of(stream[..size], 0, 1).problem == :refused(:truncated)
    expect backwards_of(stream[..size], 0, 1).problem == :refused(:truncated)
  }

  expect region_of(stream + [0], 0, 1).problem == :refused(:trailing_bytes)
  expect backwards_of(stream + [0], 0, 1).problem == :refused(:trailing_bytes)
}

test "two stretches that have changed places are refused, even if their sites are the same" {
  stream = packed(4, each(sites_of_a(), List.filled(7, site_of("0000"))), 2)
  [_, a, b, c, ..] = stretch_starts(stream) else panic("there are four stretches")
  moved = concat([stream[..a], stream[b..c], stream[a..b], stream[c..]])
  expect region_of(moved, each(2..6), 1) == refused(:bad_checksum)
  expect backwards_of(moved, 0, 7)
    == Outcome { ..refused(:bad_checksum), steps: region_of(stream, 6, 1).steps }
  expect haplopack.unpack(moved) fails :bad_checksum
}

test "a stretch from a collection that differs only there is refused, with or without its index" {
  ours = List.filled(9, site_of("0000"))
  var theirs = copy ours
  stretch = each(0..3)
  theirs[3 * stretch + 1] = site_of("1111")

  var stream = packed(4, ours, 3)
  (other, starts) = (packed(4, theirs, 3), stretch_starts(stream))
  last_sites = blocks_of(stream).filter(block => block.kind == :sites)[stretch]
  (start, end) = (starts[stretch], each(last_sites.end, starts[stretch + 1]))
  expect other.size == stream.size
  stream[start..end].copy_from(other[start..end])
  expect region_of(stream, 3 * stretch + 1, 1) == refused(:bad_checksum)

  // A foreign first block stops every region.
  later_steps = all_steps(4, ours)[if stretch == 0 { 9 } else { 3 * stretch + 3 }..]
  expect backwards_of(stream, 0, 9)
    == Outcome { ..refused(:bad_checksum), steps: later_steps.reversed() }
  expect haplopack.unpack(stream) fails :bad_checksum
}

test "whichever byte is forged, each order has every row once, and a region has all its sites" {
  set_time_limit(120s)
  sound = packed(4, sites_of_a(), 3)
  (layout, first) = (blocks_of(sound), each(0, 4))
  var misled = 0
  for at in 0..sound.size {
    for byte in [0, 1, 2, 3, 0x80, 0xff, sound[at] +% 1, sound[at] -% 1] {
      var stream = copy sound
      stream[at] = byte
      forge_checksums(edit stream, layout)
      outcome = region_of(stream, first, 3, max_haplotypes: 1000)
      for either in [outcome, backwards_of(stream, first, 3, max_haplotypes: 1000)] {
        expect either.steps.all(given => given.order.sorted() == slow_order(given.site.size, []))
        expect either.problem is not none or either.steps.size == 3
      }

      misled += Int(outcome.problem is none and outcome != region_of(sound, first, 3))
    }
  }

  expect misled > 0  // So the forgeries do get past the checksums.
}

test "a forged order that has a row twice, or one that doesn't exist, is malformed" {
  var stream = packed(4, sites_of_a(), 3)
  (layout, at) = (blocks_of(stream), stretch_starts(stream)[1] + 5)
  stream[at] = each(stream[at + 1], 4)
  forge_checksums(edit stream, layout)
  expect region_of(stream, 3, 1) == refused(:malformed)
}

test "a forged header of four billion rows allocates nothing for a count or a landmark" {
  var stream = packed(4, sites_of_a(), 3)
  stream.store_le32(4, 0xffff_ffff)
  forge_checksums(edit stream, blocks_of(stream))
  expect counted(stream) == Counts { haplotypes: 0xffff_ffff, sites: 7 }
  expect region_of(stream, 0, 0) == Outcome {}
  expect region_of(stream, 3, 1) == refused(:malformed)
  expect backwards_of(stream, each(0, 3), 1) == refused(:malformed)
}

test "a region asks for its own stretches, each byte once, and little besides" {
  set_time_limit(120s)
  spacing = each(1, 7, 5000)
  sites = List.filled_by(100_000, i => site_of((i % 8).to_radix(2, 3)))
  stream = packed(3, sites, spacing)
  (starts, first_block) = (stretch_starts(stream), blocks_of(stream)[0])
  for (first, end) in [(0, 1), (54_321, 54_323), (65_535, 75_000), (99_999, 100_000)] {
    (low, high) = (starts[first / spacing], starts[end.ceil_div(spacing)])
    var caller = Caller.new(stream)
    outcome = region_by(stream.size, (at, size) => caller.answer(at, size), first, end - first)

    // Like a count, it first checks the first block, by the index that leads there.
    counter = caller_of_count(stream)
    checked = counter.bytes_asked_between(1, stream.size - landmarks.tail_size)
    inside = caller.bytes_asked_between(low, high) - counter.bytes_asked_between(low, high)
    outside = caller.bytes_asked() - checked - inside

    expect outcome.steps.map(given => given.site) == sites[first..end]
    expect inside <= high - low and outside < 2_500 and checked < first_block.end + 2_000
    if first == 54_321 {
      expect outcome == Outcome { steps: [step("001", [1, 0, 2]), step("010", [0, 2, 1])] }
      expect inside + outside + checked < 66_000
    }
  }
}

test "over many blocks, backwards gives the steps and asks for the bytes that forwards does" {
  set_time_limit(120s)
  stream = packed(1200, random_sites(1200, 1500, 1), Spacing.of(each(0, 1, 5, 200, 1300)))
  var rng = random.new(1)
  for _ in 0..12 {
    first = rng.below(1500)
    sites = min(rng.below([3, 100, 1500][rng.below(3)]), 1500 - first)
    expect backwards_of(stream, first, sites)
      == Outcome { steps: region_of(stream, first, sites).steps.reversed() }
    expect bytes_seen(stream, first, sites, true) == bytes_seen(stream, first, sites, false)
  }
}

test "backwards, a flipped bit is refused just as it is forwards, and never gives a wrong step" {
  var stream = packed(4, sites_of_a(), Spacing.of(each(0, 1, 3)))
  (first, sites) = each((0, 0), (0, 7), (2, 3), (4, 1), (4, 3))
  sound = all_steps(4, sites_of_a())[first..first + sites].reversed()
  for bit in 0..8 * stream.size {
    stream[bit / 8] ^= u8(1) << (bit % 8)
    outcome = backwards_of(stream, first, sites)
    expect outcome.problem == region_of(stream, first, sites).problem
    expect sound.starts_with(outcome.steps)
      and (outcome.problem is not none or outcome.steps == sound)
    stream[bit / 8] ^= u8(1) << (bit % 8)
  }
}

test "backwards from the next landmark, a region gives a stretch whose own order is damaged" {
  set_time_limit(120s)
  sites = bred(4000, 1)
  var stream = packed(3000, sites, 100)
  stream[stream.size / 2] ^= 1
  expect region_of(stream, 2000, 100) == refused(:bad_checksum)
  expect backwards_of(stream, 2000, 101)
    == Outcome { ..refused(:bad_checksum), steps: all_steps(3000, sites)[2000..2101].reversed() }
}

// Reads a stream in each way that there is, with no limit set, and returns any refusals.
fn refusals_by_default(stream: [u8]) -> List<Refusal> {
  var refusals = List<Refusal>(), unpacker = haplopack.Unpacker.new()
  _ = haplopack.unpack(stream) catch e { refusals.push(e) }
  unpacker.push(stream)
  _ = unpacker.next() catch e { refusals.push(e) }
  _ = haplopack.count(stream.size, (at, size) => stream[at..at + size]) catch e { refusals.push(e) }
  _ = stated_spacing(stream) catch e { refusals.push(e) }
  for backwards in [false, true] {
    {
      var region =
        Region.open(stream.size, (at, size) => stream[at..at + size], 0, 1, backwards: backwards)
      _ = region.next((at, size) => stream[at..at + size])
    } catch Refusal(e) {
      refusals.push(e)
    }
  }

  refusals
}

test "with no limit set, 37 bytes that stand for four billion haplotypes are refused" {
  hex = "48504b31ffffffff800742730900000000000000010000000003d8821700000000b81fe636"
  stream = codec.from_hex(hex) else panic("it's hex")
  expect refusals_by_default(stream) == List.filled(6, :too_many_haplotypes(10_000_000))
}

test "with no limit set, a stream may have 10,000,000 haplotypes, and a caller can allow more" {
  set_time_limit(120s)
  spacing = Spacing.of(each(0, 3))
  site = List.filled(10_000_001, false)
  stream = packed(site.size, [site], spacing)
  expect refusals_by_default(stream) == List.filled(6, :too_many_haplotypes(10_000_000))
  expect haplopack.unpack(stream, 10_000_001).sites == [site]
  expect counted(stream, 10_000_001) == Counts { haplotypes: 10_000_001, sites: 1 }
  expect region_of(stream, 0, 1, 10_000_001).steps.map(given => given.site) == [site]
  expect refusals_by_default(packed(10_000_000, [site[1..]], spacing)).is_empty()
}
