// A count or a region refuses the damage that it rests on, and isn't stopped by any other.

import ./haplopack { Counts, Spacing }
import ./landmarks
import ./model { random_sites, site_of }
import ./outcomes {
  Outcome, all_steps, backwards_of, bytes_needed, counted, refused, region_of, stated_spacing, step,
}
import ./streams { blocks_of, bred, each_spacing, packed, sites_of_a, stretch_starts }

test "a stream that's cut short, or has bytes after its end, isn't counted" {
  spacing = each_spacing()
  stream = packed(4, sites_of_a(), spacing)
  for size in 0..stream.size { expect counted(stream[..size]) fails :truncated }
  expect counted(stream + stream) fails :trailing_bytes
  if spacing is none {
    expect counted(stream + [0]) fails :trailing_bytes
  } else {
    expect counted(stream + [0]) fails :truncated
  }
}

test "a whole header is enough to say that a stream has no spacing, but not what its spacing is" {
  (plain, indexed) = (packed(4, sites_of_a()), packed(4, sites_of_a(), 3))
  expect plain.size == 35 and indexed.size == 336
  expect stated_spacing(plain[..12]) is none
  expect counted(plain[..12]) fails :truncated
  expect stated_spacing(plain[..11]) fails :truncated
  expect stated_spacing(indexed[..12]) fails :truncated
}

test "a stream that's cut short, or has bytes after its end, gives no site of a region" {
  stream = packed(4, sites_of_a(), 3)
  for size in 0..stream.size {
    expect region_of(stream[..size], 0, 1) == refused(:truncated)
    expect backwards_of(stream[..size], 0, 1) == refused(:truncated)
  }

  expect region_of(stream + [0], 0, 1) == refused(:truncated)
  expect region_of(stream + stream, 0, 1) == refused(:trailing_bytes)
  expect backwards_of(stream + stream, 0, 1) == refused(:trailing_bytes)
}

test "with no landmarks, a region is refused for a cut or for extra bytes, even those after it" {
  stream = packed(4, sites_of_a(), none)
  for size in 0..stream.size {
    expect region_of(stream[..size], 0, 1).problem == :refused(:truncated)
    expect backwards_of(stream[..size], 0, 1).problem == :refused(:truncated)
  }

  expect region_of(stream + [0], 0, 1).problem == :refused(:trailing_bytes)
  expect backwards_of(stream + [0], 0, 1).problem == :refused(:trailing_bytes)
}

test "a count is refused for a flipped bit anywhere, or with landmarks, just at either end" {
  spacing = Spacing.of(each(0, 3))
  var stream = packed(4, sites_of_a(), spacing)
  for bit in 0..8 * stream.size {
    stream[bit / 8] ^= u8(1) << (bit % 8)
    if spacing is not none and 12 <= bit / 8 < stream.size - landmarks.tail_size {
      expect counted(stream) == Counts { haplotypes: 4, sites: 7 }
    } else {
      expect counted(stream) fails _
    }

    stream[bit / 8] ^= u8(1) << (bit % 8)
  }
}

test "a flipped bit is refused exactly if the region rests on it, and never gives a wrong step" {
  spacing = Spacing.of(each(0, 1, 3))
  (first, sites) = each((0, 0), (0, 1), (2, 3), (4, 1), (6, 1))
  var stream = packed(4, sites_of_a(), spacing)
  (is_needed, sound) = (bytes_needed(stream, first, sites), region_of(stream, first, sites))
  expect spacing is not none or not is_needed.has(false)
  for bit in 0..8 * stream.size {
    stream[bit / 8] ^= u8(1) << (bit % 8)
    outcome = region_of(stream, first, sites)
    expect (outcome.problem is some(:refused(_))) == is_needed[bit / 8]
    expect sound.steps.starts_with(outcome.steps)
    stream[bit / 8] ^= u8(1) << (bit % 8)
  }
}

test "backwards, a flipped bit is refused just as it is forwards, and never gives a wrong step" {
  var stream = packed(4, sites_of_a(), Spacing.of(each(0, 1, 3)))
  (first, sites) = each((0, 0), (0, 7), (2, 3), (4, 1), (4, 3))
  sound = all_steps(4, sites_of_a())[first..first + sites].reversed()
  for bit in 0..8 * stream.size {
    stream[bit / 8] ^= u8(1) << (bit % 8)
    outcome = backwards_of(stream, first, sites)
    expect outcome.problem == region_of(stream, first, sites).problem
    expect sound.starts_with(outcome.steps)
      and (outcome.problem is not none or outcome.steps == sound)
    stream[bit / 8] ^= u8(1) << (bit % 8)
  }
}

test "damage to one stretch's sites stops just the regions that touch it" {
  var stream = packed(4, sites_of_a(), 3)
  middle = blocks_of(stream).filter(block => block.kind == :sites)[1]
  stream[middle.start + 6] ^= 1  // Site 3 takes a byte, so this is site 4.
  expect region_of(stream, 0, 3) == Outcome { steps: all_steps(4, sites_of_a())[..3] }
  expect region_of(stream, 6, 1) == Outcome { steps: [step("1001", [2, 1, 0, 3])] }
  expect region_of(stream, 4, 0) == Outcome {}
  expect region_of(stream, each(4, 5), 1) == refused(:bad_checksum)
  expect backwards_of(stream, 0, 3) == Outcome { steps: all_steps(4, sites_of_a())[..3].reversed() }
  expect backwards_of(stream, 4, 0) == Outcome {}
  expect backwards_of(stream, 4, 2) == refused(:bad_checksum)
  expect haplopack.unpack(stream) fails :bad_checksum
}

test "a long stretch can be wiped out, with its order and its own index, and the rest be saved" {
  set_time_limit(120s)
  sites = random_sites(3000, 1500, 1)
  var stream = packed(3000, sites, 500)
  (starts, steps) = (stretch_starts(stream), all_steps(3000, sites))
  expect blocks_of(stream).count(block => starts[1] <= block.start < starts[2]) > 20
  stream[starts[1]..starts[2]].fill(0)
  expect region_of(stream, 0, 500) == Outcome { steps: steps[..500] }
  expect region_of(stream, 1000, 500) == Outcome { steps: steps[1000..] }
  expect region_of(stream, 499, 2) == Outcome { ..refused(:bad_checksum), steps: steps[499..500] }
  expect backwards_of(stream, 0, 500) == Outcome { steps: steps[..500].reversed() }
  expect backwards_of(stream, 1000, 500) == Outcome { steps: steps[1000..].reversed() }
  expect backwards_of(stream, 0, 1001)
    == Outcome { ..refused(:bad_checksum), steps: steps[1000..1001] }
}

test "backwards from the next landmark, a region gives a stretch whose own order is damaged" {
  set_time_limit(120s)
  sites = bred(4000, 1)
  var stream = packed(3000, sites, 100)
  stream[stream.size / 2] ^= 1
  expect region_of(stream, 2000, 100) == refused(:bad_checksum)
  expect backwards_of(stream, 2000, 101)
    == Outcome { ..refused(:bad_checksum), steps: all_steps(3000, sites)[2000..2101].reversed() }
}

test "two stretches that have changed places are refused, even if their sites are the same" {
  stream = packed(4, each(sites_of_a(), List.filled(7, site_of("0000"))), 2)
  [_, a, b, c, ..] = stretch_starts(stream) else panic("there are four stretches")
  moved = concat([stream[..a], stream[b..c], stream[a..b], stream[c..]])
  expect region_of(moved, each(2..6), 1) == refused(:bad_checksum)
  expect backwards_of(moved, 0, 7)
    == Outcome { ..refused(:bad_checksum), steps: region_of(stream, 6, 1).steps }
  expect haplopack.unpack(moved) fails :bad_checksum
}

test "a stretch from a collection that differs only there is refused, with or without its index" {
  ours = List.filled(9, site_of("0000"))
  var theirs = copy ours
  stretch = each(0..3)
  theirs[3 * stretch + 1] = site_of("1111")

  var stream = packed(4, ours, 3)
  (other, starts) = (packed(4, theirs, 3), stretch_starts(stream))
  last_sites = blocks_of(stream).filter(block => block.kind == :sites)[stretch]
  (start, end) = (starts[stretch], each(last_sites.end, starts[stretch + 1]))
  expect other.size == stream.size
  stream[start..end].copy_from(other[start..end])
  expect region_of(stream, 3 * stretch + 1, 1) == refused(:bad_checksum)

  // A foreign first block stops every region.
  later_steps = all_steps(4, ours)[if stretch == 0 { 9 } else { 3 * stretch + 3 }..]
  expect backwards_of(stream, 0, 9)
    == Outcome { ..refused(:bad_checksum), steps: later_steps.reversed() }
  expect haplopack.unpack(stream) fails :bad_checksum
}
