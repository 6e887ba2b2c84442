import ./haplopack { Collection, Spacing }
import ./model { partitioned, random_sites, related_sites, site_of, slow_order }

fn packed(haplotypes: Haplotypes, sites: [List<Bool>], spacing: Spacing?) -> List<u8> {
  haplopack.pack(Collection { haplotypes, sites }, spacing)
}

// This is the collection of the owner's examples.
fn sites_of_a() -> List<List<Bool>> {
  ["1010", "0110", "1100", "0001", "1111", "0100", "1001"].map(digits => site_of(digits))
}

// The slice would panic if a range outside the stream were asked for.
fn counted(stream: [u8], max_haplotypes: Size = 1 << 32) -> Counts {
  haplopack.count(stream.size, (at, size) => stream[at..at + size], max_haplotypes)
}

fn each_spacing() -> Spacing? { Spacing.of(each(0, 1, 2, 3, 7, 100)) }

test "a stream is counted, with or without landmarks" {
  spacing = each_spacing()
  expect counted(packed(4, sites_of_a(), spacing)) == Counts { haplotypes: 4, sites: 7 }
  expect counted(packed(4, [], spacing)) == Counts { haplotypes: 4, sites: 0 }
  expect counted(packed(0, random_sites(0, 5, 1), spacing)) == Counts { haplotypes: 0, sites: 5 }
  expect counted(packed(400, random_sites(400, 400, 1), spacing)).sites == 400
}

test "a count obeys the caller's limit" {
  stream = packed(4, sites_of_a(), each_spacing())
  expect counted(stream, 4) succeeds
  expect counted(stream, 3) fails :too_many_haplotypes(3)
}

test "a stream that's cut short, or has bytes after its end, isn't counted" {
  spacing = each_spacing()
  stream = packed(4, sites_of_a(), spacing)
  for size in 0..stream.size { expect counted(stream[..size]) fails :truncated }
  expect counted(stream + stream) fails :trailing_bytes
  if spacing is none {
    expect counted(stream + [0]) fails :trailing_bytes
  } else {
    expect counted(stream + [0]) fails :truncated
  }
}

test "a count is refused for a flipped bit anywhere, or with landmarks, just at either end" {
  spacing = Spacing.of(each(0, 3))
  var stream = packed(4, sites_of_a(), spacing)
  for bit in 0..8 * stream.size {
    stream[bit / 8] ^= u8(1) << (bit % 8)
    if spacing is not none and 12 <= bit / 8 < stream.size - landmarks.tail_size {
      expect counted(stream) == Counts { haplotypes: 4, sites: 7 }
    } else {
      expect counted(stream) fails _
    }

    stream[bit / 8] ^= u8(1) << (bit % 8)
  }
}

// A site, and the order after it.
data Step { site: List<Bool>, order: List<u32> }

type Problem = refused(Refusal) | past_the_end(Size)

// What a caller sees of a region: the steps that it's given, and then any failure.
data Outcome { steps: List<Step> = [], problem: Problem? = none }

fn step(digits: Str, order: [u32]) -> Step { Step { site: site_of(digits), order } }

fn region_of(stream: [u8], first: Size, sites: Size, max_haplotypes: Size = 1 << 32) -> Outcome {
  region_by(stream.size, (at, size) => stream[at..at + size], first, sites, max_haplotypes)
}

fn region_by(
  stream_size: Size,
  fetch: fn(Size, Size) -> List<u8>?,
  first: Size,
  sites: Size,
  max_haplotypes: Size = 1 << 32,
) -> Outcome {
  var steps = List<Step>()
  {
    var region = Region.open(stream_size, fetch, first, sites, max_haplotypes)
    expect region.order().is_empty()
    while region.next(fetch) is some(site) { steps.push(Step { site, order: region.order() }) }
    expect region.order() == (steps.last()?.order else []) and region.next(fetch) is none
  } catch e {
    problem: Problem = match e {
      Refusal(refusal) => :refused(refusal)
      PastTheEnd(past) => :past_the_end(past.sites)
    }

    return Outcome { steps, problem }
  }

  Outcome { steps }
}

// Every step from the very start, by the plain model.
fn all_steps(haplotypes: Size, sites: [List<Bool>]) -> List<Step> {
  var order = slow_order(haplotypes, [])
  sites.map(site => {
    order = partitioned(order, site)
    Step { site, order }
  })
}

test "the owner's regions of A, at every spacing" {
  stream = packed(4, sites_of_a(), each_spacing())
  expect region_of(stream, 3, 3) == Outcome {
    steps: [step("0001", [2, 0, 1, 3]), step("1111", [2, 0, 1, 3]), step("0100", [2, 0, 3, 1])],
  }

  expect region_of(stream, 2, 2)
    == Outcome { steps: [step("1100", [3, 2, 0, 1]), step("0001", [2, 0, 1, 3])] }
  expect region_of(stream, 6, 1, 4) == Outcome { steps: [step("1001", [2, 1, 0, 3])] }
  expect region_of(stream, 7, 0) == Outcome {}
  expect region_of(stream, 8, 0) == Outcome { problem: :past_the_end(7) }
  expect region_of(stream, 0, each(0, 1), 3)
    == Outcome { problem: :refused(:too_many_haplotypes(3)) }
  expect haplopack.unpack(stream) == Collection { haplotypes: 4, sites: sites_of_a() }
}

test "a region past the end gives no site with landmarks, and only right ones without" {
  (marked, plain) = (packed(4, sites_of_a(), 3), packed(4, sites_of_a(), none))
  sites = each(2, 1 << 56)
  expect region_of(marked, each(6, 1 << 56), sites) == Outcome { problem: :past_the_end(7) }
  expect region_of(plain, 6, sites)
    == Outcome { steps: [step("1001", [2, 1, 0, 3])], problem: :past_the_end(7) }
}

test "a collection with no sites or no haplotypes has regions" {
  spacing = each_spacing()
  expect region_of(packed(4, [], spacing), 0, 0) == Outcome {}
  expect region_of(packed(0, random_sites(0, 5, 1), spacing), 3, 2)
    == Outcome { steps: [step("", []), step("", [])] }
}

test "a region is what reading from the start gives" (
  haplotypes: u8,
  seed: Int,
  gap: u8,
  a: u8,
  b: u8,
) {
  sites = random_sites(haplotypes, 40, seed)
  stream = packed(haplotypes, sites, Spacing.of(gap % 12))
  (first, end) = (min(a % 41, b % 41), max(a % 41, b % 41))
  expect region_of(stream, first, end - first)
    == Outcome { steps: all_steps(haplotypes, sites)[first..end] }
}

test "so it is with rows of each size, groups, and stretches of many blocks" {
  set_time_limit(120s)
  haplotypes = each(256, 257, 1000, 1001, 4096, 65_536, 65_537)
  sites = related_sites(haplotypes, 8, 3) + random_sites(haplotypes, 8, 3)
  (stream, steps) = (packed(haplotypes, sites, 6), all_steps(haplotypes, sites))
  for first in [0, 5, 6, 11, 13] {
    expect region_of(stream, first, 3) == Outcome { steps: steps[first..first + 3] }
  }
}
