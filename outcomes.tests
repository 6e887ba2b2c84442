// Helpers that count a stream or read a region of it, and return what a caller would see.

import ./callers { Caller }
import ./haplopack { Counts, PastTheEnd, Refusal, Region, Spacing }
import ./landmarks
import ./model { partitioned, site_of, slow_order }

// The slice would panic if a range outside the stream were asked for.
pub fn counted(stream: [u8], max_haplotypes: Size = 1 << 32) -> Counts {
  haplopack.count(stream.size, (at, size) => stream[at..at + size], max_haplotypes)
}

pub fn stated_spacing(stream: [u8], max_haplotypes: Size = 1 << 32) -> Spacing? {
  haplopack.spacing_of(stream.size, (at, size) => stream[at..at + size], max_haplotypes)
}

// A site, and the order after it.
pub data Step { site: List<Bool>, order: List<u32> }

pub fn step(digits: Str, order: [u32]) -> Step { Step { site: site_of(digits), order } }

// Every step from the very start, by the plain model.
pub fn all_steps(haplotypes: Size, sites: [List<Bool>]) -> List<Step> {
  var order = slow_order(haplotypes, [])
  sites.map(site => {
    order = partitioned(order, site)
    Step { site, order }
  })
}

pub type Problem = refused(Refusal) | past_the_end(Size)

// What a caller sees of a region: the steps that it's given, and then any failure.
pub data Outcome { steps: List<Step> = [], problem: Problem? = none }

pub fn refused(refusal: Refusal) -> Outcome { Outcome { problem: :refused(refusal) } }

pub fn region_of(
  stream: [u8],
  first: Size,
  sites: Size,
  max_haplotypes: Size = 1 << 32,
) -> Outcome {
  region_by(stream.size, (at, size) => stream[at..at + size], first, sites, max_haplotypes)
}

pub fn backwards_of(
  stream: [u8],
  first: Size,
  sites: Size,
  max_haplotypes: Size = 1 << 32,
) -> Outcome {
  region_by(stream.size, (at, size) => stream[at..at + size], first, sites, max_haplotypes, true)
}

pub fn region_by(
  stream_size: Size,
  fetch: fn(Size, Size) -> List<u8>?,
  first: Size,
  sites: Size,
  max_haplotypes: Size = 1 << 32,
  backwards: Bool = false,
) -> Outcome {
  var steps = List<Step>()
  {
    var region = Region.open(stream_size, fetch, first, sites, max_haplotypes, backwards)
    expect region.order().is_empty()
    while region.next(fetch) is some(site) { steps.push(Step { site, order: region.order() }) }
    expect region.order() == (steps.last()?.order else []) and region.next(fetch) is none
  } catch e {
    problem: Problem = match e {
      Refusal(refusal) => :refused(refusal)
      PastTheEnd(past) => :past_the_end(past.sites)
    }

    return Outcome { steps, problem }
  }

  Outcome { steps }
}

// Returns a caller that has answered a count, to say what that asked for.
pub fn caller_of_count(stream: [u8]) -> Caller {
  var caller = Caller.new(stream)
  _ = haplopack.count(stream.size, (at, size) => caller.answer(at, size))
  caller
}

fn caller_of_region(stream: [u8], first: Size, sites: Size, backwards: Bool = false) -> Caller {
  var caller = Caller.new(stream)
  _ = region_by(
    stream.size,
    (at, size) => caller.answer(at, size),
    first,
    sites,
    backwards: backwards,
  )
  caller
}

// Says of each byte whether a region asks for it.
pub fn bytes_seen(stream: [u8], first: Size, sites: Size, backwards: Bool = false) -> List<Bool> {
  caller_of_region(stream, first, sites, backwards).times_asked().map(times => times > 0)
}

// Says of each byte whether a region rests on it. With landmarks, those are the two ends, and any
// that it asks for more often than a count does.
pub fn bytes_needed(stream: [u8], first: Size, sites: Size) -> List<Bool> {
  if stream.starts_with("HPK1") { return bytes_seen(stream, first, sites) }
  by_region = caller_of_region(stream, first, sites).times_asked()
  by_count = caller_of_count(stream).times_asked()
  List.filled_by(
    stream.size,
    at => by_region[at] > by_count[at] or not 12 <= at < stream.size - landmarks.tail_size,
  )
}
