// Notices that another stream has been written over the start of one with landmarks, which leaves a
// first block that passes its own checksum, but isn't the one that the index lists.
//
// A longer stream also takes away some of the index blocks that lead to that entry, and so can
// plain damage. The two are told apart by what's there instead. Another stream has left a chain of
// sound blocks that runs right over the place, and damage breaks the chain.
//
// One garbled answer mustn't pass for damage, so the first block and each index block get a second
// try before they're taken to be damaged.

import ./blocks { Head, block_overhead, checksum_size, full_block_size, header_size, kind_size }
import ./index { Entry }
import ./ranges
import ./refusal { Refusal }
import ./transform { Haplotypes }

// How far the chain is looked for on each side of a missing index block. Twice this leaves room in
// 64 KB for the index, and no block of 100,000 haplotypes is as large.
const reach = 24_000

type BlockStart = Size where it >= header_size

type Bounds { stream_size: Size, max_block: Size }

// What's found by following each index block's first entry down from the root.
type Descent =
  | listed(Entry)    // This is the entry that the first block had when the stream was finished.
  | gap(BlockStart)  // The index block that should be here isn't.

// Refuses a stream that has been written over. It passes one that's only damaged.
pub fn check<E>(
  root: Entry,
  haplotypes: Haplotypes,
  stream_size: Size,
  fetch: fn(Size, Size) -> List<u8>? fails E,
) fails Refusal | E {
  bounds = Bounds { stream_size, max_block: blocks.largest_payload(haplotypes) + block_overhead }
  block = bounds.first_block(fetch) else return
  is_overwritten = match bounds.descend(root, fetch) {
    :listed(entry) => entry.payload_of(block) is none
    :gap(place) => bounds.has_chain_over(place, fetch)
  }

  if is_overwritten { fail Refusal.bad_checksum }
}

// Returns the first block, or none if it's damaged.
fn Bounds.first_block<E>(self, fetch: fn(Size, Size) -> List<u8>? fails E) -> List<u8>?
    fails Refusal | E {
  claim if succeeds and result is some(block) { block.size >= block_overhead }

  // A block that's larger than `reach` isn't asked for twice, as that could go over the 64 KB.
  @sound_block(header_size, @max_block, fetch) else @sound_block(header_size, reach, fetch)
}

fn Bounds.descend<E>(self, root: Entry, fetch: fn(Size, Size) -> List<u8>? fails E) -> Descent
    fails Refusal | E {
  claim if succeeds and result is :gap(place) { place < @stream_size }

  var entry = root
  while entry.at > header_size {
    decreases entry.at

    // The bounds are tighter than a Walk's, since every block on the way down is an index block.
    // Each has an entry to follow, and only a block of sites can be more than full.
    (at, size) = entry.range(@stream_size, kind_size + index.entry_size, full_block_size)
    child = first_child(entry, at, size, fetch)
      else first_child(entry, at, size, fetch)
      else return :gap(at)

    // An index block comes after all that it lists, so a forged one can't lead in circles.
    if child.at >= entry.at { fail Refusal.malformed }
    entry = child
  }

  :listed(entry)
}

// Returns the first entry in this range, if that's the index block that `parent` was made for.
fn first_child<E>(
  parent: Entry,
  at: Size,
  size: Size,
  fetch: fn(Size, Size) -> List<u8>? fails E,
) -> Entry? fails Refusal | E {
  require size >= block_overhead + kind_size + index.entry_size

  block = ranges.ask_for(at, size, fetch)
  Entry.read((try parent.payload_of(block))[kind_size..])
}

// Whether sound blocks run with no break over this place, or to a stream's end before it.
fn Bounds.has_chain_over<E>(
  self,
  place: BlockStart,
  fetch: fn(Size, Size) -> List<u8>? fails E,
) -> Bool fails Refusal | E {
  require place < @stream_size

  // A block is checked from the checksum before it, so that's asked for too.
  (start, end) = (max(place - reach, header_size), min(place + reach, @stream_size))
  nearby = ranges.ask_for(start - checksum_size, checksum_size + end - start, fetch)

  var at: BlockStart = start
  while at <= place and blocks.sound_size(nearby[at - start..]) is none { at += 1 }
  if at > place {
    // A chain of blocks that are no larger would have shown.
    if @max_block <= reach { return false }
    at = @start_of_block_over(place, fetch) else return false
  }

  loop {
    decreases place - at

    seen = if at >= start { blocks.sound_size(nearby[at - start..]) } else { none }
    size = seen else @sound_block(at, @max_block, fetch)?.size else return false
    if at + size > place or size == block_overhead { return true }
    at += size
  }
}

// Finds a block that's too large to be seen nearby, by the sizes of all those before it.
fn Bounds.start_of_block_over<E>(
  self,
  place: BlockStart,
  fetch: fn(Size, Size) -> List<u8>? fails E,
) -> BlockStart? fails Refusal | E {
  claim if succeeds and result is some(start) { start <= place }

  var at: BlockStart = header_size
  loop {
    decreases @stream_size - at

    size = try @stated_size(at, fetch)
    if at + size > place or size == block_overhead { return at }
    at += size
  }
}

// Returns the block that starts here, if it's within `max_size` and passes its own checksum.
fn Bounds.sound_block<E>(
  self,
  at: BlockStart,
  max_size: Size,
  fetch: fn(Size, Size) -> List<u8>? fails E,
) -> List<u8>? fails Refusal | E {
  claim if succeeds and result is some(block) { block.size >= block_overhead }

  size = try @stated_size(at, fetch)
  if size > max_size { return none }
  var bytes = ranges.ask_for(at - checksum_size, checksum_size + size, fetch)
  if blocks.sound_size(bytes) != size { return none }
  bytes.remove_range(0, checksum_size)
  bytes
}

// Returns the whole size of the block that starts here, unless no block could have it.
fn Bounds.stated_size<E>(self, at: Size, fetch: fn(Size, Size) -> List<u8>? fails E) -> Size?
    fails Refusal | E {
  claim if succeeds and result is some(size) { block_overhead <= size <= @stream_size - at }

  if at + block_overhead > @stream_size { return none }
  head = Head.read(ranges.ask_for(at, blocks.head_size, fetch))
  limit = if head.has_sites { @max_block } else { full_block_size }
  if head.size <= min(limit, @stream_size - at) { head.size } else { none }
}
