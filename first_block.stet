// Notices that another stream has been written over the start of one with landmarks, which leaves a
// first block that passes its own checksum, but isn't the one that the index lists.
//
// A longer stream also takes away some of the index blocks that lead to that entry, and so can
// plain damage. The two are told apart by what's there instead. Another stream has left a chain of
// sound blocks that runs right over the place, and damage breaks the chain.

import ./blocks { Kind, block_overhead, full_block_size, header_size }
import ./index { Entry }
import ./ranges
import ./refusal { Refusal }
import ./transform { Haplotypes }

// How far the chain is looked for on each side of a missing index block. Twice this leaves room in
// 64 KB for the index, and no block of 100,000 haplotypes is as large.
const reach = 24_000

type BlockStart = Size where it >= header_size

type Bounds { stream_size: Size, max_block: Size }

// Refuses a stream that has been written over. It passes one that's only damaged.
pub fn check<E>(
  root: Entry,
  haplotypes: Haplotypes,
  stream_size: Size,
  fetch: fn(Size, Size) -> List<u8>? fails E,
) fails Refusal | E {
  max_block = blocks.largest_payload(haplotypes) + block_overhead
  bounds = Bounds { stream_size, max_block }

  // One garbled answer mustn't pass for damage, so a block that fails is asked for again, unless
  // it's too large for the 64 KB.
  block = bounds.sound_block(header_size, fetch)
    else Bounds { stream_size, max_block: min(max_block, reach) }.sound_block(header_size, fetch)
    else return

  var entry = root
  while entry.at > header_size {
    decreases entry.at

    (at, size) = (Size.of(entry.at) else fail Refusal.malformed, Int(entry.size))
    if not index.entry_size < size - block_overhead <= full_block_size { fail Refusal.malformed }
    if at + size > stream_size { fail Refusal.malformed }

    var listed = ranges.ask_for(at, size, fetch)
    if entry.payload_of(listed) is none { listed = ranges.ask_for(at, size, fetch) }
    payload = entry.payload_of(listed) else {
      if bounds.has_chain_over(at, fetch) { fail Refusal.bad_checksum }
      return
    }

    child = Entry.read(payload[1..])
    if child.at >= entry.at { fail Refusal.malformed }
    entry = child
  }

  if entry.payload_of(block) is none { fail Refusal.bad_checksum }
}

// Whether sound blocks run with no break over this place, or to a stream's end before it.
fn Bounds.has_chain_over<E>(
  self,
  place: BlockStart,
  fetch: fn(Size, Size) -> List<u8>? fails E,
) -> Bool fails Refusal | E {
  require place < @stream_size

  // A block is checked from the checksum before it, so this starts four bytes earlier.
  start = max(place - reach, header_size)
  nearby = ranges.ask_for(start - 4, min(place + reach, @stream_size) - start + 4, fetch)

  var at: BlockStart = start
  while at <= place and blocks.sound_size(nearby[at - start..]) is none { at += 1 }
  if at > place {
    // A chain of blocks that are no larger would have shown.
    if @max_block <= reach { return false }
    at = @start_of_block_over(place, fetch) else return false
  }

  loop {
    decreases place - at

    seen = if at >= start { blocks.sound_size(nearby[at - start..]) } else { none }
    size = seen else @sound_block(at, fetch)?.size else return false
    if at + size > place or size == block_overhead { return true }
    at += size
  }
}

// Finds a block that's too large to be seen nearby, by the sizes of all those before it.
fn Bounds.start_of_block_over<E>(
  self,
  place: BlockStart,
  fetch: fn(Size, Size) -> List<u8>? fails E,
) -> BlockStart? fails Refusal | E {
  claim if succeeds and result is some(start) { start <= place }

  var at: BlockStart = header_size
  loop {
    decreases @stream_size - at

    size = try @stated_size(at, fetch)
    if at + size > place or size == block_overhead { return at }
    at += size
  }
}

// Returns the block that starts here, if it passes its own checksum.
fn Bounds.sound_block<E>(
  self,
  at: BlockStart,
  fetch: fn(Size, Size) -> List<u8>? fails E,
) -> List<u8>? fails Refusal | E {
  claim if succeeds and result is some(block) { block.size >= block_overhead }

  var bytes = ranges.ask_for(at - 4, 4 + (try @stated_size(at, fetch)), fetch)
  if blocks.sound_size(bytes) != bytes.size - 4 { return none }
  bytes.remove_range(0, 4)
  bytes
}

// Returns the whole size of the block that starts here, unless no block could have it.
fn Bounds.stated_size<E>(self, at: Size, fetch: fn(Size, Size) -> List<u8>? fails E) -> Size?
    fails Refusal | E {
  claim if succeeds and result is some(size) { block_overhead <= size <= @stream_size - at }

  if at + block_overhead > @stream_size { return none }
  head = ranges.ask_for(at, 5, fetch)
  size = Int(head.load_le32(0)) + block_overhead
  limit = if head[4] == Kind.sites.byte { @max_block } else { full_block_size }
  if size <= min(limit, @stream_size - at) { size } else { none }
}
