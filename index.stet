// The index of a stream with landmarks, which says where each block is and what it has to hold.
//
//   entry         a landmark (64 bits), and a block's position (64), size (32) and digest (32)
//   index block   the entries of up to 16 earlier blocks, which may be index blocks too
//
// The index is a tree, each of whose blocks is written as soon as it's full, so neither end ever
// holds more than one path through it. An entry's landmark is the last one before its block. Each
// block is vouched for by its parent's digest, so one that's damaged, moved or from another
// collection is refused before any of it is used.

import crc
import ./blocks { Kind, block_overhead, full_block_size }
import ./meaning { adds_no_sites }
import ./ranges
import ./refusal { Refusal }

pub const entry_size = 24
const max_children = 16

// This many levels can list 2^64 blocks.
const levels = 16

// A stream has a tree of stretches, each of which is a tree of blocks.
const max_pending = 2 * levels * max_children

pub data Entry { landmark: u64, at: u64, size: u32, digest: u32 }

pub fn Entry.write(self, edit out: List<u8>) {
  out.put_le64(@landmark)
  out.put_le64(@at)
  out.put_le32(@size)
  out.put_le32(@digest)
}

pub fn Entry.read(bytes: [u8]) -> Entry {
  require bytes.size >= entry_size

  Entry {
    landmark: bytes.load_le64(0),
    at: bytes.load_le64(8),
    size: bytes.load_le32(16),
    digest: bytes.load_le32(20),
  }
}

// This mustn't be the CRC-32C. A block ends with its own, which would cancel out its payload.
pub fn digest_of(bytes: [u8], earlier: u32 = 0) -> u32 { crc.crc32(earlier, bytes) }

// Writes a block, and returns its entry.
pub fn put_block(edit writer: blocks.Writer, kind: Kind, body: [u8], landmark: u64) -> Entry {
  require 1 + body.size + block_overhead < 1 << 32
  claim (old writer.output).is_prefix_of(writer.output)
    and blocks.is_block(
      writer.output[old writer.output.size..],
      [kind.byte] + body,
      old writer.checksum,
      writer.checksum,
    )
  claim if kind != :sites and body.size < full_block_size { adds_no_sites(old writer, writer) } by {
    meaning.block_is_skipped(old writer, writer, [kind.byte] + body)
  }

  (at, start) = (writer.position, writer.output.size)
  writer.put_block([kind.byte] + body)
  block = writer.output[start..]
  Entry { landmark, at, size: u32(block.size), digest: digest_of(block) }
}

// A tree that's being written. Each level has the entries that no index block lists yet.
pub type Tree { unlisted: List<List<u8>> }
  claim @unlisted.size == levels
  claim every entries in @unlisted { entries.size < max_children * entry_size }

// It has room for every level from the start, so that its memory doesn't grow with the sites.
pub fn Tree.new() -> Tree {
  var unlisted = List.filled(levels, List<u8>())
  for edit entries in unlisted { entries.reserve_exact(max_children * entry_size) }
  Tree { unlisted }
}

// Adds the block that was just written, and writes any index blocks that it fills.
pub fn Tree.add(edit self, leaf: Entry, edit writer: blocks.Writer) {
  claim adds_no_sites(old writer, writer)

  var entry = leaf
  for edit entries in @unlisted {
    entry.write(edit entries)
    if entries.size < max_children * entry_size { return }
    entry = put_block(edit writer, :index, entries, leaf.landmark)
    entries.clear()
  }
}

// Writes the rest of the tree, and returns its root. That leaves it empty, to be used again.
pub fn Tree.close(edit self, landmark: u64, edit writer: blocks.Writer) -> Entry {
  claim adds_no_sites(old writer, writer)

  var root: Entry? = none
  for edit entries in @unlisted {
    if root is some(entry) { entry.write(edit entries) }
    if entries.size == entry_size { root = Entry.read(entries) }
    if entries.size > entry_size { root = put_block(edit writer, :index, entries, landmark) }
    entries.clear()
  }

  root else put_block(edit writer, :index, [], landmark)
}

// Goes through a tree's leaves in order, from a landmark on, or in reverse, back to a landmark.
pub type Walk {
  root: Entry,
  pub readonly landmark: u64 = 0,
  stream_size: Size,
  max_payload: Size,
  is_reversed: Bool = false,
  latest: u64 = 0,            // The position of the leaf that was last returned.
  pending: List<Entry> = [],  // The next is at the end.

  // No block is listed twice, so a walk that reads more than the whole stream is going in circles.
  pub readonly allowance: Size = 0,
}

// It has no leaves to give until it's started.
pub fn Walk.new(root: Entry, stream_size: Size, max_payload: Size) -> Walk {
  Walk { root, stream_size, max_payload }
}

// Starts from the root, to give the leaves of this landmark and of those after it.
pub fn Walk.start(edit self, landmark: u64) {
  @landmark = landmark
  @allowance = @stream_size
  @pending.clear()
  @pending.reserve_exact(max_pending)
  if @root.landmark >= landmark { @pending.push(@root) }
}

// Starts again in reverse, from the latest leaf to the first at `landmark`.
pub fn Walk.turn(edit self, landmark: u64) {
  @start(landmark)
  @is_reversed = true
}

pub fn Walk.has_ended(self) -> Bool { @pending.is_empty() }

// Returns the next leaf's payload, and refuses the stream if there's none. A call that fails loses
// no leaf. It's inline because at a small spacing there are two calls for every site.
pub inline fn Walk.next<E>(edit self, fetch: fn(Size, Size) -> List<u8>? fails E) -> List<u8>
    fails Refusal | E {
  claim @allowance <= old @allowance
  claim if succeeds { @allowance < old @allowance and not result.is_empty() }

  loop {
    invariant @allowance <= old @allowance
    decreases @allowance

    entry = @pending.last() else fail Refusal.malformed

    // It may be for a block of any kind.
    (at, size) = entry.range(@stream_size, blocks.kind_size, @max_payload)
    if size > @allowance { fail Refusal.malformed }

    block = ranges.ask_for(at, size, fetch)
    payload = entry.payload_of(block) else fail Refusal.bad_checksum
    is_leaf = payload[0] != Kind.index.byte
    children = if is_leaf { 0 } else { (payload.size - 1) / entry_size }
    if @pending.size + children > max_pending { fail Refusal.malformed }

    _ = @pending.pop()
    @allowance -= size
    if is_leaf {
      @latest = entry.at
      return payload
    }

    if @is_reversed {
      @push_earlier(payload[1..])
      continue
    }

    for i in reverse 0..children {
      child = Entry.read(payload[1 + i * entry_size..])
      if child.landmark >= @landmark { @pending.push(child) }
    }
  }
}

// Queues an index block's entries for a walk in reverse.
fn Walk.push_earlier(edit self, entries: [u8]) {
  for i in 0..entries.size / entry_size {
    child = Entry.read(entries[i * entry_size..])
    if child.landmark >= @landmark { @pending.push(child) }

    // An index block comes straight after its leaves, so the rest have only later ones.
    if child.at >= @latest { return }
  }
}

// Returns the position and the size of the entry's block. It's refused, before anything is asked
// for, unless that's inside the stream and has a payload within these sizes.
pub inline fn Entry.range(
  self,
  stream_size: Size,
  min_payload: Size,
  max_payload: Size,
) -> (Size, Size) fails Refusal {
  (at, size) = (Size.of(@at) else fail :malformed, Int(@size))
  if not min_payload <= size - block_overhead <= max_payload { fail :malformed }
  if at + size > stream_size { fail :malformed }
  (at, size)
}

// Returns none unless this is the block that the entry was made for.
pub fn Entry.payload_of(self, block: [u8]) -> [u8]? {
  require block.size >= block_overhead
  claim if result is some(payload) { payload.size == block.size - block_overhead }

  if digest_of(block) == @digest { block[4..block.size - 4] } else { none }
}
