// Gives the blocks of a stream with no landmarks from the last to the first.
//
// Nothing in such a stream says where the block before begins, so that's found by reading on from
// a *checkpoint*. One for every block would make memory grow with the sites, so each that's kept is
// at least halfway from the one before it to the end. Going back over n blocks then takes about
// n log n reads.

import ./blocks
import ./feed { Feed }
import ./refusal { Refusal }

// A position between two blocks, and the stream's checksum up to there.
pub data Checkpoint { at: Size, checksum: u32 }

// No stream's size can be halved this many times.
const max_checkpoints = 64

pub type Trail {
  max_payload: Size,
  checkpoints: List<Checkpoint> = [],
  reader: blocks.Reader,  // It holds bytes from the last checkpoint on.
  feed: Feed,
  pub readonly end: Checkpoint,  // Where the next block to give ends.
}
  claim @reader.unread().size <= @feed.at

// `start` is where the first block starts. It has no blocks to give until it has been given an end.
pub fn Trail.new(start: Checkpoint, max_payload: Size) -> Trail {
  reader = blocks.Reader.after(start.checksum)
  Trail { max_payload, reader, feed: Feed { at: start.at }, end: start }
}

// Has a new trail lead back from here. It finds room for every checkpoint at once, so that its
// memory doesn't grow with the sites.
pub fn Trail.extend_to(edit self, end: Checkpoint) {
  @checkpoints.reserve_exact(max_checkpoints)
  @checkpoints.push(@end)
  @end = end
}

// Returns the payload of the block before the last one given, and refuses the stream if there's
// none. A call that fails loses no block, and none of its progress.
pub fn Trail.next<E>(edit self, fetch: fn(Size, Size) -> List<u8>? fails E) -> List<u8>
    fails Refusal | E {
  claim if succeeds { @end.at < old @end.at }

  loop {
    decreases @end.at - (@checkpoints.last()?.at else 0)

    start = @checkpoints.last() else fail Refusal.malformed
    payload = @read_block(fetch)
    at = start.at + payload.size + blocks.block_overhead
    if at < @end.at {
      if not @is_last_checkpoint_needed() { _ = @checkpoints.pop() }
      @checkpoints.push(Checkpoint { at, checksum: @reader.checksum })
      continue
    }

    // The block is sound, but the caller's bytes may not be those that it gave on the way forwards.
    is_same = at == @end.at and @reader.checksum == @end.checksum
    if is_same {
      @end = start
      _ = @checkpoints.pop()
    }

    if @checkpoints.last() is some(checkpoint) {
      @reader = blocks.Reader.after(checkpoint.checksum)
      @feed = Feed { at: checkpoint.at }
    }

    if not is_same { fail Refusal.bad_checksum }
    return payload
  }
}

fn Trail.is_last_checkpoint_needed(self) -> Bool {
  [.., before, last] = @checkpoints else return true
  last.at - before.at >= @end.at - last.at
}

// Reads the block at the last checkpoint.
fn Trail.read_block<E>(edit self, fetch: fn(Size, Size) -> List<u8>? fails E) -> List<u8>
    fails Refusal | E {
  claim @end == old @end, @checkpoints == old @checkpoints

  loop {
    decreases @end.at - @feed.at

    block = @reader.read_block(@max_payload) catch refusal {
      fail @feed.refuse(edit @reader, refusal)
    }

    if block is some(payload) { return payload }
    if not @feed.push_piece(edit @reader, @end.at, fetch) {
      fail @feed.refuse(edit @reader, :malformed)
    }
  }
}
