// Reads a stream from one of its landmarks on, and back again. landmarks.stet has the layout.

import ./blocks { Kind }
import ./index { Walk }
import ./landmarks { Trailer }
import ./refusal { Refusal }
import ./run_code
import ./transform { Haplotypes, Order }

pub type Stretches {
  pub readonly haplotypes: Haplotypes,
  pub readonly trailer: Trailer,
  pub readonly walk: Walk,
  block: List<u8> = [],
  block_used: Size = 0,
  pub readonly ends: List<u32> = [],

  // Whether it has turned to go back past the stretch in which it started, so that the region's
  // first stretch wasn't read on the way forwards.
  has_skipped_blocks: Bool = false,
} where block_used <= block.size

// A landmark's site, and the order before it.
pub data Landmark { site: Int, order: Order }

pub fn Stretches.new(trailer: Trailer, haplotypes: Haplotypes, stream_size: Size) -> Stretches {
  walk = Walk.new(trailer.root, stream_size, blocks.largest_payload(haplotypes))
  Stretches { haplotypes, trailer, walk }
}

// Starts at the stretch that has this site. Returns its landmark, or none if it's the first.
pub fn Stretches.start_near<E>(
  edit self,
  site: Int,
  fetch: fn(Size, Size) -> List<u8>? fails E,
) -> Landmark? fails Refusal | E {
  require site >= 0

  landmark = @landmark_of(site)
  @walk.start(u64(landmark))
  if landmark == 0 { none } else { Landmark { site: landmark, order: @read_order(fetch) } }
}

fn Stretches.landmark_of(self, site: Int) -> Int { site - site % @trailer.spacing }

// Reads the order that a stretch begins with.
fn Stretches.read_order<E>(edit self, fetch: fn(Size, Size) -> List<u8>? fails E) -> Order
    fails Refusal | E {
  claim @haplotypes == old @haplotypes
  claim if succeeds { result.rows.size == @haplotypes }

  // Otherwise a tiny stream could have gigabytes reserved for rows that it doesn't hold.
  if @haplotypes > @walk.allowance { fail Refusal.malformed }

  var rows = List<u32>()
  rows.reserve_exact(@haplotypes)
  while rows.size < @haplotypes {
    decreases @walk.allowance

    payload = @walk.next(fetch)
    if payload[0] != Kind.order.byte { fail Refusal.malformed }
    more = landmarks.rows_in(payload[1..], @haplotypes)
    if rows.size + more.size > @haplotypes { fail Refusal.malformed }
    rows.append(more)
  }

  Order.of(rows) else fail Refusal.malformed
}

// Reads the next site's runs into `ends`. The order at a later landmark is checked and skipped,
// since the sites before it have already given that order.
pub fn Stretches.read_runs<E>(edit self, fetch: fn(Size, Size) -> List<u8>? fails E)
    fails Refusal | E {
  claim @haplotypes == old @haplotypes
  claim if succeeds { transform.are_run_ends(@ends, @haplotypes) }

  while @block_used == @block.size {
    decreases @walk.allowance

    block = @walk.next(fetch)
    start = blocks.start_of_sites(block, has_landmarks: true)
    (@block, @block_used) = (block, start)
  }

  size = run_code.read(@block[@block_used..], @haplotypes, edit @ends) else fail Refusal.malformed
  @block_used += size
}

// Turns round, to go back as far as the stretch that has site `first`. Returns how much of the
// latest block's payload had been read.
pub fn Stretches.turn(edit self, first: Size) -> Size {
  landmark = u64(@landmark_of(first))
  @has_skipped_blocks = landmark < @walk.landmark
  @walk.turn(landmark)
  @block_used
}

// Once it has turned, returns the payload of the latest block, and then of each one before that.
pub fn Stretches.read_back<E>(edit self, fetch: fn(Size, Size) -> List<u8>? fails E) -> List<u8>
    fails Refusal | E {
  claim @haplotypes == old @haplotypes
  claim if succeeds { @walk.allowance < old @walk.allowance }

  @walk.next(fetch)
}

// Checks any blocks of a region's first stretch that haven't been read in either direction.
// Forwards, damage to them would have been refused, so it is backwards too.
pub fn Stretches.check_rest<E>(edit self, fetch: fn(Size, Size) -> List<u8>? fails E)
    fails Refusal | E {
  claim @haplotypes == old @haplotypes

  while @has_skipped_blocks and not @walk.has_ended() {
    decreases @walk.allowance

    _ = @read_back(fetch)
  }
}
