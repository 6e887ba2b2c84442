// Gives the sites that a region has read up to, from the last to the first.

import ./blocks
import ./refusal { Refusal }
import ./rewinder { Rewinder }
import ./run_code
import ./source { Source }
import ./transform

pub type WayBack {
  turn: Size?,  // Where in its last block the way forwards stopped, until that's read again.
  block: List<u8> = [],  // It's cut short as its sites are given.
  starts_site: List<Bool> = [],  // There's one for each byte of the block that has been decoded.
  ends: List<u32> = [],
  pub readonly rewinder: Rewinder,
} where starts_site.size <= block.size

pub fn WayBack.new(turn: Size, take rewinder: Rewinder) -> WayBack { WayBack { turn, rewinder } }

// Returns the site before the last one given. A call that fails loses no site.
pub fn WayBack.next<E>(
  edit self,
  edit source: Source,
  fetch: fn(Size, Size) -> List<u8>? fails E,
) -> List<Bool> fails Refusal | E {
  claim if succeeds {
    @rewinder.order == old @rewinder.earlier
      and @rewinder.order == transform.next_order(@rewinder.earlier, result)
      and @rewinder.earlier.size == @rewinder.order.size
      and result.size == @rewinder.order.size
  } else {
    identical(@rewinder, old @rewinder)
  }

  loop {
    decreases source.bytes_behind()

    if @take_last_site() { return @rewinder.undo(@ends) }
    @read_block(edit source, fetch)
  }
}

// Moves the block's last site into `ends`. Returns false if it has no more.
fn WayBack.take_last_site(edit self) -> Bool fails Refusal {
  claim if succeeds and result { transform.are_run_ends(@ends, @rewinder.earlier.size) }

  // A site's code can only be read from its start, so a new block is gone through forwards first.
  while @starts_site.size < @block.size {
    decreases @block.size - @starts_site.size

    size = @read_runs(@starts_site.size)
    @starts_site.push(true)
    @starts_site.grow_by(size - 1, false)
  }

  start = @starts_site.find_last_where(is_start => is_start) else return false
  _ = @read_runs(start)
  @starts_site.truncate(start)
  @block.truncate(start)
  true
}

// Reads the runs of the site at this place in the block, and returns how many bytes they took.
fn WayBack.read_runs(edit self, start: Size) -> Size fails Refusal {
  require start <= @block.size

  run_code.read(@block[start..], @rewinder.earlier.size, edit @ends) else fail :malformed
}

fn WayBack.read_block<E>(edit self, edit source: Source, fetch: fn(Size, Size) -> List<u8>? fails E)
    fails Refusal | E {
  claim source.haplotypes() == (old source).haplotypes()
  claim if succeeds { source.bytes_behind() < (old source).bytes_behind() }

  var block = source.read_back(fetch)
  if @turn.take() is some(size) { block.truncate(size) }
  @starts_site.clear()
  @starts_site.reserve_exact(block.size)
  @block = block
  @starts_site.grow_by(blocks.start_of_sites(@block, source.trailer() is not none), false)
}
