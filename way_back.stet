// Gives a region's sites from the last to the first. It goes forwards to the last one, *turns*, and
// then reads the blocks in reverse and undoes their sites.

import ./blocks
import ./refusal { Refusal }
import ./rewinder { Rewinder }
import ./run_code
import ./source { PastTheEnd, Source }
import ./transform
import ./way_forwards { WayForwards }

pub type WayBack {
  first: Size,
  pub readonly sites_left: Size,
  approach: WayForwards?,  // It's a region of just the last site, and is none after the turn.
  turned_at: Size? = none,  // The place in its last block, until that block has been read again.
  block: List<u8> = [],  // It's cut short as its sites are given.
  starts_site: List<Bool> = [],  // There's one for each byte of the block that has been decoded.
  ends: List<u32> = [],
  pub readonly rewinder: Rewinder,  // It has no rows until the turn.
} where starts_site.size <= block.size
  claim if @approach is some(approach) {
    approach.sites_left() == min(@sites_left, 1)
      and @rewinder.order.is_empty()
      and @rewinder.earlier.is_empty()
  }

// Starts a source that has just been opened, for so many sites from site `first`.
pub fn WayBack.open<E>(
  edit source: Source,
  first: Size,
  sites: Size,
  fetch: fn(Size, Size) -> List<u8>? fails E,
) -> WayBack fails Refusal | E {
  claim source.haplotypes() == (old source).haplotypes()
  claim if succeeds {
    result.haplotypes() == source.haplotypes()
      and result.rewinder.order.is_empty()
      and result.sites_left == sites
  }

  end = first + sites
  approach = WayForwards.open(edit source, max(first, end - 1), end, fetch)
  WayBack { first, sites_left: sites, approach, rewinder: Rewinder.new([]) }
}

// Returns the site before the last one given, or none after the region's first. A call that fails
// loses no site.
pub fn WayBack.next<E>(
  edit self,
  edit source: Source,
  fetch: fn(Size, Size) -> List<u8>? fails E,
) -> List<Bool>? fails Refusal | PastTheEnd | E {
  spec before = old @rewinder

  proved require source.haplotypes() == @haplotypes()
  claim @haplotypes() == (old self).haplotypes(), source.haplotypes() == @haplotypes()
  claim if succeeds { (result is none) == (old @sites_left == 0) }
  claim if succeeds and result is some(site) {
    @sites_left == old @sites_left - 1
      and site.size == @haplotypes()
      and @rewinder.order.size == @haplotypes()
      and @rewinder.order == transform.next_order(@rewinder.earlier, site)
      and (before.order.is_empty() or @rewinder.order == before.earlier)
  } else {
    @sites_left == old @sites_left
      and @rewinder.order == before.order
      and (before.order.is_empty() or identical(@rewinder, before))
  }

  if @sites_left == 0 { return none }
  @turn(edit source, fetch)
  while not @take_last_site() {
    decreases source.bytes_behind()

    @read_block(edit source, fetch)
  }

  @sites_left -= 1
  @rewinder.undo(@ends)
}

pub spec fn WayBack.haplotypes(self) -> Int {
  if @approach is some(approach) { approach.haplotypes } else { @rewinder.earlier.size }
}

// Goes forwards to the last site for the order after it, unless that's been done. The site itself
// is dropped, and undone like any other.
fn WayBack.turn<E>(edit self, edit source: Source, fetch: fn(Size, Size) -> List<u8>? fails E)
    fails Refusal | PastTheEnd | E {
  proved require source.haplotypes() == @haplotypes(), @sites_left > 0

  edit approach = @approach else return
  _ = approach.next(edit source, fetch)
  if @approach.take() is some(ended) { @rewinder = Rewinder.new(ended.into_order()) }
  @turned_at = source.turn(@first)
}

// Moves the block's last site into `ends`. Returns false if it has no more.
fn WayBack.take_last_site(edit self) -> Bool fails Refusal {
  claim if succeeds and result { transform.are_run_ends(@ends, @rewinder.earlier.size) }

  // A site's code can only be read from its start, so a new block is gone through forwards first.
  while @starts_site.size < @block.size {
    decreases @block.size - @starts_site.size

    size = @read_runs(@starts_site.size)
    @starts_site.push(true)
    @starts_site.grow_by(size - 1, false)
  }

  start = @starts_site.find_last_where(is_start => is_start) else return false
  _ = @read_runs(start)
  @starts_site.truncate(start)
  @block.truncate(start)
  true
}

// Reads the runs of the site at this place in the block, and returns how many bytes they took.
fn WayBack.read_runs(edit self, start: Size) -> Size fails Refusal {
  require start <= @block.size

  run_code.read(@block[start..], @rewinder.earlier.size, edit @ends) else fail :malformed
}

fn WayBack.read_block<E>(edit self, edit source: Source, fetch: fn(Size, Size) -> List<u8>? fails E)
    fails Refusal | E {
  claim source.haplotypes() == (old source).haplotypes()
  claim if succeeds { source.bytes_behind() < (old source).bytes_behind() }

  var block = source.read_back(fetch)
  if @turned_at.take() is some(size) { block.truncate(size) }
  @starts_site.clear()
  @starts_site.reserve_exact(block.size)
  @block = block
  @starts_site.grow_by(blocks.start_of_sites(@block, source.trailer() is not none), false)
}
