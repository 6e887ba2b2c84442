// Gives a region's sites from the first to the last.

import ./refusal { Refusal }
import ./restorer { Restorer }
import ./source { PastTheEnd, Source }
import ./transform { Haplotypes }

pub type WayForwards {
  pub readonly haplotypes: Haplotypes,
  first: Int,
  end: Int,
  at: Int,  // The number of the next site to restore, which may be before `first`.
  restorer: Restorer,
}
  claim @restorer.is_consistent()
  claim max(@at, @first) <= @end, @at <= @first or @restorer.order.rows.size == @haplotypes

// Starts a source that has just been opened, for the sites from `first` to just before `end`.
pub fn WayForwards.open<E>(
  edit source: Source,
  first: Int,
  end: Int,
  fetch: fn(Size, Size) -> List<u8>? fails E,
) -> WayForwards fails Refusal | E {
  require 0 <= first <= end
  claim source.haplotypes() == (old source).haplotypes()
  claim if succeeds {
    result.haplotypes == source.haplotypes()
      and result.order().is_empty()
      and result.sites_left() == end - first
  }

  var at = 0, restorer = Restorer.new(0)
  if first == end {
    at = end  // An empty region touches no stretch.
  } else if source.start_near(first, fetch) is some(landmark) {
    at = landmark.site
    restorer = Restorer.of(landmark.order)
  }

  WayForwards { haplotypes: source.haplotypes(), first, end, at, restorer }
}

// Returns the next site, or none after the last. A call that fails loses no site.
pub fn WayForwards.next<E>(
  edit self,
  edit source: Source,
  fetch: fn(Size, Size) -> List<u8>? fails E,
) -> List<Bool>? fails Refusal | PastTheEnd | E {
  spec order = (old self).order()
  spec left = (old self).sites_left()

  proved require source.haplotypes() == @haplotypes
  claim @haplotypes == old @haplotypes, source.haplotypes() == @haplotypes
  claim if succeeds { (result is none) == (left == 0) }
  claim if succeeds and result is some(site) {
    @sites_left() == left - 1
      and site.size == @haplotypes
      and @order().size == @haplotypes
      and (order.is_empty() or @order() == transform.next_order(order, site))
  } else {
    @sites_left() == left and @order() == order
  }

  while @at < @end {
    invariant @haplotypes == old @haplotypes and source.haplotypes() == @haplotypes
    invariant @sites_left() == left and @order() == order
    decreases @end - @at

    source.read_runs(fetch)

    // This waits for the first site, so that a header alone can't cost gigabytes.
    if @restorer.order.rows.size != @haplotypes { @restorer = Restorer.new(@haplotypes) }

    site = @restorer.restore(source.ends())
    @at += 1
    if @at > @first { return site }
  }

  none
}

// The order after the site that was last given. It's empty until there has been one.
pub fn WayForwards.order(self) -> [u32] {
  claim transform.has_each_row_once(result)

  if @at > @first { @restorer.order.rows } else { [] }
}

// Returns that order without copying it, and frees the rest.
pub fn WayForwards.into_order(take self) -> List<u32> {
  claim result == (old self).order()

  if @at > @first { @restorer.order.rows } else { [] }
}

pub spec fn WayForwards.sites_left(self) -> Int { @end - max(@at, @first) }
