// Answers questions about a stream that the caller holds, by asking for ranges of its bytes.

import ./landmarks { Spacing }
import ./limits { default_max_haplotypes }
import ./refusal { Refusal }
import ./source { PastTheEnd, Source }
import ./transform { Haplotypes }
import ./way_back { WayBack }
import ./way_forwards { WayForwards }

pub data Counts { haplotypes: Haplotypes, sites: Size }

pub fn count<E>(
  stream_size: Size,
  fetch: fn(Size, Size) -> List<u8>? fails E,
  max_haplotypes: Size,
) -> Counts fails Refusal | E {
  var source = Source.open(stream_size, fetch, max_haplotypes)
  Counts { haplotypes: source.haplotypes(), sites: source.count_sites(fetch) }
}

pub fn spacing_of<E>(
  stream_size: Size,
  fetch: fn(Size, Size) -> List<u8>? fails E,
  max_haplotypes: Size,
) -> Spacing? fails Refusal | E {
  Source.open(stream_size, fetch, max_haplotypes).trailer()?.spacing
}

pub unique type Region {
  pub readonly haplotypes: Haplotypes,
  end: Int,  // The number of the site after the region.
  source: Source,
  way: Way,
}
  claim @source.haplotypes() == @haplotypes, @way.haplotypes() == @haplotypes

type Way = forwards(WayForwards) | back(WayBack)

spec fn Way.haplotypes(self) -> Int {
  match self {
    :forwards(way) => way.haplotypes
    :back(way) => way.haplotypes()
  }
}

// Opens the region of `sites` sites from site `first`, in a stream of `stream_size` bytes.
// `fetch(at, size)` returns that range of the stream, or none if it's not all there. The stream
// says how many haplotypes to make room for, so it's refused if that's over the limit. With
// `backwards`, the same sites come from the last to the first, each with the same order.
pub fn Region.open<E>(
  stream_size: Size,
  fetch: fn(Size, Size) -> List<u8>? fails E,
  first: Size,
  sites: Size,
  max_haplotypes: Size = default_max_haplotypes,
  backwards: Bool = false,
) -> Region fails Refusal | PastTheEnd | E {
  claim if succeeds {
    result.haplotypes <= max_haplotypes
      and result.order().is_empty()
      and result.sites_left() == sites
      and result.is_backwards() == backwards
  }

  var source = Source.open(stream_size, fetch, max_haplotypes)
  end = first + sites
  if source.trailer() is some(trailer) and end > trailer.sites {
    fail PastTheEnd { sites: trailer.sites }
  }

  way: Way = if backwards {
    :back(WayBack.open(edit source, first, sites, fetch))
  } else {
    :forwards(WayForwards.open(edit source, first, end, fetch))
  }

  Region { haplotypes: source.haplotypes(), end, source, way }
}

// Returns the region's next site, with its alleles in their original rows, or none after the last.
// With no landmarks, or backwards, the call after the last site checks bytes that no site needed. A
// call that fails loses no site, so it can be tried again.
pub fn Region.next<E>(edit self, fetch: fn(Size, Size) -> List<u8>? fails E) -> List<Bool>?
    fails Refusal | PastTheEnd | E {
  spec order = (old self).order()
  spec left = (old self).sites_left()

  claim @haplotypes == old @haplotypes, @is_backwards() == (old self).is_backwards()
  claim if succeeds { (result is none) == (left == 0) }
  claim if succeeds and result is some(site) {
    @sites_left() == left - 1
      and site.size == @haplotypes
      and @order().size == @haplotypes
      and if @is_backwards() {
        @order() == transform.next_order(@earlier_order(), site)
          and (order.is_empty() or @order() == (old self).earlier_order())
      } else {
        order.is_empty() or @order() == transform.next_order(order, site)
      }
  } else {
    @sites_left() == left
      and @order() == order
      and (order.is_empty() or @earlier_order() == (old self).earlier_order())
  }

  site = match edit @way {
    :forwards(way) => way.next(edit @source, fetch)
    :back(way) => way.next(edit @source, fetch)
  }

  if site is none { @source.check_rest(@end, fetch) }
  site
}

// The rows, sorted by all the stream's sites up to the one that `next` last returned, read
// backwards, with ties in original order. It's empty until `next` has returned a site.
pub fn Region.order(self) -> [u32] {
  claim transform.has_each_row_once(result)

  match @way {
    :forwards(way) => way.order()
    :back(way) => way.rewinder.order
  }
}

// How many sites `next` has still to return.
pub spec fn Region.sites_left(self) -> Int {
  match @way {
    :forwards(way) => way.sites_left()
    :back(way) => way.sites_left
  }
}

pub spec fn Region.is_backwards(self) -> Bool { @way is :back(_) }

// The order that will come with the next site, once a region has given one backwards.
pub spec fn Region.earlier_order(self) -> [u32] {
  if @way is :back(way) { way.rewinder.earlier } else { [] }
}
