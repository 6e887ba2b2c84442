// Answers questions about a stream that the caller holds, by asking for ranges of its bytes.

import ./landmarks { Spacing }
import ./limits { default_max_haplotypes }
import ./refusal { Refusal }
import ./restorer { Restorer }
import ./rewinder { Rewinder }
import ./source { PastTheEnd, Source }
import ./transform { Haplotypes }
import ./way_back { WayBack }

pub data Counts { haplotypes: Haplotypes, sites: Size }

pub fn count<E>(
  stream_size: Size,
  fetch: fn(Size, Size) -> List<u8>? fails E,
  max_haplotypes: Size,
) -> Counts fails Refusal | E {
  var source = Source.open(stream_size, fetch, max_haplotypes)
  Counts { haplotypes: source.haplotypes(), sites: source.count_sites(fetch) }
}

pub fn spacing_of<E>(
  stream_size: Size,
  fetch: fn(Size, Size) -> List<u8>? fails E,
  max_haplotypes: Size,
) -> Spacing? fails Refusal | E {
  Source.open(stream_size, fetch, max_haplotypes).trailer()?.spacing
}

// To be read backwards, a region goes forwards to its end without giving a site, and then turns.
pub unique type Region {
  pub readonly haplotypes: Haplotypes,
  first: Int,  // The first site to give on the way forwards.
  end: Int,
  at: Int,  // The number of the next site to restore, which may be before `first`.
  source: Source,
  restorer: Restorer,
  backwards: Backwards?,
}
  claim @restorer.is_consistent(), @source.haplotypes() == @haplotypes
  claim max(@at, @first) <= @end, @at <= @first or @restorer.order.rows.size == @haplotypes
  claim if @backwards is some(rest) {
    @first == @end
      and if rest.way_back is some(way_back) {
        way_back.rewinder.earlier.size == @haplotypes
      } else {
        rest.sites_left == 0 or @at < @end or @restorer.order.rows.size == @haplotypes
      }
  }

// What a region that's read backwards does after the way forwards.
type Backwards {
  sites_left: Size,
  first: Size,
  way_back: WayBack? = none,  // It's none until the region has turned.
}

// Opens the region of `sites` sites from site `first`, in a stream of `stream_size` bytes.
// `fetch(at, size)` returns that range of the stream, or none if it's not all there. The stream
// says how many haplotypes to make room for, so it's refused if that's over the limit. With
// `backwards`, the same sites come from the last to the first, each with the same order.
pub fn Region.open<E>(
  stream_size: Size,
  fetch: fn(Size, Size) -> List<u8>? fails E,
  first: Size,
  sites: Size,
  max_haplotypes: Size = default_max_haplotypes,
  backwards: Bool = false,
) -> Region fails Refusal | PastTheEnd | E {
  claim if succeeds {
    result.haplotypes <= max_haplotypes
      and result.order().is_empty()
      and result.sites_left() == sites
      and result.is_backwards() == backwards
  }

  var source = Source.open(stream_size, fetch, max_haplotypes)
  (haplotypes, end) = (source.haplotypes(), first + sites)
  var landmark = 0, restorer = Restorer.new(0)
  if source.trailer() is some(trailer) and end > trailer.sites {
    fail PastTheEnd { sites: trailer.sites }
  }

  if sites > 0
      and source.start_near(if backwards { end - 1 } else { first }, fetch) is some(start) {
    landmark = start.site
    restorer = Restorer.of(start.order)
  }

  Region {
    haplotypes,
    first: if backwards { end } else { first },
    end,
    at: if sites > 0 { landmark } else { end },  // An empty region touches no stretch.
    source,
    restorer,
    backwards: if backwards { Backwards { sites_left: sites, first } } else { none },
  }
}

// Returns the region's next site, with its alleles in their original rows, or none after the last.
// With no landmarks, or backwards, the call after the last site checks bytes that no site needed. A
// call that fails loses no site, so it can be tried again.
pub fn Region.next<E>(edit self, fetch: fn(Size, Size) -> List<u8>? fails E) -> List<Bool>?
    fails Refusal | PastTheEnd | E {
  spec order = (old self).order()
  spec left = (old self).sites_left()

  claim @haplotypes == old @haplotypes, @is_backwards() == (old self).is_backwards()
  claim if succeeds { (result is none) == (left == 0) }
  claim if succeeds and result is some(site) {
    @sites_left() == left - 1
      and site.size == @haplotypes
      and @order().size == @haplotypes
      and if @is_backwards() {
        @order() == transform.next_order(@earlier_order(), site)
          and (order.is_empty() or @order() == (old self).earlier_order())
      } else {
        order.is_empty() or @order() == transform.next_order(order, site)
      }
  } else {
    @sites_left() == left
      and @order() == order
      and (order.is_empty() or @earlier_order() == (old self).earlier_order())
  }

  while @at < @end {
    invariant @haplotypes == old @haplotypes and @sites_left() == left and @order() == order
    invariant identical(@backwards, old @backwards)
    decreases @end - @at

    @source.read_runs(fetch)

    // This waits for the first site, so that a header alone can't cost gigabytes.
    if @restorer.order.rows.size != @haplotypes { @restorer = Restorer.new(@haplotypes) }

    site = @restorer.restore(@source.ends())
    @at += 1
    if @at > @first { return site }
  }

  if edit @backwards is some(rest)
      and rest.next(edit @source, edit @restorer, fetch) is some(site) {
    return site
  }

  @source.check_rest(@end, fetch)
  none
}

// The rows, sorted by all the stream's sites up to the one that `next` last returned, read
// backwards, with ties in original order. It's empty until `next` has returned a site.
pub fn Region.order(self) -> [u32] {
  claim transform.has_each_row_once(result)

  if @at > @first { return @restorer.order.rows }
  if @backwards is some(rest) { rest.order() } else { [] }
}

// How many sites `next` has still to return.
pub spec fn Region.sites_left(self) -> Int {
  if @backwards is some(rest) { rest.sites_left } else { @end - max(@at, @first) }
}

pub spec fn Region.is_backwards(self) -> Bool { @backwards is not none }

// The order that will come with the next site, once a region has given one backwards.
pub spec fn Region.earlier_order(self) -> [u32] {
  if @backwards is some(rest) and rest.way_back is some(way_back) {
    way_back.rewinder.earlier
  } else {
    []
  }
}

// `source` and `restorer` have come to the region's end.
fn Backwards.next<E>(
  edit self,
  edit source: Source,
  edit restorer: Restorer,
  fetch: fn(Size, Size) -> List<u8>? fails E,
) -> List<Bool>? fails Refusal | E {
  if @way_back is none and @sites_left > 0 {
    rewinder = Rewinder.new(restorer.order.rows)
    restorer = Restorer.new(0)  // This frees its memory.
    @way_back = WayBack.new(source.turn(@first), rewinder)
  }

  edit way_back = @way_back else return none
  if @sites_left == 0 { return none }
  site = way_back.next(edit source, fetch)
  @sites_left -= 1
  site
}

fn Backwards.order(self) -> [u32] {
  if @way_back is some(way_back) { way_back.rewinder.order } else { [] }
}
