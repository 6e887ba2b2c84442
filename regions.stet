// Answers questions about a stream that the caller holds, by asking for ranges of its bytes.

import ./blocks
import ./first_block
import ./landmarks { Spacing, Trailer }
import ./limits { default_max_haplotypes }
import ./ranges
import ./refusal { Refusal }
import ./restorer { Restorer }
import ./rewinder { Rewinder }
import ./scan { Scan }
import ./stretches { Stretches }
import ./transform { Haplotypes }
import ./way_back { WayBack }

pub data Counts { haplotypes: Haplotypes, sites: Size }

// A region went past the end of a stream, which has this many sites.
pub data PastTheEnd { sites: Size }

PastTheEnd is Shown {
  fn text(self) -> Text {
    "the region goes past the end of the stream's {@sites.with_noun("site", "sites")}"
  }
}

// How a stream can be read, once its header has been.
type Layout = plain(Scan) | indexed(Trailer)

pub fn count<E>(
  stream_size: Size,
  fetch: fn(Size, Size) -> List<u8>? fails E,
  max_haplotypes: Size,
) -> Counts fails Refusal | E {
  (haplotypes, layout) = read_layout(stream_size, fetch, max_haplotypes)
  match take layout {
    :indexed(trailer) => Counts { haplotypes, sites: trailer.sites }
    :plain(start) => {
      var rest = start
      Counts { haplotypes, sites: rest.count_all(fetch) }
    }
  }
}

pub fn spacing_of<E>(
  stream_size: Size,
  fetch: fn(Size, Size) -> List<u8>? fails E,
  max_haplotypes: Size,
) -> Spacing? fails Refusal | E {
  (_, layout) = read_layout(stream_size, fetch, max_haplotypes)
  if layout is :indexed(trailer) { trailer.spacing } else { none }
}

// To be read backwards, a region goes forwards to its end without giving a site, and then turns.
pub unique type Region {
  pub readonly haplotypes: Haplotypes,
  first: Int,  // The first site to give on the way forwards.
  end: Int,
  at: Int,  // The number of the next site to restore, which may be before `first`.
  source: Source,
  restorer: Restorer,
  backwards: Backwards?,
}
  claim @restorer.is_consistent(), @source.haplotypes() == @haplotypes
  claim max(@at, @first) <= @end, @at <= @first or @restorer.order.rows.size == @haplotypes
  claim if @backwards is some(rest) {
    @first == @end
      and if rest.way_back is some(way_back) {
        way_back.rewinder.earlier.size == @haplotypes
      } else {
        rest.sites_left == 0 or @at < @end or @restorer.order.rows.size == @haplotypes
      }
  }

// What a region that's read backwards does after the way forwards.
type Backwards {
  sites_left: Size,
  landmark: Size,             // The one at which it would have started if it were read forwards.
  way_back: WayBack? = none,  // It's none until the region has turned.
}

// Where a region gets each site's runs.
type Source = plain(Scan) | indexed(Stretches)

// Opens the region of `sites` sites from site `first`, in a stream of `stream_size` bytes.
// `fetch(at, size)` returns that range of the stream, or none if it's not all there. The stream
// says how many haplotypes to make room for, so it's refused if that's over the limit. With
// `backwards`, the same sites come from the last to the first, each with the same order.
pub fn Region.open<E>(
  stream_size: Size,
  fetch: fn(Size, Size) -> List<u8>? fails E,
  first: Size,
  sites: Size,
  max_haplotypes: Size = default_max_haplotypes,
  backwards: Bool = false,
) -> Region fails Refusal | PastTheEnd | E {
  claim if succeeds {
    result.haplotypes <= max_haplotypes
      and result.order().is_empty()
      and result.sites_left() == sites
      and result.is_backwards() == backwards
  }

  (haplotypes, layout) = read_layout(stream_size, fetch, max_haplotypes)
  end = first + sites
  var landmark: Size = 0, first_landmark: Size = 0, restorer = Restorer.new(0)
  source: Source = match take layout {
    :plain(start) => :plain(start)
    :indexed(trailer) => {
      if end > trailer.sites { fail PastTheEnd { sites: trailer.sites } }
      leading_site = if backwards and sites > 0 { end - 1 } else { first }
      landmark = leading_site - leading_site % trailer.spacing
      first_landmark = first - first % trailer.spacing
      var rest = Stretches.new(trailer.root, landmark, haplotypes, stream_size)
      if landmark > 0 and sites > 0 { restorer = Restorer.of(rest.read_order(fetch)) }
      :indexed(rest)
    }
  }

  Region {
    haplotypes,
    first: if backwards { end } else { first },
    end,
    at: if sites > 0 { landmark } else { end },  // An empty region touches no stretch.
    source,
    restorer,
    backwards: if backwards {
      Backwards { sites_left: sites, landmark: first_landmark }
    } else {
      none
    },
  }
}

// Returns the region's next site, with its alleles in their original rows, or none after the last.
// With no landmarks, or backwards, the call after the last site checks bytes that no site needed. A
// call that fails loses no site, so it can be tried again.
pub fn Region.next<E>(edit self, fetch: fn(Size, Size) -> List<u8>? fails E) -> List<Bool>?
    fails Refusal | PastTheEnd | E {
  spec order = (old self).order()
  spec left = (old self).sites_left()

  claim @haplotypes == old @haplotypes, @is_backwards() == (old self).is_backwards()
  claim if succeeds { (result is none) == (left == 0) }
  claim if succeeds and result is some(site) {
    @sites_left() == left - 1
      and site.size == @haplotypes
      and @order().size == @haplotypes
      and if @is_backwards() {
        @order() == transform.next_order(@earlier_order(), site)
          and (order.is_empty() or @order() == (old self).earlier_order())
      } else {
        order.is_empty() or @order() == transform.next_order(order, site)
      }
  } else {
    @sites_left() == left
      and @order() == order
      and (order.is_empty() or @earlier_order() == (old self).earlier_order())
  }

  while @at < @end {
    invariant @haplotypes == old @haplotypes and @sites_left() == left and @order() == order
    invariant identical(@backwards, old @backwards)
    decreases @end - @at

    @source.read_runs(fetch)

    // This waits for the first site, so that a header alone can't cost gigabytes.
    if @restorer.order.rows.size != @haplotypes { @restorer = Restorer.new(@haplotypes) }

    site = @restorer.restore(@source.ends())
    @at += 1
    if @at > @first { return site }
  }

  if edit @backwards is some(rest) and rest.next(@source, edit @restorer, fetch) is some(site) {
    return site
  }

  if edit @source is :plain(rest) {
    sites = rest.count_all(fetch)
    if @end > sites { fail PastTheEnd { sites } }
  }

  none
}

// The rows, sorted by all the stream's sites up to the one that `next` last returned, read
// backwards, with ties in original order. It's empty until `next` has returned a site.
pub fn Region.order(self) -> [u32] {
  claim transform.has_each_row_once(result)

  if @at > @first { return @restorer.order.rows }
  if @backwards is some(rest) { rest.order() } else { [] }
}

// How many sites `next` has still to return.
pub spec fn Region.sites_left(self) -> Int {
  if @backwards is some(rest) { rest.sites_left } else { @end - max(@at, @first) }
}

pub spec fn Region.is_backwards(self) -> Bool { @backwards is not none }

// The order that will come with the next site, once a region has given one backwards.
pub spec fn Region.earlier_order(self) -> [u32] {
  if @backwards is some(rest) and rest.way_back is some(way_back) {
    way_back.rewinder.earlier
  } else {
    []
  }
}

// `source` and `restorer` have come to the region's end.
fn Backwards.next<E>(
  edit self,
  source: Source,
  edit restorer: Restorer,
  fetch: fn(Size, Size) -> List<u8>? fails E,
) -> List<Bool>? fails Refusal | E {
  if @way_back is none and @sites_left > 0 {
    rewinder = Rewinder.new(restorer.order.rows)
    restorer = Restorer.new(0)  // This frees its memory.
    @way_back = match source {
      :plain(rest) => WayBack.new(:plain(rest.trail()), rest.decoder.block_used, rewinder)
      :indexed(rest) =>
        WayBack.new(:indexed(rest.walk.back_to(u64(@landmark))), rest.block_used, rewinder)
    }
  }

  edit way_back = @way_back else return none
  if @sites_left > 0 {
    site = way_back.next(fetch)
    @sites_left -= 1
    return site
  }

  // Forwards, damage in the first stretch before the region would have been refused, so it is here.
  if source is :indexed(rest) and rest.walk.landmark > u64(@landmark) { way_back.check_rest(fetch) }
  none
}

fn Backwards.order(self) -> [u32] {
  if @way_back is some(way_back) { way_back.rewinder.order } else { [] }
}

fn Source.read_runs<E>(edit self, fetch: fn(Size, Size) -> List<u8>? fails E)
    fails Refusal | PastTheEnd | E {
  claim @haplotypes() == (old self).haplotypes()
  claim if succeeds { transform.are_run_ends(@ends(), @haplotypes()) }

  match edit self {
    :plain(rest) => if not rest.read_runs(fetch) { fail PastTheEnd { sites: rest.sites } }
    :indexed(rest) => rest.read_runs(fetch)
  }
}

fn Source.ends(self) -> [u32] {
  match self {
    :plain(rest) => rest.decoder.ends
    :indexed(rest) => rest.ends
  }
}

spec fn Source.haplotypes(self) -> Int {
  match self {
    :plain(rest) => rest.haplotypes
    :indexed(rest) => rest.haplotypes
  }
}

// Checks the header, and if there are landmarks, that the stream begins and ends as it should.
fn read_layout<E>(
  stream_size: Size,
  fetch: fn(Size, Size) -> List<u8>? fails E,
  max_haplotypes: Size,
) -> (Haplotypes, Layout) fails Refusal | E {
  header = ranges.ask_for(0, min(stream_size, blocks.header_size), fetch)
  var reader = blocks.Reader.new()
  reader.push(header)
  haplotypes = Int(reader.read_header() else fail Refusal.truncated)
  if haplotypes > max_haplotypes { fail Refusal.too_many_haplotypes(max_haplotypes) }
  if not reader.has_landmarks {
    return (haplotypes, :plain(Scan.new(reader, haplotypes, stream_size)))
  }

  if stream_size < header.size + landmarks.tail_size { fail Refusal.truncated }
  tail = ranges.ask_for(stream_size - landmarks.tail_size, landmarks.tail_size, fetch)
  trailer = Trailer.read(header, tail, stream_size)
  first_block.check(trailer.root, haplotypes, stream_size, fetch)
  (haplotypes, :indexed(trailer))
}
