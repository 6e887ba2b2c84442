// Compresses haplotypes with the positional Burrows-Wheeler transform.
//
// A *site* is one genetic marker: a list with an allele, false or true, for each haplotype
// (a *row*). It's written as runs in the current row order, and then the rows are stably
// partitioned by it, so that rows with the same recent markers become neighbors.

pub module

// No input can crash a caller, in this module or in any that it imports.
must not panic

import system
import ./blocks
import ./decoder { Decoder }
import ./encoder { Encoder }
import ./landmarks
import ./limits { default_max_haplotypes }
import ./meaning { More }
import ./refusal
import ./regions
import ./restorer { Restorer }
import ./run_finder { RunFinder }
import ./source
import ./transform

pub type Haplotypes = transform.Haplotypes
pub type Refusal = refusal.Refusal

// How many sites there are from one landmark to the next.
pub type Spacing = landmarks.Spacing

// The numbers of haplotypes and sites in a stream.
pub type Counts = regions.Counts

// Reads some of a stream's sites, without unpacking all those before them if it has landmarks.
pub type Region = regions.Region
pub type PastTheEnd = source.PastTheEnd

// A site didn't have one allele for each haplotype.
pub data WrongSiteSize { expected: Size, found: Size }

WrongSiteSize is Shown {
  fn text(self) -> Text {
    "a site has {@found} alleles, but there are {@expected} haplotypes"
  }
}

// A whole collection in memory, at a byte for each allele.
pub data Collection { haplotypes: Haplotypes, sites: List<List<Bool>> }

// Packs a whole collection. To keep only one site in memory, use a Packer.
pub fn pack(collection: Collection, spacing: Spacing? = none) -> List<u8> fails WrongSiteSize {
  claim never panics
  claim terminates
  claim succeeds == every site in collection.sites { site.size == collection.haplotypes }
  claim if succeeds {
    meaning.of(result).is_whole(collection.haplotypes, collection.sites)
  }

  var packer = Packer.new(collection.haplotypes, spacing), stream = List<u8>()
  for i, site in collection.sites {
    invariant packer.order().size == collection.haplotypes
      and packer.returned == stream
      and packer.sites() == collection.sites[..i]

    stream.append(packer.add(site))
  }

  stream + packer.finish()
}

// Unpacks a whole stream, or refuses all of it. It needs room for all the alleles, and a few bytes
// can stand for billions, so set both limits for a stream that you don't trust.
pub fn unpack(
  stream: [u8],
  max_haplotypes: Size = default_max_haplotypes,
  max_sites: Size = system.default_decode_limit,
) -> Collection fails Refusal {
  claim never panics
  claim terminates
  claim if succeeds {
    result.haplotypes <= max_haplotypes and result.sites.size <= max_sites
  }

  claim if succeeds {
    every site in result.sites { site.size == result.haplotypes }
  }

  // It gives exactly what the bytes mean.
  spec expected = meaning.of(stream).within(max_haplotypes)
  claim succeeds == (expected.refusal is none and expected.sites.size <= max_sites)
  claim if succeeds {
    expected.haplotypes == result.haplotypes and expected.sites == result.sites
  }

  claim if fails refusal {
    if expected.sites.size > max_sites {
      refusal == :too_many_sites(max_sites)
    } else {
      expected.refusal == refusal
    }
  }

  var unpacker = Unpacker.new(max_haplotypes), sites = List<List<Bool>>()
  unpacker.push(stream)
  while unpacker.next() is some(site) {
    invariant unpacker.meaning() == expected
      and unpacker.sites() == sites
      and sites.size <= max_sites
    decreases unpacker.decoder.bytes_left()

    if sites.size >= max_sites { fail :too_many_sites(max_sites) }
    sites.push(site)
  }

  haplotypes = unpacker.haplotypes else fail :truncated
  unpacker.finish()
  Collection { haplotypes, sites }
}

// Counts a stream of `stream_size` bytes. `fetch(at, size)` returns that range of it, or none if
// it's not all there. With landmarks this reads little but the two ends. Without, it reads it all.
pub fn count<E>(
  stream_size: Size,
  fetch: fn(Size, Size) -> List<u8>? fails E,
  max_haplotypes: Size = default_max_haplotypes,
) -> Counts fails Refusal | E {
  regions.count(stream_size, fetch, max_haplotypes)
}

// Returns the spacing that a stream was packed with, or none if it has no landmarks. It's called
// like `count`, and with landmarks reads and refuses the same. Without, it reads just the header.
pub fn spacing_of<E>(
  stream_size: Size,
  fetch: fn(Size, Size) -> List<u8>? fails E,
  max_haplotypes: Size = default_max_haplotypes,
) -> Spacing? fails Refusal | E {
  regions.spacing_of(stream_size, fetch, max_haplotypes)
}

// Packs one site at a time. The stream is all that `add` and `finish` return, in order.
pub unique type Packer {
  finder: RunFinder,
  ends: List<u32> = [],
  encoder: Encoder,
  pub readonly returned: ProofOnly<List<u8>> = proof_only([]),  // All that `add` has returned.
}
  claim @finder.is_consistent(), not @encoder.is_block_full()
  claim @finder.order.start == transform.original_order(@finder.order.rows.size)
  // The encoder's stream holds just the sites that were added.
  claim @encoder.haplotypes == @finder.order.rows.size,
    @encoder.sites == @sites(),
    @encoder.taken == @returned

// With a spacing, the stream has landmarks, from which a Region can start reading.
pub fn Packer.new(haplotypes: Haplotypes, spacing: Spacing? = none) -> Packer {
  claim result.order().size == haplotypes, result.returned.is_empty(), result.sites().is_empty()

  Packer { finder: RunFinder.new(haplotypes), encoder: Encoder.new(haplotypes, spacing) }
}

// Packs the next site, and returns the stream's next bytes, of which there are often none yet.
// A site that's refused changes nothing.
pub fn Packer.add(edit self, site: [Bool]) -> List<u8> fails WrongSiteSize {
  claim fails == (site.size != (old self).order().size)
  claim if fails { identical(self, old self) }
  claim if succeeds {
    @sites() == (old self).sites() + [site] and @returned == old @returned + result
  }

  claim @order().size == (old self).order().size
  claim never panics
  claim terminates

  haplotypes = @finder.order.rows.size
  if site.size != haplotypes {
    fail WrongSiteSize { expected: haplotypes, found: site.size }
  }

  @encoder.put_any_landmark(@finder.order.rows)
  @finder.find_runs(site, edit @ends)
  @encoder.put_runs(@ends)
  output = @encoder.take_output()
  @returned = @encoder.taken
  output
}

// The rows, sorted by the sites so far read backwards, with ties in original order.
pub fn Packer.order(self) -> [u32] {
  claim transform.is_slow_sort(result, @sites())

  proof transform.order_is_slow_sort(@finder.order.rows.size, @sites())
  @finder.order.rows
}

// The sites that have been added.
pub spec fn Packer.sites(self) -> [List<Bool>] { @finder.order.sites }

// Returns the stream's last bytes. Without them it's refused as truncated.
pub fn Packer.finish(take self) -> List<u8> {
  claim never panics
  claim terminates
  claim meaning.of(old @returned + result).is_whole((old self).order().size, (old self).sites())

  encoder = take @encoder
  encoder.finish()
}

// Unpacks one site at a time. Give it each piece of the stream with `push`, call `next` until it
// returns none, and call `finish` after the last piece. Once it has refused a stream, it always
// does.
pub unique type Unpacker {
  pub readonly haplotypes: Haplotypes? = none,  // It's none until `next` has read the header.
  decoder: Decoder,
  restorer: Restorer,
  pub readonly pushed: ProofOnly<List<u8>> = proof_only([]),  // All the bytes so far.
}
  claim @restorer.is_consistent(), @decoder.fits(@haplotypes)
  claim @restorer.order.start == transform.original_order(@restorer.order.rows.size)
  claim not @sites().is_empty() or @restorer.order.rows.is_empty()
  claim @sites().is_empty()
    or (@haplotypes == @restorer.order.rows.size
      and @restorer.order.rows.size <= @decoder.max_haplotypes)
  // Whatever is pushed next, reading on from here gives the same as reading from the start.
  claim every more: More {
    @decoder.outlook(@haplotypes, @sites(), more.bytes)
      == meaning.of(@pushed + more.bytes).within(@decoder.max_haplotypes)
  }

// The stream says how many haplotypes to make room for, so it's refused if that's over the limit.
pub fn Unpacker.new(max_haplotypes: Size = default_max_haplotypes) -> Unpacker {
  claim result.pushed.is_empty(),
    result.sites().is_empty(),
    result.max_haplotypes() == max_haplotypes

  Unpacker { decoder: Decoder.new(max_haplotypes, blocks.Reader.new()), restorer: Restorer.new(0) }
}

// Adds the next piece of the stream, which can be of any size.
pub fn Unpacker.push(edit self, bytes: [u8]) {
  claim terminates
  claim @pushed == old @pushed + bytes,
    @sites() == (old self).sites(),
    @max_haplotypes() == (old self).max_haplotypes()

  @decoder.push(bytes)
  @pushed = proof_only(@pushed + bytes)
  prove every more: More {
    @decoder.outlook(@haplotypes, @sites(), more.bytes)
      == meaning.of(@pushed + more.bytes).within(@decoder.max_haplotypes)
  } by {
    both = More { bytes: bytes + more.bytes }
    prove (old @decoder).outlook(@haplotypes, @sites(), both.bytes)
      == meaning.of(old @pushed + both.bytes).within(@decoder.max_haplotypes)
    prove @pushed + more.bytes == old @pushed + both.bytes
    prove @decoder.reader.unread() + more.bytes == (old @decoder).reader.unread() + both.bytes
  }
}

// Returns the next site, with its alleles in their original rows, or none if the bytes so far hold
// no more. A site is only returned once its block's checksum has passed.
pub fn Unpacker.next(edit self) -> List<Bool>? fails Refusal {
  spec expected = (old self).meaning()

  claim never panics
  claim terminates
  claim @pushed == old @pushed, @max_haplotypes() == (old self).max_haplotypes()

  // It gives each site that the bytes hold, in turn, and then says whether they're damaged.
  claim @sites().is_prefix_of(expected.sites)
  claim if succeeds and result is some(site) {
    @sites() == (old self).sites() + [site]
      and @haplotypes == site.size
      and site.size <= @max_haplotypes()
      and @decoder.bytes_left() < (old @decoder).bytes_left()
  } else {
    @sites() == (old self).sites() and @sites() == expected.sites
  }

  claim if succeeds and result is none {
    (expected.refusal is none or expected.refusal == :truncated)
      and @haplotypes == expected.haplotypes
  }

  claim if fails refusal { expected.refusal == refusal and refusal != :truncated }
  claim old @haplotypes is none or @haplotypes == old @haplotypes

  haplotypes = try @decoder.read_runs(edit @haplotypes, proof_only(@sites()))

  // This waits for the first site, so that a header alone can't cost gigabytes.
  if @restorer.order.rows.size != haplotypes { @restorer = Restorer.new(haplotypes) }

  site = @restorer.restore(@decoder.ends)
  site
}

// The rows, sorted by the sites so far read backwards, with ties in original order. It's empty
// until `next` has returned a site.
pub fn Unpacker.order(self) -> [u32] {
  claim if @sites().is_empty() { result.is_empty() } else { @haplotypes == result.size }
  claim transform.is_slow_sort(result, @sites())

  proof transform.order_is_slow_sort(@restorer.order.rows.size, @sites())
  @restorer.order.rows
}

// The sites that `next` has returned.
pub spec fn Unpacker.sites(self) -> [List<Bool>] { @restorer.order.sites }

// What the bytes that have been pushed mean.
internal spec fn Unpacker.meaning(self) -> meaning.Meaning {
  meaning.of(@pushed).within(@max_haplotypes())
}

pub spec fn Unpacker.max_haplotypes(self) -> Size { @decoder.max_haplotypes }

// Fails unless the whole stream has arrived, and is sound. Only this call can notice that a stream
// is cut short. Any sites that `next` hasn't returned are checked, and dropped.
pub fn Unpacker.finish(take self) fails Refusal {
  spec expected = (old self).meaning()

  claim never panics
  claim terminates
  claim if fails refusal { expected.refusal == refusal } else { expected.refusal is none }

  spec nothing = More { bytes: [] }
  spec var sites = @sites()

  var rest = take @decoder, haplotypes: Haplotypes? = copy @haplotypes
  while rest.read_runs(edit haplotypes, proof_only(sites)) is some(rows) {
    invariant rest.fits(haplotypes) and rest.outlook(haplotypes, sites, nothing.bytes) == expected
    decreases rest.bytes_left()

    spec sites = sites + [meaning.next_site(rows, sites, rest.ends)]
  }

  if not rest.has_ended { fail :truncated }
}
