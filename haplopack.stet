// Compresses haplotypes with the positional Burrows-Wheeler transform.
//
// A *site* is one genetic marker: a list with an allele, false or true, for each haplotype
// (a *row*). It's written as runs in the current row order, and then the rows are stably
// partitioned by it, so that rows with the same recent markers become neighbors.

pub module

import system
import ./blocks
import ./refusal
import ./restorer { Restorer }
import ./run_code
import ./run_finder { RunFinder }
import ./transform

pub type Haplotypes = transform.Haplotypes
pub type Refusal = refusal.Refusal

// A site didn't have one allele for each haplotype.
pub data WrongSiteSize { expected: Size, found: Size }

WrongSiteSize is Shown {
  fn text(self) -> Text {
    "a site has {@found} alleles, but there are {@expected} haplotypes"
  }
}

// A block holds whole sites, and is closed once it has this many bytes. This is part of the format,
// since a reader refuses a block that has grown further than one more site could take it.
const full_block_size = 4096

// A whole collection in memory, at a byte for each allele.
pub data Collection { haplotypes: Haplotypes, sites: List<List<Bool>> }

// Packs a whole collection. To keep only one site in memory, use a Packer.
pub fn pack(collection: Collection) -> List<u8> fails WrongSiteSize {
  var packer = Packer.new(collection.haplotypes), stream = List<u8>()
  for site in collection.sites { stream.append(packer.add(site)) }
  stream + packer.finish()
}

// Unpacks a whole stream, or refuses all of it. A few bytes can stand for billions of alleles, so
// set both limits for a stream that you don't trust.
pub fn unpack(
  stream: [u8],
  max_haplotypes: Size = system.default_decode_limit,
  max_sites: Size = system.default_decode_limit,
) -> Collection fails Refusal {
  claim never panics
  claim terminates
  claim if succeeds {
    result.haplotypes <= max_haplotypes and result.sites.size <= max_sites
  }

  claim if succeeds {
    every site in result.sites { site.size == result.haplotypes }
  }

  var unpacker = Unpacker.new(max_haplotypes), sites = List<List<Bool>>()
  unpacker.push(stream)
  while unpacker.next() is some(site) {
    invariant every earlier in sites { unpacker.haplotypes is some(rows) and earlier.size == rows }
    decreases unpacker.bytes_left()

    if sites.size >= max_sites { fail :too_many_sites(max_sites) }
    sites.push(site)
  }

  haplotypes = unpacker.haplotypes else fail :truncated
  unpacker.finish()
  Collection { haplotypes, sites }
}

// Packs one site at a time. The stream is all that `add` and `finish` return, in order.
pub unique type Packer {
  writer: blocks.Writer,
  block: List<u8> = [],
  finder: RunFinder,
  ends: List<u32> = [],
}
  claim @finder.is_consistent()

pub fn Packer.new(haplotypes: Haplotypes) -> Packer {
  Packer { writer: blocks.Writer.new(u32(haplotypes)), finder: RunFinder.new(haplotypes) }
}

// Packs the next site, and returns the stream's next bytes, of which there are often none yet.
// A site that's refused changes nothing.
pub fn Packer.add(edit self, site: [Bool]) -> List<u8> fails WrongSiteSize {
  claim fails == (site.size != (old self).order().size)
  claim if fails { identical(self, old self) }

  haplotypes = @finder.order.rows.size
  if site.size != haplotypes {
    fail WrongSiteSize { expected: haplotypes, found: site.size }
  }

  @finder.find_runs(site, edit @ends)
  run_code.write(@ends, edit @block)
  if @block.size >= full_block_size {
    @writer.put_block(@block)
    @block.clear()
  }

  @writer.take_output()
}

// The rows, sorted by the sites so far read backwards, with ties in original order.
pub fn Packer.order(self) -> [u32] {
  claim transform.is_slow_sort(result, @sites())

  proof transform.order_is_slow_sort(@finder.order.rows.size, @sites())
  @finder.order.rows
}

// The sites that have been added.
pub spec fn Packer.sites(self) -> [List<Bool>] { @finder.order.sites }

// Returns the stream's last bytes. Without them it's refused as truncated.
pub fn Packer.finish(take self) -> List<u8> {
  if not @block.is_empty() { @writer.put_block(@block) }
  @writer.put_block([])
  @writer.take_output()
}

// Unpacks one site at a time. Give it each piece of the stream with `push`, call `next` until it
// returns none, and call `finish` after the last piece. Once it has refused a stream, it always
// does.
pub unique type Unpacker {
  max_haplotypes: Size,
  reader: blocks.Reader,
  pub readonly haplotypes: Haplotypes? = none,  // It's none until `next` has read the header.
  block: List<u8> = [],
  block_used: Size = 0,
  has_ended: Bool = false,
  restorer: Restorer,
  ends: List<u32> = [],
} where block_used <= block.size
  claim @restorer.is_consistent()

// The stream says how many haplotypes to make room for, so set the limit if you don't trust it.
pub fn Unpacker.new(max_haplotypes: Size = system.default_decode_limit) -> Unpacker {
  Unpacker { max_haplotypes, reader: blocks.Reader.new(), restorer: Restorer.new(0) }
}

// Adds the next piece of the stream, which can be of any size.
pub fn Unpacker.push(edit self, bytes: [u8]) { @reader.push(bytes) }

// Returns the next site, with its alleles in their original rows, or none if the bytes so far hold
// no more. A site is only returned once its block's checksum has passed.
pub fn Unpacker.next(edit self) -> List<Bool>? fails Refusal {
  claim never panics
  claim terminates

  haplotypes = try @read_runs()

  // This waits for the first site, so that a header alone can't cost gigabytes.
  if @order().size != haplotypes { @restorer = Restorer.new(haplotypes) }

  @restorer.restore(@ends)
}

// The rows, sorted by the sites so far read backwards, with ties in original order. It's empty
// until `next` has returned a site.
pub fn Unpacker.order(self) -> [u32] {
  claim transform.is_slow_sort(result, @sites())

  proof transform.order_is_slow_sort(@restorer.order.rows.size, @sites())
  @restorer.order.rows
}

// The sites that `next` has returned.
pub spec fn Unpacker.sites(self) -> [List<Bool>] { @restorer.order.sites }

// Fails unless the whole stream has arrived, and is sound. Only this call can notice that a stream
// is cut short. Any sites that `next` hasn't returned are checked, and dropped.
pub fn Unpacker.finish(take self) fails Refusal {
  claim never panics
  claim terminates

  while @read_runs() is not none {
    decreases @bytes_left()
  }

  if not @has_ended { fail :truncated }
}

// Reads the next site's runs into `ends`, and returns how many rows they cover. Returns none if the
// bytes so far hold no more sites.
fn Unpacker.read_runs(edit self) -> Haplotypes? fails Refusal {
  claim never panics
  claim if succeeds and result is some(haplotypes) {
    transform.are_run_ends(@ends, haplotypes)
      and @haplotypes == haplotypes
      and haplotypes <= @max_haplotypes
      and @bytes_left() < (old self).bytes_left()
  }

  if @haplotypes is none { @haplotypes = Int(try @reader.read_header()) }
  haplotypes = try @haplotypes
  if haplotypes > @max_haplotypes { fail :too_many_haplotypes(@max_haplotypes) }

  if @block_used == @block.size and not @has_ended {
    block = try @reader.read_block(full_block_size - 1 + run_code.max_size(haplotypes))
    @block_used = 0
    @block = block
    @has_ended = @block.is_empty()
  }

  if @has_ended {
    if not @reader.unread().is_empty() { fail :trailing_bytes }
    return none
  }

  size = run_code.read(@block[@block_used..], haplotypes, edit @ends) else fail :malformed
  @block_used += size
  haplotypes
}

// How much of the stream has been pushed and not yet decoded. Each site uses some of it up.
spec fn Unpacker.bytes_left(self) -> Int { @reader.unread().size + @block.size - @block_used }
