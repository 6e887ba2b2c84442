// Times the packing of a collection one site at a time, and its unpacking from pieces of 64 KB. The
// time that it takes to make the sites isn't counted.

import cli
import crc
import haplopack { Haplotypes, Packer, Unpacker }
import random
import haplopack/sample { Breeder }

type Kind =
  | kin     // The sample collection.
  | tosses  // Every allele is a coin toss.
  | rare    // The rows are unrelated, and one allele in a thousand is true.
  | noisy   // The sample collection, with one allele in a hundred flipped.
  | mixed   // The sample collection, but every twentieth site is coin tosses.

// Times a round trip of a collection.
data Options { haplotypes: Haplotypes = 100_000, sites: Size = 40_000, kind: Kind = :kin }

Options is cli.Cli { kind as "--kind" }

type Source { options: Options, breeder: Breeder, rng: random.Rng }

fn Source.new(options: Options) -> Source {
  Source { options, breeder: Breeder.new(options.haplotypes, 1), rng: random.new(1) }
}

fn Source.next_site(edit self) -> List<Bool> {
  match @options.kind {
    :kin => @breeder.next_site()
    :tosses => @tosses()
    :rare => List.filled_by(@options.haplotypes, _ => @rng.below(1000) == 0)
    :noisy => @breeder.next_site().map(allele => allele != (@rng.below(100) == 0))
    :mixed => if @rng.below(20) == 0 { @tosses() } else { @breeder.next_site() }
  }
}

fn Source.tosses(edit self) -> List<Bool> {
  @rng.bytes(@options.haplotypes).map(byte => byte < 128)
}

fn main() -> u8 {
  options = cli.read<Options>("load") catch e { return cli.report(e) }
  (stream, packing) = timed_pack(options)
  unpacking = timed_unpack(stream, options) else {
    Log.line("the unpacked sites differ from those that were packed")
    return 1
  }

  Console.print(
    "{stream.size} bytes with CRC {crc.crc32c(0, stream).hex(8)}, pack {packing}, unpack {unpacking}"
  )
  0
}

fn timed_pack(options: Options) -> (List<u8>, Duration) {
  var source = Source.new(options), packer = Packer.new(options.haplotypes)
  var stream = List<u8>(), spent = 0s
  for _ in 0..options.sites {
    site = source.next_site()
    start = Clock.monotonic()
    stream.append(packer.add(site))
    spent += Clock.monotonic() - start
  }

  stream.append(packer.finish())
  (stream, spent)
}

// Returns none if the sites don't all come back.
fn timed_unpack(stream: [u8], options: Options) -> Duration? {
  var source = Source.new(options), unpacker = Unpacker.new(options.haplotypes)
  var sites = 0, spent = 0s
  for piece in stream.chunks(65_536) {
    var start = Clock.monotonic()
    unpacker.push(piece)
    while unpacker.next() is some(site) {
      spent += Clock.monotonic() - start
      if site != source.next_site() { return none }
      sites += 1
      start = Clock.monotonic()
    }
  }

  unpacker.finish()
  if sites == options.sites { spent } else { none }
}
