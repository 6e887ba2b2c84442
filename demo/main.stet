// Breeds a seed bank, shows what sorting does to it, and then packs and unpacks it.

import cli
import haplopack { Haplotypes, Packer, Unpacker }
import haplopack/sample { Breeder }

// Packs and unpacks a sample collection of barley.
data Options { haplotypes: Haplotypes = 100_000, sites: Size = 3_000, seed: Int = 1 }

Options is cli.Cli

const picture_rows = 38
const picture_sites = 14

fn main() -> u8 {
  options = cli.read<Options>("demo") catch e { return cli.report(e) }
  draw_sorting(options.seed)

  Console.print(
    "\n{options.haplotypes.with_commas()} haplotypes, {options.sites.with_commas()} sites"
  )
  stream = pack_sample(options)
  if not is_restored(stream, options) {
    Log.line("the unpacked sites differ from those that were bred")
    return 1
  }

  0
}

// Draws a small collection with a line for each site: on the left as it was bred, and on the right
// in the order that the packer writes it.
fn draw_sorting(seed: Int) {
  var breeder = Breeder.new(picture_rows, seed), packer = Packer.new(picture_rows)
  Console.print("{"In original rows".pad_end(picture_rows)}   As they're packed")
  for _ in 0..picture_sites {
    site = breeder.next_site()
    Console.print("{drawn(site)}   {drawn(packer.order().map(row => site[row]))}")
    _ = packer.add(site)
  }
}

fn drawn(alleles: [Bool]) -> Text {
  var line = ""
  for allele in alleles {
    line.push(if allele { '#' } else { '.' })
  }

  line
}

fn pack_sample(options: Options) -> List<u8> {
  var breeder = Breeder.new(options.haplotypes, options.seed)
  var packer = Packer.new(options.haplotypes), stream = List<u8>(), spent = 0s
  for _ in 0..options.sites {
    site = breeder.next_site()
    start = Clock.monotonic()
    stream.append(packer.add(site))  // These bytes could go straight to a file.
    spent += Clock.monotonic() - start
  }

  stream.append(packer.finish())

  Console.print("packed into {stream.size.with_commas()} bytes in {seconds(spent)}")
  alleles = F64(options.haplotypes) * F64(options.sites)
  if alleles > 0.0 {
    Console.print("that's {(8.0 * F64(stream.size) / alleles).to_fixed(4)} bits for each allele")
  }

  stream
}

// Unpacks the stream in pieces, as if from a file, and compares it with the same plants bred again.
fn is_restored(stream: [u8], options: Options) -> Bool {
  var breeder = Breeder.new(options.haplotypes, options.seed)
  var unpacker = Unpacker.new(max_haplotypes: options.haplotypes), sites = 0, spent = 0s
  for piece in stream.chunks(65_536) {
    var start = Clock.monotonic()
    unpacker.push(piece)
    while unpacker.next() is some(site) {
      spent += Clock.monotonic() - start
      if site != breeder.next_site() { return false }
      sites += 1
      start = Clock.monotonic()
    }
  }

  unpacker.finish()  // This is what refuses a stream that's cut short.
  if sites != options.sites { return false }

  Console.print("unpacked in {seconds(spent)}, with every allele in its original row")
  true
}

fn seconds(time: Duration) -> Text { "{time.float_seconds().to_fixed(2)} s" }
