// Packs, unpacks and reads a region under limits on the heap that depend on the haplotypes, and not
// on the sites.

import error
import haplopack { Haplotypes, Packer, Region, Spacing, Unpacker }
import random
import tasks
import haplopack/sample { Breeder }

// One site in `tosses_every` is coin tosses, and the rest come from the ancestry.
data Trial {
  name: Text,
  haplotypes: Haplotypes,
  sites: Size,
  ancestry: Ancestry = :bred,
  tosses_every: Int? = none,
  spacing: Spacing? = none,
}

type Ancestry =
  | bred           // The sample collection.
  | shifting(Int)  // Who is kin to whom keeps changing, as this seed decides.
  | counting       // Each site is the low binary digits of its own number.

// These are bytes for each haplotype, and count the room that lists have reserved.
const packer_limit = 18
const unpacker_limit = 13
const backwards_limit = 16  // It holds the orders before and after a site.
const landmark_limit = 8    // `add` returns a whole order at once.
const breeder_limit = 9
const clans_limit = 2

// This covers a block, a piece of the stream and the tables, whatever the collection's size.
const fixed_limit = 48_000

// The way back has a block, and a piece of the stream or a path through the index, of its own.
const fixed_backwards_limit = fixed_limit + 24_000

const piece_size = 4096

fn main() {
  measure(Trial { name: "close kin", haplotypes: 100_000, sites: 1_000 })
  measure(Trial { name: "unrelated", haplotypes: 100_000, sites: 100, tosses_every: 1 })
  measure(Trial { name: "mixed", haplotypes: 100_000, sites: 500, tosses_every: 30 })

  // With this many sites, keeping even one byte for each would go over the limits.
  measure(Trial { name: "long", haplotypes: 5_000, sites: 50_000 })
  measure(Trial { name: "long and mixed", haplotypes: 5_000, sites: 50_000, tosses_every: 200 })
  measure(Trial { name: "long and narrow", haplotypes: 20, sites: 300_000, tosses_every: 1 })

  // This has room for dozens of the packer's families, and time for them to come and go.
  measure(Trial { name: "long and wide", haplotypes: 20_000, sites: 30_000 })

  // Nor may the index cost memory, whether it has many stretches or a few long ones.
  measure(Trial { name: "landmarks", haplotypes: 100_000, sites: 1_000, spacing: 300 })
  measure(Trial {
    name: "one stretch",
    haplotypes: 400,
    sites: 50_000,
    tosses_every: 1,
    spacing: 50_000,
  })

  for sites in [1_000, 1_000_000] {
    measure(Trial {
      name: "{sites} stretches",
      haplotypes: 3,
      sites,
      ancestry: :counting,
      spacing: 1,
    })
  }

  // Whatever shapes a collection has had before, only its present one may cost memory.
  for seed in 0..12 {
    var rng = random.new(seed)
    haplotypes = 10_000 + rng.below(50_000)
    measure(Trial { name: "shifting {seed}", haplotypes, sites: 1_000, ancestry: :shifting(seed) })
  }
}

fn measure(trial: Trial) {
  var stream = List<u8>()
  pack_all(trial, piece => stream.extend(piece))

  source_limit = if trial.ancestry is :bred { breeder_limit } else { clans_limit }
  order_limit = if trial.spacing is none { 0 } else { landmark_limit }
  tasks.isolated(
    limits: limit(trial, packer_limit + source_limit + order_limit),
    () => pack_all(trial, _ => {}),
  ) catch e {
    fail error.other("{trial.name}: packing stopped: {e}")
  }

  tasks.isolated(limits: limit(trial, unpacker_limit), () => unpack_all(stream)) catch e {
    fail error.other("{trial.name}: unpacking stopped: {e}")
  }

  tasks.isolated(
    limits: limit(trial, unpacker_limit),
    () => read_second_half(stream, trial.sites),
  ) catch e {
    fail error.other("{trial.name}: reading a region stopped: {e}")
  }

  tasks.isolated(
    limits: limit(trial, backwards_limit, fixed_backwards_limit),
    () => read_second_half(stream, trial.sites, backwards: true),
  ) catch e {
    fail error.other("{trial.name}: reading backwards stopped: {e}")
  }

  Console.print("{trial.name}: within the limits, for a stream of {stream.size} bytes")
}

fn limit(trial: Trial, bytes_per_haplotype: Int, fixed: Int = fixed_limit) -> tasks.Limits {
  tasks.Limits { memory: bytes_per_haplotype * trial.haplotypes + fixed }
}

fn pack_all(trial: Trial, put: fn([u8])) {
  match trial.ancestry {
    :bred => {
      var breeder = Breeder.new(trial.haplotypes, 1)
      pack_sites(trial, () => breeder.next_site(), put)
    }
    :shifting(seed) => {
      var clans = Clans { rng: random.new(seed), of_row: List.filled(trial.haplotypes, 0) }
      pack_sites(trial, () => clans.next_site(), put)
    }
    :counting => {
      var number = -1
      pack_sites(trial, () => {
        number += 1
        List.filled_by(trial.haplotypes, row => (number >> (trial.haplotypes - 1 - row)) & 1 == 1)
      }, put)
    }
  }
}

fn pack_sites(trial: Trial, next_site: fn() -> List<Bool>, put: fn([u8])) {
  var packer = Packer.new(trial.haplotypes, trial.spacing), rng = random.new(1)
  for _ in 0..trial.sites {
    var site = next_site()
    if trial.tosses_every is some(interval) and rng.below(interval) == 0 {
      for edit allele in site { allele = rng.chance(0.5) }
    }

    put(packer.add(site))
  }

  put(packer.finish())
}

// The rows of a clan have the same alleles. Now and then they're all dealt into new clans.
type Clans { rng: random.Rng, of_row: List<u8> }

const max_clans = 64
const sites_per_deal = 30

fn Clans.next_site(edit self) -> List<Bool> {
  if @rng.below(sites_per_deal) == 0 { @deal() }
  alleles = List.filled_by(max_clans, _ => @rng.chance(0.5))
  @of_row.map(clan => alleles[clan])
}

// One clan is given a random share of the rows, and the rest are spread evenly.
fn Clans.deal(edit self) {
  count = 1 + @rng.below(max_clans)
  (largest, share) = (@rng.below(count), @rng.below(@of_row.size))
  for row in 0..@of_row.size {
    @of_row[row] = u8(if row < share { largest } else { row % count })
  }
}

fn unpack_all(stream: [u8]) {
  var unpacker = Unpacker.new()
  for piece in stream.chunks(piece_size) {
    unpacker.push(piece)
    while unpacker.next() is not none {}
  }

  unpacker.finish()
}

fn read_second_half(stream: [u8], sites: Size, backwards: Bool = false) {
  var region = Region.open(
    stream.size,
    (at, size) => stream.slice(at, at + size),
    sites / 2,
    sites / 2,
    backwards: backwards,
  )
  while region.next((at, size) => stream.slice(at, at + size)) is not none {}
}
