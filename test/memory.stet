// Packs and unpacks under limits on the heap that depend on the haplotypes, and not on the sites.

import haplopack { Haplotypes, Packer, Unpacker }
import random
import tasks
import haplopack/sample { Breeder }

// One site in `tosses_every` is coin tosses, and the rest are bred.
data Trial { name: Text, haplotypes: Haplotypes, sites: Size, tosses_every: Int? = none }

// These are bytes for each haplotype, and count the room that lists have reserved.
const packer_limit = 18
const unpacker_limit = 13
const breeder_limit = 9

// This covers a block, a piece of the stream and the tables, whatever the collection's size.
const fixed_limit = 48_000

type Failed { reason: Text }

Failed is Shown {
  fn text(self) -> Text { @reason }
}

const piece_size = 4096

fn main() {
  measure(Trial { name: "close kin", haplotypes: 100_000, sites: 1_000 })
  measure(Trial { name: "unrelated", haplotypes: 100_000, sites: 100, tosses_every: 1 })
  measure(Trial { name: "mixed", haplotypes: 100_000, sites: 500, tosses_every: 30 })

  // With this many sites, keeping even one byte for each would go over the limits.
  measure(Trial { name: "long", haplotypes: 5_000, sites: 50_000 })
  measure(Trial { name: "long and mixed", haplotypes: 5_000, sites: 50_000, tosses_every: 200 })
  measure(Trial { name: "long and narrow", haplotypes: 20, sites: 300_000, tosses_every: 1 })

  // This has room for dozens of the packer's families, and time for them to come and go.
  measure(Trial { name: "long and wide", haplotypes: 20_000, sites: 30_000 })
}

fn measure(trial: Trial) {
  var stream = List<u8>()
  pack_all(trial, piece => stream.extend(piece))

  tasks.isolated(
    limits: limit(trial, packer_limit + breeder_limit),
    () => pack_all(trial, _ => {}),
  ) catch e {
    fail Failed { reason: "{trial.name}: packing stopped: {e}" }
  }

  tasks.isolated(limits: limit(trial, unpacker_limit), () => unpack_all(stream)) catch e {
    fail Failed { reason: "{trial.name}: unpacking stopped: {e}" }
  }

  Console.print("{trial.name}: within the limits, for a stream of {stream.size} bytes")
}

fn limit(trial: Trial, bytes_per_haplotype: Int) -> tasks.Limits {
  tasks.Limits { memory: bytes_per_haplotype * trial.haplotypes + fixed_limit }
}

fn pack_all(trial: Trial, put: fn([u8])) {
  var breeder = Breeder.new(trial.haplotypes, 1), rng = random.new(1)
  var packer = Packer.new(trial.haplotypes)
  for _ in 0..trial.sites {
    var site = breeder.next_site()
    if trial.tosses_every is some(interval) and rng.below(interval) == 0 {
      for edit allele in site { allele = rng.chance(0.5) }
    }

    put(packer.add(site))
  }

  put(packer.finish())
}

fn unpack_all(stream: [u8]) {
  var unpacker = Unpacker.new()
  for piece in stream.chunks(piece_size) {
    unpacker.push(piece)
    while unpacker.next() is not none {}
  }

  unpacker.finish()
}
