// Sends collections of the size that SPEC.md speaks of through a Packer and an Unpacker.

import crc
import error
import haplopack { Haplotypes, Packer, Unpacker }
import random
import haplopack/sample { Breeder }

// Each checksum is of the stream that the package wrote before it was tuned, when it read and moved
// every row at every site.
data Trial {
  name: Text,
  haplotypes: Haplotypes,
  sites: Size,
  max_bits: F64,
  checksum: u32,
  max_time: Duration = forever,  // This is for each end's own calls.
}

// The order is compared with a plain partition at this many sites, which is slow.
const plain_sites = 400

fn main() {
  bred(Trial {
    name: "close kin",
    haplotypes: 100_000,
    sites: 3_000,
    max_bits: 0.05,
    checksum: 0xa045fff6,
    max_time: 5s,  // It takes about 0.1 s, so a busy machine has room.
  })

  // This has more rows than the packer's families can hold.
  bred(Trial {
    name: "millions",
    haplotypes: 2_500_001,
    sites: 40,
    max_bits: 0.2,
    checksum: 0xb7474bb7,
  })

  var rng = random.new(1), twin_rng = copy rng
  round_trip(
    Trial {
      name: "unrelated",
      haplotypes: 100_000,
      sites: 3_000,
      max_bits: 1.15,
      checksum: 0x8357be34,
    },
    () => coin_tosses(100_000, edit rng),
    () => coin_tosses(100_000, edit twin_rng),
  )

  var breeder = Breeder.new(100_000, 2), twin = copy breeder
  round_trip(
    Trial { name: "mixed", haplotypes: 100_000, sites: 500, max_bits: 0.15, checksum: 0x1655b7d3 },
    () => mostly_bred(edit breeder, edit rng),
    () => mostly_bred(edit twin, edit twin_rng),
  )
}

fn bred(trial: Trial) {
  var breeder = Breeder.new(trial.haplotypes, 1), twin = copy breeder
  round_trip(trial, () => breeder.next_site(), () => twin.next_site())
}

fn coin_tosses(haplotypes: Size, edit rng: random.Rng) -> List<Bool> {
  rng.bytes(haplotypes).map(byte => byte < 128)
}

fn mostly_bred(edit breeder: Breeder, edit rng: random.Rng) -> List<Bool> {
  site = breeder.next_site()
  if rng.below(30) == 0 { coin_tosses(site.size, edit rng) } else { site }
}

// `make` and `remake` give the same series of sites, so that none of them has to be kept.
fn round_trip(trial: Trial, make: fn() -> List<Bool>, remake: fn() -> List<Bool>) {
  Trial { name, haplotypes, sites, max_bits, .. } = trial
  start = Clock.monotonic()
  var packer = Packer.new(haplotypes), unpacker = Unpacker.new(), size = 0, restored = 0
  var checksum = u32(0), plain_order = List.filled_by(haplotypes, row => u32(row))
  var packing = 0s, unpacking = 0s
  for i in 0..sites {
    site = make()
    before = Clock.monotonic()
    piece = packer.add(site)
    packing += Clock.monotonic() - before
    if i < plain_sites {
      plain_order = plain_order.filter(row => not site[row]) + plain_order.filter(row => site[row])
      if packer.order() != plain_order { fail error.other("{name}: the order is wrong") }
    }

    checksum = crc.crc32c(checksum, piece)
    size += piece.size
    restored += compare_sites(edit unpacker, piece, edit unpacking, remake)
  }

  order = copy packer.order()
  last_piece = packer.finish()
  size += last_piece.size
  restored += compare_sites(edit unpacker, last_piece, edit unpacking, remake)
  if unpacker.order() != order { fail error.other("{name}: the two ends' orders differ") }

  unpacker.finish()
  if restored != sites { fail error.other("{name}: {restored} sites came back") }

  checksum = crc.crc32c(checksum, last_piece)
  if checksum != trial.checksum {
    fail error.other("{name}: the stream has changed, and has the checksum {checksum.hex(8)}")
  }

  bits = 8.0 * F64(size) / F64(haplotypes * sites)
  Console.print("{name}: {bits.to_fixed(4)} bits for each allele, in {Clock.monotonic() - start}")
  if bits > max_bits { fail error.other("{name}: the stream is too large") }
  if max(packing, unpacking) > trial.max_time {
    fail error.other("{name}: packing took {packing}, and unpacking {unpacking}")
  }
}

// Unpacks a piece, checks each site that it completes, and returns how many there were.
fn compare_sites(
  edit unpacker: Unpacker,
  piece: [u8],
  edit spent: Duration,
  remake: fn() -> List<Bool>,
) -> Int {
  var count = 0, start = Clock.monotonic()
  unpacker.push(piece)
  while unpacker.next() is some(site) {
    spent += Clock.monotonic() - start
    if site != remake() { fail error.other("a site came back changed") }
    count += 1
    start = Clock.monotonic()
  }

  spent += Clock.monotonic() - start
  count
}
