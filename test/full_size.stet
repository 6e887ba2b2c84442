// Sends collections of the size that SPEC.md speaks of through a Packer and an Unpacker.

import haplopack { Packer, Unpacker }
import random
import haplopack/sample { Breeder }

const haplotypes = 100_000
const sites = 3_000

type Failed { reason: Text }

Failed is Shown {
  fn text(self) -> Text { @reason }
}

fn main() {
  var breeder = Breeder.new(haplotypes, 1), twin = copy breeder
  round_trip("close kin", 0.05, () => breeder.next_site(), () => twin.next_site())

  var rng = random.new(1), twin_rng = copy rng
  round_trip("unrelated", 1.15, () => coin_tosses(edit rng), () => coin_tosses(edit twin_rng))
}

fn coin_tosses(edit rng: random.Rng) -> List<Bool> { rng.bytes(haplotypes).map(byte => byte < 128) }

// `make` and `remake` give the same series of sites, so that none of them has to be kept.
fn round_trip(name: Str, max_bits: F64, make: fn() -> List<Bool>, remake: fn() -> List<Bool>) {
  start = Clock.monotonic()
  var packer = Packer.new(haplotypes), unpacker = Unpacker.new(), size = 0, restored = 0
  for _ in 0..sites {
    piece = packer.add(make())
    size += piece.size
    restored += compare_sites(edit unpacker, piece, remake)
  }

  order = copy packer.order()
  last_piece = packer.finish()
  size += last_piece.size
  restored += compare_sites(edit unpacker, last_piece, remake)
  if unpacker.order() != order {
    fail Failed { reason: "{name}: the two ends' orders differ" }
  }

  unpacker.finish()
  if restored != sites { fail Failed { reason: "{name}: {restored} sites came back" } }

  bits = 8.0 * F64(size) / F64(haplotypes * sites)
  Console.print("{name}: {bits.to_fixed(4)} bits for each allele, in {Clock.monotonic() - start}")
  if bits > max_bits { fail Failed { reason: "{name}: the stream is too large" } }
}

// Unpacks a piece, checks each site that it completes, and returns how many there were.
fn compare_sites(edit unpacker: Unpacker, piece: [u8], remake: fn() -> List<Bool>) -> Int {
  var count = 0
  unpacker.push(piece)
  while unpacker.next() is some(site) {
    if site != remake() { fail Failed { reason: "a site came back changed" } }
    count += 1
  }

  count
}
