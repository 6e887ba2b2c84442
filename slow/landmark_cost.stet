// Checks what landmarks cost and save on 300,000 sites of the sample collection.

import error
import haplopack { Packer, Region, Unpacker }
import haplopack/sample { Breeder }

const haplotypes = 100_000
const sites = 300_000
const wanted = 1_000

fn main() {
  var breeder = Breeder.new(haplotypes, 1), expected = List<List<Bool>>()
  var plain_packer = Packer.new(haplotypes), plain = List<u8>()
  var packer = Packer.new(haplotypes, spacing: 10_000), stream = List<u8>()
  for i in 0..sites {
    site = breeder.next_site()
    plain.append(plain_packer.add(site))
    stream.append(packer.add(site))
    if i >= sites - wanted { expected.push(site) }
  }

  plain.append(plain_packer.finish())
  stream.append(packer.finish())
  Console.print("{plain.size} bytes with no landmarks, and {stream.size} with them")
  if 8 * stream.size > 9 * plain.size { fail error.other("the landmarks are too large") }

  whole = min(time_to_unpack(plain), time_to_unpack(stream))
  part = time_to_read_last(stream, expected)
  Console.print("{whole} to unpack everything, and {part} for the last {wanted} sites")
  if part * 10 >= whole { fail error.other("the region is too slow") }

  expected.reverse()
  back = time_to_read_last(stream, expected, backwards: true)
  plain_back = time_to_read_last(plain, expected, backwards: true)
  Console.print("{back} for those backwards, and {plain_back} with no landmarks")
  if back * 2 >= whole { fail error.other("the region is too slow backwards") }
}

fn time_to_unpack(stream: [u8]) -> Duration {
  start = Clock.monotonic()
  var unpacker = Unpacker.new()
  for piece in stream.chunks(65_536) {
    unpacker.push(piece)
    while unpacker.next() is not none {}
  }

  unpacker.finish()
  Clock.monotonic() - start
}

fn time_to_read_last(stream: [u8], expected: [List<Bool>], backwards: Bool = false) -> Duration {
  start = Clock.monotonic()
  var region = Region.open(
    stream.size,
    (at, size) => stream.slice(at, at + size),
    sites - wanted,
    wanted,
    backwards: backwards,
  )
  for site in expected {
    if region.next((at, size) => stream.slice(at, at + size)) != site {
      fail error.other("a site came back changed")
    }
  }

  Clock.monotonic() - start
}
