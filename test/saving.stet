// Builds the README's example of saving a damaged collection, and runs it on damaged files.

import error
import exec
import haplopack { Collection, Region, Spacing, Unpacker }
import io
import random
import haplopack/sample { Breeder }

const heading = "### Saving a damaged collection"

fn main() {
  build_example()

  var breeder = Breeder.new(3_000, 1)
  sites = List.filled_by(4_000, _ => breeder.next_site())
  stream = haplopack.pack(Collection { haplotypes: 3_000, sites }, spacing: 100)
  (all, middle) = (List.filled_by(sites.size, number => number), stream.size / 2)
  expect_saved("no damage", stream, sites, all)
  expect_saved("the index", flipped(stream, first_full_index_block(stream) + 200), sites, all)
  expect_saved("the last byte", flipped(stream, stream.size - 1), sites, all)
  expect_saved("the middle byte", flipped(stream, middle), sites, all[..2_000] + all[2_100..])
  expect_saved("a lost byte", without(stream, middle), sites, all[..2_000])

  // Every byte of some short streams, and then some of streams whose stretches have many blocks.
  var rng = random.new(1)
  (few, many) = (tosses(4, 7, edit rng), tosses(1_000, 200, edit rng))
  for spacing in [0, 1, 3] {
    short = haplopack.pack(few, Spacing.of(spacing))
    for at in 0..short.size { try_damage_at(short, at, few.sites) }
  }

  for spacing in [0, 10, 90] {
    long = haplopack.pack(many, Spacing.of(spacing))
    for _ in 0..8 { try_damage_at(long, rng.below(long.size), many.sites) }
  }
}

fn tosses(haplotypes: Size, sites: Size, edit rng: random.Rng) -> Collection {
  tossed = List.filled_by(sites, _ => List.filled_by(haplotypes, _ => rng.chance(0.5)))
  Collection { haplotypes, sites: tossed }
}

fn try_damage_at(stream: [u8], at: Size, sites: [List<Bool>]) {
  for damaged in [flipped(stream, at), without(stream, at)] {
    expect_saved("byte {at} of {stream.size}", damaged, sites, reachable(damaged, sites.size))
  }
}

// The numbers of the sites that an Unpacker gives, or a region of just that site does.
fn reachable(stream: [u8], sites: Size) -> List<Int> {
  var unpacker = Unpacker.new(), unpacked = 0
  unpacker.push(stream)
  {
    while unpacker.next() is not none { unpacked += 1 }
  } catch _ {}

  List.filled_by(sites, number => number).filter(number => {
    if number < unpacked { return true }
    {
      var region = Region.open(stream.size, (at, size) => stream.slice(at, at + size), number, 1)
      region.next((at, size) => stream.slice(at, at + size)) is not none
    } catch _ {
      false
    }
  })
}

fn build_example() {
  readme = io.read("README.md").into_text() else fail error.other("the README isn't text")
  section = readme.cut_text(heading).1 else fail error.other("the README has no example")
  code = (section.cut_text("```stet\n").1 else "").cut_text("```").0

  // Inside its own folder, the package has no scope.
  io.make_folders("tmp/saving")
  io.save("tmp/saving/main.stet", code.replace("seeds/haplopack", "haplopack"))
  _ = exec.output("stet build tmp/saving/main.stet -o tmp/saving/main")
}

// Expects the example to save just the sites with these numbers.
fn expect_saved(name: Str, stream: [u8], sites: [List<Bool>], numbers: [Int]) {
  io.save("tmp/saving/barley.hpk", stream, durable: false)
  _ = exec.output("env ./main", exec.Start { folder: "tmp/saving" })
  saved = io.read("tmp/saving/saved.txt")
  io.remove("tmp/saving/saved.txt", durable: false)

  var expected = List<u8>()
  for number in numbers {
    expected.extend("{number} ")
    expected.append(sites[number].map(allele => if allele { u8('1') } else { u8('0') }))
    expected.push('\n')
  }

  if saved != expected {
    fail error.other("{name}: the example didn't save just those {numbers.size} sites")
  }
}

fn flipped(stream: [u8], at: Size) -> List<u8> {
  var damaged = copy stream
  damaged[at] ^= 1
  damaged
}

fn without(stream: [u8], at: Size) -> List<u8> { stream[..at] + stream[at + 1..] }

// With short stretches, this is the one that follows the 16th.
fn first_full_index_block(stream: [u8]) -> Size {
  var at: Size = 12
  while stream.load_le32(at) != 385 { at += Int(stream.load_le32(at)) + 8 }
  at
}
