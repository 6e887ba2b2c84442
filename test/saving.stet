// Builds the README's example of saving a damaged collection, and runs it on damaged files.

import exec
import haplopack { Collection }
import io
import haplopack/sample { Breeder }

const heading = "### Saving a damaged collection"

type Failed { reason: Text }

Failed is Shown {
  fn text(self) -> Text { @reason }
}

fn main() {
  build_example()

  var breeder = Breeder.new(3_000, 1)
  sites = List.filled_by(4_000, _ => breeder.next_site())
  stream = haplopack.pack(Collection { haplotypes: 3_000, sites }, spacing: 100)
  (all, middle) = (List.filled_by(sites.size, number => number), stream.size / 2)
  expect_saved("no damage", stream, sites, all)
  expect_saved("the index", flipped(stream, first_full_index_block(stream) + 200), sites, all)
  expect_saved("the last byte", flipped(stream, stream.size - 1), sites, all)
  expect_saved("the middle byte", flipped(stream, middle), sites, all[..2_000] + all[2_100..])
  expect_saved("a lost byte", without(stream, middle), sites, all[..2_000])
}

fn build_example() {
  readme = io.read("README.md").into_text() else fail Failed { reason: "the README isn't text" }
  section = readme.cut_text(heading).1 else fail Failed { reason: "the README has no example" }
  code = (section.cut_text("```stet\n").1 else "").cut_text("```").0

  // Inside its own folder, the package has no scope.
  io.make_folders("tmp/saving")
  io.save("tmp/saving/main.stet", code.replace("seeds/haplopack", "haplopack"))
  _ = exec.output("stet build tmp/saving/main.stet -o tmp/saving/main")
}

// Expects the example to save just the sites with these numbers.
fn expect_saved(name: Str, stream: [u8], sites: [List<Bool>], numbers: [Int]) {
  io.save("tmp/saving/barley.hpk", stream, durable: false)
  _ = exec.output("./main", exec.Start { folder: "tmp/saving" })
  saved = io.read("tmp/saving/saved.txt")
  io.remove("tmp/saving/saved.txt", durable: false)

  var expected = List<u8>()
  for number in numbers {
    expected.extend("{number} ")
    expected.append(sites[number].map(allele => if allele { u8('1') } else { u8('0') }))
    expected.push('\n')
  }

  if saved != expected {
    fail Failed { reason: "{name}: the example didn't save just those {numbers.size} sites" }
  }
}

fn flipped(stream: [u8], at: Size) -> List<u8> {
  var damaged = copy stream
  damaged[at] ^= 1
  damaged
}

fn without(stream: [u8], at: Size) -> List<u8> { stream[..at] + stream[at + 1..] }

// With short stretches, this is the one that follows the 16th.
fn first_full_index_block(stream: [u8]) -> Size {
  var at: Size = 12
  while stream.load_le32(at) != 385 { at += Int(stream.load_le32(at)) + 8 }
  at
}
