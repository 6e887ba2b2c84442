// Reads a region of the sample collection, of the size that SPEC.md speaks of, from a real file, in
// both directions.

import error
import haplopack { Counts, Packer, Region }
import io
import haplopack/sample { Breeder }

const haplotypes = 100_000
const sites = 3_000
const first = 2_900

data Step { site: List<Bool>, order: List<u32> }

fn main() {
  var breeder = Breeder.new(haplotypes, 1), packer = Packer.new(haplotypes, spacing: 500)
  var stream = List<u8>(), expected = List<Step>()
  for i in 0..sites {
    site = breeder.next_site()
    stream.append(packer.add(site))
    if i >= first { expected.push(Step { site, order: packer.order() }) }
  }

  io.make_folders("tmp")
  io.save("tmp/regions.hpk", stream + packer.finish())
  file = io.open("tmp/regions.hpk")
  io.remove("tmp/regions.hpk")

  var sizes = List<Size>(), steps = List<Step>()
  counts = haplopack.count(file.size(), (at, size) => fetch(file, at, size, edit sizes))
  if counts != (Counts { haplotypes, sites }) { fail error.other("the counts are {counts}") }

  var region =
    Region.open(file.size(), (at, size) => fetch(file, at, size, edit sizes), first, sites - first)
  while region.next((at, size) => fetch(file, at, size, edit sizes)) is some(site) {
    steps.push(Step { site, order: region.order() })
  }

  asked = sizes.sum()
  Console.print("asked for {asked} of {file.size()} bytes")
  if steps != expected { fail error.other("the region isn't what was packed") }
  if 4 * asked >= file.size() { fail error.other("too much was asked for") }

  var backwards =
    Region.open(file.size(), (at, size) => file.read_exact(at, size), 0, sites, backwards: true)
  sizes.clear()
  for step in reverse expected {
    site = backwards.next((at, size) => fetch(file, at, size, edit sizes))
    if site != step.site or backwards.order() != step.order {
      fail error.other("backwards, the region isn't what was packed")
    }
  }

  // That region is the whole stream, but one who stops early only pays for the last stretch.
  if 4 * sizes.sum() >= file.size() { fail error.other("backwards, too much was asked for") }
}

fn fetch(file: io.File, at: Size, size: Size, edit sizes: List<Size>) -> List<u8>? {
  sizes.push(size)
  file.read_exact(at, size)
}
