// Helpers that make streams for the tests, and look inside them.

import crc
import ./blocks { Kind }
import ./haplopack { Collection, Haplotypes, Spacing }
import ./model { site_of }
import ./sample { Breeder }

pub fn packed(haplotypes: Haplotypes, sites: [List<Bool>], spacing: Spacing? = none) -> List<u8> {
  haplopack.pack(Collection { haplotypes, sites }, spacing)
}

// This is the collection of the owner's examples.
pub fn sites_of_a() -> List<List<Bool>> {
  ["1010", "0110", "1100", "0001", "1111", "0100", "1001"].map(digits => site_of(digits))
}

pub fn each_spacing() -> Spacing? { Spacing.of(each(0, 1, 2, 3, 7, 100)) }

// Where a block of a sound stream with landmarks is, from its size to its checksum.
pub data Block { kind: Kind, start: Size, end: Size }

pub fn blocks_of(stream: [u8]) -> List<Block> {
  var found = List<Block>(), start: Size = 12
  while stream.load_le32(start) > 0 {
    end = start + Int(stream.load_le32(start)) + 8
    found.push(Block { kind: Kind.all[stream[start + 4]], start, end })
    start = end
  }

  found
}

// Where each stretch starts, and then where the trailer does.
pub fn stretch_starts(stream: [u8]) -> List<Size> {
  var starts: List<Size> = [12], previous = Kind.sites
  for block in blocks_of(stream).filter(found => found.kind != :index) {
    if block.kind != :sites and previous == :sites { starts.push(block.start) }
    previous = block.kind
  }

  starts
}

// Makes every digest and checksum right again, for blocks that are where they were.
pub fn forge_checksums(edit stream: [u8], layout: [Block]) {
  var checksum = crc.crc32c(0, stream[..8])
  stream.store_le32(8, checksum)
  for Block { kind, start, end } in layout {
    if kind == :index {
      for at in start + 5..end - 4 by 24 { forge_entry(edit stream, at) }
    } else if kind == :trailer {
      forge_entry(edit stream, end - 32)
      stream.store_le32(end - 8, crc.crc32(0, stream[..12] + stream[start..end - 8]))
    }

    checksum = crc.crc32c(checksum, stream[start..end - 4])
    stream.store_le32(end - 4, checksum)
  }

  stream.store_le32(stream.size - 4, crc.crc32c(checksum, [0, 0, 0, 0]))
}

fn forge_entry(edit stream: [u8], at: Size) {
  start = Int(stream.load_le32(at + 8))
  block = stream.slice(start, start + stream.load_le32(at + 16)) else return
  stream.store_le32(at + 20, crc.crc32(0, block))
}

// Returns sites of the sample collection, with 3,000 haplotypes.
pub fn bred(sites: Size, seed: Int) -> List<List<Bool>> {
  var breeder = Breeder.new(3000, seed)
  List.filled_by(sites, _ => breeder.next_site())
}
