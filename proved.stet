// Laws that involve both ends, or a damaged stream. They call the real functions, and hold for
// every input. This file has no "pub module" line, so the package's users can't import it.

import ./haplopack { Collection, Packer, Unpacker }
import ./meaning

// Every allele comes back, at its site and in its original row.
pub fn comes_back(collection: Collection) -> Bool {
  claim never panics
  claim terminates
  claim result == every site in collection.sites { site.size == collection.haplotypes }

  stream = haplopack.pack(collection) catch _ { return false }
  unpacked = haplopack.unpack(stream, collection.haplotypes, collection.sites.size) catch _ {
    return false
  }

  unpacked == collection
}

// So it does when the stream is read in pieces of any sizes, and each site is taken as it arrives.
pub fn comes_back_in_pieces(collection: Collection, piece_sizes: [Size]) -> Bool {
  claim never panics
  claim terminates
  claim result == every site in collection.sites { site.size == collection.haplotypes }

  stream = haplopack.pack(collection) catch _ { return false }
  var unpacker = Unpacker.new(collection.haplotypes), sites = List<List<Bool>>(), at: Size = 0
  for size in piece_sizes {
    invariant at <= stream.size and unpacker.pushed == stream[..at] and unpacker.sites() == sites
    invariant unpacker.max_haplotypes() == collection.haplotypes

    end = min(at + size, stream.size)
    prove stream[..end] == stream[..at] + stream[at..end]
      and stream == stream[..end] + stream[end..]
    proof meaning.more_bytes(stream[..end], stream[end..])
    read_piece(edit unpacker, stream[at..end], edit sites) catch _ { return false }
    at = end
  }

  prove stream == stream[..at] + stream[at..]
  read_piece(edit unpacker, stream[at..], edit sites) catch _ { return false }
  unpacker.finish() catch _ { return false }
  sites == collection.sites
}

fn read_piece(edit unpacker: Unpacker, piece: [u8], edit sites: List<List<Bool>>)
    fails haplopack.Refusal {
  proved require unpacker.sites() == sites
  claim never panics
  claim terminates
  claim unpacker.pushed == old unpacker.pushed + piece,
    unpacker.max_haplotypes() == (old unpacker).max_haplotypes()
  claim unpacker.sites() == sites, sites == unpacker.meaning().sites
  claim if fails refusal {
    unpacker.meaning().refusal == refusal and refusal != :truncated
  }

  unpacker.push(piece)
  while unpacker.next() is some(site) {
    invariant unpacker.pushed == old unpacker.pushed + piece and unpacker.sites() == sites
    invariant unpacker.max_haplotypes() == (old unpacker).max_haplotypes()
    decreases unpacker.meaning().sites.size - sites.size

    sites.push(site)
  }
}

// After the same sites, the two ends have the same order.
pub proof fn orders_agree(packer: Packer, unpacker: Unpacker) {
  require packer.sites() == unpacker.sites(),
    not packer.sites().is_empty(),
    unpacker.haplotypes == packer.order().size
  claim packer.order() == unpacker.order()
}

// A stream that would be accepted is refused as truncated if it's cut short anywhere. Any sites
// that are given before that are the right ones.
pub proof fn cut_stream_is_refused(
  stream: [u8],
  size: Size,
  max_haplotypes: Size,
  max_sites: Size,
) {
  require size < stream.size
  claim if haplopack.unpack(stream, max_haplotypes, max_sites) returns whole {
    haplopack.unpack(stream[..size], max_haplotypes, max_sites) fails :truncated
      and meaning.of(stream[..size]).sites.is_prefix_of(whole.sites)
  }

  prove stream == stream[..size] + stream[size..]

  meaning.more_bytes(stream[..size], stream[size..])
}

// It's refused if anything follows it, too.
pub proof fn longer_stream_is_refused(
  stream: [u8],
  size: Size,
  max_haplotypes: Size,
  max_sites: Size,
) {
  require size < stream.size
  claim if haplopack.unpack(stream[..size], max_haplotypes, max_sites) returns _ {
    haplopack.unpack(stream, max_haplotypes, max_sites) fails :trailing_bytes
  }

  prove stream == stream[..size] + stream[size..]

  meaning.more_bytes(stream[..size], stream[size..])
}

// It's refused if any one byte is changed, and gives only the sites of the blocks before that byte.
// This leaves out a block's size, since a wrong one moves the checksum, which could match by
// chance.
pub proof fn changed_stream_is_refused(
  stream: [u8],
  at: Size,
  byte: u8,
  max_haplotypes: Size,
  max_sites: Size,
) {
  spec changed = stream.with_item_at(at, byte)

  require at < stream.size, byte != stream[at], not meaning.is_block_size(stream, at)

  claim if haplopack.unpack(stream, max_haplotypes, max_sites) returns _ {
    haplopack.unpack(changed, max_haplotypes, max_sites) fails _
      and meaning.of(changed).sites == meaning.of(stream[..at]).sites
  }

  if meaning.of(stream).refusal is none { meaning.changed_byte(stream, at, byte) }
}
