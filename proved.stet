// Laws that involve both ends, or a damaged stream. They call the real functions, and hold for
// every input. This file has no "pub module" line, so the package's users can't import it.

import crc
import ./haplopack { Collection, Haplotypes, Packer, Region, Spacing, Unpacker }
import ./index { Entry }
import ./landmarks
import ./meaning
import ./restorer { Restorer }
import ./rewinder { Rewinder }
import ./transform { Order }

// Every allele comes back, at its site and in its original row.
pub fn comes_back(collection: Collection, spacing: Spacing?) -> Bool {
  claim never panics
  claim terminates
  claim result == every site in collection.sites { site.size == collection.haplotypes }

  stream = haplopack.pack(collection, spacing) catch _ { return false }
  unpacked = haplopack.unpack(stream, collection.haplotypes, collection.sites.size) catch _ {
    return false
  }

  unpacked == collection
}

// So it does when the stream is read in pieces of any sizes, and each site is taken as it arrives.
pub fn comes_back_in_pieces(
  collection: Collection,
  spacing: Spacing?,
  piece_sizes: [Size],
) -> Bool {
  claim never panics
  claim terminates
  claim result == every site in collection.sites { site.size == collection.haplotypes }

  stream = haplopack.pack(collection, spacing) catch _ { return false }
  var unpacker = Unpacker.new(collection.haplotypes), sites = List<List<Bool>>(), at: Size = 0
  for size in piece_sizes {
    invariant at <= stream.size and unpacker.pushed == stream[..at] and unpacker.sites() == sites
    invariant unpacker.max_haplotypes() == collection.haplotypes

    end = min(at + size, stream.size)
    prove stream[..end] == stream[..at] + stream[at..end]
      and stream == stream[..end] + stream[end..]
    proof meaning.more_bytes(stream[..end], stream[end..])
    read_piece(edit unpacker, stream[at..end], edit sites) catch _ { return false }
    at = end
  }

  prove stream == stream[..at] + stream[at..]
  read_piece(edit unpacker, stream[at..], edit sites) catch _ { return false }
  unpacker.finish() catch _ { return false }
  sites == collection.sites
}

fn read_piece(edit unpacker: Unpacker, piece: [u8], edit sites: List<List<Bool>>)
    fails haplopack.Refusal {
  proved require unpacker.sites() == sites
  claim never panics
  claim terminates
  claim unpacker.pushed == old unpacker.pushed + piece,
    unpacker.max_haplotypes() == (old unpacker).max_haplotypes()
  claim unpacker.sites() == sites, sites == unpacker.meaning().sites
  claim if fails refusal {
    unpacker.meaning().refusal == refusal and refusal != :truncated
  }

  unpacker.push(piece)
  while unpacker.next() is some(site) {
    invariant unpacker.pushed == old unpacker.pushed + piece and unpacker.sites() == sites
    invariant unpacker.max_haplotypes() == (old unpacker).max_haplotypes()
    decreases unpacker.meaning().sites.size - sites.size

    sites.push(site)
  }
}

// After the same sites, the two ends have the same order.
pub proof fn orders_agree(packer: Packer, unpacker: Unpacker) {
  require packer.sites() == unpacker.sites(),
    not packer.sites().is_empty(),
    unpacker.haplotypes == packer.order().size
  claim packer.order() == unpacker.order()
}

// A stream that would be accepted is refused as truncated if it's cut short anywhere. Any sites
// that are given before that are the right ones.
pub proof fn cut_stream_is_refused(
  stream: [u8],
  size: Size,
  max_haplotypes: Size,
  max_sites: Size,
) {
  require size < stream.size
  claim if haplopack.unpack(stream, max_haplotypes, max_sites) returns whole {
    haplopack.unpack(stream[..size], max_haplotypes, max_sites) fails :truncated
      and meaning.of(stream[..size]).sites.is_prefix_of(whole.sites)
  }

  prove stream == stream[..size] + stream[size..]

  meaning.more_bytes(stream[..size], stream[size..])
}

// It's refused if anything follows it, too.
pub proof fn longer_stream_is_refused(
  stream: [u8],
  size: Size,
  max_haplotypes: Size,
  max_sites: Size,
) {
  require size < stream.size
  claim if haplopack.unpack(stream[..size], max_haplotypes, max_sites) returns _ {
    haplopack.unpack(stream, max_haplotypes, max_sites) fails :trailing_bytes
  }

  prove stream == stream[..size] + stream[size..]

  meaning.more_bytes(stream[..size], stream[size..])
}

// It's refused if any one byte is changed, and gives only the sites of the blocks before that byte.
// This leaves out a block's size, since a wrong one moves the checksum, which could match by
// chance.
pub proof fn changed_stream_is_refused(
  stream: [u8],
  at: Size,
  byte: u8,
  max_haplotypes: Size,
  max_sites: Size,
) {
  spec changed = stream.with_item_at(at, byte)

  require at < stream.size, byte != stream[at], not meaning.is_block_size(stream, at)

  claim if haplopack.unpack(stream, max_haplotypes, max_sites) returns _ {
    haplopack.unpack(changed, max_haplotypes, max_sites) fails _
      and meaning.of(changed).sites == meaning.of(stream[..at]).sites
  }

  if meaning.of(stream).refusal is none { meaning.changed_byte(stream, at, byte) }
}

// The rows in each block of a landmark's order come back.
pub proof fn rows_come_back(rows: [u32], haplotypes: Haplotypes) {
  require rows.size <= haplotypes, every row in rows { row < haplotypes }
  claim landmarks.rows_in(landmarks.row_bytes(rows, haplotypes), haplotypes) == rows
}

// The order is all that a landmark needs to hold. A restorer that's given just that gives the same
// sites, and the same order after each, as one that has come from the very start.
pub fn carries_on_from_order(take from_start: Restorer, later_runs: [List<u32>]) -> Bool {
  proved require from_start.is_consistent()
  proved require every ends in later_runs {
    transform.are_run_ends(ends, from_start.order.rows.size)
  }

  claim result

  var whole = from_start
  var resumed = Restorer.of(Order.of(whole.order.rows) else return false)
  for ends in later_runs {
    invariant whole.is_consistent() and resumed.is_consistent()
    invariant resumed.order.rows == whole.order.rows
      and whole.order.rows.size == old from_start.order.rows.size

    if resumed.restore(ends) != whole.restore(ends) { return false }
    if resumed.order.rows != whole.order.rows { return false }
  }

  true
}

// A rewinder that's given a restorer's last order, and the same runs in reverse, gives the same
// sites in reverse, each with the same order.
pub fn goes_back_the_same_way(take start: Restorer, runs: [List<u32>]) -> Bool {
  proved require start.is_consistent()
  proved require every ends in runs { transform.are_run_ends(ends, start.order.rows.size) }
  claim result

  var restorer = start, sites = List<List<Bool>>()
  var orders: List<List<u32>> = [restorer.order.rows]
  spec haplotypes = restorer.order.rows.size
  for i, ends in runs {
    invariant restorer.is_consistent() and restorer.order.rows.size == haplotypes
    invariant sites.size == i and orders.size == i + 1 and orders[i] == restorer.order.rows
    invariant every j in 0..i { is_step(orders[j], runs[j], sites[j], orders[j + 1]) }

    sites.push(restorer.restore(ends))
    orders.push(restorer.order.rows)
    prove is_step(orders[i], runs[i], sites[i], orders[i + 1])
  }

  var rewinder = Rewinder.new(restorer.order.rows)
  for i, ends in reverse runs {
    invariant rewinder.earlier == orders[i] and rewinder.earlier.size == haplotypes

    site = rewinder.undo(ends)
    prove is_step(orders[i], runs[i], sites[i], orders[i + 1])
    proof transform.one_way_back(orders[i], sites[i], rewinder.earlier, site, ends)
    if site != sites[i] or rewinder.order != orders[i + 1] { return false }
  }

  true
}

spec fn is_step(before: [u32], ends: [u32], site: [Bool], after: [u32]) -> Bool {
  opaque
  transform.has_each_row_once(before)
    and site == transform.site_from(before, ends)
    and after == transform.next_order(before, site)
    and after.size == before.size
}

// A region refuses a block in which any one byte has changed, even a byte of its size.
pub proof fn changed_block_is_refused(entry: Entry, block: [u8], at: Size, byte: u8) {
  require 8 <= block.size, at < block.size, byte != block[at]
  claim entry.payload_of(block) is none or entry.payload_of(block.with_item_at(at, byte)) is none

  crc.crc32_shows_change(0, block, at, byte)
}

// Whatever the bytes are, counting them, finding their spacing and reading a region all end, and a
// region that isn't refused has just as many sites as were asked for.
pub fn region_is_whole_or_refused(
  stream: [u8],
  first: Size,
  sites: Size,
  max_haplotypes: Size,
  backwards: Bool,
) -> Bool {
  claim never panics
  claim terminates
  claim result

  var given: Size = 0
  _ = haplopack.count(
    stream.size,
    (at, size) => stream.slice(at, at + size),
    max_haplotypes,
  ) catch _ {}
  _ = haplopack.spacing_of(
    stream.size,
    (at, size) => stream.slice(at, at + size),
    max_haplotypes,
  ) catch _ {}
  {
    var region = Region.open(
      stream.size,
      (at, size) => stream.slice(at, at + size),
      first,
      sites,
      max_haplotypes,
      backwards,
    )
    while region.next((at, size) => stream.slice(at, at + size)) is not none {
      invariant given + region.sites_left() == sites
      decreases region.sites_left()

      given += 1
    }
  } catch _ {
    return true
  }

  given == sites
}

// With no limit set, whatever the bytes are, no way of reading or counting them comes up with more
// than 10,000,000 haplotypes, or with a site or an order of more rows.
pub fn most_rows_by_default(stream: [u8], first: Size, sites: Size, backwards: Bool) -> Size {
  claim result <= 10_000_000

  var most: Size = 0
  { most = haplopack.unpack(stream).haplotypes } catch _ {}
  {
    counts = haplopack.count(stream.size, (at, size) => stream.slice(at, at + size))
    most = max(most, counts.haplotypes)
  } catch _ {}

  {
    var unpacker = Unpacker.new()
    unpacker.push(stream)
    while unpacker.next() is some(site) {
      invariant most <= 10_000_000 and unpacker.max_haplotypes() <= 10_000_000

      most = max(most, max(site.size, unpacker.order().size))
    }
  } catch _ {}

  {
    var region = Region.open(
      stream.size,
      (at, size) => stream.slice(at, at + size),
      first,
      sites,
      backwards: backwards,
    )
    while region.next((at, size) => stream.slice(at, at + size)) is some(site) {
      invariant most <= 10_000_000 and region.haplotypes <= 10_000_000

      most = max(most, max(site.size, region.order().size))
    }
  } catch _ {}

  most
}
