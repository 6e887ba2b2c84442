// Reads a stream through from its start, which is the only way to read one with no landmarks.

import ./blocks
import ./decoder { Decoder }
import ./feed { Feed }
import ./refusal { Refusal }
import ./trail { Checkpoint, Trail }
import ./transform { Haplotypes }

pub type Scan {
  pub readonly haplotypes: Haplotypes,
  stream_size: Size,
  feed: Feed,
  pub readonly decoder: Decoder,
  pub readonly trail: Trail,
  pub readonly sites: Size = 0,  // How many have been read.
}
  claim @decoder.fits(@haplotypes), @sites + @decoder.bytes_left() <= @feed.at <= @stream_size

// `reader` has read the header, and holds nothing more.
pub fn Scan.new(take reader: blocks.Reader, haplotypes: Haplotypes, stream_size: Size) -> Scan {
  proved require reader.unread().is_empty(), stream_size >= blocks.header_size

  start = Checkpoint { at: blocks.header_size, checksum: reader.checksum }
  Scan {
    haplotypes,
    stream_size,
    feed: Feed { at: start.at },
    decoder: Decoder.new(haplotypes, reader),
    trail: Trail.new(start, blocks.largest_payload(haplotypes)),
  }
}

// Reads the next site's runs. Returns false if the stream has ended, and all of it is sound.
pub fn Scan.read_runs<E>(edit self, fetch: fn(Size, Size) -> List<u8>? fails E) -> Bool
    fails Refusal | E {
  claim @haplotypes == old @haplotypes
  claim if succeeds and result {
    transform.are_run_ends(@decoder.ends, @haplotypes) and @sites == old @sites + 1
  }

  loop {
    decreases @stream_size - @feed.at

    has_site = @decode_site() catch refusal { fail @feed.refuse(edit @decoder.reader, refusal) }
    if has_site { return true }
    if not @feed.push_piece(edit @decoder.reader, @stream_size, fetch) {
      if not @decoder.has_ended { fail @feed.refuse(edit @decoder.reader, :truncated) }
      return false
    }
  }
}

// Returns false if the bytes so far hold no more sites.
fn Scan.decode_site(edit self) -> Bool fails Refusal {
  if not @decoder.read_runs_after_header(@haplotypes) { return false }
  @sites += 1
  true
}

// Checks the rest of the stream, and returns how many sites it has in all.
pub fn Scan.count_all<E>(edit self, fetch: fn(Size, Size) -> List<u8>? fails E) -> Size
    fails Refusal | E {
  claim @haplotypes == old @haplotypes

  while @read_runs(fetch) { decreases @stream_size - @sites }

  @sites
}

// Lays a trail from the latest block back to the first, and returns how much of that block's
// payload had been read. It can still read on from there afterwards.
pub fn Scan.turn(edit self) -> Size {
  at = @feed.at - @decoder.reader.unread().size
  @trail.extend_to(Checkpoint { at, checksum: @decoder.reader.checksum })
  @decoder.block_used
}

// Once it has turned, returns the payload of the latest block, and then of each one before that.
pub fn Scan.read_back<E>(edit self, fetch: fn(Size, Size) -> List<u8>? fails E) -> List<u8>
    fails Refusal | E {
  claim @haplotypes == old @haplotypes
  claim if succeeds { @trail.end.at < old @trail.end.at }

  @trail.next(fetch)
}
