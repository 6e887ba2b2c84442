// Reads a stream through from its start, which is the only way to read one with no landmarks.

import ./blocks { full_block_size }
import ./decoder { Decoder }
import ./ranges
import ./refusal { Refusal }
import ./trail { Mark, Trail }
import ./transform { Haplotypes }

pub type Scan {
  pub readonly haplotypes: Haplotypes,
  stream_size: Size,
  header_checksum: u32,
  asked: Size,  // Where the next range to ask for starts.
  pub readonly decoder: Decoder,
  pub readonly sites: Size = 0,  // How many have been read.
} where asked <= stream_size
  claim @decoder.fits(@haplotypes), @sites + @decoder.bytes_left() <= @asked

// `reader` has read the header, and holds nothing more.
pub fn Scan.new(take reader: blocks.Reader, haplotypes: Haplotypes, stream_size: Size) -> Scan {
  proved require reader.unread().is_empty(), stream_size >= blocks.header_size

  header_checksum = reader.checksum
  decoder = Decoder.new(haplotypes, reader)
  Scan { haplotypes, stream_size, header_checksum, asked: blocks.header_size, decoder }
}

// Reads the next site's runs. Returns false if the stream has ended, and all of it is sound.
pub fn Scan.read_runs<E>(edit self, fetch: fn(Size, Size) -> List<u8>? fails E) -> Bool
    fails Refusal | E {
  claim @haplotypes == old @haplotypes
  claim if succeeds and result {
    transform.are_run_ends(@decoder.ends, @haplotypes) and @sites == old @sites + 1
  }

  loop {
    decreases @stream_size - @asked

    has_site = @decode_site() catch refusal { fail @refuse(refusal) }
    if has_site { return true }
    if @asked == @stream_size {
      if not @decoder.has_ended { fail @refuse(:truncated) }
      return false
    }

    piece = ranges.ask_for(@asked, min(@stream_size - @asked, full_block_size), fetch)
    @decoder.push(piece)
    @asked += piece.size
  }
}

// Returns false if the bytes so far hold no more sites.
fn Scan.decode_site(edit self) -> Bool fails Refusal {
  var stated: Haplotypes? = @haplotypes
  if @decoder.read_runs(edit stated, proof_only([])) is none { return false }
  @sites += 1
  true
}

// The bytes that led to a refusal may only have been garbled, so the next call asks for them again.
fn Scan.refuse(edit self, refusal: Refusal) -> Refusal {
  @asked -= @decoder.reader.unread().size
  @decoder.drop_unread()
  refusal
}

// Checks the rest of the stream, and returns how many sites it has in all.
pub fn Scan.count_all<E>(edit self, fetch: fn(Size, Size) -> List<u8>? fails E) -> Size
    fails Refusal | E {
  claim @haplotypes == old @haplotypes

  while @read_runs(fetch) { decreases @stream_size - @sites }

  @sites
}

// Returns a trail that leads from the latest block back to the first.
pub fn Scan.trail(self) -> Trail {
  Trail.new(
    Mark { at: blocks.header_size, checksum: @header_checksum },
    Mark { at: @asked - @decoder.reader.unread().size, checksum: @decoder.reader.checksum },
    max_payload: blocks.largest_payload(@haplotypes),
  )
}
