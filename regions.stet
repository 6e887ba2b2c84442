// Answers questions about a stream that the caller holds, by asking for ranges of its bytes.

import ./blocks
import ./landmarks { Trailer }
import ./ranges
import ./refusal { Refusal }
import ./scan { Scan }
import ./transform { Haplotypes }

pub data Counts { haplotypes: Haplotypes, sites: Size }

// How a stream can be read, once its header has been.
type Layout = plain(Scan) | indexed(Trailer)

pub fn count<E>(
  stream_size: Size,
  fetch: fn(Size, Size) -> List<u8>? fails E,
  max_haplotypes: Size,
) -> Counts fails Refusal | E {
  (haplotypes, layout) = read_layout(stream_size, fetch, max_haplotypes)
  match take layout {
    :indexed(trailer) => Counts { haplotypes, sites: trailer.sites }
    :plain(start) => {
      var rest = start
      while rest.read_runs(fetch) {}
      Counts { haplotypes, sites: rest.sites }
    }
  }
}

// Checks the header, and if there are landmarks, that the stream ends where it should.
fn read_layout<E>(
  stream_size: Size,
  fetch: fn(Size, Size) -> List<u8>? fails E,
  max_haplotypes: Size,
) -> (Haplotypes, Layout) fails Refusal | E {
  header = ranges.ask_for(0, min(stream_size, blocks.header_size), fetch)
  var reader = blocks.Reader.new()
  reader.push(header)
  haplotypes = Int(reader.read_header() else fail Refusal.truncated)
  if haplotypes > max_haplotypes { fail Refusal.too_many_haplotypes(max_haplotypes) }
  if not reader.has_landmarks {
    return (haplotypes, :plain(Scan.new(reader, haplotypes, stream_size)))
  }

  if stream_size < header.size + landmarks.tail_size { fail Refusal.truncated }
  tail = ranges.ask_for(stream_size - landmarks.tail_size, landmarks.tail_size, fetch)
  (haplotypes, :indexed(Trailer.read(header, tail, stream_size)))
}
