// A stream that the caller holds, as a count or a region reads it. With no landmarks that's done by
// a Scan, and with them by Stretches. This is the one place that chooses between the two.

import ./blocks
import ./first_block
import ./landmarks { Trailer }
import ./ranges
import ./refusal { Refusal }
import ./scan { Scan }
import ./stretches { Landmark, Stretches }
import ./transform { Haplotypes }

// A region went past the end of a stream, which has this many sites.
pub data PastTheEnd { sites: Size }

PastTheEnd is Shown {
  fn text(self) -> Text {
    "the region goes past the end of the stream's {@sites.with_noun("site", "sites")}"
  }
}

pub type Source = plain(Scan) | indexed(Stretches)

// Checks the header, and if there are landmarks, that the stream begins and ends as it should.
pub fn Source.open<E>(
  stream_size: Size,
  fetch: fn(Size, Size) -> List<u8>? fails E,
  max_haplotypes: Size,
) -> Source fails Refusal | E {
  header = ranges.ask_for(0, min(stream_size, blocks.header_size), fetch)
  var reader = blocks.Reader.new()
  reader.push(header)
  haplotypes = Int(reader.read_header() else fail Refusal.truncated)
  if haplotypes > max_haplotypes { fail Refusal.too_many_haplotypes(max_haplotypes) }
  if not reader.has_landmarks { return :plain(Scan.new(reader, haplotypes, stream_size)) }

  if stream_size < header.size + landmarks.tail_size { fail Refusal.truncated }
  tail = ranges.ask_for(stream_size - landmarks.tail_size, landmarks.tail_size, fetch)
  trailer = Trailer.read(header, tail, stream_size)
  first_block.check(trailer.root, haplotypes, stream_size, fetch)
  :indexed(Stretches.new(trailer, haplotypes, stream_size))
}

pub fn Source.haplotypes(self) -> Haplotypes {
  match self {
    :plain(scan) => scan.haplotypes
    :indexed(stretches) => stretches.haplotypes
  }
}

// Only a stream with landmarks has one.
pub fn Source.trailer(self) -> Trailer? {
  if self is :indexed(stretches) { stretches.trailer } else { none }
}

// With no landmarks, this reads and checks the rest of the stream.
pub fn Source.count_sites<E>(edit self, fetch: fn(Size, Size) -> List<u8>? fails E) -> Size
    fails Refusal | E {
  match edit self {
    :plain(scan) => scan.count_all(fetch)
    :indexed(stretches) => stretches.trailer.sites
  }
}

// Gets ready to read from as near to this site as it can, without passing it. Returns the landmark
// that it's then at, or none if it's at the very start.
pub fn Source.start_near<E>(
  edit self,
  site: Int,
  fetch: fn(Size, Size) -> List<u8>? fails E,
) -> Landmark? fails Refusal | E {
  require site >= 0
  claim @haplotypes() == (old self).haplotypes()
  claim if succeeds and result is some(landmark) {
    landmark.site <= site and landmark.order.rows.size == @haplotypes()
  }

  match edit self {
    :plain(_) => none
    :indexed(stretches) => stretches.start_near(site, fetch)
  }
}

// Reads the next site's runs, which `ends` then gives.
pub fn Source.read_runs<E>(edit self, fetch: fn(Size, Size) -> List<u8>? fails E)
    fails Refusal | PastTheEnd | E {
  claim @haplotypes() == (old self).haplotypes()
  claim if succeeds { transform.are_run_ends(@ends(), @haplotypes()) }

  match edit self {
    :plain(scan) => if not scan.read_runs(fetch) { fail PastTheEnd { sites: scan.sites } }
    :indexed(stretches) => stretches.read_runs(fetch)
  }
}

pub fn Source.ends(self) -> [u32] {
  match self {
    :plain(scan) => scan.decoder.ends
    :indexed(stretches) => stretches.ends
  }
}

// Turns round after the site that was last read, to go back as far as site `first`. Returns how
// much of the latest block's payload had been read.
pub fn Source.turn(edit self, first: Size) -> Size {
  claim @haplotypes() == (old self).haplotypes()

  match edit self {
    :plain(scan) => scan.turn()
    :indexed(stretches) => stretches.turn(first)
  }
}

// Once it has turned, returns the payload of the latest block, and then of each one before that.
pub fn Source.read_back<E>(edit self, fetch: fn(Size, Size) -> List<u8>? fails E) -> List<u8>
    fails Refusal | E {
  claim @haplotypes() == (old self).haplotypes()
  claim if succeeds { @bytes_behind() < (old self).bytes_behind() }

  match edit self {
    :plain(scan) => scan.read_back(fetch)
    :indexed(stretches) => stretches.read_back(fetch)
  }
}

// Each block that's read back uses some of these up.
pub spec fn Source.bytes_behind(self) -> Int {
  match self {
    :plain(scan) => scan.trail.end.at
    :indexed(stretches) => stretches.walk.allowance
  }
}

// Checks what's left to check once a region, which ends before site `end`, has given all its sites.
pub fn Source.check_rest<E>(edit self, end: Int, fetch: fn(Size, Size) -> List<u8>? fails E)
    fails Refusal | PastTheEnd | E {
  claim @haplotypes() == (old self).haplotypes()

  match edit self {
    :plain(scan) => {
      sites = scan.count_all(fetch)
      if end > sites { fail PastTheEnd { sites } }
    }
    :indexed(stretches) => stretches.check_rest(fetch)
  }
}
