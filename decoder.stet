// Turns the bytes of a stream, in order, into each site's runs. An Unpacker uses it, and so does a
// Scan, for a count or a region of a stream with no landmarks.

import ./blocks
import ./meaning { Meaning, More }
import ./refusal { Refusal }
import ./run_code
import ./transform { Haplotypes }

pub type Decoder {
  pub readonly max_haplotypes: Size,
  pub reader: blocks.Reader,
  block: List<u8> = [],
  pub readonly block_used: Size = 0,
  pub readonly has_ended: Bool = false,
  pub readonly ends: List<u32> = [],
} where block_used <= block.size

pub fn Decoder.new(max_haplotypes: Size, take reader: blocks.Reader) -> Decoder {
  Decoder { max_haplotypes, reader }
}

pub fn Decoder.push(edit self, bytes: [u8]) { @reader.push(bytes) }

// Reads the next site's runs into `ends`, and returns how many rows they cover. Returns none if the
// bytes so far hold no more sites. `stated` is the header's number, once that has been read.
// `sites` are those before this one, which only the claims need, to say what the runs mean.
pub fn Decoder.read_runs(
  edit self,
  edit stated: Haplotypes?,
  sites: ProofOnly<List<List<Bool>>>,
) -> Haplotypes? fails Refusal {
  spec expected = (old self).outlook(old stated, sites, [])

  proved require @fits(stated),
    sites.is_empty() or (stated is some(rows) and rows <= @max_haplotypes)
  claim never panics
  claim @fits(stated),
    @max_haplotypes == old @max_haplotypes,
    old stated is none or stated == old stated
  claim @bytes_left() <= (old self).bytes_left()
  claim if succeeds and result is some(haplotypes) {
    transform.are_run_ends(@ends, haplotypes)
      and stated == haplotypes
      and haplotypes <= @max_haplotypes
      and @bytes_left() < (old self).bytes_left()
      and every more: More {
        @outlook(stated, sites + [meaning.next_site(haplotypes, sites, @ends)], more.bytes)
          == (old self).outlook(old stated, sites, more.bytes)
      }
  } else {
    expected.sites == sites and every more: More {
      @outlook(stated, sites, more.bytes) == (old self).outlook(old stated, sites, more.bytes)
    }
  }

  claim if succeeds and result is none {
    stated == expected.haplotypes
      and expected.refusal == if @has_ended { none } else { some(Refusal.truncated) }
  }

  claim if fails refusal { expected.refusal == refusal and refusal != :truncated }

  spec unread = @reader.unread()
  prove unread + [] == unread
  if stated is none {
    proof unfold meaning.of
    stated = Int(try @reader.read_header())
    prove every more: More {
      @outlook(stated, sites, more.bytes) == (old self).outlook(none, sites, more.bytes)
    } by {
      blocks.header_is_decided(unread, more.bytes)
      unfold meaning.of
    }
  }

  haplotypes = try stated
  spec nothing = More { bytes: [] }
  prove @outlook(stated, sites, nothing.bytes) == expected
  if haplotypes > @max_haplotypes { fail :too_many_haplotypes(@max_haplotypes) }

  while @block_used == @block.size and not @has_ended {
    invariant @fits(stated) and @max_haplotypes == old @max_haplotypes
    invariant @bytes_left() <= (old self).bytes_left()
    invariant every more: More {
      @outlook(stated, sites, more.bytes) == (old self).outlook(old stated, sites, more.bytes)
    }

    decreases @reader.unread().size

    spec before = self
    prove @outlook(stated, sites, nothing.bytes) == expected
    prove @reader.unread() + nothing.bytes == @reader.unread()
    block = try @reader.read_block(blocks.largest_payload(haplotypes))
    start = blocks.start_of_sites(block, @reader.has_landmarks)
    (@block, @block_used) = (block, start)
    @has_ended = @block.is_empty()
    prove @block[@block_used..] == meaning.codes_in(@block, @reader.has_landmarks)
    prove every more: More {
      @outlook(stated, sites, more.bytes) == before.outlook(stated, sites, more.bytes)
    } by {
      blocks.block_is_decided(
        before.reader.unread(),
        more.bytes,
        before.reader.checksum,
        meaning.max_payload(haplotypes),
      )
    }
  }

  prove @outlook(stated, sites, nothing.bytes) == expected
  if @has_ended {
    if not @reader.unread().is_empty() { fail :trailing_bytes }
    return none
  }

  size = run_code.read(@block[@block_used..], haplotypes, edit @ends) else fail :malformed
  prove @block[@block_used..][size..] == @block[@block_used + size..]
  @block_used += size
  haplotypes
}

// Does the same, for a caller that read the header itself and claims nothing about what the runs
// mean. Returns false if the bytes so far hold no more sites.
pub fn Decoder.read_runs_after_header(edit self, haplotypes: Haplotypes) -> Bool fails Refusal {
  proved require @fits(haplotypes)

  // Given a number, `read_runs` reads no header and leaves the number as it is.
  var stated: Haplotypes? = haplotypes
  @read_runs(edit stated, sites: proof_only([])) is not none
}

// How much of the stream has been pushed and not yet decoded. Each site uses some of it up.
pub spec fn Decoder.bytes_left(self) -> Int { @reader.unread().size + @block.size - @block_used }

// Nothing is read before the header, or after the last block.
pub spec fn Decoder.fits(self, stated: Haplotypes?) -> Bool {
  (stated is not none or (@reader.checksum == 0 and @block.is_empty() and not @has_ended))
    and (not @has_ended or @block.is_empty())
}

// What the whole stream will turn out to mean, if these sites have been read and `more` follows.
pub spec fn Decoder.outlook(self, stated: Haplotypes?, sites: [List<Bool>], more: [u8]) -> Meaning {
  bytes = @reader.unread() + more
  haplotypes = stated else return meaning.of(bytes).within(@max_haplotypes)
  if @has_ended {
    return meaning.of_end(bytes, haplotypes, sites).within(@max_haplotypes)
  }

  rest = meaning.of_payload(@block[@block_used..], haplotypes, sites)
  if rest.refusal is not none { return rest.within(@max_haplotypes) }
  meaning.of_blocks(bytes, @reader.checksum, @reader.has_landmarks, haplotypes, rest.sites)
    .within(@max_haplotypes)
}
