// What any bytes mean as a stream: the sites that they hold, and why they're refused, if they are.
// The Packer and the Unpacker are each proved against this. None of it is compiled.

import ./blocks
import ./refusal { Refusal }
import ./run_code
import ./transform { Haplotypes }

part proofs/meaning

// The sites are those before any damage. There are no haplotypes unless the header is sound.
pub spec data Meaning { haplotypes: Int?, sites: List<List<Bool>>, refusal: Refusal? }

// Any bytes at all, for a claim about whatever comes next.
pub spec data More { bytes: List<u8> }

pub spec fn of(stream: [u8]) -> Meaning {
  opaque
  if blocks.header_problem(stream) is some(refusal) {
    return Meaning { haplotypes: none, sites: [], refusal }
  }

  of_blocks(
    stream[12..],
    blocks.number_at(stream, 8),
    blocks.says_landmarks(stream),
    blocks.number_at(stream, 4),
    [],
  )
}

// Whether it's a sound stream of just these sites.
pub spec fn Meaning.is_whole(self, haplotypes: Int, sites: [List<Bool>]) -> Bool {
  @haplotypes == haplotypes and @sites == sites and @refusal is none
}

// What it means to a reader that has a limit.
pub spec fn Meaning.within(self, max_haplotypes: Size) -> Meaning {
  if @haplotypes is some(haplotypes) and haplotypes > max_haplotypes {
    return Meaning { haplotypes, sites: [], refusal: :too_many_haplotypes(max_haplotypes) }
  }

  self
}

// Reads on from the start of a block, given the checksum and the sites before it.
pub spec fn of_blocks(
  bytes: [u8],
  checksum: u32,
  has_landmarks: Bool,
  haplotypes: Haplotypes,
  sites: [List<Bool>],
) -> Meaning {
  decreases bytes.size
  claim result.haplotypes == haplotypes, sites.is_prefix_of(result.sites)

  if blocks.block_problem(bytes, checksum, max_payload(haplotypes)) is some(refusal) {
    return Meaning { haplotypes, sites, refusal }
  }

  size = blocks.number_at(bytes, 0)
  if size == 0 { return of_end(bytes[8..], haplotypes, sites) }
  payload = of_payload(codes_in(bytes[4..4 + size], has_landmarks), haplotypes, sites)
  if payload.refusal is not none { return payload }
  of_blocks(
    bytes[size + 8..],
    blocks.number_at(bytes, 4 + size),
    has_landmarks,
    haplotypes,
    payload.sites,
  )
}

// The part of a block's payload that holds sites. With landmarks, that's what follows a zero.
pub spec fn codes_in(payload: [u8], has_landmarks: Bool) -> [u8] {
  if not has_landmarks { return payload }
  if payload.size > 0 and payload[0] == 0 { payload[1..] } else { [] }
}

// Reads the sites of one block.
pub spec fn of_payload(bytes: [u8], haplotypes: Haplotypes, sites: [List<Bool>]) -> Meaning {
  decreases bytes.size
  claim result.haplotypes == haplotypes, sites.is_prefix_of(result.sites)
  claim result.refusal is none or result.refusal == :malformed

  if bytes.is_empty() { return Meaning { haplotypes, sites, refusal: none } }
  runs = run_code.runs_in(bytes, haplotypes)
    else return Meaning { haplotypes, sites, refusal: :malformed }
  of_payload(bytes[runs.size..], haplotypes, sites + [next_site(haplotypes, sites, runs.ends)])
}

// Reads what follows the empty block.
pub spec fn of_end(bytes: [u8], haplotypes: Haplotypes, sites: [List<Bool>]) -> Meaning {
  Meaning { haplotypes, sites, refusal: if bytes.is_empty() { none } else { :trailing_bytes } }
}

pub spec fn next_site(haplotypes: Int, sites: [List<Bool>], ends: [u32]) -> [Bool] {
  transform.site_from(transform.order_after(haplotypes, sites), ends)
}

// A block is closed at 4,096 bytes, so one more site is as far past that as it can get.
pub spec fn max_payload(haplotypes: Haplotypes) -> Int {
  4095 + (3 * (haplotypes + 1)).ceil_div(16)
}

// Whether a position in a sound stream is one of the four bytes that give a block's size.
pub spec fn is_block_size(stream: [u8], at: Int) -> Bool {
  12 <= at < stream.size and is_size_in_blocks(stream[12..], at - 12)
}

spec fn is_size_in_blocks(bytes: [u8], at: Int) -> Bool {
  decreases bytes.size

  next = blocks.number_at(bytes, 0) + 8
  at < 4 or (next <= at < bytes.size and is_size_in_blocks(bytes[next..], at - next))
}
