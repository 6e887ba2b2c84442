// Lemmas about how a stream's meaning changes as bytes are added to it.

part of meaning

// Whether a payload holds the sites that take `before` to `after`, whatever follows it.
pub spec fn holds_sites(
  payload: [u8],
  haplotypes: Haplotypes,
  before: [List<Bool>],
  after: [List<Bool>],
) -> Bool {
  opaque
  every more: More {
    of_payload(payload + more.bytes, haplotypes, before)
      == of_payload(more.bytes, haplotypes, after)
  }
}

// Whether these are a header and whole blocks that hold these sites, whatever follows them.
pub spec fn begins_stream(
  bytes: [u8],
  checksum: u32,
  has_landmarks: Bool,
  haplotypes: Haplotypes,
  sites: [List<Bool>],
) -> Bool {
  opaque
  every more: More {
    of(bytes + more.bytes) == of_blocks(more.bytes, checksum, has_landmarks, haplotypes, sites)
  }
}

pub proof fn code_adds_site(
  payload: [u8],
  code: [u8],
  ends: [u32],
  haplotypes: Haplotypes,
  before: [List<Bool>],
  sites: [List<Bool>],
) {
  spec after = sites + [next_site(haplotypes, sites, ends)]

  require holds_sites(payload, haplotypes, before, sites)
  require transform.are_run_ends(ends, haplotypes), run_code.is_code_of(code, ends)

  claim holds_sites(payload + code, haplotypes, before, after)

  prove every more: More {
    of_payload(payload + code + more.bytes, haplotypes, before)
      == of_payload(more.bytes, haplotypes, after)
  } by {
    both = More { bytes: code + more.bytes }
    prove of_payload(payload + both.bytes, haplotypes, before)
      == of_payload(both.bytes, haplotypes, sites)
    run_code.reads_back(code, more.bytes, haplotypes, ends)
  }
}

pub proof fn header_begins_stream(header: [u8], checksum: u32, haplotypes: Haplotypes) {
  require blocks.is_header(header, haplotypes, checksum)
  claim begins_stream(header, checksum, blocks.says_landmarks(header), haplotypes, [])
}

pub proof fn block_adds_sites(
  bytes: [u8],
  block: [u8],
  payload: [u8],
  previous: u32,
  checksum: u32,
  has_landmarks: Bool,
  haplotypes: Haplotypes,
  before: [List<Bool>],
  after: [List<Bool>],
) {
  require begins_stream(bytes, previous, has_landmarks, haplotypes, before),
    holds_sites(codes_in(payload, has_landmarks), haplotypes, before, after)
  require blocks.is_block(block, payload, previous, checksum),
    0 < payload.size <= max_payload(haplotypes)
  claim begins_stream(bytes + block, checksum, has_landmarks, haplotypes, after)

  payload_is_read(codes_in(payload, has_landmarks), haplotypes, before, after)
  blocks.block_is_accepted(block, payload, previous, checksum, max_payload(haplotypes))
  prove every more: More {
    of(bytes + block + more.bytes)
      == of_blocks(more.bytes, checksum, has_landmarks, haplotypes, after)
  } by {
    both = More { bytes: block + more.bytes }
    prove of(bytes + both.bytes)
      == of_blocks(both.bytes, previous, has_landmarks, haplotypes, before)
  }
}

// How far a stream with landmarks has got: the bytes that have left its writer, and its sites.
pub spec data Progress { taken: List<u8>, haplotypes: Haplotypes, sites: List<List<Bool>> }

pub spec fn Progress.is_that_of(self, writer: blocks.Writer) -> Bool {
  begins_stream(@taken + writer.output, writer.checksum, true, @haplotypes, @sites)
}

// Whether a writer has only added blocks that one who reads from the start will skip.
pub spec fn adds_no_sites(before: blocks.Writer, after: blocks.Writer) -> Bool {
  every progress: Progress {
    if progress.is_that_of(before) { progress.is_that_of(after) }
  }
}

pub proof fn block_is_skipped(before: blocks.Writer, after: blocks.Writer, payload: [u8]) {
  require before.output.is_prefix_of(after.output), 0 < payload.size <= 4096, payload[0] != 0
  require blocks.is_block(
    after.output[before.output.size..],
    payload,
    before.checksum,
    after.checksum,
  )
  claim adds_no_sites(before, after)

  block = after.output[before.output.size..]
  prove every progress: Progress {
    if progress.is_that_of(before) { progress.is_that_of(after) }
  } by {
    block_adds_sites(
      progress.taken + before.output,
      block,
      payload,
      before.checksum,
      after.checksum,
      true,
      progress.haplotypes,
      progress.sites,
      progress.sites,
    )
  }
}

pub proof fn payload_is_read(
  payload: [u8],
  haplotypes: Haplotypes,
  before: [List<Bool>],
  after: [List<Bool>],
) {
  require holds_sites(payload, haplotypes, before, after)
  claim of_payload(payload, haplotypes, before)
    == Meaning { haplotypes, sites: after, refusal: none }
}

pub proof fn empty_block_ends_stream(
  bytes: [u8],
  block: [u8],
  previous: u32,
  checksum: u32,
  has_landmarks: Bool,
  haplotypes: Haplotypes,
  sites: [List<Bool>],
) {
  require begins_stream(bytes, previous, has_landmarks, haplotypes, sites),
    blocks.is_block(block, [], previous, checksum)
  claim of(bytes + block) == Meaning { haplotypes, sites, refusal: none }

  blocks.block_is_accepted(block, [], previous, checksum, max_payload(haplotypes))
  unfold begins_stream
  end = More { bytes: block }
  prove of(bytes + end.bytes) == of_blocks(end.bytes, previous, has_landmarks, haplotypes, sites)
}

// How the meaning of some bytes is related to that of the same bytes with more after them.
pub spec fn leads_to(short: Meaning, long: Meaning, is_longer: Bool) -> Bool {
  short.sites.is_prefix_of(long.sites)
    and (short.haplotypes is none or short.haplotypes == long.haplotypes)
    and (short.refusal == :truncated
      or (short.sites == long.sites
        and long.refusal
          == if short.refusal is none and is_longer {
            some(Refusal.trailing_bytes)
          } else {
            short.refusal
          }))
}

// More bytes never take back a site, and only mend a stream that was truncated.
pub proof fn more_bytes(stream: [u8], more: [u8]) {
  claim leads_to(of(stream), of(stream + more), not more.is_empty())

  if blocks.header_problem(stream) is none {
    more_blocks(
      stream[12..],
      more,
      blocks.number_at(stream, 8),
      blocks.says_landmarks(stream),
      blocks.number_at(stream, 4),
      [],
    )
  }
}

proof fn more_blocks(
  bytes: [u8],
  more: [u8],
  checksum: u32,
  has_landmarks: Bool,
  haplotypes: Haplotypes,
  sites: [List<Bool>],
) {
  decreases bytes.size
  claim leads_to(
    of_blocks(bytes, checksum, has_landmarks, haplotypes, sites),
    of_blocks(bytes + more, checksum, has_landmarks, haplotypes, sites),
    not more.is_empty(),
  )

  problem = blocks.block_problem(bytes, checksum, max_payload(haplotypes))

  if problem is none {
    size = blocks.number_at(bytes, 0)
    after = of_payload(codes_in(bytes[4..4 + size], has_landmarks), haplotypes, sites).sites
    more_blocks(
      bytes[size + 8..],
      more,
      blocks.number_at(bytes, 4 + size),
      has_landmarks,
      haplotypes,
      after,
    )
  }
}

pub proof fn changed_byte(stream: [u8], at: Int, byte: u8) {
  spec changed = stream.with_item_at(at, byte)

  require 0 <= at < stream.size,
    byte != stream[at],
    of(stream).refusal is none,
    not is_block_size(stream, at)

  claim of(changed).refusal is not none, of(changed).sites == of(stream[..at]).sites

  blocks.changed_header(stream, at, byte)
  if at >= 12 {
    changed_blocks(
      stream[12..],
      at - 12,
      byte,
      blocks.number_at(stream, 8),
      blocks.says_landmarks(stream),
      blocks.number_at(stream, 4),
      [],
    )
  }
}

proof fn changed_blocks(
  bytes: [u8],
  at: Int,
  byte: u8,
  checksum: u32,
  has_landmarks: Bool,
  haplotypes: Haplotypes,
  sites: [List<Bool>],
) {
  spec changed = bytes.with_item_at(at, byte)

  require 0 <= at < bytes.size, byte != bytes[at], not is_size_in_blocks(bytes, at)
  require of_blocks(bytes, checksum, has_landmarks, haplotypes, sites).refusal is none
  decreases bytes.size

  claim of_blocks(changed, checksum, has_landmarks, haplotypes, sites).refusal is not none
  claim of_blocks(changed, checksum, has_landmarks, haplotypes, sites).sites
    == of_blocks(bytes[..at], checksum, has_landmarks, haplotypes, sites).sites

  blocks.changed_block(bytes, at, byte, checksum, max_payload(haplotypes))
  size = blocks.number_at(bytes, 0)
  next = size + 8
  if at >= next {
    prove bytes == bytes[..at] + bytes[at..] and changed == bytes[..at] + changed[at..]
    blocks.block_is_decided(bytes[..at], bytes[at..], checksum, max_payload(haplotypes))
    after = of_payload(codes_in(bytes[4..4 + size], has_landmarks), haplotypes, sites).sites
    changed_blocks(
      bytes[next..],
      at - next,
      byte,
      blocks.number_at(bytes, 4 + size),
      has_landmarks,
      haplotypes,
      after,
    )
  }
}
