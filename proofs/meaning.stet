// Lemmas about how a stream's meaning changes as bytes are added to it.

part of meaning

// Whether a payload holds the sites that take `before` to `after`, whatever follows it.
pub spec fn holds_sites(
  payload: [u8],
  haplotypes: Haplotypes,
  before: [List<Bool>],
  after: [List<Bool>],
) -> Bool {
  opaque
  every more: More {
    of_payload(payload + more.bytes, haplotypes, before)
      == of_payload(more.bytes, haplotypes, after)
  }
}

// Whether these are a header and whole blocks that hold these sites, whatever follows them.
pub spec fn begins_stream(
  bytes: [u8],
  checksum: u32,
  haplotypes: Haplotypes,
  sites: [List<Bool>],
) -> Bool {
  opaque
  every more: More {
    of(bytes + more.bytes) == of_blocks(more.bytes, checksum, haplotypes, sites)
  }
}

pub proof fn empty_holds_nothing(haplotypes: Haplotypes, sites: [List<Bool>]) {
  claim holds_sites([], haplotypes, sites, sites)

  unfold holds_sites
}

pub proof fn code_adds_site(
  payload: [u8],
  code: [u8],
  ends: [u32],
  haplotypes: Haplotypes,
  before: [List<Bool>],
  sites: [List<Bool>],
) {
  spec after = sites + [next_site(haplotypes, sites, ends)]

  require holds_sites(payload, haplotypes, before, sites)
  require transform.are_run_ends(ends, haplotypes), run_code.is_code_of(code, ends)

  claim holds_sites(payload + code, haplotypes, before, after)

  unfold holds_sites
  prove every more: More {
    of_payload(payload + code + more.bytes, haplotypes, before)
      == of_payload(more.bytes, haplotypes, after)
  } by {
    both = More { bytes: code + more.bytes }
    prove payload + code + more.bytes == payload + both.bytes
    prove of_payload(payload + both.bytes, haplotypes, before)
      == of_payload(both.bytes, haplotypes, sites)
    run_code.reads_back(code, more.bytes, haplotypes, ends)
    prove both.bytes[code.size..] == more.bytes
  }
}

pub proof fn header_begins_stream(header: [u8], checksum: u32, haplotypes: Haplotypes) {
  require blocks.is_header(header, haplotypes, checksum)
  claim begins_stream(header, checksum, haplotypes, [])

  unfold begins_stream
  prove every more: More {
    of(header + more.bytes) == of_blocks(more.bytes, checksum, haplotypes, [])
  } by {
    blocks.header_is_decided(header, more.bytes)
    unfold of
  }
}

pub proof fn block_adds_sites(
  bytes: [u8],
  block: [u8],
  payload: [u8],
  previous: u32,
  checksum: u32,
  haplotypes: Haplotypes,
  before: [List<Bool>],
  after: [List<Bool>],
) {
  require begins_stream(bytes, previous, haplotypes, before),
    holds_sites(payload, haplotypes, before, after)
  require blocks.is_block(block, payload, previous, checksum),
    0 < payload.size <= max_payload(haplotypes)
  claim begins_stream(bytes + block, checksum, haplotypes, after)

  payload_is_read(payload, haplotypes, before, after)
  blocks.block_is_accepted(block, payload, previous, checksum, max_payload(haplotypes))
  unfold begins_stream
  prove every more: More {
    of(bytes + block + more.bytes) == of_blocks(more.bytes, checksum, haplotypes, after)
  } by {
    both = More { bytes: block + more.bytes }
    prove bytes + block + more.bytes == bytes + both.bytes
    prove of(bytes + both.bytes) == of_blocks(both.bytes, previous, haplotypes, before)
    blocks.block_is_decided(block, more.bytes, previous, max_payload(haplotypes))
  }
}

pub proof fn payload_is_read(
  payload: [u8],
  haplotypes: Haplotypes,
  before: [List<Bool>],
  after: [List<Bool>],
) {
  require holds_sites(payload, haplotypes, before, after)
  claim of_payload(payload, haplotypes, before)
    == Meaning { haplotypes, sites: after, refusal: none }

  unfold holds_sites
  nothing = More { bytes: [] }
  prove of_payload(payload + nothing.bytes, haplotypes, before)
    == of_payload(nothing.bytes, haplotypes, after)
  prove payload + nothing.bytes == payload
}

pub proof fn empty_block_ends_stream(
  bytes: [u8],
  block: [u8],
  previous: u32,
  checksum: u32,
  haplotypes: Haplotypes,
  sites: [List<Bool>],
) {
  require begins_stream(bytes, previous, haplotypes, sites),
    blocks.is_block(block, [], previous, checksum)
  claim of(bytes + block) == Meaning { haplotypes, sites, refusal: none }

  blocks.block_is_accepted(block, [], previous, checksum, max_payload(haplotypes))
  unfold begins_stream
  end = More { bytes: block }
  prove of(bytes + end.bytes) == of_blocks(end.bytes, previous, haplotypes, sites)
}
