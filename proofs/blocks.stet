// Lemmas about headers and blocks.

part of blocks

proof fn crc_joins(previous: u32, a: [u8], b: [u8]) {
  claim crc.crc32c_of(crc.crc32c_of(previous, a), b) == crc.crc32c_of(previous, a + b)

  prove (a + b)[..a.size] == a and (a + b)[a.size..] == b

  crc.register_after_prefix(~previous, 0x82f6_3b78, a + b, a.size, a.size)
  crc.register_after_split(~previous, 0x82f6_3b78, a + b, a.size, b.size)
}

proof fn number_is_kept(bytes: [u8], more: [u8], at: Int) {
  require 0 <= at, at + 4 <= bytes.size
  claim number_at(bytes + more, at) == number_at(bytes, at)
}

// Once a header has been judged, later bytes don't change that.
pub proof fn header_is_decided(bytes: [u8], more: [u8]) {
  require header_problem(bytes) != :truncated
  claim header_problem(bytes + more) == header_problem(bytes)
  claim if header_problem(bytes) is none {
    number_at(bytes + more, 4) == number_at(bytes, 4)
      and number_at(bytes + more, 8) == number_at(bytes, 8)
      and (bytes + more)[header_size..] == bytes[header_size..] + more
  }

  unfold header_problem
  if bytes.size >= header_size {
    prove (bytes + more)[..header_size] == bytes[..header_size]
    number_is_kept(bytes, more, 4)
    number_is_kept(bytes, more, 8)
  }
}

// Nor do they for a block.
pub proof fn block_is_decided(bytes: [u8], more: [u8], previous: u32, max_payload: Int) {
  require block_problem(bytes, previous, max_payload) != :truncated
  claim block_problem(bytes + more, previous, max_payload)
    == block_problem(bytes, previous, max_payload)
  claim if block_problem(bytes, previous, max_payload) is none {
    size = number_at(bytes, 0)
    number_at(bytes + more, 0) == size
      and number_at(bytes + more, 4 + size) == number_at(bytes, 4 + size)
      and (bytes + more)[4..4 + size] == bytes[4..4 + size]
      and (bytes + more)[size + 8..] == bytes[size + 8..] + more
  }

  unfold block_problem
  number_is_kept(bytes, more, 0)
  size = number_at(bytes, 0)
  if bytes.size >= size + 8 {
    prove (bytes + more)[..size + 8] == bytes[..size + 8]
    number_is_kept(bytes, more, 4 + size)
  }
}

pub proof fn block_is_accepted(
  block: [u8],
  payload: [u8],
  previous: u32,
  checksum: u32,
  max_payload: Int,
) {
  require is_block(block, payload, previous, checksum), payload.size <= max_payload
  claim block_problem(block, previous, max_payload) is none

  unfold block_problem
  prove block[..block.size] == block
}
