// Lemmas about headers and blocks.

part of blocks

// Once a header has been judged, later bytes don't change that.
pub proof fn header_is_decided(bytes: [u8], more: [u8]) {
  require header_problem(bytes) != :truncated
  claim header_problem(bytes + more) == header_problem(bytes)
  claim if header_problem(bytes) is none {
    number_at(bytes + more, 4) == number_at(bytes, 4)
      and number_at(bytes + more, 8) == number_at(bytes, 8)
      and says_landmarks(bytes + more) == says_landmarks(bytes)
      and (bytes + more)[header_size..] == bytes[header_size..] + more
  }
}

// Nor do they for a block.
pub proof fn block_is_decided(bytes: [u8], more: [u8], previous: u32, max_payload: Int) {
  require block_problem(bytes, previous, max_payload) != :truncated
  claim block_problem(bytes + more, previous, max_payload)
    == block_problem(bytes, previous, max_payload)
  claim if block_problem(bytes, previous, max_payload) is none {
    size = number_at(bytes, 0)
    number_at(bytes + more, 0) == size
      and number_at(bytes + more, 4 + size) == number_at(bytes, 4 + size)
      and (bytes + more)[4..4 + size] == bytes[4..4 + size]
      and (bytes + more)[size + 8..] == bytes[size + 8..] + more
  }
}

pub proof fn block_is_accepted(
  block: [u8],
  payload: [u8],
  previous: u32,
  checksum: u32,
  max_payload: Int,
) {
  require is_block(block, payload, previous, checksum), payload.size <= max_payload
  claim block_problem(block, previous, max_payload) is none
}

// A checksum always notices one changed byte.
proof fn changed_part(part: [u8], at: Int, byte: u8, previous: u32) {
  require is_sound(part, previous), 0 <= at < part.size, byte != part[at]
  claim not is_sound(part.with_item_at(at, byte), previous)

  end = part.size - 4
  if at < end { crc.crc32c_shows_change(previous, part[..end], at, byte) }
}

// What becomes of a sound header if the bytes are cut at some position, or changed there.
pub proof fn changed_header(bytes: [u8], at: Int, byte: u8) {
  require header_problem(bytes) is none, 0 <= at < bytes.size, byte != bytes[at]
  claim (header_problem(bytes[..at]) is none) == (at >= header_size)
  claim at >= header_size or header_problem(bytes.with_item_at(at, byte)) is not none

  if at < header_size { changed_part(bytes[..header_size], at, byte, 0) }
}

// The same for a block, after its size.
pub proof fn changed_block(bytes: [u8], at: Int, byte: u8, previous: u32, max_payload: Int) {
  spec end = number_at(bytes, 0) + block_overhead

  require block_problem(bytes, previous, max_payload) is none,
    4 <= at < bytes.size,
    byte != bytes[at]

  claim (block_problem(bytes[..at], previous, max_payload) is none) == (at >= end)
  claim at >= end or block_problem(bytes.with_item_at(at, byte), previous, max_payload) is not none

  if at < end { changed_part(bytes[..end], at, byte, previous) }
}
