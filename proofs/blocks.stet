// Lemmas about headers and blocks.

part of blocks

proof fn crc_joins(previous: u32, a: [u8], b: [u8]) {
  claim crc.crc32c_of(crc.crc32c_of(previous, a), b) == crc.crc32c_of(previous, a + b)

  prove (a + b)[..a.size] == a and (a + b)[a.size..] == b

  crc.register_after_prefix(~previous, 0x82f6_3b78, a + b, a.size, a.size)
  crc.register_after_split(~previous, 0x82f6_3b78, a + b, a.size, b.size)
}

proof fn number_is_kept(bytes: [u8], more: [u8], at: Int) {
  require 0 <= at, at + 4 <= bytes.size
  claim number_at(bytes + more, at) == number_at(bytes, at)
}

// Once a header has been judged, later bytes don't change that.
pub proof fn header_is_decided(bytes: [u8], more: [u8]) {
  require header_problem(bytes) != :truncated
  claim header_problem(bytes + more) == header_problem(bytes)
  claim if header_problem(bytes) is none {
    number_at(bytes + more, 4) == number_at(bytes, 4)
      and number_at(bytes + more, 8) == number_at(bytes, 8)
      and (bytes + more)[header_size..] == bytes[header_size..] + more
  }

  unfold header_problem
  if bytes.size >= header_size {
    prove (bytes + more)[..header_size] == bytes[..header_size]
    number_is_kept(bytes, more, 4)
    number_is_kept(bytes, more, 8)
  }
}

// Nor do they for a block.
pub proof fn block_is_decided(bytes: [u8], more: [u8], previous: u32, max_payload: Int) {
  require block_problem(bytes, previous, max_payload) != :truncated
  claim block_problem(bytes + more, previous, max_payload)
    == block_problem(bytes, previous, max_payload)
  claim if block_problem(bytes, previous, max_payload) is none {
    size = number_at(bytes, 0)
    number_at(bytes + more, 0) == size
      and number_at(bytes + more, 4 + size) == number_at(bytes, 4 + size)
      and (bytes + more)[4..4 + size] == bytes[4..4 + size]
      and (bytes + more)[size + 8..] == bytes[size + 8..] + more
  }

  unfold block_problem
  number_is_kept(bytes, more, 0)
  size = number_at(bytes, 0)
  if bytes.size >= size + 8 {
    prove (bytes + more)[..size + 8] == bytes[..size + 8]
    number_is_kept(bytes, more, 4 + size)
  }
}

pub proof fn block_is_accepted(
  block: [u8],
  payload: [u8],
  previous: u32,
  checksum: u32,
  max_payload: Int,
) {
  require is_block(block, payload, previous, checksum), payload.size <= max_payload
  claim block_problem(block, previous, max_payload) is none

  unfold block_problem
  prove block[..block.size] == block
}

// A checksum always notices one changed byte.
proof fn changed_part(part: [u8], at: Int, byte: u8, previous: u32) {
  require is_sound(part, previous), 0 <= at < part.size, byte != part[at]
  claim not is_sound(part.with_item_at(at, byte), previous)

  changed = part.with_item_at(at, byte)
  end = part.size - 4
  if at < end {
    prove changed[..end] == part[..end].with_item_at(at, byte)
      and changed[end..end + 4] == part[end..end + 4]
    crc.crc32c_shows_change(previous, part[..end], at, byte)
  } else {
    prove changed[..end] == part[..end]
      and changed[end..end + 4][at - end] != part[end..end + 4][at - end]
    prove number_at(changed, end) != number_at(part, end) by { cases at - end }
  }
}

// What becomes of a sound header if the bytes are cut at some position, or changed there.
pub proof fn changed_header(bytes: [u8], at: Int, byte: u8) {
  require header_problem(bytes) is none, 0 <= at < bytes.size, byte != bytes[at]
  claim (header_problem(bytes[..at]) is none) == (at >= header_size)
  claim at >= header_size or header_problem(bytes.with_item_at(at, byte)) is not none

  unfold header_problem
  if at < header_size {
    prove bytes.with_item_at(at, byte)[..header_size] == bytes[..header_size].with_item_at(at, byte)
    changed_part(bytes[..header_size], at, byte, 0)
  } else {
    prove bytes[..at][..header_size] == bytes[..header_size] and bytes[..at][..4] == bytes[..4]
  }
}

// The same for a block, after its size.
pub proof fn changed_block(bytes: [u8], at: Int, byte: u8, previous: u32, max_payload: Int) {
  spec end = number_at(bytes, 0) + block_overhead

  require block_problem(bytes, previous, max_payload) is none,
    4 <= at < bytes.size,
    byte != bytes[at]

  claim (block_problem(bytes[..at], previous, max_payload) is none) == (at >= end)
  claim at >= end or block_problem(bytes.with_item_at(at, byte), previous, max_payload) is not none

  unfold block_problem
  prove bytes[..at][0..4] == bytes[0..4] and bytes.with_item_at(at, byte)[0..4] == bytes[0..4]
  if at < end {
    prove bytes.with_item_at(at, byte)[..end] == bytes[..end].with_item_at(at, byte)
    changed_part(bytes[..end], at, byte, previous)
  } else {
    prove bytes[..at][..end] == bytes[..end]
  }
}
