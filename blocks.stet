// The stream's header, blocks and checksums. Numbers are 32 bits, and little-endian.
//
//   header   "HPK1", or "HPL1" if there are landmarks, the number of haplotypes, a checksum
//   block    the payload's size in bytes, the payload, a checksum
//
// A stream is a header and then blocks, of which the last, and only the last, is empty. Each
// checksum is the CRC-32C of the whole stream so far, so a block that's lost, repeated or moved is
// noticed. The earlier checksums are left out of it, because the CRC of any bytes followed by their
// own CRC is a constant, which would break that chain.
//
// With no landmarks, each payload is just sites. With them, its first byte is its Kind, and one who
// reads from the start checks every block and skips all but the sites.

// This reads outside bytes.
must not panic

import crc
import ./refusal { Refusal }
import ./run_code
import ./transform { Haplotypes }

part proofs/blocks

const plain_magic = "HPK1"
const landmarks_magic = "HPL1"
const magic_size = 4
pub const header_size = 12

const size_field_size = 4
pub const checksum_size = 4

// What a block adds to its payload.
pub const block_overhead = size_field_size + checksum_size

// A block holds whole sites, and is closed once it has this many bytes. This is part of the format,
// since a reader refuses a block that has grown further than one more site could take it.
pub const full_block_size = 4096

// The largest payload is that of a block that was a byte short of full, and took one more site.
pub fn largest_payload(haplotypes: Haplotypes) -> Size {
  full_block_size - 1 + run_code.max_size(haplotypes)
}

pub table Kind | byte: u8 {
  sites        | 0
  order        | 1
  index        | 2
  trailer      | 3
}

pub const kind_size = 1

// With landmarks, a block's *head* is its first bytes, which give its size and its kind.
pub const head_size = size_field_size + kind_size

// What a head says, before any checksum has vouched for it. The size is that of the whole block.
pub data Head { size: Size, has_sites: Bool }

pub fn Head.read(bytes: [u8]) -> Head {
  require bytes.size == head_size

  Head {
    size: Int(bytes.load_le32(0)) + block_overhead,
    has_sites: bytes[size_field_size] == Kind.sites.byte,
  }
}

// Where a payload's sites begin, which is at its end if it has none.
pub fn start_of_sites(payload: [u8], has_landmarks: Bool) -> Size {
  claim result <= payload.size

  if not has_landmarks { return 0 }
  if payload.first() == Kind.sites.byte { kind_size } else { payload.size }
}

// Holds the bytes that have been written and not yet taken.
pub type Writer {
  pub readonly output: List<u8> = [],
  pub readonly checksum: u32 = 0,
  pub readonly position: u64 = 0,  // The stream's size so far, in the 64 bits that an index has.
}

// Starts a stream by writing its header.
pub fn Writer.new(haplotypes: u32, has_landmarks: Bool = false) -> Writer {
  claim is_header(result.output, haplotypes, result.checksum)
  claim says_landmarks(result.output) == has_landmarks

  var writer = Writer {}
  magic = if has_landmarks { landmarks_magic } else { plain_magic }
  writer.put_checked(magic, haplotypes.le_bytes())
  writer
}

// Writes a block. An empty one ends the stream.
pub fn Writer.put_block(edit self, payload: [u8]) {
  require payload.size < 1 << 32
  claim (old @output).is_prefix_of(@output)
    and is_block(@output[old @output.size..], payload, old @checksum, @checksum)

  @put_checked(u32(payload.size).le_bytes(), payload)
}

pub fn Writer.take_output(edit self) -> List<u8> { @output.take() }

fn Writer.put_checked(edit self, prefix: [u8], body: [u8]) {
  spec size = prefix.size + body.size

  claim @output.size == old @output.size + size + 4, (old @output).is_prefix_of(@output)
  claim @output[old @output.size..][..prefix.size] == prefix,
    @output[old @output.size..][prefix.size..size] == body
  claim number_at(@output[old @output.size..], size) == @checksum,
    is_sound(@output[old @output.size..], old @checksum)

  @checksum = crc.crc32c(crc.crc32c(@checksum, prefix), body)
  @output.extend(prefix)
  @output.extend(body)
  @output.put_le32(@checksum)
  @position +%= u64(prefix.size + body.size + 4)
}

// Whether these are a stream's last twelve bytes: a checksum, and the empty block that follows it.
pub fn is_end(bytes: [u8]) -> Bool {
  require bytes.size == 4 + block_overhead

  bytes.load_le32(4) == 0 and bytes.load_le32(8) == crc.crc32c(bytes.load_le32(0), bytes[4..8])
}

// Returns a block's whole size, if these bytes begin with a checksum and a block that follows it.
pub fn sound_size(bytes: [u8]) -> Size? {
  claim if result is some(size) { block_overhead <= size <= bytes.size - 4 }

  size = Int(try bytes.le32(4)) + block_overhead
  if (try bytes.le32(size)) != crc.crc32c(bytes.load_le32(0), bytes[4..size]) { return none }
  size
}

// Reads a stream that arrives in pieces. A call that fails consumes nothing, so it would fail
// again.
pub type Reader {
  input: List<u8> = [],
  used: Size = 0,
  pub readonly checksum: u32 = 0,
  pub readonly has_landmarks: Bool = false,  // The header decides this.
} where used <= input.size

pub fn Reader.new() -> Reader { Reader {} }

// Reads on from between two blocks, given the checksum up to there.
pub fn Reader.after(checksum: u32) -> Reader { Reader { checksum } }

pub fn Reader.push(edit self, bytes: [u8]) {
  claim @unread() == (old self).unread() + bytes, @checksum == old @checksum
  claim @has_landmarks == old @has_landmarks

  // Waiting until half has been used keeps the cost of moving the rest linear in the stream's size.
  if @used >= @input.size - @used {
    used = replace(edit @used, 0)
    @input.remove_range(0, used)
  }

  @input.extend(bytes)
}

// Forgets the bytes that no checksum has passed, so that they can be pushed again.
pub fn Reader.drop_unread(edit self) { @input.truncate(@used) }

pub fn Reader.unread(self) -> [u8] { @input[@used..] }

// Returns the number of haplotypes, or none if the header hasn't all arrived.
pub fn Reader.read_header(edit self) -> u32? fails Refusal {
  spec bytes = (old self).unread()
  spec has_arrived = bytes.size >= header_size

  claim (succeeds and result is not none)
    == (has_arrived
      and (bytes.starts_with(plain_magic) or bytes.starts_with(landmarks_magic))
      and is_sound(bytes[..header_size], old @checksum))
  claim if succeeds and result is some(haplotypes) {
    haplotypes == bytes.load_le32(4)
      and @unread() == bytes[header_size..]
      and @checksum == bytes.load_le32(8)
      and @has_landmarks == says_landmarks(bytes)
  } else {
    identical(self, old self)
  }

  // It also gives the right reason.
  claim if old @checksum == 0 and succeeds {
    header_problem(bytes) == if result is none { some(Refusal.truncated) } else { none }
  }

  claim if old @checksum == 0 and fails refusal {
    header_problem(bytes) == refusal and refusal != :truncated
  }

  magic = @unread().first_items(magic_size)
  has_landmarks = landmarks_magic.bytes.starts_with(magic)
  if not has_landmarks and not plain_magic.bytes.starts_with(magic) { fail :unknown_format }
  if @unread().size < header_size { return none }
  haplotypes = @unread().load_le32(magic_size)
  @consume_checked(header_size)
  @has_landmarks = has_landmarks
  haplotypes
}

// Returns the next block's payload, or none if it hasn't all arrived.
pub fn Reader.read_block(edit self, max_payload: Size) -> List<u8>? fails Refusal {
  spec bytes = (old self).unread()
  spec stated = if bytes.size >= 4 { Int(bytes.load_le32(0)) } else { 0 }
  spec has_arrived = bytes.size >= stated + 8

  // It returns a block exactly when that's whole, within the limit, and passes its checksum.
  claim (succeeds and result is not none)
    == (has_arrived and stated <= max_payload and is_sound(bytes[..stated + 8], old @checksum))
  claim if succeeds and result is none { not has_arrived }
  claim @has_landmarks == old @has_landmarks
  claim if succeeds and result is some(payload) {
    payload == bytes[4..4 + stated]
      and @unread() == bytes[stated + 8..]
      and @checksum == bytes.load_le32(4 + stated)
  } else {
    identical(self, old self)
  }

  // It also gives the right reason.
  claim if succeeds {
    block_problem(bytes, old @checksum, max_payload)
      == if result is none { some(Refusal.truncated) } else { none }
  }

  claim if fails refusal {
    block_problem(bytes, old @checksum, max_payload) == refusal and refusal != :truncated
  }

  size = Int(try @unread().le32(0))

  // Otherwise a damaged size could have gigabytes held in memory before its checksum arrived.
  if size > max_payload { fail :malformed }
  if @unread().size < size + block_overhead { return none }
  payload = copy @unread()[4..4 + size]
  @consume_checked(size + block_overhead)
  payload
}

// Why these bytes don't begin with a sound header, if they don't.
pub spec fn header_problem(bytes: [u8]) -> Refusal? {
  opaque

  claim result is not none or bytes.size >= header_size

  magic = bytes[..min(bytes.size, 4)]
  if not magic.is_prefix_of(plain_magic.bytes) and not magic.is_prefix_of(landmarks_magic.bytes) {
    return :unknown_format
  }

  if bytes.size < header_size { return :truncated }
  if is_sound(bytes[..header_size], 0) { none } else { :bad_checksum }
}

// Whether a sound header is that of a stream with landmarks.
pub spec fn says_landmarks(bytes: [u8]) -> Bool { bytes.size > 2 and bytes[2] == 'L' }

// Why these bytes don't begin with a sound block, given the checksum before it.
pub spec fn block_problem(bytes: [u8], previous: u32, max_payload: Int) -> Refusal? {
  opaque

  claim result is not none or bytes.size >= number_at(bytes, 0) + block_overhead

  if bytes.size < 4 { return :truncated }
  size = number_at(bytes, 0)
  if size > max_payload { return :malformed }
  if bytes.size < size + block_overhead { return :truncated }
  if is_sound(bytes[..size + block_overhead], previous) { none } else { :bad_checksum }
}

// Whether these bytes are just a sound header, with this number and this checksum.
pub spec fn is_header(bytes: [u8], haplotypes: Int, checksum: u32) -> Bool {
  bytes.size == header_size
    and header_problem(bytes) is none
    and number_at(bytes, 4) == haplotypes
    and number_at(bytes, 8) == checksum
}

// Whether these bytes are just a sound block, with this payload, between these two checksums.
pub spec fn is_block(bytes: [u8], payload: [u8], previous: u32, checksum: u32) -> Bool {
  bytes.size == payload.size + block_overhead
    and number_at(bytes, 0) == payload.size
    and bytes[4..4 + payload.size] == payload
    and number_at(bytes, 4 + payload.size) == checksum
    and is_sound(bytes, previous)
}

pub spec fn number_at(bytes: [u8], at: Int) -> u32 {
  if 0 <= at <= bytes.size - 4 { bytes[at..at + 4].load_le32(0) } else { 0 }
}

// Whether a header or a block ends with the right checksum, given the checksum before it.
spec fn is_sound(part: [u8], previous: u32) -> Bool {
  part.size >= 4
    and number_at(part, part.size - 4) == crc.crc32c_of(previous, part[..part.size - 4])
}

// Consumes `size` bytes, if their last four are the right checksum.
fn Reader.consume_checked(edit self, size: Size) fails Refusal {
  require 4 <= size <= @input.size - @used

  checksum = crc.crc32c(@checksum, @unread()[..size - 4])
  if checksum != @unread().load_le32(size - 4) { fail :bad_checksum }
  @checksum = checksum
  @used += size
}
