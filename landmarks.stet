// The layout of a stream with landmarks, and the part of an Encoder that writes it. After the
// header, each stretch has these blocks (blocks.stet):
//
//   order     The order before the landmark's site, up to 1,000 rows to a block. Each row takes the
//             fewest whole bytes that hold the last row's number. The first stretch has none.
//   sites     Whole sites, as in a stream with no landmarks.
//   index     Among and after those, a tree that lists them (index.stet).
//
// A second tree lists the roots of the stretches' trees. Its blocks come between stretches, so that
// no block inside one stretch is needed to find another. Then come the trailer and the empty block.
//
//   trailer   The stream's size, the number of sites and the spacing (64 bits each), the entry of
//             the second tree's root, and a digest of the header and of the trailer's block so far.

import ./blocks { Kind, block_overhead }
import ./index { Entry, Tree }
import ./meaning { Progress, adds_no_sites }
import ./refusal { Refusal }
import ./transform { Haplotypes }

pub type Spacing = Int where it >= 1

// At four bytes each, this many still fit in a full block.
const rows_per_block = 1_000

const trailer_fields_size = 24 + index.entry_size
const trailer_payload_size = 1 + trailer_fields_size + 4

// The trailer's block and the empty one.
pub const tail_size = trailer_payload_size + 2 * block_overhead

pub type LandmarkWriter {
  spacing: Spacing,
  header_digest: u32,
  sites: u64 = 0,
  landmark: u64 = 0,  // The latest one.
  stretch: Tree,
  stretches: Tree,
}

pub fn LandmarkWriter.new(spacing: Spacing, header: [u8]) -> LandmarkWriter {
  LandmarkWriter {
    spacing,
    header_digest: index.digest_of(header),
    stretch: Tree.new(),
    stretches: Tree.new(),
  }
}

pub fn LandmarkWriter.count_site(edit self) { @sites +%= 1 }

pub fn LandmarkWriter.is_stretch_full(self) -> Bool { @sites -% @landmark == u64(@spacing) }

pub fn LandmarkWriter.put_sites(
  edit self,
  codes: [u8],
  edit writer: blocks.Writer,
  before: ProofOnly<Progress>,
  after: ProofOnly<List<List<Bool>>>,
) {
  proved require before.is_that_of(writer), codes.size < meaning.max_payload(before.haplotypes)
  proved require meaning.holds_sites(codes, before.haplotypes, before.sites, after)
  claim Progress { ..before, sites: after }.is_that_of(writer)

  entry = index.put_block(edit writer, :sites, codes, @landmark)
  spec block = writer.output[old writer.output.size..]
  proof meaning.block_adds_sites(
    before.taken + old writer.output,
    block,
    [Kind.sites.byte] + codes,
    old writer.checksum,
    writer.checksum,
    true,
    before.haplotypes,
    before.sites,
    after,
  )
  @stretch.add(entry, edit writer)
}

// Ends a stretch whose sites have all been written, and starts the next with this order.
pub fn LandmarkWriter.put_landmark(edit self, rows: [u32], edit writer: blocks.Writer) {
  require rows.size < 1 << 32
  claim adds_no_sites(old writer, writer)

  @end_stretch(edit writer)
  @landmark = @sites
  for part in rows.chunks(rows_per_block) {
    bytes = row_bytes(part, rows.size)
    @stretch.add(index.put_block(edit writer, :order, bytes, @landmark), edit writer)
  }
}

// Writes all that comes between the last site and the empty block.
pub fn LandmarkWriter.put_trailer(edit self, edit writer: blocks.Writer) {
  claim adds_no_sites(old writer, writer)

  @end_stretch(edit writer)
  root = @stretches.close(@landmark, edit writer)

  var payload: List<u8> = [Kind.trailer.byte]
  payload.put_le64(writer.position +% tail_size)
  payload.put_le64(@sites)
  payload.put_le64(u64(@spacing))
  root.write(edit payload)
  covered = concat([u32(trailer_payload_size).le_bytes(), payload])
  payload.put_le32(index.digest_of(covered, @header_digest))
  spec before = writer
  writer.put_block(payload)
  proof meaning.block_is_skipped(before, writer, payload)
}

fn LandmarkWriter.end_stretch(edit self, edit writer: blocks.Writer) {
  claim adds_no_sites(old writer, writer)

  @stretches.add(@stretch.close(@landmark, edit writer), edit writer)
}

pub data Trailer { sites: Size, spacing: Spacing, root: Entry }

// Reads the last `tail_size` bytes of a stream that has this header and this size.
pub fn Trailer.read(header: [u8], tail: [u8], stream_size: Size) -> Trailer fails Refusal {
  require tail.size == tail_size

  // A damaged trailer can't be told from whatever a cut has left at the end.
  covered = tail[..blocks.head_size + trailer_fields_size]
  digest = index.digest_of(covered, index.digest_of(header))
  if digest != tail.load_le32(covered.size) or not blocks.is_end(tail[covered.size + 4..]) {
    fail :truncated
  }

  fields = covered[blocks.head_size..]
  if u64(stream_size) < fields.load_le64(0) { fail :truncated }
  if u64(stream_size) > fields.load_le64(0) { fail :trailing_bytes }
  Trailer {
    sites: Size.of(fields.load_le64(8)) else fail :malformed,
    spacing: Spacing.of(fields.load_le64(16)) else fail :malformed,
    root: Entry.read(fields[24..]),
  }
}

table row_size(haplotypes: Haplotypes) -> Size {
  0..=0x100             => 1
  0x101..=0x1_0000      => 2
  0x1_0001..=0x100_0000 => 3
  else                  => 4
}

pub fn row_bytes(rows: [u32], haplotypes: Haplotypes) -> List<u8> {
  require rows.size < 1 << 32

  size = row_size(haplotypes)
  List.filled_by(rows.size * size, at => rows[at / size].le_bytes()[at % size])
}

// Undoes `row_bytes`.
pub fn rows_in(bytes: [u8], haplotypes: Haplotypes) -> List<u32> {
  size = row_size(haplotypes)
  List.filled_by(bytes.size / size, i => {
    var row = [u8(0); 4]
    row[..size].copy_from(bytes[i * size..(i + 1) * size])
    row.load_le32(0)
  })
}
