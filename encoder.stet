// The part of a Packer that turns each site's runs into the bytes of a stream.

import ./blocks { full_block_size }
import ./landmarks { LandmarkWriter, Spacing }
import ./meaning { Progress }
import ./run_code
import ./transform { Haplotypes }

pub type Encoder {
  writer: blocks.Writer,
  landmark_writer: LandmarkWriter?,  // It's none if there are no landmarks.
  block: List<u8> = [],              // The sites that are waiting for their block to fill.
  pub readonly haplotypes: ProofOnly<Haplotypes>,
  pub readonly taken: ProofOnly<List<u8>> = proof_only([]),  // All that `take_output` has returned.
  pub readonly sites: ProofOnly<List<List<Bool>>> = proof_only([]),
  closed_sites: ProofOnly<List<List<Bool>>> = proof_only([]),  // The sites before `block`.
}
  claim @payload_size() <= meaning.max_payload(@haplotypes)
  // The blocks that are closed and the one that's open hold just the sites that were added.
  claim meaning.begins_stream(
    @taken + @writer.output,
    @writer.checksum,
    @landmark_writer is not none,
    @haplotypes,
    @closed_sites,
  )
  claim meaning.holds_sites(@block, @haplotypes, @closed_sites, @sites)

pub fn Encoder.new(haplotypes: Haplotypes, spacing: Spacing?) -> Encoder {
  claim result.haplotypes == haplotypes, result.taken.is_empty(), result.sites.is_empty()
  claim not result.is_block_full()

  writer = blocks.Writer.new(u32(haplotypes), spacing is not none)
  landmark_writer = spacing.map(sites => LandmarkWriter.new(sites, writer.output))
  proof meaning.header_begins_stream(writer.output, writer.checksum, haplotypes)
  Encoder { writer, landmark_writer, haplotypes: proof_only(haplotypes) }
}

// Comes before each site, with the order so far. It writes that if the site is a landmark.
pub fn Encoder.put_any_landmark(edit self, rows: [u32]) {
  proved require rows.size == @haplotypes, not @is_block_full()
  claim not @is_block_full()

  if not (@landmark_writer?.is_stretch_full() else false) { return }
  @close_block()
  if edit @landmark_writer is some(landmark_writer) {
    landmark_writer.put_landmark(rows, edit @writer)
  }
}

// Adds the site that has these run ends, and writes its block if that's now full.
pub fn Encoder.put_runs(edit self, ends: [u32]) {
  proved require transform.are_run_ends(ends, @haplotypes), not @is_block_full()
  claim @sites == old @sites + [meaning.next_site(@haplotypes, old @sites, ends)]
  claim not @is_block_full()

  spec payload = @block
  run_code.write(ends, edit @block)
  proof meaning.code_adds_site(
    payload,
    @block[payload.size..],
    ends,
    @haplotypes,
    @closed_sites,
    @sites,
  )
  @sites = proof_only(@sites + [meaning.next_site(@haplotypes, @sites, ends)])
  if edit @landmark_writer is some(landmark_writer) { landmark_writer.count_site() }
  if @is_block_full() { @close_block() }
}

// Returns the bytes that have been written since the last call.
pub fn Encoder.take_output(edit self) -> List<u8> {
  claim @taken == old @taken + result

  output = @writer.take_output()
  @taken = proof_only(@taken + output)
  output
}

// Ends the stream, and returns its last bytes.
pub fn Encoder.finish(take self) -> List<u8> {
  claim meaning.of(old @taken + result).is_whole(old @haplotypes, old @sites)

  @close_block()
  spec (haplotypes, taken, sites) = (@haplotypes, @taken, @sites)
  var writer = take @writer, landmark_writer = take @landmark_writer
  if edit landmark_writer is some(present) {
    present.put_trailer(edit writer)
    prove Progress { taken, haplotypes, sites }.is_that_of(writer)
  }

  spec before = writer
  writer.put_block([])
  spec end = writer.output[before.output.size..]
  proof meaning.empty_block_ends_stream(
    taken + before.output,
    end,
    before.checksum,
    writer.checksum,
    landmark_writer is not none,
    haplotypes,
    sites,
  )
  writer.take_output()
}

// A block is only ever full inside `put_runs`.
pub fn Encoder.is_block_full(self) -> Bool { @payload_size() >= full_block_size }

// With landmarks, the block's kind comes before its sites.
fn Encoder.payload_size(self) -> Int {
  if @landmark_writer is none { @block.size } else { blocks.kind_size + @block.size }
}

// Writes any sites that are waiting.
fn Encoder.close_block(edit self) {
  claim @closed_sites == @sites, @block.is_empty()

  if @block.is_empty() { return }
  if edit @landmark_writer is some(landmark_writer) {
    spec progress = Progress { taken: @taken, haplotypes: @haplotypes, sites: @closed_sites }
    landmark_writer.put_sites(@block, edit @writer, proof_only(progress), @sites)
  } else {
    spec before = @writer
    @writer.put_block(@block)
    proof meaning.block_adds_sites(
      @taken + before.output,
      @writer.output[before.output.size..],
      @block,
      before.checksum,
      @writer.checksum,
      false,
      @haplotypes,
      @closed_sites,
      @sites,
    )
  }

  @block.clear()
  @closed_sites = @sites
}
