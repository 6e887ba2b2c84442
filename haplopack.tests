import codec
import ./blocks { full_block_size }
import ./model { partitioned, random_sites, related_sites, run_ends, site_of, slow_order }
import ./proved
import ./run_code
import ./streams { each_spacing, packed, sites_of_a }

// What a caller sees of a stream: the sites that it's given, and then any refusal.
data Outcome { sites: List<List<Bool>>, refusal: Refusal? = none }

fn streamed(stream: [u8], piece_size: Int = 1000) -> Outcome {
  var unpacker = Unpacker.new(max_haplotypes: 1 << 32), sites = List<List<Bool>>()
  {
    for piece in stream.chunks(piece_size) {
      unpacker.push(piece)
      while unpacker.next() is some(site) { sites.push(site) }
    }

    unpacker.finish()
  } catch refusal {
    return Outcome { sites, refusal }
  }

  Outcome { sites }
}

// A stream with good checksums around any payloads.
fn forged(haplotypes: u32, payloads: [List<u8>], has_landmarks: Bool = false) -> List<u8> {
  var writer = blocks.Writer.new(haplotypes, has_landmarks)
  for payload in payloads { writer.put_block(payload) }
  writer.take_output()
}

test "every allele comes back, however the stream is cut up" (
  rows: u8,
  count: u8,
  seed: Int,
  cut: u8,
) {
  sites = random_sites(rows, count % 32, seed)
  expect streamed(packed(rows, sites), Int(cut) + 1) == Outcome { sites }
}

test "no haplotypes, one haplotype and no sites all come back" {
  haplotypes = each(0, 1, 2)
  sites = random_sites(haplotypes, each(0, 1, full_block_size, full_block_size + 1), 1)
  expect streamed(packed(haplotypes, sites)) == Outcome { sites }
}

test "the largest block that a packer can write comes back" {
  // Six equal alleles take a byte, and leave the order alone. The last site has runs of two.
  sites = List.filled(full_block_size - 1, site_of("000000")) + [site_of("011001")]
  stream = packed(6, sites)
  expect stream.le32(12) == u32(full_block_size - 1 + run_code.max_size(6))
  expect streamed(stream) == Outcome { sites }
}

test "a site that's larger than a full block comes back" {
  sites = [List.filled_by(40_000, row => row % 4 < 2)] + random_sites(40_000, 3, 1)
  expect streamed(packed(40_000, sites)) == Outcome { sites }
}

test "both ends have the slow sort's order at every site" (haplotypes: u8, seed: Int) {
  sites = random_sites(haplotypes, 8, seed)
  var packer = Packer.new(haplotypes), unpacker = Unpacker.new()
  unpacker.push(packed(haplotypes, sites))
  expect packer.order() == slow_order(haplotypes, []) and unpacker.order().is_empty()
  for i, site in sites {
    _ = packer.add(site)
    expect unpacker.next() == site
    expected = slow_order(haplotypes, sites[..i + 1])
    expect packer.order() == expected and unpacker.order() == expected
  }
}

// Both ends keep groups from 4,096 haplotypes on. These sizes lie on both sides of that.
type Large = Int where 4_090 <= it <= 9_000

test "a large collection has a plain partition's order at both ends, and comes back" (
  haplotypes: Large,
  seed: Int,
) {
  set_time_limit(120s)
  sites = related_sites(haplotypes, 24, seed)
  var packer = Packer.new(haplotypes), unpacker = Unpacker.new(), rows = slow_order(haplotypes, [])
  unpacker.push(packed(haplotypes, sites))
  for site in sites {
    _ = packer.add(site)
    expect packer.ends == run_ends(rows.map(row => site[row]))
    expect unpacker.next() == site
    rows = partitioned(rows, site)
    expect packer.order() == rows and unpacker.order() == rows
  }

  expect unpacker.next() is none
  expect unpacker.finish() succeeds
}

test "collections at the size where groups begin come back, however the stream is cut up" {
  haplotypes = each(4095, 4096, 4097)
  sites = related_sites(haplotypes, 20, 3) + random_sites(haplotypes, 12, 3)
  expect streamed(packed(haplotypes, sites), each(1, 1000)) == Outcome { sites }
}

test "a site of the wrong size is refused, and changes nothing" {
  var packer = Packer.new(3)
  wrong = site_of(each("", "10", "1010"))
  expect packer.add(wrong) fails WrongSiteSize { expected: 3, .. }
  stream = packer.add(site_of("101"))
  expect stream + packer.finish() == packed(3, [site_of("101")])
}

test "with landmarks, a site of the wrong size changes nothing either, and its failure says why" {
  var packer = Packer.new(4, spacing: 3), stream = List<u8>()
  for site in sites_of_a() {
    expect packer.add(site_of("101")) fails wrong
      and "{wrong}" == "a site has 3 alleles, but there are 4 haplotypes"
    stream.append(packer.add(site))
  }

  expect stream + packer.finish() == packed(4, sites_of_a(), 3)
}

test "an unpacker knows its haplotypes once next has read the header, but has no order yet" {
  var unpacker = Unpacker.new()
  unpacker.push(packed(4, sites_of_a(), each_spacing())[..12])
  expect unpacker.haplotypes is none
  expect unpacker.next() is none
  expect unpacker.haplotypes == 4 and unpacker.order().is_empty()
}

test "a stream that's cut short anywhere is refused" {
  stream = packed(20, random_sites(20, 30, 1))
  for size in 0..stream.size {
    expect streamed(stream[..size]).refusal == :truncated
    expect unpack(stream[..size]) fails :truncated
  }
}

test "a stream with any one bit flipped is refused, and gives no wrong site" {
  sites = random_sites(20, 30, 1)
  var stream = packed(20, sites)
  for bit in 0..8 * stream.size {
    stream[bit / 8] ^= u8(1) << (bit % 8)
    outcome = streamed(stream)
    expect outcome.refusal is not none and sites.starts_with(outcome.sites)
    expect unpack(stream) fails _
    stream[bit / 8] ^= u8(1) << (bit % 8)
  }
}

test "damage in a later block keeps the sites before it, and gives none after" {
  // Each of these sites takes a byte.
  sites = random_sites(2, 3 * full_block_size, 1)
  var stream = packed(2, sites)
  first_block = copy sites[..full_block_size]
  expect streamed(stream[..12 + 8 + full_block_size])
    == Outcome { sites: first_block, refusal: :truncated }
  stream[stream.size / 2] ^= 1
  expect streamed(stream) == Outcome { sites: first_block, refusal: :bad_checksum }
}

// The proof about a changed byte leaves these out.
test "any bit flipped in any block's size is refused, after just the sites of the blocks before" {
  set_time_limit(120s)
  sites = random_sites(400, 400, 1)
  var stream = packed(400, sites), at: Size = 12, blocks_seen = 0
  while at < stream.size {
    before = streamed(stream[..at]).sites
    for bit in 0..32 {
      stream[at + bit / 8] ^= u8(1) << (bit % 8)
      outcome = streamed(stream)
      expect outcome.refusal is not none and outcome.sites == before
      stream[at + bit / 8] ^= u8(1) << (bit % 8)
    }

    at += Int(stream.load_le32(at)) + 8
    blocks_seen += 1
  }

  expect blocks_seen >= 4
}

test "the proved laws hold when they're run" (haplotypes: u8, seed: Int, piece_sizes: List<Size>) {
  collection = Collection { haplotypes, sites: random_sites(haplotypes, 8, seed) }
  spacing = Spacing.of(each(0, 3))
  expect proved.comes_back(collection, spacing)
  expect proved.comes_back_in_pieces(collection, spacing, piece_sizes)
}

test "a refusal is repeated by every later call" {
  (stream, refusal) = each(
    (concat([packed(3, []), "x"]), Refusal.trailing_bytes),
    (concat([packed(3, [])[..16], "oops"]), Refusal.bad_checksum),
    (forged(2, [[0b100], []]), Refusal.malformed),
    (copy "PK".bytes, Refusal.unknown_format),
  )

  var unpacker = Unpacker.new()
  unpacker.push(stream)
  var refusals = List<Refusal>()
  for _ in 0..2 {
    _ = unpacker.next() catch e { refusals.push(e) }
  }

  unpacker.finish() catch e { refusals.push(e) }
  expect refusals == [refusal, refusal, refusal]
}

test "with landmarks, the blocks that hold no sites are checked and skipped" {
  var stream = forged(3, [[1, 9, 9], [0, 0b100], [2], [0, 0b100], [3, 9], []], has_landmarks: true)
  expect streamed(stream, each(1, 1000)) == Outcome { sites: [site_of("000"), site_of("000")] }
  stream[17] ^= 1
  expect streamed(stream) == Outcome { sites: [], refusal: :bad_checksum }
}

test "finishing early still checks the sites that weren't taken" {
  var sound = Unpacker.new(), unsound = Unpacker.new()
  sound.push(forged(3, [[0b100, 0b100], []]))
  expect sound.finish() succeeds
  unsound.push(forged(3, [[0b100, 0], []]))
  expect unsound.finish() fails :malformed
}

test "any payload with a good checksum gives whole sites or is malformed" (
  rows: u8,
  payload: List<u8>,
) {
  outcome = streamed(forged(rows % 16, [payload + [1], []]))
  expect outcome.refusal is none or outcome.refusal == :malformed
  expect outcome.sites.all(site => site.size == rows % 16)
}

// A forger picks the runs in sorted order, so it can cut the reader's groups wherever it likes.
test "any forged runs over a large collection give the sites that they stand for" (
  haplotypes: Large,
  cuts: List<List<u16>>,
) {
  set_time_limit(120s)
  var rows = slow_order(haplotypes, []), payload = List<u8>(), sites = List<List<Bool>>()
  for places in (cuts + cuts).first_items(16) {
    ends = Set.of(places.map(place => u32(Int(place) * 131 % haplotypes))).keys().sorted()
    run_code.write(ends + [u32(haplotypes)], edit payload)

    var site = List.filled(haplotypes, false), run: Size = 0
    for at, row in rows {
      if ends.get(run) == u32(at) { run += 1 }
      site[row] = run % 2 == 1
    }

    rows = partitioned(rows, site)
    sites.push(site)
  }

  payloads: List<List<u8>> = if payload.is_empty() { [[]] } else { [payload, []] }
  expect streamed(forged(u32(haplotypes), payloads)) == Outcome { sites }
}

test "a large collection's damaged payload, with a good checksum, gives whole sites or is malformed" (
  haplotypes: Large,
  seed: Int,
  at: u16,
  flips: u8,
) {
  set_time_limit(120s)
  sites = related_sites(haplotypes, 8, seed)
  stream = packed(haplotypes, sites)
  var payload = copy stream[16..16 + Int(stream.load_le32(12))]
  payload[Int(at) % payload.size] ^= flips
  outcome = streamed(forged(u32(haplotypes), [payload, []]))
  expect outcome.refusal is none or outcome.refusal == :malformed
  expect outcome.sites.all(site => site.size == haplotypes)
}

test "a header alone allocates nothing for its rows" {
  expect streamed(forged(0xffff_ffff, [])).refusal == :truncated
  expect streamed(forged(0xffff_ffff, [[]])) == Outcome { sites: [] }
}

test "unpack undoes pack" (haplotypes: u8, count: u8, seed: Int) {
  collection = Collection { haplotypes, sites: random_sites(haplotypes, count % 32, seed) }
  expect unpack(pack(collection)) == collection
}

test "pack refuses a collection with a ragged site" {
  ragged = Collection { haplotypes: 2, sites: [site_of("01"), site_of("011")] }
  expect pack(ragged) fails WrongSiteSize { expected: 2, found: 3 }
}

test "a stream at the caller's limits is accepted, and one over them is refused" {
  stream = packed(5, random_sites(5, 3, 1))
  expect unpack(stream, max_haplotypes: 5, max_sites: 3).sites.size == 3
  expect unpack(stream, max_haplotypes: 4) fails :too_many_haplotypes(4)
  expect unpack(stream, max_sites: 2) fails :too_many_sites(2)
}

test "a tiny stream that stands for four billion rows is refused before they're allocated" {
  var site = List<u8>()
  run_code.write([0xffff_ffff], edit site)
  stream = forged(0xffff_ffff, [site, []])
  expect unpack(stream, max_haplotypes: 1_000_000) fails :too_many_haplotypes(1_000_000)
}

// Streams are kept for years, so the format mustn't drift. These bytes were worked out without this
// package, from the descriptions in blocks.stet and run_code.stet.
test "a stored stream still reads, and is still what's written" {
  stream = codec.from_hex("48504b3105000000f328bd620200000057a54581a849000000006576554b")
    else panic("it's hex")
  collection = Collection { haplotypes: 5, sites: [site_of("10110"), site_of("01011")] }
  expect unpack(stream) == collection
  expect pack(collection) == stream
}

test "with landmarks, every allele and order comes back, however the stream is cut up" (
  rows: u8,
  length: u8,
  seed: Int,
  gap: u8,
  cut: u8,
) {
  sites = random_sites(rows, length % 20, seed)
  stream = packed(rows, sites, Int(gap % 8) + 1)
  expect streamed(stream, Int(cut) + 1) == Outcome { sites }

  var unpacker = Unpacker.new()
  unpacker.push(stream)
  for i, site in sites {
    expect unpacker.next() == site and unpacker.order() == slow_order(rows, sites[..i + 1])
  }
}

test "with landmarks, the largest block that a packer can write comes back" {
  sites = List.filled(full_block_size - 2, site_of("000000")) + [site_of("011001")]
  stream = packed(6, sites, Int.max_value())
  expect stream.le32(12) == u32(full_block_size - 1 + run_code.max_size(6))
  expect streamed(stream) == Outcome { sites }
}

test "with landmarks, a stream that's cut, extended or has a bit flipped is refused" {
  sites = random_sites(20, 7, 1)
  var stream = packed(20, sites, 3)
  expect streamed(stream + [0]) == Outcome { sites, refusal: :trailing_bytes }
  for size in 0..stream.size { expect unpack(stream[..size]) fails :truncated }
  for bit in 0..8 * stream.size {
    stream[bit / 8] ^= u8(1) << (bit % 8)
    outcome = streamed(stream)
    expect outcome.refusal is not none and sites.starts_with(outcome.sites)
    stream[bit / 8] ^= u8(1) << (bit % 8)
  }
}
