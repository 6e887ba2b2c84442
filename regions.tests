import ./haplopack { Collection, Spacing }
import ./model { random_sites, site_of }

fn packed(haplotypes: Haplotypes, sites: [List<Bool>], spacing: Spacing?) -> List<u8> {
  haplopack.pack(Collection { haplotypes, sites }, spacing)
}

// This is the collection of the owner's examples.
fn sites_of_a() -> List<List<Bool>> {
  ["1010", "0110", "1100", "0001", "1111", "0100", "1001"].map(digits => site_of(digits))
}

// The slice would panic if a range outside the stream were asked for.
fn counted(stream: [u8], max_haplotypes: Size = 1 << 32) -> Counts {
  haplopack.count(stream.size, (at, size) => stream[at..at + size], max_haplotypes)
}

fn each_spacing() -> Spacing? { Spacing.of(each(0, 1, 2, 3, 7, 100)) }

test "a stream is counted, with or without landmarks" {
  spacing = each_spacing()
  expect counted(packed(4, sites_of_a(), spacing)) == Counts { haplotypes: 4, sites: 7 }
  expect counted(packed(4, [], spacing)) == Counts { haplotypes: 4, sites: 0 }
  expect counted(packed(0, random_sites(0, 5, 1), spacing)) == Counts { haplotypes: 0, sites: 5 }
  expect counted(packed(400, random_sites(400, 400, 1), spacing)).sites == 400
}

test "a count obeys the caller's limit" {
  stream = packed(4, sites_of_a(), each_spacing())
  expect counted(stream, 4) succeeds
  expect counted(stream, 3) fails :too_many_haplotypes(3)
}

test "a stream that's cut short, or has bytes after its end, isn't counted" {
  spacing = each_spacing()
  stream = packed(4, sites_of_a(), spacing)
  for size in 0..stream.size { expect counted(stream[..size]) fails :truncated }
  expect counted(stream + stream) fails :trailing_bytes
  if spacing is none {
    expect counted(stream + [0]) fails :trailing_bytes
  } else {
    expect counted(stream + [0]) fails :truncated
  }
}

test "a count is refused for a flipped bit anywhere, or with landmarks, just at either end" {
  spacing = Spacing.of(each(0, 3))
  var stream = packed(4, sites_of_a(), spacing)
  for bit in 0..8 * stream.size {
    stream[bit / 8] ^= u8(1) << (bit % 8)
    if spacing is not none and 12 <= bit / 8 < stream.size - landmarks.tail_size {
      expect counted(stream) == Counts { haplotypes: 4, sites: 7 }
    } else {
      expect counted(stream) fails _
    }

    stream[bit / 8] ^= u8(1) << (bit % 8)
  }
}
