// Every way of reading a stream obeys a limit on its haplotypes, even if the caller sets none.

import codec
import ./haplopack { Counts, Refusal, Region, Spacing }
import ./outcomes { counted, region_of, stated_spacing }
import ./streams { each_spacing, packed, sites_of_a }

test "a count obeys the caller's limit" {
  stream = packed(4, sites_of_a(), each_spacing())
  expect counted(stream, 4) succeeds
  expect counted(stream, 3) fails :too_many_haplotypes(3)
}

test "asking for the spacing obeys the caller's limit" {
  spacing = each_spacing()
  stream = packed(4, sites_of_a(), spacing)
  expect stated_spacing(stream, 4) == spacing
  expect stated_spacing(stream, 3) fails :too_many_haplotypes(3)
}

// Reads a stream in each way that there is, with no limit set, and returns any refusals.
fn refusals_by_default(stream: [u8]) -> List<Refusal> {
  var refusals = List<Refusal>(), unpacker = haplopack.Unpacker.new()
  _ = haplopack.unpack(stream) catch e { refusals.push(e) }
  unpacker.push(stream)
  _ = unpacker.next() catch e { refusals.push(e) }
  _ = haplopack.count(stream.size, (at, size) => stream[at..at + size]) catch e { refusals.push(e) }
  _ = haplopack.spacing_of(stream.size, (at, size) => stream[at..at + size]) catch e {
    refusals.push(e)
  }

  for backwards in [false, true] {
    {
      var region =
        Region.open(stream.size, (at, size) => stream[at..at + size], 0, 1, backwards: backwards)
      _ = region.next((at, size) => stream[at..at + size])
    } catch Refusal(e) {
      refusals.push(e)
    }
  }

  refusals
}

test "with no limit set, 37 bytes that stand for four billion haplotypes are refused" {
  hex = "48504b31ffffffff800742730900000000000000010000000003d8821700000000b81fe636"
  stream = codec.from_hex(hex) else panic("it's hex")
  expect refusals_by_default(stream) == List.filled(6, :too_many_haplotypes(10_000_000))
}

test "with no limit set, a stream may have 10,000,000 haplotypes, and a caller can allow more" {
  set_time_limit(120s)
  spacing = Spacing.of(each(0, 3))
  site = List.filled(10_000_001, false)
  stream = packed(site.size, [site], spacing)
  expect refusals_by_default(stream) == List.filled(6, :too_many_haplotypes(10_000_000))
  expect haplopack.unpack(stream, 10_000_001).sites == [site]
  expect counted(stream, 10_000_001) == Counts { haplotypes: 10_000_001, sites: 1 }
  expect region_of(stream, 0, 1, 10_000_001).steps.map(given => given.site) == [site]
  expect refusals_by_default(packed(10_000_000, [site[1..]], spacing)).is_empty()
}
