// A stream whose checksums are forged can't crash a region, or make it give an order that isn't
// one.

import ./haplopack { Counts }
import ./model { slow_order }
import ./outcomes { Outcome, backwards_of, counted, refused, region_of }
import ./streams { blocks_of, forge_checksums, packed, sites_of_a, stretch_starts }

test "whichever byte is forged, each order has every row once, and a region has all its sites" {
  set_time_limit(120s)
  sound = packed(4, sites_of_a(), 3)
  (layout, first) = (blocks_of(sound), each(0, 4))
  var misled = 0
  for at in 0..sound.size {
    for byte in [0, 1, 2, 3, 0x80, 0xff, sound[at] +% 1, sound[at] -% 1] {
      var stream = copy sound
      stream[at] = byte
      forge_checksums(edit stream, layout)
      outcome = region_of(stream, first, 3, max_haplotypes: 1000)
      for either in [outcome, backwards_of(stream, first, 3, max_haplotypes: 1000)] {
        expect either.steps.all(given => given.order.sorted() == slow_order(given.site.size, []))
        expect either.problem is not none or either.steps.size == 3
      }

      misled += Int(outcome.problem is none and outcome != region_of(sound, first, 3))
    }
  }

  expect misled > 0  // So the forgeries do get past the checksums.
}

test "a forged order that has a row twice, or one that doesn't exist, is malformed" {
  var stream = packed(4, sites_of_a(), 3)
  (layout, at) = (blocks_of(stream), stretch_starts(stream)[1] + 5)
  stream[at] = each(stream[at + 1], 4)
  forge_checksums(edit stream, layout)
  expect region_of(stream, 3, 1) == refused(:malformed)
}

test "a forged header of four billion rows allocates nothing for a count or a landmark" {
  var stream = packed(4, sites_of_a(), 3)
  stream.store_le32(4, 0xffff_ffff)
  forge_checksums(edit stream, blocks_of(stream))
  expect counted(stream) == Counts { haplotypes: 0xffff_ffff, sites: 7 }
  expect region_of(stream, 0, 0) == Outcome {}
  expect region_of(stream, 3, 1) == refused(:malformed)
  expect backwards_of(stream, each(0, 3), 1) == refused(:malformed)
}
