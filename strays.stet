// Finds the *strays* of a site: the rows whose allele is the unusual one for their label.

import masks
import cpu/simd512
import ./labels { Alleles, Label }
import ./roster { Seat }

// In a table of unusual alleles, this is for a label whose rows are never strays.
pub const neither: u8 = 2

// Each *word* of 64 rows that has strays is listed with a mask of them.
pub type StrayFinder { words: List<u32>, found: List<u64>, pub readonly rows: List<u32> = [] }

pub fn StrayFinder.new(haplotypes: Size) -> StrayFinder {
  count = haplotypes.ceil_div(64)
  StrayFinder { words: List.filled(count, u32(0)), found: List.filled(count, u64(0)) }
}

// Puts the strays in `rows`, in no order, unless there are over `limit` of them. Returns whether it
// did. Their seats are about to be needed, so it starts to fetch those.
pub fn StrayFinder.find(
  edit self,
  site: [Bool],
  labels: [Label],
  unusual: Alleles,
  seats: [Seat],
  limit: Size,
) -> Bool {
  whole = site.size.round_down(64)
  var (listed, count) = compare(site[..whole], labels[..whole], unusual, edit @words, edit @found)
  if whole < site.size {
    var mask = u64(0)
    for row in whole..site.size {
      mask |= u64(unusual[labels[row]] == u8(site[row])) << (row - whole)
    }

    @words[listed] = u32(whole / 64)
    @found[listed] = mask
    listed += Int(mask != 0)
    count += mask.count_ones()
  }

  if count > limit { return false }
  @rows.truncate(count)
  @rows.grow_to(count, 0)
  list_rows(edit @words[..listed], edit @found[..listed], seats, edit @rows)
  true
}

// Lists the words that have strays. Returns how many words those are, and how many strays.
simd fn compare(
  site: [Bool],
  labels: [Label],
  unusual: Alleles,
  edit words: [u32],
  edit found: [u64],
) -> (Size, Size) {
  require labels.size == site.size, words.size == found.size, site.size < 1 << 32

  simd512.enable()
  var listed: Size = 0, count = 0
  for word in 0..site.size / 64 {
    alleles = site[64 * word..64 * word + 64]
    part = labels[64 * word..64 * word + 64]
    var wanted = [u8(0); 64]
    for k in 0..64 { wanted[k] = unusual[part[k]] }
    mask = masks.bitmask_x64(k => wanted[k] == u8(alleles[k]))
    words[listed] = u32(word)
    found[listed] = mask
    listed += Int(mask != 0)
    count += mask.count_ones()
  }

  (listed, count)
}

// It takes one stray from each word, and then goes around again for the words that have more. A
// loop over each word's own bits would be mispredicted too often.
simd fn list_rows(edit words: [u32], edit found: [u64], seats: [Seat], edit rows: [u32]) {
  require words.size == found.size

  var count = words.size, done: Size = 0
  while count > 0 {
    var kept: Size = 0
    for i in 0..count {
      (word, mask) = (words[i], found[i])
      row = 64 * Int(word) + masks.first_set_bit(mask)
      seats.prefetch(row)
      rows[done + i] = u32(row)
      words[kept] = word
      found[kept] = masks.clear_first_set_bit(mask)
      kept += Int(found[kept] != 0)
    }

    done += count
    count = kept
  }
}
