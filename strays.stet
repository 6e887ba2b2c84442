// Finds the *strays* of a site: the rows whose allele is the unusual one for their label.

import masks
import cpu/simd512
import ./labels { Alleles, Label }
import ./proofs/bits
import ./roster { Seat }

part proofs/strays

// In a table of unusual alleles, this is for a label whose rows are never strays.
pub const neither: u8 = 2

// Each *word* of 64 rows that has strays is listed with a mask of them.
pub type StrayFinder { words: List<u32>, found: List<u64>, pub readonly rows: List<u32> = [] }

pub fn StrayFinder.new(haplotypes: Size) -> StrayFinder {
  claim result.has_room_for(haplotypes)

  count = haplotypes.ceil_div(64)
  StrayFinder { words: List.filled(count, u32(0)), found: List.filled(count, u64(0)) }
}

// Puts the strays in `rows`, in no order, unless there are over `limit` of them. Returns whether it
// did. Their seats are about to be needed, so it starts to fetch those.
pub fn StrayFinder.find(
  edit self,
  site: [Bool],
  labels: [Label],
  unusual: Alleles,
  seats: [Seat],
  limit: Size,
) -> Bool {
  proved require @has_room_for(site.size), labels.size == site.size, site.size < 1 << 32
  claim never panics
  claim terminates
  claim @has_room_for(site.size)
  claim if result { are_the_strays(@rows, site, labels, unusual) }

  whole = site.size.round_down(64)
  var (listed, count) = compare(site[..whole], labels[..whole], unusual, edit @words, edit @found)
  proof same_strays(site, labels, unusual, whole, whole)
  if whole < site.size {
    var mask = u64(0)
    for row in whole..site.size {
      invariant every k in 0..64 {
        has_bit(mask, k) == (whole + k < row and is_stray(site, labels, unusual, whole + k))
      }

      mask |= u64(unusual[labels[row]] == u8(site[row])) << (row - whole)
    }

    spec (words, found) = (@words, @found)
    @words[listed] = u32(whole / 64)
    @found[listed] = mask
    proof same_listing(words, found, @words, @found, 0, listed)
    proof mask_has_strays(site, labels, unusual, whole / 64, mask, 0)
    proof no_strays(site, labels, unusual, site.size, whole + 64)
    listed += Int(mask != 0)
    count += mask.count_ones()
  }

  spec all = strays_before(site, labels, unusual, site.size)
  prove rows_listed(@words, @found, 0, listed) == all and count == all.size
  if count > limit { return false }
  @rows.truncate(count)
  @rows.grow_to(count, 0)
  proof same_listing(@words, @found, @words[..listed], @found[..listed], 0, listed)
  list_rows(edit @words[..listed], edit @found[..listed], seats, edit @rows)
  proof strays_are_exact(site, labels, unusual, site.size)
  proof permutation_distinct(@rows, all, row => row)
  true
}

// Lists the words that have strays. Returns how many words those are, and how many strays.
simd fn compare(
  site: [Bool],
  labels: [Label],
  unusual: Alleles,
  edit words: [u32],
  edit found: [u64],
) -> (Size, Size) {
  require labels.size == site.size, words.size == found.size, site.size < 1 << 32
  proved require site.size % 64 == 0, site.size / 64 <= words.size
  claim never panics
  claim result.0 <= site.size / 64, are_masks(words, found, result.0)
  claim rows_listed(words, found, 0, result.0) == strays_before(site, labels, unusual, site.size)
  claim result.1 == strays_before(site, labels, unusual, site.size).size

  simd512.enable()
  var listed: Size = 0, count = 0
  for word in 0..site.size / 64 {
    invariant listed <= word and are_masks(words, found, listed) and count <= 64 * word
    invariant rows_listed(words, found, 0, listed)
      == strays_before(site, labels, unusual, 64 * word)
    invariant count == strays_before(site, labels, unusual, 64 * word).size

    alleles = site[64 * word..64 * word + 64]
    part = labels[64 * word..64 * word + 64]
    var wanted = [u8(0); 64]
    for k in 0..64 {
      invariant every j in 0..k { wanted[j] == unusual[part[j]] }

      wanted[k] = unusual[part[k]]
    }

    mask = masks.bitmask_x64(k => wanted[k] == u8(alleles[k]))
    spec (old_words, old_found) = (words, found)
    words[listed] = u32(word)
    found[listed] = mask
    proof same_listing(old_words, old_found, words, found, 0, listed)
    proof mask_has_strays(site, labels, unusual, word, mask, 0)
    listed += Int(mask != 0)
    count += mask.count_ones()
  }

  (listed, count)
}

// It takes one stray from each word, and then goes around again for the words that have more. A
// loop over each word's own bits would be mispredicted too often.
simd fn list_rows(edit words: [u32], edit found: [u64], seats: [Seat], edit rows: [u32]) {
  spec all = rows_listed(old words, old found, 0, old words.size)

  require words.size == found.size
  proved require are_masks(words, found, words.size), rows.size == all.size
  claim never panics
  claim terminates
  claim is_permutation(rows, all)

  var count = words.size, done: Size = 0
  while count > 0 {
    invariant 0 <= count <= words.size and are_masks(words, found, count)
    invariant done + rows_listed(words, found, 0, count).size == rows.size
    invariant is_permutation(rows[..done] + rows_listed(words, found, 0, count), all)
    decreases rows.size - done

    var kept: Size = 0
    for i in 0..count {
      invariant kept <= i and are_masks(words, found, kept)
      invariant every j in i..count { words[j] < 1 << 26 and found[j] != 0 }
      invariant done
          + i
          + rows_listed(words, found, 0, kept).size
          + rows_listed(words, found, i, count).size
        == rows.size
      invariant is_permutation(
        rows[..done + i] + rows_listed(words, found, 0, kept) + rows_listed(words, found, i, count),
        all,
      )

      spec (old_words, old_found, old_rows) = (words, found, rows[..done + i])
      spec (next, later) =
        (rows_listed(words, found, 0, kept), rows_listed(words, found, i + 1, count))
      proof first_is_listed(words, found, i, count)
      (word, mask) = (words[i], found[i])
      row = 64 * Int(word) + masks.first_set_bit(mask)
      spec others = rows_in(word, masks.clear_first_set_bit(mask))
      prove rows_in(word, mask) == [u32(row)] + others
      proof taking_one_keeps_all(old_rows, next, u32(row), others, later, all)
      seats.prefetch(row)
      rows[done + i] = u32(row)
      words[kept] = word
      found[kept] = masks.clear_first_set_bit(mask)
      proof same_listing(old_words, old_found, words, found, 0, kept)
      proof same_listing(old_words, old_found, words, found, i + 1, count)
      kept += Int(found[kept] != 0)
      prove rows_listed(words, found, 0, kept) == next + others
      prove rows[..done + i + 1] == old_rows + [u32(row)]
    }

    done += count
    count = kept
  }
}

pub spec fn StrayFinder.has_room_for(self, haplotypes: Int) -> Bool {
  @words.size == @found.size and 64 * @words.size >= haplotypes
}

pub spec fn is_stray(site: [Bool], labels: [Label], unusual: Alleles, row: Int) -> Bool {
  0 <= row < site.size and row < labels.size and unusual[labels[row]] == u8(site[row])
}

// Whether these rows are all the strays, once each.
pub spec fn are_the_strays(rows: [u32], site: [Bool], labels: [Label], unusual: Alleles) -> Bool {
  rows.all_distinct(row => row)
    and (every row in rows { is_stray(site, labels, unusual, row) })
    and every row in 0..site.size {
      not is_stray(site, labels, unusual, row) or rows.has(u32.wrap(row))
    }
}

spec fn strays_before(site: [Bool], labels: [Label], unusual: Alleles, end: Int) -> [u32] {
  if end <= 0 { return [] }
  strays_before(site, labels, unusual, end - 1)
    + if is_stray(site, labels, unusual, end - 1) { [u32.wrap(end - 1)] } else { [] }
}

// Whether each of the first so many masks has a row, and all their rows fit in a u32.
spec fn are_masks(words: [u32], found: [u64], count: Int) -> Bool {
  count <= words.size
    and count <= found.size
    and every i in 0..count { words[i] < 1 << 26 and found[i] != 0 }
}
