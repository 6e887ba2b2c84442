// Lemmas about building a site's run ends from left to right.

import ../transform { allele_at, is_true, rows_with }
import ./bits

// Whether the ends give the right alleles before `at`. Only the last of them can be at `at`.
pub spec fn are_right_before(ends: [u32], alleles: [Bool], at: Int) -> Bool {
  opaque
  0 <= at <= alleles.size
    and (every i in 1..ends.size { ends[i - 1] < ends[i] })
    and (every end in ends { end <= at })
    and every i in 0..at { allele_at(ends, i) == alleles[i] }
}

// The allele of the run that hasn't ended yet.
pub spec fn open_allele(ends: [u32]) -> Bool { ends.size % 2 == 1 }

// Whether a run has just ended at `at`.
pub spec fn has_ended_at(ends: [u32], at: Int) -> Bool {
  ends.size > 0 and ends[ends.size - 1] == at
}

pub proof fn begin(alleles: [Bool]) { claim are_right_before([], alleles, 0) }

pub proof fn extend_run(ends: [u32], alleles: [Bool], from: Int, to: Int) {
  require are_right_before(ends, alleles, from), 0 <= from <= to <= alleles.size
  require every at in from..to { alleles[at] == open_allele(ends) }
  claim are_right_before(ends, alleles, to), from == to or not has_ended_at(ends, to)
}

pub proof fn end_run(ends: [u32], alleles: [Bool], at: u32) {
  require are_right_before(ends, alleles, at), not has_ended_at(ends, at)
  claim are_right_before(ends + [at], alleles, at)
}

pub proof fn reopen_run(ends: [u32], alleles: [Bool], at: Int) {
  require are_right_before(ends, alleles, at), has_ended_at(ends, at)
  claim are_right_before(ends[..ends.size - 1], alleles, at),
    not has_ended_at(ends[..ends.size - 1], at)
}

pub proof fn finish(ends: [u32], rows: [u32], site: [Bool]) {
  require are_right_before(ends, in_order(rows, site), rows.size), has_ended_at(ends, rows.size)
  claim transform.are_run_ends(ends, rows.size), transform.follows_runs(rows, site, ends, 0)
}

// A site's alleles, in the order of these rows.
pub spec fn in_order(rows: [u32], site: [Bool]) -> [Bool] { rows.map(row => is_true(site, row)) }

// Whether the alleles from `start` on are those of these rows.
pub spec fn has_rows_at(alleles: [Bool], start: Int, rows: [u32], site: [Bool]) -> Bool {
  0 <= start
    and start + rows.size <= alleles.size < 1 << 32
    and every at in start..start + rows.size { alleles[at] == is_true(site, rows[at - start]) }
}

// Whether the first `count` bits of a word are the alleles from `start` on, and the rest are clear.
pub spec fn is_word_at(alleles: [Bool], start: Int, count: Int, word: u64) -> Bool {
  0 <= start
    and 0 < count <= 64
    and start + count <= alleles.size
    and every k in 0..64 { has_bit(word, k) == (k < count and alleles[start + k]) }
}

pub proof fn word_counts_trues(rows: [u32], site: [Bool], from: Int, word: u64, count: Int) {
  require 0 <= from, 0 <= count, from + count <= rows.size
  require every k in 0..count { has_bit(word, k) == is_true(site, rows[from + k]) }
  claim rows_with(true, rows[..from + count], site).size
    == rows_with(true, rows[..from], site).size + bits.ones_below(word, count)
  decreases count

  if count > 0 { word_counts_trues(rows, site, from, word, count - 1) }
}

// Where no allele differs from the one before it, they're all the same.
pub proof fn no_changes(alleles: [Bool], from: Int, to: Int, allele: Bool) {
  require 0 <= from <= to <= alleles.size, from == to or alleles[from] == allele
  require every at in from + 1..to { alleles[at] == alleles[at - 1] }
  claim every at in from..to { alleles[at] == allele }
}
