// The positional Burrows-Wheeler transform, one site at a time.
//
// A site that's read in the current row order is described by its *run ends*: the position at which
// each run of equal alleles stops. Runs alternate between false and true, starting with false, so
// the first run is empty if the first allele is true. No other run is empty, and the last one ends
// at the number of rows. So true, true, false has the run ends 0, 2, 3.

import masks

// Rows are numbered by u32s, which halves the memory that's moved at each site.
pub type Haplotypes = Int where 0 <= it < 1 << 32

// Alleles are gathered in batches that fit in the fastest cache. It's a multiple of 64.
const batch_size = 1024

// This many rows fit in one vector.
const short_run = 8

// Whether these can be the run ends of a site.
pub spec fn are_run_ends(ends: [u32], haplotypes: Int) -> Bool {
  ends.size > 0
    and ends[ends.size - 1] == haplotypes
    and every i in 1..ends.size { ends[i - 1] < ends[i] }
}

// The rows, sorted by the sites so far read backwards.
pub type Order {
  pub readonly rows: List<u32>,
  spare: List<u32>,  // The next order is built here, and then the two are swapped.
} where rows.size == spare.size and rows.size < 1 << 32

pub fn Order.new(haplotypes: Haplotypes) -> Order {
  Order {
    rows: List.filled_by(haplotypes, row => u32(row)),
    spare: List.filled(haplotypes, u32(0)),
  }
}

// Replaces `ends` with the run ends of a site, whose alleles are in their original rows.
pub simd fn Order.find_runs(self, site: [Bool], edit ends: List<u32>) {
  require site.size == @rows.size
  tested claim are_run_ends(ends, @rows.size) and alleles_of(ends) == @rows.map(row => site[row])

  // Comparing 64 neighbors at once avoids a branch for each row, which unrelated data mispredicts.
  ends.clear()
  var alleles = [false; batch_size], previous = u64(0)
  for start in 0..@rows.size by batch_size {
    batch = @rows[start..min(start + batch_size, @rows.size)]
    for i, row in batch { alleles[i] = site[row] }

    // The last allele is repeated to fill a short batch, so that no run starts in the padding.
    last = alleles[batch.size - 1]
    alleles[batch.size..].fill(last)

    for offset in 0..batch_size by 64 {
      word = masks.bitmask_x64(k => alleles[offset + k])
      var changes = word ^ ((word <<% 1) | previous)
      previous = word >> 63
      while changes != 0 {
        ends.push(u32(start + offset + masks.first_set_bit(changes)))
        changes = masks.clear_first_set_bit(changes)
      }
    }
  }

  ends.push(u32(@rows.size))
}

// Moves on to the next site, by a stable partition that puts the false runs before the true ones.
pub simd fn Order.advance(edit self, ends: [u32]) {
  tested claim if are_run_ends(ends, @rows.size) {
    @rows
      == rows_with(false, old @rows, alleles_of(ends))
        + rows_with(true, old @rows, alleles_of(ends))
  }

  var filled = 0
  for allele in [false, true] {
    each_run(ends, allele, (start, end) => {
      copy_run(@rows[start..], edit @spare[filled..], end - start)
      filled += end - start
    })
  }

  swap(edit @rows, edit @spare)
}

// Copies the first `length` rows. A short run is copied as a whole vector, which is several times
// faster, so the rows after it in `to` may be overwritten.
inline fn copy_run(from: [u32], edit to: [u32], length: Int) {
  if length <= short_run and min(from.size, to.size) >= short_run {
    to[..short_run].copy_from(from[..short_run])
  } else {
    to[..length].copy_from(from[..length])
  }
}

// Calls `visit` with the start and the end of each run of one allele.
inline fn each_run(ends: [u32], allele: Bool, visit: fn(Int, Int)) {
  for run in Int(allele)..ends.size by 2 { visit(run_start(ends, run), ends[run]) }
}

inline fn run_start(ends: [u32], run: Int) -> Int {
  if run == 0 { 0 } else { ends[run - 1] }
}

// The alleles that run ends stand for.
pub spec fn alleles_of(ends: [u32]) -> [Bool] {
  range_list(0, ends.size).flat_map(i => {
    range_list(if i == 0 { 0 } else { ends[i - 1] }, ends[i]).map(_ => i % 2 == 1)
  })
}

spec fn rows_with(allele: Bool, rows: [u32], alleles: [Bool]) -> [u32] {
  range_list(0, rows.size).filter(at => alleles[at] == allele).map(at => rows[at])
}

pub spec fn Order.has_each_row_once(self) -> Bool {
  @rows.all(row => row < @rows.size) and Set.of(@rows).size == @rows.size
}
