// The positional Burrows-Wheeler transform, one site at a time.
//
// A site that's read in the current row order is described by its *run ends*: the position at which
// each run of equal alleles stops. Runs alternate between false and true, starting with false, so
// the first run is empty if the first allele is true. No other run is empty, and the last one ends
// at the number of rows. So true, true, false has the run ends 0, 2, 3.

import cpu/simd512

part proofs/transform

// Rows are numbered by u32s, which halves the memory that's moved at each site.
pub type Haplotypes = Int where 0 <= it < 1 << 32

// A run of up to this many rows is copied as whole vectors, with no loop. The second size is for a
// site whose runs are nearly all short.
const short_run = 32
const very_short_run = 8

// Whether these can be the run ends of a site.
pub spec fn are_run_ends(ends: [u32], haplotypes: Int) -> Bool {
  ends.size > 0
    and ends[ends.size - 1] == haplotypes
    and every i in 1..ends.size { ends[i - 1] < ends[i] }
}

// The rows, sorted by the sites so far read backwards, with ties in the order that they started in.
pub type Order {
  pub readonly rows: List<u32>,
  waiting: List<u32> = [],  // Rows that `advance` has set aside. At most half of them ever are.
  pub readonly start: ProofOnly<List<u32>>,
  pub readonly sites: ProofOnly<List<List<Bool>>> = proof_only([]),  // The sites since the start.
} where rows.size < 1 << 32
  claim has_each_row_once(@rows)
  claim @rows == order_from(@start, @sites)

pub fn Order.new(haplotypes: Haplotypes) -> Order {
  claim result.rows.size == haplotypes, result.sites.is_empty()
  claim result.start == original_order(haplotypes)

  Order.starting_with(List.filled_by(haplotypes, row => u32(row)))
}

// Carries on from an order that was stored. Returns none unless that has each row exactly once.
pub fn Order.of(take rows: List<u32>) -> Order? {
  require rows.size < 1 << 32
  claim (result is not none) == has_each_row_once(old rows)
  claim if result is some(order) {
    order.rows == old rows and order.start == old rows and order.sites.is_empty()
  }

  var is_seen = List.filled(rows.size, false)
  for at, row in rows {
    // The marks are exactly the rows so far, so a row that's marked is a repeat.
    invariant every other in 0..rows.size { is_seen[other] == rows[..at].has(u32.wrap(other)) }

    if row >= rows.size or is_seen[row] { return none }
    is_seen[row] = true
  }

  Order.starting_with(rows)
}

fn Order.starting_with(take rows: List<u32>) -> Order {
  proved require rows.size < 1 << 32, has_each_row_once(rows)

  var order = Order { start: proof_only(rows), rows }
  order.waiting.reserve_exact(order.rows.size / 2 + short_run)
  order
}

// Moves on to the next site, by a stable partition that puts the false runs before the true ones.
pub simd fn Order.advance(edit self, ends: [u32]) {
  proved require are_run_ends(ends, @rows.size)
  claim never panics
  claim terminates
  claim @rows.size == old @rows.size, @start == old @start
  claim @rows == next_order(old @rows, site_from(old @rows, ends))
  claim @sites == old @sites + [site_from(old @rows, ends)]

  simd512.enable()

  if very_short_run * ends.size > @rows.size {
    @partition<very_short_run>(ends)
  } else {
    @partition<short_run>(ends)
  }
}

// It works in place, from both ends toward the place where the true rows will begin.
inline fn Order.partition<width>(edit self, ends: [u32]) {
  spec before = old @rows
  spec site = site_from(before, ends)

  proved require are_run_ends(ends, @rows.size)
  claim @rows.size == before.size, @rows == next_order(before, site), @sites == old @sites + [site]

  falses = count_false(ends)
  proof {
    falses_are_counted(before, site, ends, before.size)
    rows_with_split(before, site, 0, falses, before.size)
    partition_keeps_rows(before, site)
  }

  close_up_front<width>(edit @rows, ends, falses, edit @waiting, proof_only(site))
  close_up_back<width>(edit @rows, ends, falses, @waiting.size, proof_only(site))
  @rows[falses..falses + @waiting.size].copy_from(@waiting)
  @sites = proof_only(@sites + [site])
}

pub inline fn count_false(ends: [u32]) -> Size {
  proved require not ends.is_empty() and are_run_ends(ends, ends[ends.size - 1])
  claim result == falses_before(ends, ends[ends.size - 1])

  var falses: Size = 0
  for run in 0..ends.size by 2 {
    invariant falses == falses_before(ends, start_of(ends, min(run, ends.size)))

    proof if run + 1 < ends.size { falses_in_run(ends, ends[ends.size - 1], run + 1) }
    falses += ends[run] - run_start(ends, run)
  }

  falses
}

// Of the rows before `middle`, moves the false ones to the front and the true ones to `waiting`.
//
// Here and in `close_up_back`, a short run is copied as `width` rows, which is several times
// faster, if the extra rows land where nothing is kept.
inline fn close_up_front<width>(
  edit rows: [u32],
  ends: [u32],
  middle: Size,
  edit waiting: List<u32>,
  site: ProofOnly<List<Bool>>,
) {
  spec before = old rows

  proved require are_run_ends(ends, rows.size), middle <= rows.size
  proved require follows_runs(rows, site, ends, 0)
  claim waiting == rows_with(true, before[..middle], site), waiting.size <= middle
  claim rows[..middle - waiting.size] == rows_with(false, before[..middle], site)
  claim rows[middle..] == before[middle..]

  waiting.clear()
  var start: Size = 0, to: Size = 0, run = 0
  while start < middle {
    invariant to <= start <= middle and to + waiting.size == start and 0 <= run <= ends.size
    invariant start == min(start_of(ends, run), middle)
    invariant every at in start..rows.size { rows[at] == before[at] }
    decreases ends.size - run

    proof run_has_one_allele(ends, rows.size, run)
    end = min(Int(ends[run]), middle)
    proof same_allele(before[start..end], site, run % 2 == 1)
    proof rows_with_split(before, site, 0, start, end)

    length = end - start
    is_short = length <= width and start + width <= rows.size
    if run % 2 == 0 {
      if is_short and to + width <= end {
        move_vectors<width>(edit rows, start, to)
      } else if to != start {
        rows.copy_items(start, to, length)
      }

      to += length
    } else if is_short {
      waiting.extend(rows[start..start + width])
      waiting.truncate(end - to)
    } else {
      waiting.extend(rows[start..end])
    }

    start = end
    run += 1
  }
}

// Of the rows from `middle` on, moves the true ones to the back, and the false ones to the gap that
// `close_up_front` left before `middle`, which they fill exactly.
inline fn close_up_back<width>(
  edit rows: [u32],
  ends: [u32],
  middle: Size,
  gap: Size,
  site: ProofOnly<List<Bool>>,
) {
  spec before = old rows

  proved require are_run_ends(ends, rows.size), gap <= middle <= rows.size - gap
  proved require follows_runs(rows, site, ends, middle)
  proved require gap == rows_with(false, rows[middle..], site).size
  claim rows[..middle - gap] == before[..middle - gap]
  claim rows[middle - gap..middle] == rows_with(false, before[middle..], site)
  claim rows[middle + gap..] == rows_with(true, before[middle..], site)

  var end: Size = rows.size, true_to: Size = rows.size, false_to: Size = middle, run = ends.size - 1
  while end > middle {
    invariant true_to - end == middle - false_to
    invariant -1 <= run < ends.size and end == max(start_of(ends, run + 1), middle)
    invariant rows[false_to..middle] == rows_with(false, before[end..], site)
    invariant rows[true_to..] == rows_with(true, before[end..], site)
    invariant every at in middle..end { rows[at] == before[at] }
    decreases run + 1

    proof run_has_one_allele(ends, rows.size, run)
    start = max(run_start(ends, run), middle)
    proof same_allele(before[start..end], site, run % 2 == 1)
    proof rows_with_split(before, site, start, end, rows.size)

    length = end - start
    is_short = length <= width and end >= width
    if run % 2 == 1 {
      if is_short and start + width <= true_to {
        move_vectors<width>(edit rows, end - width, true_to - width)
      } else if true_to != end {
        rows.copy_items(start, true_to - length, length)
      }

      true_to -= length
    } else {
      if is_short and middle - gap + width <= false_to {
        move_vectors<width>(edit rows, end - width, false_to - width)
      } else {
        rows.copy_items(start, false_to - length, length)
      }

      false_to -= length
    }

    end = start
    run -= 1
  }
}

inline fn move_vectors<width>(edit rows: [u32], from: Size, to: Size) {
  var vector = [u32(0); width]
  vector.copy_from(rows[from..from + width])
  rows[to..to + width].copy_from(vector)
}

inline fn run_start(ends: [u32], run: Int) -> Int {
  if run == 0 { 0 } else { ends[run - 1] }
}

// Where a run starts. After the last run, that's the number of rows.
pub spec fn start_of(ends: [u32], run: Int) -> Int {
  if 0 < run <= ends.size { ends[run - 1] } else { 0 }
}

// The allele at a position in the order. It starts as false, and switches at each run's end.
pub spec fn allele_at(ends: [u32], at: Int) -> Bool { ends.count(end => end <= at) % 2 == 1 }

pub spec fn falses_before(ends: [u32], end: Int) -> Int {
  range_list(0, end).count(at => not allele_at(ends, at))
}

pub spec fn is_true(site: [Bool], row: Int) -> Bool { 0 <= row < site.size and site[row] }

// Whether a site, read in the order of these rows, has the runs' alleles from a position on.
pub spec fn follows_runs(rows: [u32], site: [Bool], ends: [u32], from: Int) -> Bool {
  every at in max(from, 0)..rows.size { is_true(site, rows[at]) == allele_at(ends, at) }
}

// The site that run ends stand for, with its alleles in their original rows.
pub spec fn site_from(rows: [u32], ends: [u32]) -> [Bool] {
  opaque

  claim result.size == rows.size
  claim if has_each_row_once(rows) { follows_runs(rows, result, ends, 0) }

  range_list(0, rows.size).map(row => allele_at(ends, rows.find_where(it => it == row) else 0))
}

pub spec fn rows_with(allele: Bool, rows: [u32], site: [Bool]) -> [u32] {
  opaque
  rows.filter(row => is_true(site, row) == allele)
}

// One step of the transform.
pub spec fn next_order(rows: [u32], site: [Bool]) -> [u32] {
  rows_with(false, rows, site) + rows_with(true, rows, site)
}

pub spec fn original_order(haplotypes: Int) -> [u32] {
  range_list(0, haplotypes).map(row => u32.wrap(row))
}

pub spec fn order_from(start: [u32], sites: [List<Bool>]) -> [u32] {
  latest = sites.last() else return start
  next_order(order_from(start, sites[..sites.size - 1]), latest)
}

pub spec fn order_after(haplotypes: Int, sites: [List<Bool>]) -> [u32] {
  order_from(original_order(haplotypes), sites)
}

// Whether these are all the rows, sorted by the sites read backwards, with ties in original order.
pub spec fn is_slow_sort(rows: [u32], sites: [List<Bool>]) -> Bool {
  has_each_row_once(rows) and every j in 0..rows.size {
    every i in 0..j { sorts_before(rows[i], rows[j], sites) }
  }
}

spec fn sorts_before(a: Int, b: Int, sites: [List<Bool>]) -> Bool {
  latest = sites.last() else return a < b
  if is_true(latest, a) != is_true(latest, b) { return is_true(latest, b) }
  sorts_before(a, b, sites[..sites.size - 1])
}

pub spec fn has_each_row_once(rows: [u32]) -> Bool {
  rows.all(row => row < rows.size) and rows.all_distinct(row => row)
}
