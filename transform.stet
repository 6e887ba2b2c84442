// The positional Burrows-Wheeler transform, one site at a time.
//
// A site that's read in the current row order is described by its *run ends*: the position at which
// each run of equal alleles stops. Runs alternate between false and true, starting with false, so
// the first run is empty if the first allele is true. No other run is empty, and the last one ends
// at the number of rows. So true, true, false has the run ends 0, 2, 3.

import cpu/simd512

// Rows are numbered by u32s, which halves the memory that's moved at each site.
pub type Haplotypes = Int where 0 <= it < 1 << 32

// A run of up to this many rows is copied as whole vectors, with no loop. The second size is for a
// site whose runs are nearly all short.
const short_run = 32
const very_short_run = 8

// Whether these can be the run ends of a site.
pub spec fn are_run_ends(ends: [u32], haplotypes: Int) -> Bool {
  ends.size > 0
    and ends[ends.size - 1] == haplotypes
    and every i in 1..ends.size { ends[i - 1] < ends[i] }
}

// The rows, sorted by the sites so far read backwards.
pub type Order {
  pub readonly rows: List<u32>,
  waiting: List<u32> = [],  // Rows that `advance` has set aside. At most half of them ever are.
} where rows.size < 1 << 32

pub fn Order.new(haplotypes: Haplotypes) -> Order {
  var order = Order { rows: List.filled_by(haplotypes, row => u32(row)) }
  order.waiting.reserve_exact(haplotypes / 2 + short_run)
  order
}

// Moves on to the next site, by a stable partition that puts the false runs before the true ones.
pub simd fn Order.advance(edit self, ends: [u32]) {
  tested claim if are_run_ends(ends, @rows.size) {
    @rows
      == rows_with(false, old @rows, alleles_of(ends))
        + rows_with(true, old @rows, alleles_of(ends))
  }

  simd512.enable()

  if very_short_run * ends.size > @rows.size {
    @partition<very_short_run>(ends)
  } else {
    @partition<short_run>(ends)
  }
}

// It works in place, from both ends toward the place where the true rows will begin.
inline fn Order.partition<width>(edit self, ends: [u32]) {
  falses = count_false(ends)
  close_up_front<width>(edit @rows, ends, falses, edit @waiting)
  close_up_back<width>(edit @rows, ends, falses, @waiting.size)
  @rows[falses..falses + @waiting.size].copy_from(@waiting)
}

pub inline fn count_false(ends: [u32]) -> Size {
  var falses: Size = 0
  each_run(ends, false, (start, end) => { falses += end - start })
  falses
}

// Of the rows before `middle`, moves the false ones to the front and the true ones to `waiting`.
//
// Here and in `close_up_back`, a short run is copied as `width` rows, which is several times
// faster, if the extra rows land where nothing is kept.
inline fn close_up_front<width>(
  edit rows: [u32],
  ends: [u32],
  middle: Size,
  edit waiting: List<u32>,
) {
  waiting.clear()
  var start: Size = 0, to: Size = 0, run = 0
  while start < middle {
    end = min(Int(ends[run]), middle)
    length = end - start
    is_short = length <= width and start + width <= rows.size
    if run % 2 == 0 {
      if is_short and to + width <= end {
        move_vectors<width>(edit rows, start, to)
      } else if to != start {
        rows.copy_items(start, to, length)
      }

      to += length
    } else if is_short {
      waiting.extend(rows[start..start + width])
      waiting.truncate(end - to)
    } else {
      waiting.extend(rows[start..end])
    }

    start = end
    run += 1
  }
}

// Of the rows from `middle` on, moves the true ones to the back, and the false ones to the gap that
// `close_up_front` left before `middle`, which they fill exactly.
inline fn close_up_back<width>(edit rows: [u32], ends: [u32], middle: Size, gap: Size) {
  var end: Size = rows.size, true_to: Size = rows.size, false_to: Size = middle, run = ends.size - 1
  while end > middle {
    start = max(run_start(ends, run), middle)
    length = end - start
    is_short = length <= width and end >= width
    if run % 2 == 1 {
      if is_short and start + width <= true_to {
        move_vectors<width>(edit rows, end - width, true_to - width)
      } else if true_to != end {
        rows.copy_items(start, true_to - length, length)
      }

      true_to -= length
    } else {
      if is_short and middle - gap + width <= false_to {
        move_vectors<width>(edit rows, end - width, false_to - width)
      } else {
        rows.copy_items(start, false_to - length, length)
      }

      false_to -= length
    }

    end = start
    run -= 1
  }
}

inline fn move_vectors<width>(edit rows: [u32], from: Size, to: Size) {
  var vector = [u32(0); width]
  vector.copy_from(rows[from..from + width])
  rows[to..to + width].copy_from(vector)
}

// Calls `visit` with the start and the end of each run of one allele.
inline fn each_run(ends: [u32], allele: Bool, visit: fn(Int, Int)) {
  for run in Int(allele)..ends.size by 2 { visit(run_start(ends, run), ends[run]) }
}

inline fn run_start(ends: [u32], run: Int) -> Int {
  if run == 0 { 0 } else { ends[run - 1] }
}

// The alleles that run ends stand for.
pub spec fn alleles_of(ends: [u32]) -> [Bool] {
  range_list(0, ends.size).flat_map(i => {
    range_list(if i == 0 { 0 } else { ends[i - 1] }, ends[i]).map(_ => i % 2 == 1)
  })
}

spec fn rows_with(allele: Bool, rows: [u32], alleles: [Bool]) -> [u32] {
  range_list(0, rows.size).filter(at => alleles[at] == allele).map(at => rows[at])
}

pub spec fn Order.has_each_row_once(self) -> Bool {
  @rows.all(row => row < @rows.size) and Set.of(@rows).size == @rows.size
}
