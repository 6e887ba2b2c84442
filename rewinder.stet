// Undoes the transform, a site at a time. The order after a site has its false rows and then its
// true ones, and its runs say how those were interleaved, so no earlier order has to be kept.

import ./restorer
import ./transform { follows_runs, has_each_row_once, is_true, rows_with }

pub type Rewinder {
  pub readonly order: List<u32> = [],  // The order after the site that was last undone, if any.
  pub readonly earlier: List<u32>,     // The order before it.
}
  claim @earlier.size < 1 << 32, has_each_row_once(@earlier), has_each_row_once(@order)

// Starts from the order after the first site that's to be undone.
pub fn Rewinder.new(take rows: List<u32>) -> Rewinder {
  proved require rows.size < 1 << 32, has_each_row_once(rows)

  Rewinder { earlier: rows }
}

// Returns the site that has these run ends, and moves both orders back by a site.
pub fn Rewinder.undo(edit self, ends: [u32]) -> List<Bool> {
  proved require transform.are_run_ends(ends, @earlier.size)
  claim never panics
  claim terminates
  claim @order == old @earlier, @earlier.size == @order.size, result.size == @order.size

  // Going forwards from the earlier order would give this site, and then this order.
  claim follows_runs(@earlier, result, ends, 0), @order == transform.next_order(@earlier, result)

  swap(edit @order, edit @earlier)
  falses = transform.count_false(ends)
  spec site = site_split_at(@order, falses)
  interleave(@order[..falses], @order[falses..], ends, edit @earlier, proof_only(site))
  restorer.scatter(@order, falses, proof_only(site))
}

// The site that's false at the first so many of these rows, and true at the rest.
spec fn site_split_at(rows: [u32], falses: Int) -> [Bool] {
  opaque

  claim result.size == rows.size
  claim if has_each_row_once(rows) {
    every at, row in rows { is_true(result, row) == (at >= falses) }
  }

  range_list(0, rows.size).map(row => (rows.find_where(it => it == row) else 0) >= falses)
}

// Makes `rows` by taking each run from the false rows and the true ones in turn.
fn interleave(
  false_rows: [u32],
  true_rows: [u32],
  ends: [u32],
  edit rows: List<u32>,
  site: ProofOnly<List<Bool>>,
) {
  spec haplotypes = false_rows.size + true_rows.size

  proved require transform.are_run_ends(ends, haplotypes)
  proved require false_rows.size == transform.falses_before(ends, haplotypes)
  proved require every row in false_rows { not is_true(site, row) }
  proved require every row in true_rows { is_true(site, row) }
  claim never panics
  claim rows.size == haplotypes, follows_runs(rows, site, ends, 0)
  claim rows_with(false, rows, site) == false_rows, rows_with(true, rows, site) == true_rows

  rows.clear()
  rows.reserve_exact(false_rows.size + true_rows.size)
  var falses: Size = 0, trues: Size = 0
  for run, end in ends {
    invariant rows.size == transform.start_of(ends, run) and falses + trues == rows.size
    invariant falses == transform.falses_before(ends, rows.size)
    invariant rows_with(false, rows, site) == false_rows[..falses]
    invariant rows_with(true, rows, site) == true_rows[..trues]

    proof {
      transform.run_has_one_allele(ends, haplotypes, run)
      transform.falses_in_run(ends, haplotypes, run)
      transform.falses_rise(ends, end, haplotypes)
    }

    if run % 2 == 0 {
      proof transform.same_allele(false_rows[falses..end - trues], site, false)
      rows.extend(false_rows[falses..end - trues])
      falses = end - trues
    } else {
      proof transform.same_allele(true_rows[trues..end - falses], site, true)
      rows.extend(true_rows[trues..end - falses])
      trues = end - falses
    }
  }
}
