// Undoes the transform, a site at a time. The order after a site has its false rows and then its
// true ones, and its runs say how those were interleaved, so no earlier order has to be kept.

import ./restorer
import ./transform

pub type Rewinder {
  pub readonly order: List<u32> = [],  // The order after the site that was last undone, if any.
  pub readonly earlier: List<u32>,     // The order before it.
}

// Starts from the order after the first site that's to be undone.
pub fn Rewinder.new(take rows: List<u32>) -> Rewinder { Rewinder { earlier: rows } }

// Returns the site that has these run ends, and moves both orders back by a site.
pub fn Rewinder.undo(edit self, ends: [u32]) -> List<Bool> {
  proved require transform.are_run_ends(ends, @earlier.size)

  swap(edit @order, edit @earlier)
  falses = transform.count_false(ends)
  interleave(@order[..falses], @order[falses..], ends, edit @earlier)
  restorer.scatter(@order, falses, proof_only([]))
}

// Makes `rows` by taking each run from the false rows and the true ones in turn.
fn interleave(false_rows: [u32], true_rows: [u32], ends: [u32], edit rows: List<u32>) {
  rows.clear()
  rows.reserve_exact(false_rows.size + true_rows.size)
  var falses: Size = 0, trues: Size = 0
  for run, end in ends {
    if run % 2 == 0 {
      rows.extend(false_rows[falses..end - trues])
      falses = end - trues
    } else {
      rows.extend(true_rows[trues..end - falses])
      trues = end - falses
    }
  }
}
