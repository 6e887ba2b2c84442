// Lemmas about run ends, and about what a partition does to an order.

part of transform

pub proof fn ends_rise(ends: [u32], haplotypes: Int) {
  require are_run_ends(ends, haplotypes)
  claim every j in 0..ends.size {
    every i in 0..j { ends[i] < ends[j] }
  }

  claim every end in ends { end <= haplotypes }
  claim every i, end in ends { i <= end }
}

// Even runs are false, and odd ones are true.
pub proof fn run_has_one_allele(ends: [u32], haplotypes: Int, run: Int) {
  require are_run_ends(ends, haplotypes), 0 <= run < ends.size
  claim start_of(ends, run) <= ends[run] <= haplotypes
  claim every at in start_of(ends, run)..ends[run] { allele_at(ends, at) == (run % 2 == 1) }

  ends_rise(ends, haplotypes)
}

pub proof fn same_allele(rows: [u32], site: [Bool], allele: Bool) {
  require every row in rows { is_true(site, row) == allele }
  claim rows_with(allele, rows, site) == rows
  claim rows_with(not allele, rows, site).is_empty()
}

pub proof fn rows_with_split(rows: [u32], site: [Bool], from: Int, middle: Int, to: Int) {
  require 0 <= from <= middle <= to <= rows.size
  claim rows_with(false, rows[from..to], site)
    == rows_with(false, rows[from..middle], site) + rows_with(false, rows[middle..to], site)
  claim rows_with(true, rows[from..to], site)
    == rows_with(true, rows[from..middle], site) + rows_with(true, rows[middle..to], site)
}

pub proof fn sizes_add_up(rows: [u32], site: [Bool]) {
  claim rows_with(false, rows, site).size + rows_with(true, rows, site).size == rows.size
}

pub proof fn falses_are_counted(rows: [u32], site: [Bool], ends: [u32], end: Int) {
  require 0 <= end <= rows.size, follows_runs(rows, site, ends, 0)
  claim rows_with(false, rows[..end], site).size == falses_before(ends, end)
  decreases end

  if end > 0 { falses_are_counted(rows, site, ends, end - 1) }
}

pub proof fn falses_in_run(ends: [u32], haplotypes: Int, run: Int) {
  require are_run_ends(ends, haplotypes), 0 <= run < ends.size
  claim falses_before(ends, ends[run])
    == falses_before(ends, start_of(ends, run))
      + if run % 2 == 0 { ends[run] - start_of(ends, run) } else { 0 }

  run_has_one_allele(ends, haplotypes, run)
}

pub proof fn falses_rise(ends: [u32], from: Int, to: Int) {
  require 0 <= from <= to
  claim 0 <= falses_before(ends, to) - falses_before(ends, from) <= to - from
}

pub proof fn every_row_is_somewhere(rows: [u32]) {
  require has_each_row_once(rows)
  claim every row in 0..rows.size {
    any other in rows { other == row }
  }

  pigeonhole_in_range(rows, row => Int(row), 0, rows.size)
}

// Given the order, only one site has these runs.
pub proof fn runs_decide_site(rows: [u32], site: [Bool], ends: [u32]) {
  require has_each_row_once(rows), site.size == rows.size, follows_runs(rows, site, ends, 0)
  claim site == site_from(rows, ends)

  every_row_is_somewhere(rows)
}

pub proof fn partition_keeps_rows(rows: [u32], site: [Bool]) {
  require has_each_row_once(rows)
  claim next_order(rows, site).size == rows.size, has_each_row_once(next_order(rows, site))

  permutation_partition(rows, row => is_true(site, row) == false, row => is_true(site, row) == true)
}

// Given a site's runs and the order after it, there's only one such site, and one order before it.
pub proof fn one_way_back(a: [u32], a_site: [Bool], b: [u32], b_site: [Bool], ends: [u32]) {
  require has_each_row_once(a), a.size == b.size, a_site.size == a.size, b_site.size == a.size
  require follows_runs(a, a_site, ends, 0), follows_runs(b, b_site, ends, 0)
  require next_order(a, a_site) == next_order(b, b_site)
  claim a_site == b_site, a == b

  after = next_order(a, a_site)
  falses_are_counted(a, a_site, ends, a.size)
  falses_are_counted(b, b_site, ends, b.size)
  partition_keeps_rows(a, a_site)
  every_row_is_somewhere(after)
  prove a_site == b_site
  one_way_to_interleave(a, b, a_site)
}

proof fn one_way_to_interleave(a: [u32], b: [u32], site: [Bool]) {
  require a.size == b.size, every at in 0..a.size { is_true(site, a[at]) == is_true(site, b[at]) }
  require rows_with(false, a, site) == rows_with(false, b, site)
  require rows_with(true, a, site) == rows_with(true, b, site)
  claim a == b
  decreases a.size

  if a.size > 0 {
    last = a.size - 1
    one_way_to_interleave(a[..last], b[..last], site)
  }
}

// Partitioning at each site in turn is the slow sort.
pub proof fn order_is_slow_sort(haplotypes: Int, sites: [List<Bool>]) {
  require 0 <= haplotypes < 1 << 32
  claim order_after(haplotypes, sites).size == haplotypes
  claim is_slow_sort(order_after(haplotypes, sites), sites)

  if sites.last() is some(latest) {
    earlier = sites[..sites.size - 1]
    rows = order_after(haplotypes, earlier)
    order_is_slow_sort(haplotypes, earlier)
    partition_keeps_rows(rows, latest)
    rows_with_are_sorted(false, rows, latest, earlier)
  }
}

proof fn rows_with_are_sorted(allele: Bool, rows: [u32], site: [Bool], earlier: [List<Bool>]) {
  spec part = rows_with(allele, rows, site)

  require every j in 0..rows.size {
    every i in 0..j { sorts_before(rows[i], rows[j], earlier) }
  }

  claim every row in part { is_true(site, row) == allele }
  claim every j in 0..part.size {
    every i in 0..j { sorts_before(part[i], part[j], earlier) }
  }
}

pub proof fn middle_is_apart(front: [u32], middle: [u32], back: [u32]) {
  require (front + middle + back).all_distinct(row => row)
  claim every row in front { not middle.has(row) }
  claim every row in back { not middle.has(row) }
}

pub proof fn rows_with_join(a: [u32], b: [u32], site: [Bool]) {
  claim rows_with(false, a + b, site) == rows_with(false, a, site) + rows_with(false, b, site)
  claim rows_with(true, a + b, site) == rows_with(true, a, site) + rows_with(true, b, site)
}

pub proof fn rows_with_are_among(allele: Bool, rows: [u32], site: [Bool]) {
  claim every row in rows_with(allele, rows, site) {
    rows.has(row) and is_true(site, row) == allele
  }
}
