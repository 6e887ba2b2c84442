import ./restorer { Restorer }
import ./run_finder { FamilySizes, RunFinder }
import ./model { partitioned, random_sites, run_ends, site_of, slow_order }

// Takes the sites in turn, and compares every step with the model.
fn compare_with_model(haplotypes: Haplotypes, sites: [List<Bool>]) {
  // Families are small here, so that small collections have them.
  var finder = RunFinder.with_sizes(haplotypes, FamilySizes { min: 4, max: 500 })
  var restorer = Restorer.new(haplotypes, min_grouped: 0), ungrouped = Restorer.new(haplotypes)
  var ends = List<u32>()
  for i, site in sites {
    expected = slow_order(haplotypes, sites[..i])
    expect finder.order.rows == expected and restorer.order.rows == expected

    finder.find_runs(site, edit ends)
    expect ends == run_ends(expected.map(row => site[row]))
    expect restorer.restore(ends) == site and ungrouped.restore(ends) == site
  }

  expected = slow_order(haplotypes, sites)
  expect finder.order.rows == expected and restorer.order.rows == expected
}

test "two sites, worked by hand" {
  var finder = RunFinder.new(5), ends = List<u32>()
  finder.find_runs(site_of("10110"), edit ends)
  expect ends == [0, 1, 2, 4, 5]
  expect finder.order.rows == [1, 4, 0, 2, 3]

  // In that order, this site reads 1, 1, 0, 0, 1.
  finder.find_runs(site_of("01011"), edit ends)
  expect ends == [0, 2, 4, 5]
  expect finder.order.rows == [0, 2, 1, 4, 3]
}

test "every collection of up to four haplotypes and three sites matches the model" {
  for haplotypes in 0..=4 {
    for bits in 0..1 << (3 * haplotypes) {
      sites = List.filled_by(3, site => {
        List.filled_by(haplotypes, row => (bits >> (site * haplotypes + row)) & 1 == 1)
      })

      compare_with_model(haplotypes, sites)
    }
  }
}

test "generated collections match the model" (haplotypes: u8, seed: Int) {
  compare_with_model(haplotypes, random_sites(haplotypes, 12, seed))
}

test "collections that end near the edge of a vector, a word or many words match the model" {
  haplotypes = each(8, short_run, 64, 1024, 2048) + each(-1, 0, 1)
  compare_with_model(haplotypes, random_sites(haplotypes, 16, haplotypes))
}

test "a run can end on either side of the edge of a word" {
  edge = each(64, 1024, 2048) + each(-1, 0, 1)
  first = each(false, true)
  haplotypes = 2048 + 2
  compare_with_model(haplotypes, [List.filled_by(haplotypes, row => (row < edge) == first)])
}

test "runs of any lengths are partitioned in place" (lengths: List<u8>, first: Bool) {
  var site = List<Bool>()
  for i, length in lengths.first_items(12) {
    // These are on both sides of the length that's copied as whole vectors.
    site.grow_by(
      [1, 2, short_run, short_run + 1, Int(length) / 4][length % 5],
      (i % 2 == 0) == first,
    )
  }

  var order = Order.new(site.size)
  expected = partitioned(order.rows, site)
  order.advance(run_ends(site))
  expect order.rows == expected and order.waiting.size <= site.size / 2
}

test "a stored order is accepted exactly if it has each row once" {
  rows: List<u32> = [u32(each(0..4)), u32(each(0..4)), u32(each(0..4))]
  expect Order.of(rows)?.rows == if rows.sorted() == [0, 1, 2] { some(rows) } else { none }
}
