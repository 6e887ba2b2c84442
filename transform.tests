import ./restorer { Restorer }
import ./model { partitioned, random_sites, related_sites, run_ends, site_of, slow_order }

// Takes the sites in turn, and compares every step with the model.
fn compare_with_model(haplotypes: Haplotypes, sites: [List<Bool>]) {
  var order = Order.new(haplotypes), restorer = Restorer.new(haplotypes), ends = List<u32>()
  for i, site in sites {
    expected = slow_order(haplotypes, sites[..i])
    expect order.rows == expected

    order.find_runs(site, edit ends)
    expect ends == run_ends(expected.map(row => site[row]))
    expect restorer.restore(ends) == site

    order.advance(ends)
  }

  expect order.rows == slow_order(haplotypes, sites)
}

test "two sites, worked by hand" {
  var order = Order.new(5), ends = List<u32>()
  order.find_runs(site_of("10110"), edit ends)
  expect ends == [0, 1, 2, 4, 5]
  order.advance(ends)
  expect order.rows == [1, 4, 0, 2, 3]

  // In that order, this site reads 1, 1, 0, 0, 1.
  order.find_runs(site_of("01011"), edit ends)
  expect ends == [0, 2, 4, 5]
  order.advance(ends)
  expect order.rows == [0, 2, 1, 4, 3]
}

test "every collection of up to four haplotypes and three sites matches the model" {
  for haplotypes in 0..=4 {
    for bits in 0..1 << (3 * haplotypes) {
      sites = List.filled_by(3, site => {
        List.filled_by(haplotypes, row => (bits >> (site * haplotypes + row)) & 1 == 1)
      })

      compare_with_model(haplotypes, sites)
    }
  }
}

test "generated collections match the model" (haplotypes: u8, seed: Int) {
  compare_with_model(haplotypes, random_sites(haplotypes, 12, seed))
}

test "collections that end near the edge of a vector, a word or a batch match the model" {
  haplotypes = each(short_run, 64, batch_size, 2 * batch_size) + each(-1, 0, 1)
  compare_with_model(haplotypes, random_sites(haplotypes, 16, haplotypes))
}

test "a run can end on either side of the edge of a word or a batch" {
  edge = each(64, batch_size, 2 * batch_size) + each(-1, 0, 1)
  first = each(false, true)
  haplotypes = 2 * batch_size + 2
  compare_with_model(haplotypes, [List.filled_by(haplotypes, row => (row < edge) == first)])
}

test "long collections of relatives match a plain partition" (rows: u8, seed: Int) {
  haplotypes = 3 * Int(rows)
  var order = Order.new(haplotypes), restorer = Restorer.new(haplotypes)
  var ends = List<u32>(), expected = copy order.rows
  for site in related_sites(haplotypes, 40, seed) {
    order.find_runs(site, edit ends)
    expect ends == run_ends(expected.map(row => site[row]))
    expect restorer.restore(ends) == site

    order.advance(ends)
    expected = partitioned(expected, site)
    expect order.rows == expected
  }
}
