import ./model { partitioned, related_sites, run_ends, slow_order }

// Restores the sites in turn, and returns the most groups that there were.
fn most_groups(haplotypes: Haplotypes, sites: [List<Bool>]) -> Int {
  var restorer = Restorer.new(haplotypes, min_grouped: 0), rows = copy restorer.order.rows, most = 0
  for site in sites {
    expect restorer.restore(run_ends(rows.map(row => site[row]))) == site
    rows = partitioned(rows, site)
    expect restorer.order.rows == rows
    most = max(most, restorer.groups.size)
  }

  most
}

test "long collections of relatives come back" (rows: u8, seed: Int) {
  haplotypes = 3 * Int(rows)
  expect most_groups(haplotypes, related_sites(haplotypes, 40, seed)) <= max_labels
}

test "groups that have agreed for five sites join, unless both are large" {
  minority = each(1, 10, 11, 160)
  sites = [List.filled_by(320, row => row < minority)] + List.filled(5, List.filled(320, true))
  var restorer = Restorer.new(320, min_grouped: 0)
  for site in sites {
    _ = restorer.restore(run_ends(restorer.order.rows.map(row => site[row])))
  }

  expect restorer.groups.size == if minority <= 10 { 1 } else { 2 }
}

test "the labels last when there are as many groups as there can be" {
  // Five sites split 31 large families apart. At the next five those agree, while 31 single rows
  // each take a history of their own.
  haplotypes = 31 * 40 + 31
  sites = List.filled_by(10, site => {
    List.filled_by(haplotypes, row => {
      is_single = row >= 31 * 40
      number = if is_single { row - 31 * 40 + 1 } else { row / 40 }
      is_single == (site >= 5) and (number >> (site % 5)) & 1 == 1
    })
  })

  expect most_groups(haplotypes, sites + sites) == 62
}

test "a restorer carries on from the order at any site" (haplotypes: u8, skipped: u8, seed: Int) {
  sites = related_sites(haplotypes, 24, seed)
  var rows = slow_order(haplotypes, sites[..skipped % 24])
  var restorer = Restorer.of(Order.of(rows) else panic("it's an order"), min_grouped: 0)
  for site in sites[skipped % 24..] {
    expect restorer.restore(run_ends(rows.map(row => site[row]))) == site
    rows = partitioned(rows, site)
    expect restorer.order.rows == rows
  }
}
