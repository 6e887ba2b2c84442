import ./model { partitioned, related_sites, run_ends }

const small = FamilySizes { min: 8, max: 300 }

// Takes the sites in turn, and compares every step with a plain one.
fn compare_with_model(edit finder: RunFinder, sites: [List<Bool>]) {
  var rows = copy finder.order.rows, ends = List<u32>()
  for site in sites {
    finder.find_runs(site, edit ends)
    expect ends == run_ends(rows.map(row => site[row]))
    rows = partitioned(rows, site)
    expect finder.order.rows == rows
  }
}

// Some sites, which are true at the rows that are chosen.
fn sites_where(count: Size, haplotypes: Size, is_true: fn(Int) -> Bool) -> List<List<Bool>> {
  List.filled(count, List.filled_by(haplotypes, row => is_true(row)))
}

fn RunFinder.family_sizes(self) -> List<u32> {
  @groups.filter(group => group.label != loose).map(group => group.size)
}

test "long collections of relatives match a plain partition" (rows: u8, seed: Int, max: u8) {
  haplotypes = 3 * Int(rows)
  var finder = RunFinder.with_sizes(haplotypes, FamilySizes { min: 4, max: 4 + 3 * Int(max) })
  compare_with_model(edit finder, related_sites(haplotypes, 40, seed))
}

test "strays at either end of a family leave it, and join it again once they've agreed" {
  stray = each(0, 100, 199)
  usual = each(false, true)
  var finder = RunFinder.with_sizes(200, small)
  compare_with_model(edit finder, sites_where(1, 200, _ => usual))
  compare_with_model(edit finder, sites_where(1, 200, row => usual != (row == stray)))
  expect finder.family_sizes() == [199]
  compare_with_model(edit finder, sites_where(7, 200, _ => usual))
  expect finder.family_sizes() == [200]
}

test "a wrong guess still gives the right runs" {
  // The five rows that are sampled are the only true ones in a small family.
  var finder = RunFinder.with_sizes(290, small)
  compare_with_model(edit finder, sites_where(1, 290, row => row >= 20))
  compare_with_model(edit finder, sites_where(1, 290, row => row < 20 and row % 4 == 2))
  expect finder.family_sizes() == [15, 270, 5]
}

test "two families join after a long agreement, and one that dwindles is disbanded" {
  split = each(50, 150)
  var finder = RunFinder.with_sizes(200, small)
  compare_with_model(edit finder, sites_where(1, 200, row => row < split))
  compare_with_model(edit finder, sites_where(15, 200, _ => false))
  expect finder.family_sizes().size == 2
  compare_with_model(edit finder, sites_where(1, 200, _ => false))
  expect finder.family_sizes() == [200]

  var dwindling = RunFinder.with_sizes(200, small)
  compare_with_model(edit dwindling, sites_where(1, 200, row => row < 8))
  for row in 0..5 {
    compare_with_model(edit dwindling, sites_where(1, 200, it => it == row))
  }

  expect dwindling.family_sizes() == [192]
}

test "when the labels run out, the remaining rows stay loose" {
  var finder = RunFinder.with_sizes(1000, FamilySizes { min: 8, max: 12 })
  compare_with_model(edit finder, sites_where(1, 1000, _ => false))
  expect finder.family_sizes() == List.filled(max_labels - 1, u32(9))
  compare_with_model(edit finder, sites_where(3, 1000, row => row % 100 == 0))
}

test "unrelated sites disband the families" {
  // The first has many strays at once, and the second has a few too many for a long time.
  interval = each(2, 10)
  var finder = RunFinder.with_sizes(256, small)
  compare_with_model(edit finder, sites_where(1, 256, _ => false))
  expect finder.family_sizes() == [256]
  for shift in 0..6 {
    compare_with_model(
      edit finder,
      sites_where(1, 256, row => (row * 7 + shift) % (interval + shift) == 0),
    )
  }

  expect finder.family_sizes().is_empty()
}

test "a family gets new seats when it runs out of them at one end, or most of them are empty" {
  // Thirty rows at a time leave the family, and then join it again at its front or its back.
  usual = each(false, true)
  var finder = RunFinder.with_sizes(each(300, 1000), FamilySizes { min: 32, max: 1000 })
  haplotypes = finder.order.rows.size
  for _ in 0..60 {
    agreed = sites_where(7, haplotypes, _ => usual)
    leaving = Set.of(finder.order.rows[haplotypes / 2..][..30])
    compare_with_model(
      edit finder,
      agreed + sites_where(1, haplotypes, row => usual != leaving.has(u32(row))),
    )
    expect finder.family_sizes() == [u32(haplotypes - 30)]
  }
}
