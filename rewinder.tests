import ./model { random_sites, run_ends, site_of, slow_order }

// Undoes the sites from the last to the first, and compares every step with the model.
fn compare_with_model(haplotypes: Size, sites: [List<Bool>]) {
  var rewinder = Rewinder.new(slow_order(haplotypes, sites))
  expect rewinder.order.is_empty()
  for i, site in reverse sites {
    before = slow_order(haplotypes, sites[..i])
    expect rewinder.undo(run_ends(before.map(row => site[row]))) == site
    expect rewinder.order == slow_order(haplotypes, sites[..i + 1]) and rewinder.earlier == before
  }
}

test "a site is undone, worked by hand" {
  var rewinder = Rewinder.new([0, 2, 1, 4, 3])
  expect rewinder.undo([0, 2, 4, 5]) == site_of("01011")
  expect rewinder.order == [0, 2, 1, 4, 3] and rewinder.earlier == [1, 4, 0, 2, 3]
}

test "generated collections are undone as the model says" (haplotypes: u8, seed: Int) {
  compare_with_model(haplotypes, random_sites(haplotypes, 12, seed))
}
