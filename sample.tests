import ./haplopack { Collection }
import ./model { run_ends, slow_order }

fn bred(haplotypes: Haplotypes, sites: Size, seed: Int) -> Collection {
  var breeder = Breeder.new(haplotypes, seed)
  Collection { haplotypes, sites: List.filled_by(sites, _ => breeder.next_site()) }
}

test "a seed decides the collection" {
  expect bred(50, 20, 1) == bred(50, 20, 1)
  expect bred(50, 20, 1) != bred(50, 20, 2)
}

test "a bred collection of any size comes back" (haplotypes: u8, seed: Int) {
  collection = bred(haplotypes, 10, seed)
  expect haplopack.unpack(haplopack.pack(collection)) == collection
}

test "crossovers and mutations make new haplotypes, but most rows have a twin" {
  sites = bred(1000, 100, 1).sites
  kinds = Set.of(List.filled_by(1000, row => sites.map(site => site[row])))
  expect 3 * founders < kinds.size < 200
}

test "it's the sorting that makes the runs long" {
  sites = bred(1000, 50, 1).sites
  last = sites[49]
  sorted = slow_order(1000, sites[..49]).map(row => last[row])
  expect 10 * run_ends(sorted).size < run_ends(last).size
}

test "close kin take under a tenth of a bit for each allele" {
  expect 8 * haplopack.pack(bred(2000, 200, 1)).size < 2000 * 200 / 10
}
