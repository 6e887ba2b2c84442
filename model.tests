// Slow, plain versions to test against. They follow SPEC.md's words, and call none of the package.

import random

// Sorts the rows by the given sites read backwards, with ties in original order.
pub fn slow_order(haplotypes: Size, sites: [List<Bool>]) -> List<u32> {
  keys = List.filled_by(haplotypes, row => (sites.map(site => site[row]).reversed(), u32(row)))
  keys.sorted().map(key => key.1)
}

// Takes one step of the transform: a stable partition of the rows by their alleles.
pub fn partitioned(rows: [u32], site: [Bool]) -> List<u32> {
  rows.filter(row => not site[row]) + rows.filter(row => site[row])
}

// Returns where each run ends. The first run is of false, and may be empty.
pub fn run_ends(alleles: [Bool]) -> List<u32> {
  var ends = List<u32>(), current = false
  for at, allele in alleles {
    if allele != current { ends.push(u32(at)) }
    current = allele
  }

  ends + [u32(alleles.size)]
}

// Reads a site such as "0110".
pub fn site_of(digits: Str) -> List<Bool> { digits.bytes.map(digit => digit == '1') }

// Returns unrelated sites. They range from all false to all true, so that runs have many lengths.
pub fn random_sites(haplotypes: Size, count: Size, seed: Int) -> List<List<Bool>> {
  var rng = random.new(seed)
  frequencies = [0.0, 0.01, 0.1, 0.5, 0.5, 0.9, 0.99, 1.0]
  List.filled_by(count, _ => {
    frequency = frequencies[rng.below(frequencies.size)]
    List.filled_by(haplotypes, _ => rng.chance(frequency))
  })
}

// Returns sites at which each row copies one of a few founders. The seed also decides how often a
// row switches founders or mutates, and now and then a whole site ignores the founders.
pub fn related_sites(haplotypes: Size, count: Size, seed: Int) -> List<List<Bool>> {
  var rng = random.new(seed)
  founders = 1 + rng.below(8)
  rate = [0.0, 0.002, 0.02, 0.1][rng.below(4)]
  var copied = List.filled_by(haplotypes, _ => rng.below(founders))
  List.filled_by(count, _ => {
    if rng.chance(0.05) { return List.filled_by(haplotypes, _ => rng.chance(0.5)) }
    alleles = List.filled_by(founders, _ => rng.chance(0.5))
    List.filled_by(haplotypes, row => {
      if rng.chance(rate) { copied[row] = rng.below(founders) }
      alleles[copied[row]] != rng.chance(rate / 4.0)
    })
  })
}
