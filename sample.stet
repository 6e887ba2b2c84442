// Breeds a sample collection, one site at a time.
//
// The first few rows are founders, whose alleles are random. Every later row has two parents among
// the rows before it. It copies one of them, and switches to the other at each crossover. Its own
// descendants inherit its crossovers and its mutations.

pub module

must not panic

import random
import ./transform

pub type Haplotypes = transform.Haplotypes

const founders = 8

// On average, a row has one of each of these in this many sites.
const sites_per_crossover = 2_000
const sites_per_mutation = 20_000

type Parents { copied: u32, other: u32 }

pub type Breeder {
  rng: random.Rng,
  parents: List<Parents>,  // A founder's aren't used.

  // These count down in alleles, so that most alleles need no random number.
  until_crossover: Size,
  until_mutation: Size,
}
  claim every pair in @parents { pair.copied < @parents.size and pair.other < @parents.size }

// The same seed always gives the same collection.
pub fn Breeder.new(haplotypes: Haplotypes, seed: Int) -> Breeder {
  var rng = random.new(seed)
  parents = List.filled_by(haplotypes, row => {
    if row < founders { return Parents { copied: 0, other: 0 } }
    Parents { copied: u32(rng.below(row)), other: u32(rng.below(row)) }
  })

  until_crossover = rng.below(2 * sites_per_crossover)
  until_mutation = rng.below(2 * sites_per_mutation)
  Breeder { rng, parents, until_crossover, until_mutation }
}

pub fn Breeder.next_site(edit self) -> List<Bool> {
  var site = List.filled(@parents.size, false)
  for row in 0..min(founders, site.size) { site[row] = @rng.chance(0.5) }
  for row in founders..site.size {
    if is_due(edit @until_crossover, sites_per_crossover, edit @rng) {
      swap(edit @parents[row].copied, edit @parents[row].other)
    }

    mutates = is_due(edit @until_mutation, sites_per_mutation, edit @rng)
    site[row] = site[@parents[row].copied] != mutates
  }

  site
}

// Counts down, and returns true about once in `interval` calls.
inline fn is_due(edit countdown: Size, interval: Int, edit rng: random.Rng) -> Bool {
  if countdown > 0 {
    countdown -= 1
    return false
  }

  countdown = rng.below(2 * interval)
  true
}
