// A beetle survey of four habitats. It goes on until no habitat is likely to give one new species
// for ten hours of trapping.

// The package's proofs for this demo's types rely on this line, as proved.stet explains. A program
// of your own doesn't need it.
must only panic explicitly

import novelty { Search }
import random

// Species are numbered, and each habitat has a range of them. The search is never told these.
table Habitat | first_species: Int | species: Int | hours: F64 {
  meadow      | 0                  | 60           | 1.0
  hedge       | 20                 | 120          | 1.0
  forest      | 100                | 600          | 2.0
  cave        | 900                | 15           | 6.0
}

// Returns the beetles in one trap. A habitat's first species are common, and its last ones rare.
fn set_trap(habitat: Habitat, edit rng: random.Rng) -> List<Int> {
  beetles = rng.below(6)
  List.filled_by(beetles, _ => {
    rarest = rng.below(habitat.species)
    habitat.first_species + rng.below(rarest + 1)
  })
}

fn print_summary(search: Search<Habitat, Int>) {
  Console.print("Stopped with {search.distinct_items()} species.")
  Console.print("habitat  traps  discoveries  seen once  optimistic yield")
  for habitat in Habitat.all {
    report = search.report(habitat)
    Console.print(
      habitat.name.pad_end(7)
        + "{report.draws}".pad_start(7)
        + "{report.discoveries}".pad_start(13)
        + "{report.seen_once}".pad_start(11)
        + report.optimistic_yield.to_fixed(4).pad_start(18)
    )
  }

  for at, first in Habitat.all {
    for second in Habitat.all[at + 1..] {
      shared = search.overlap(first, second).both
      if shared > 0 {
        Console.print("The {first.name} and the {second.name} share {shared} species.")
      }
    }
  }
}

fn main() {
  var rng = random.new(7)
  var search = Search<Habitat, Int>.new(cutoff: 0.1)
  for habitat in Habitat.all { search.add_source(habitat) }

  while search.advice() is :draw(habitat) {
    search.record(habitat, set_trap(habitat, edit rng), cost: habitat.hours)
  }

  print_summary(search)
}
