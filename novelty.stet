// Directs effort among sources by each one's chance of yielding something never seen before, and
// says when further searching has stopped being worthwhile.

// This file can't have a `must` line. proved.stet says why.
pub module

import ./estimate { Optimism, min_cost }
import ./ledger { Ledger, Tally, without_repeats }
import ./queue { DrawSummary, cost_backward, cost_forward, is_cost_of }
import ./window { Window }

// This file has the public types. Each call of a Search is in one of these, with its claims.
part search/setup    // new, add_source and sources
part search/record   // record
part search/advice   // advice
part search/report   // report, overlap, distinct_items, times_seen and discoverer
part search/changes  // fresh_start, pause and resume

// These are what the calls and their claims are built from.
part search/choosing, search/effort, search/terms, proofs/recounting

pub type Problem = duplicate_source | unknown_source | bad_cost | bad_cutoff | bad_optimism

Problem is Shown {
  fn text(self) -> Text {
    match self {
      :duplicate_source => "that source has already been added"
      :unknown_source => "that source hasn't been added"
      :bad_cost => "a draw's cost must be at least 1e-30, and must leave its source's total finite"
      :bad_cutoff => "the cutoff must be finite, and at least 0"
      :bad_optimism => "optimism must be from 0 to 1e12"
    }
  }
}

// The advice is to wait when the only sources that are worth a draw are paused.
pub type Advice<Source> = draw(Source) | stop | wait

// What's known about one source. Its counts and cost are totals for the whole search, and its three
// estimates come from `recent()`.
pub data Report {
  min_draws: Size,
  draws: Int,
  cost: F64,              // This is the total for all of its draws.
  sightings: Int,         // An item counts once for each of its draws that had it.
  distinct_items: Size,   // These are all that it has produced, whichever source found them.
  discoveries: Int,       // These are the items that it produced before any other source did.
  seen_once: Int,         // These are its discoveries that no later draw has had, from any source.
  chance_of_new: F64?,    // This is for its next sighting, and is none without a recent one.
  expected_yield: F64?,   // This is in new items per unit of cost, and is none while it's untried.
  optimistic_yield: F64,  // This adds the bonus, and is infinite while it's untried.
  is_fading: Bool = false,
  is_paused: Bool = false,

  // Read this through `recent()`. It's none while every draw is recent, so that a Report which a
  // program builds from just the fields above equals the one that a search gives.
  recent_unless_all: Recent? = none,
}

// The figures that a source is judged by.
pub data Recent {
  draws_since_fresh_start: Int,  // These count toward its minimum. With none, it's untried.
  draws: Int,
  cost: F64,
  sightings: Int,
  seen_once: Int,  // One of its recent draws had these, and no other draw ever has.
}

pub fn Report.recent(self) -> Recent {
  @recent_unless_all else Recent {
    draws_since_fresh_start: @draws,
    draws: @draws,
    cost: @cost,
    sightings: @sightings,
    seen_once: @seen_once,
  }
}

// The distinct items of two sources, by which of them produced each one.
pub data Overlap { both: Int, only_first: Int, only_second: Int }

// Returns the share of the two sources' items that both have produced (the Jaccard index), or none
// if neither has produced any.
pub fn Overlap.similarity(self) -> F64? {
  // A caller can build an Overlap, but a search never gives one a negative count.
  spec are_counts = @both >= 0 and @only_first >= 0 and @only_second >= 0

  claim if are_counts {
    (result is none) == (@both + @only_first + @only_second == 0)
  }

  claim if are_counts and result is some(share) { 0.0 <= share <= 1.0 }
  claim if are_counts and result is some(share) {
    share == F64(@both) / (F64(@both) + F64(@only_first) + F64(@only_second))
  }

  either = F64(@both) + F64(@only_first) + F64(@only_second)
  if either == 0.0 { return none }
  F64(@both) / either
}

// A source's position in `efforts` is its number in the ledger.
pub type Search<Source: Key + Copy + Owned, Item: Key + Copy + Owned> {
  pub readonly cutoff: F64,
  optimism: Optimism,
  efforts: Map<Source, Effort>,
  ledger: Ledger<Item>,
}
  claim @efforts.size == @ledger.tallies.size
  claim every _, effort in @efforts {
    effort.total_draws >= 0
      and if effort.total_draws == 0 {
        effort.total_cost == 0.0
      } else {
        effort.total_cost >= min_cost
      }
  }

  // The recent figures never exceed the totals, and equal them while every draw is recent.
  claim every at in 0..@efforts.size { @efforts.value_at(at).fits(@ledger.tallies[at]) }

  // The ledger takes as recent just the finds of the draws that a source's window does.
  claim every at in 0..@efforts.size { is_in_step(@efforts.value_at(at).window, @ledger, at) }

  claim @cutoff >= 0.0 and @cutoff.is_finite()
  claim every method { @cutoff == old @cutoff and @optimism == old @optimism }
