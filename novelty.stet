// Directs effort among sources by each one's chance of yielding something never seen before, and
// says when further searching has stopped being worthwhile.

pub module

must only panic explicitly

import ./estimate { Optimism }
import ./ledger { Ledger }

pub type Problem = duplicate_source | unknown_source | bad_cost | bad_optimism

Problem is Shown {
  fn text(self) -> Text {
    match self {
      :duplicate_source => "that source has already been added"
      :unknown_source => "that source hasn't been added"
      :bad_cost => "a draw's cost must be above 0, and must leave its source's total finite"
      :bad_optimism => "optimism must be finite, and at least 0"
    }
  }
}

// What's known about one source.
pub data Report {
  draws: Int,
  cost: F64,  // This is the total for all of its draws.
  sightings: Int,  // An item counts once for each of its draws that had it.
  discoveries: Int,  // These are the items that it produced before any other source did.
  seen_once: Int,  // These are its discoveries that no later draw has had, from any source.
  chance_of_new: F64?,  // This is for its next item, and is none until it has produced one.
  expected_yield: F64?,  // This is in new items per unit of cost, and is none until its first draw.
  optimistic_yield: F64,  // This adds the bonus, and is infinite until its first draw.
}

type Effort { draws: Int = 0, cost: F64 = 0.0 } where cost >= 0.0 and cost.is_finite()

// A source's position in `efforts` is its number in the ledger.
pub type Search<Source: Key + Copy + Owned, Item: Key + Copy + Owned> {
  optimism: Optimism,
  efforts: Map<Source, Effort>,
  ledger: Ledger<Item>,
}
  claim @efforts.size == @ledger.tallies.size

// Starts a search that has no sources yet. `optimism` is the size of the bonus, in standard errors.
pub fn Search.new(optimism: F64 = 2.0) -> Search<Source, Item> fails Problem {
  claim succeeds == (optimism >= 0.0 and optimism.is_finite())
  claim if succeeds { result.sources().is_empty() and result.distinct_items() == 0 }
  claim if succeeds {
    every item: Item { result.times_seen(item) == 0 }
  }

  Search {
    optimism: Optimism.of(optimism) else fail :bad_optimism,
    efforts: Map(),
    ledger: Ledger.new(),
  }
}

// Adds a source, which may be done at any point in the search.
pub fn Search.add_source(edit self, source: Source) fails Problem {
  claim fails == (old @efforts).has(source)
  claim if fails { identical(self, old self) }
  claim every item: Item {
    @times_seen(item) == (old self).times_seen(item)
      and @discoverer(item) == (old self).discoverer(item)
  }

  if @efforts.has(source) { fail :duplicate_source }
  @efforts[source] = Effort {}
  @ledger.add_source()
}

// Records the items that one draw produced and what it cost. Returns those that had never been seen
// before, each once, in the order given. A draw that produced nothing should be recorded too.
pub fn Search.record(
  edit self,
  source: Source,
  items: [Item],
  cost: F64 = 1.0,
) -> ignorable List<Item> fails Problem {
  claim succeeds
    == ((old @efforts).get(source) is some(effort)
      and cost > 0.0
      and (effort.cost + cost).is_finite())

  claim if fails { identical(self, old self) }

  // Each item of the draw has been seen one more time, whichever source saw it before.
  claim if succeeds {
    every item: Item {
      @times_seen(item) == (old self).times_seen(item) + Int(items.has(item))
    }
  }

  // An item is returned once if it's new, and otherwise not at all.
  claim if succeeds {
    every item: Item {
      result.count_of(item) == Int(items.has(item) and (old self).times_seen(item) == 0)
    }
  }

  // This source gets the credit for those, and no earlier credit moves.
  claim if succeeds {
    every item: Item {
      @discoverer(item) == if result.has(item) { some(source) } else { (old self).discoverer(item) }
    }
  }

  at = @position(source)
  edit effort = @efforts.value_at(at)
  if not (cost > 0.0 and (effort.cost + cost).is_finite()) { fail :bad_cost }
  effort.draws += 1
  effort.cost += cost
  @ledger.record(at, items)
}

// Returns the sources in the order that they were added.
pub fn Search.sources(self) -> List<Source> { @efforts.keys() }

pub fn Search.report(self, source: Source) -> Report fails Problem { @report_at(@position(source)) }

pub fn Search.distinct_items(self) -> Size { @ledger.distinct_items() }

// Returns how many draws have had the item, from all sources.
pub fn Search.times_seen(self, item: Item) -> Int { @ledger.times_seen(item) }

// Returns the source that's credited with the item, or none if it has never been seen.
pub fn Search.discoverer(self, item: Item) -> Source? { @efforts.key_at(try @ledger.finder(item)) }

fn Search.position(self, source: Source) -> Size fails Problem {
  @efforts.position(source) else fail :unknown_source
}

fn Search.report_at(self, at: Size) -> Report {
  require at < @efforts.size

  effort = @efforts.value_at(at)
  tally = @ledger.tallies[at]
  Report {
    draws: effort.draws,
    cost: effort.cost,
    sightings: tally.sightings,
    discoveries: tally.discoveries,
    seen_once: tally.seen_once,
    chance_of_new: estimate.chance_of_new(tally.seen_once, tally.sightings),
    expected_yield: estimate.expected_yield(tally.seen_once, effort.cost),
    optimistic_yield: estimate.optimistic_yield(tally.seen_once, effort.cost, @optimism),
  }
}
