// Directs effort among sources by each one's chance of yielding something never seen before, and
// says when further searching has stopped being worthwhile.

// The line `must only panic explicitly` is in proved.stet. Here, it would have each user's release
// check the guards again for their own types, which fails for those that follow from claims.
pub module

import ./estimate { Optimism, min_cost }
import ./ledger { Ledger, Tally, without_repeats }
import ./queue { DrawSummary, cost_backward, cost_forward, is_cost_of }
import ./window { Window }

part search/effort
part search/terms
part search/advice
part search/choosing
part search/setup
part search/changes
part proofs/recounting

pub type Problem = duplicate_source | unknown_source | bad_cost | bad_cutoff | bad_optimism

Problem is Shown {
  fn text(self) -> Text {
    match self {
      :duplicate_source => "that source has already been added"
      :unknown_source => "that source hasn't been added"
      :bad_cost => "a draw's cost must be at least 1e-30, and must leave its source's total finite"
      :bad_cutoff => "the cutoff must be finite, and at least 0"
      :bad_optimism => "optimism must be from 0 to 1e12"
    }
  }
}

// The advice is to wait when the only sources that are worth a draw are paused.
pub type Advice<Source> = draw(Source) | stop | wait

// What's known about one source. Its counts and cost are totals for the whole search, and its three
// estimates come from `recent()`.
pub data Report {
  min_draws: Size,
  draws: Int,
  cost: F64,              // This is the total for all of its draws.
  sightings: Int,         // An item counts once for each of its draws that had it.
  distinct_items: Size,   // These are all that it has produced, whichever source found them.
  discoveries: Int,       // These are the items that it produced before any other source did.
  seen_once: Int,         // These are its discoveries that no later draw has had, from any source.
  chance_of_new: F64?,    // This is for its next sighting, and is none without a recent one.
  expected_yield: F64?,   // This is in new items per unit of cost, and is none while it's untried.
  optimistic_yield: F64,  // This adds the bonus, and is infinite while it's untried.
  is_fading: Bool = false,
  is_paused: Bool = false,

  // Read this through `recent()`. It's none while every draw is recent, so that a Report which a
  // program builds from just the fields above equals the one that a search gives.
  recent_unless_all: Recent? = none,
}

// The figures that a source is judged by.
pub data Recent {
  draws_since_fresh_start: Int,  // These count toward its minimum. With none, it's untried.
  draws: Int,
  cost: F64,
  sightings: Int,
  seen_once: Int,  // One of its recent draws had these, and no other draw ever has.
}

pub fn Report.recent(self) -> Recent {
  @recent_unless_all else Recent {
    draws_since_fresh_start: @draws,
    draws: @draws,
    cost: @cost,
    sightings: @sightings,
    seen_once: @seen_once,
  }
}

// The distinct items of two sources, by which of them produced each one.
pub data Overlap { both: Int, only_first: Int, only_second: Int }

// Returns the share of the two sources' items that both have produced (the Jaccard index), or none
// if neither has produced any.
pub fn Overlap.similarity(self) -> F64? {
  // A caller can build an Overlap, but a search never gives one a negative count.
  spec are_counts = @both >= 0 and @only_first >= 0 and @only_second >= 0

  claim if are_counts {
    (result is none) == (@both + @only_first + @only_second == 0)
  }

  claim if are_counts and result is some(share) { 0.0 <= share <= 1.0 }
  claim if are_counts and result is some(share) {
    share == F64(@both) / (F64(@both) + F64(@only_first) + F64(@only_second))
  }

  either = F64(@both) + F64(@only_first) + F64(@only_second)
  if either == 0.0 { return none }
  F64(@both) / either
}

// A source's position in `efforts` is its number in the ledger.
pub type Search<Source: Key + Copy + Owned, Item: Key + Copy + Owned> {
  pub readonly cutoff: F64,
  optimism: Optimism,
  efforts: Map<Source, Effort>,
  ledger: Ledger<Item>,
}
  claim @efforts.size == @ledger.tallies.size
  claim every _, effort in @efforts {
    effort.total_draws >= 0
      and if effort.total_draws == 0 {
        effort.total_cost == 0.0
      } else {
        effort.total_cost >= min_cost
      }
  }

  // The recent figures never exceed the totals, and equal them while every draw is recent.
  claim every at in 0..@efforts.size { @efforts.value_at(at).fits(@ledger.tallies[at]) }

  // The ledger takes as recent just the finds of the draws that a source's window does.
  claim every at in 0..@efforts.size { is_in_step(@efforts.value_at(at).window, @ledger, at) }

  claim @cutoff >= 0.0 and @cutoff.is_finite()
  claim every method { @cutoff == old @cutoff and @optimism == old @optimism }

// Records the items that one draw produced and what it cost. Returns those that had never been seen
// before, each once, in the order given. A draw that worked and found nothing should be recorded
// too. If an attempt failed because its source was out of reach, call `pause` instead.
pub fn Search.record(
  edit self,
  source: Source,
  items: [Item],
  cost: F64 = 1.0,
) -> ignorable List<Item> fails Problem {
  claim succeeds
    == ((old @efforts).get(source) is some(effort)
      and cost >= 1e-30
      and (effort.total_cost + cost).is_finite())

  claim if fails {
    if (old @efforts).has(source) { fails :bad_cost } else { fails :unknown_source }
  }

  claim if fails { identical(self, old self) }

  // The draw and its cost are charged to this source alone.
  claim if succeeds and (old @efforts).get(source) is some(before) {
    @efforts.get(source) is some(after)
      and after.min_draws == before.min_draws
      and after.window.is_fading == before.window.is_fading
      and after.is_paused == before.is_paused
      and after.total_draws == before.total_draws + 1
      and after.total_cost == before.total_cost + cost
  }

  claim every other: Source {
    other == source or identical(@efforts.get(other), (old @efforts).get(other))
  }

  claim @sources() == (old self).sources()

  // It joins the source's history, with just its own cost, sightings and discoveries.
  claim if succeeds { @items() == (old self).items() + result }
  claim if succeeds {
    @history(source).last() is some(latest)
      and identical(@history(source), (old self).history(source) + [latest])
      and latest.cost == cost
      and latest.sightings == without_repeats(items).size
      and latest.found_from == (old self).items().size
      and latest.found_until == @items().size
  }

  // Each item of the draw has been seen one more time, whichever source saw it before.
  claim if succeeds {
    every item: Item {
      @times_seen(item) == (old self).times_seen(item) + Int(items.has(item))
    }
  }

  // An item is returned once if it's new, and otherwise not at all.
  claim if succeeds {
    every item: Item {
      result.count_of(item) == Int(items.has(item) and (old self).times_seen(item) == 0)
    }
  }

  // They're returned in the order given.
  claim if succeeds {
    result == without_repeats(items).filter(item => (old self).times_seen(item) == 0)
  }

  // Each distinct item of the draw is one sighting, for this source alone.
  claim if succeeds {
    every at, producer in @sources() {
      @report_at(at).sightings
        == (old self).report_at(at).sightings
          + if producer == source { without_repeats(items).size } else { 0 }
    }
  }

  // This source gets the credit for those, and no earlier credit moves.
  claim if succeeds {
    every item: Item {
      @discoverer(item) == if result.has(item) { some(source) } else { (old self).discoverer(item) }
    }
  }

  // This source's items gain exactly those of the draw, and no other source's items change.
  claim if succeeds {
    every producer: Source {
      every item: Item {
        @has_produced(producer, item)
          == ((old self).has_produced(producer, item) or (producer == source and items.has(item)))
      }
    }
  }

  at = @position(source)
  edit effort = @efforts.value_at(at)
  if not (cost >= min_cost and (effort.total_cost + cost).is_finite()) { fail :bad_cost }

  sightings_before = @ledger.tallies[at].sightings
  found_from = @ledger.distinct_items()
  discoveries = @ledger.record(at, items)
  draw = DrawSummary {
    cost,
    sightings: @ledger.tallies[at].sightings - sightings_before,
    found_from,
    found_until: @ledger.distinct_items(),
  }

  // The ledger now takes this draw's finds as recent too, so the window has to catch up.
  prove is_in_step((old @efforts).value_at(at).window, old @ledger, at)
  prove every earlier in effort.window.recent_history() {
    earlier.found_from >= @ledger.tallies[at].recent_from
  }

  prove draw.found_from >= @ledger.tallies[at].recent_from
  prove every position: Size {
    @ledger.is_recent_find(at, position)
      == (effort.window.has_found(position) or draw.has_found(position))
  }

  if effort.add(draw) is some(faded) {
    prove effort.window.recent_history().size < effort.total_draws
    @ledger.fade(at, faded.found_from, faded.found_until)
  }

  discoveries
}

pub fn Search.report(self, source: Source) -> Report fails Problem {
  claim if @efforts.has(source) { succeeds } else { fails :unknown_source }
  claim if succeeds and @efforts.position(source) is some(at) { identical(result, @report_at(at)) }
  claim if succeeds { result.is_paused == @is_paused(source) }

  claim if succeeds {
    result.distinct_items == @items().count(item => @has_produced(source, item))
  }

  claim if succeeds {
    result.discoveries == @items().count(item => @discoverer(item) == source)
  }

  claim if succeeds {
    result.seen_once
      == @items().count(item => @has_produced(source, item) and @times_seen(item) == 1)
  } by {
    recount_seen_once(self, source)
  }

  // Its recent figures are a recount of its recent draws. An item that just one draw has had is one
  // of that draw's discoveries.
  spec recent = @recent_history(source)

  claim if succeeds {
    result.recent().draws_since_fresh_start == @history(source).size
  }

  claim if succeeds { result.recent().draws == recent.size }
  claim if succeeds {
    result.recent().sightings == recent.sum(draw => draw.sightings)
  }

  claim if succeeds { is_cost_of(result.recent().cost, recent) } by {
    recount_recent_cost(self, source)
  }

  claim if succeeds {
    result.recent().seen_once == range_list(0, @items().size).count(
      position => @times_seen(@items()[position]) == 1
        and recent.any(draw => draw.has_found(position))
    )
  } by {
    recount_recent_seen_once(self, source)
  }

  // A source that doesn't fade and has lost no draws to a fresh start is judged by its totals.
  claim if succeeds and not result.is_fading and @history(source).size == result.draws {
    result.recent_unless_all is none
  }

  @report_at(@position(source))
}

pub fn Search.overlap(self, first: Source, second: Source) -> Overlap fails Problem {
  claim if @efforts.has(first) and @efforts.has(second) { succeeds } else { fails :unknown_source }
  claim if succeeds {
    result.both
      == @items().count(item => @has_produced(first, item) and @has_produced(second, item))
  }

  claim if succeeds {
    result.only_first
      == @items().count(item => @has_produced(first, item) and not @has_produced(second, item))
  }

  claim if succeeds {
    result.only_second
      == @items().count(item => @has_produced(second, item) and not @has_produced(first, item))
  }

  first_at = @position(first)
  second_at = @position(second)
  both = @ledger.shared_items(first_at, second_at)
  Overlap {
    both,
    only_first: @ledger.distinct_items_of(first_at) - both,
    only_second: @ledger.distinct_items_of(second_at) - both,
  }
}

pub fn Search.distinct_items(self) -> Size {
  claim result == @items().size

  @ledger.distinct_items()
}

// Returns how many draws have had the item, from all sources.
pub fn Search.times_seen(self, item: Item) -> Int { @ledger.times_seen(item) }

// Returns the source that's credited with the item, or none if it has never been seen.
pub fn Search.discoverer(self, item: Item) -> Source? { @efforts.key_at(try @ledger.finder(item)) }

fn Search.report_at(self, at: Size) -> Report {
  require at < @efforts.size

  claim result.discoveries == @ledger.count_found(at)
  claim result.seen_once == @ledger.count_seen_once(at)
  claim result.draws == @efforts.value_at(at).total_draws
  claim result.min_draws == @efforts.value_at(at).min_draws
  claim result.cost == @efforts.value_at(at).total_cost
  claim result.is_paused == @efforts.value_at(at).is_paused
  claim result.sightings == @ledger.tallies[at].sightings

  spec window = @efforts.value_at(at).window

  claim result.is_fading == window.is_fading
  claim result.recent().draws_since_fresh_start == window.draws_since_fresh_start
  claim result.recent().draws == window.recent_history().size
  claim result.recent().cost == window.recent_cost
  claim result.recent().sightings == window.recent_sightings
  claim result.recent().seen_once == @ledger.tallies[at].recent_seen_once

  // The estimates come from this source's own recent figures, by the README's formulas.
  spec once = F64(result.recent().seen_once)

  claim result.chance_of_new
    == if result.recent().sightings == 0 {
      none
    } else {
      some(once / F64(result.recent().sightings))
    }

  claim result.expected_yield
    == if result.recent().draws == 0 { none } else { some(once / result.recent().cost) }
  claim result.optimistic_yield
    == if result.recent().draws == 0 {
      F64.infinity()
    } else {
      (once + @optimism * (once.sqrt() + @optimism)) / result.recent().cost
    }

  claim if result.expected_yield is some(expected) { result.optimistic_yield >= expected }

  // Infinite yields all tie, whatever their sources have found, so only an untried one has one.
  claim result.optimistic_yield.is_finite() == (result.recent().draws_since_fresh_start > 0)
  claim (result.recent().draws > 0) == (result.recent().draws_since_fresh_start > 0)

  effort = @efforts.value_at(at)
  tally = @ledger.tallies[at]

  // While every draw is recent, the totals can stand in for the recent figures.
  prove if tally.recent_from == 0 { tally.recent_seen_once == tally.seen_once }
  prove if effort.window.recent_history().size == effort.total_draws {
    effort.window.recent_sightings == tally.sightings and tally.recent_from == 0
  }

  recent = Recent {
    draws_since_fresh_start: effort.window.draws_since_fresh_start,
    draws: effort.window.recent_draw_count(),
    cost: effort.window.recent_cost,
    sightings: effort.window.recent_sightings,
    seen_once: tally.recent_seen_once,
  }

  // The chance isn't NaN, so it equals its formula.
  prove if recent.sightings != 0 { not (F64(recent.seen_once) / F64(recent.sightings)).is_nan() }

  Report {
    min_draws: effort.min_draws,
    draws: effort.total_draws,
    cost: effort.total_cost,
    sightings: tally.sightings,
    distinct_items: @ledger.distinct_items_of(at),
    discoveries: tally.discoveries,
    seen_once: tally.seen_once,
    chance_of_new: estimate.chance_of_new(recent.seen_once, recent.sightings),
    expected_yield: estimate.expected_yield(recent.seen_once, recent.cost),
    optimistic_yield: estimate.optimistic_yield(recent.seen_once, recent.cost, @optimism),
    is_fading: effort.window.is_fading,
    is_paused: effort.is_paused,
    recent_unless_all: if recent.draws == effort.total_draws { none } else { recent },
  }
}
