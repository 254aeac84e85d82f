// The calls that say what a search has found.

part of novelty

// Returns a source's totals for the whole search, and the estimates that it's judged by.
pub fn Search.report(self, source: Source) -> Report fails Problem {
  claim if @efforts.has(source) { succeeds } else { fails :unknown_source }
  claim if succeeds and @efforts.position(source) is some(at) { identical(result, @report_at(at)) }
  claim if succeeds { result.is_paused == @is_paused(source) }

  claim if succeeds {
    result.distinct_items == @items().count(item => @has_produced(source, item))
  }

  claim if succeeds {
    result.discoveries == @items().count(item => @discoverer(item) == source)
  }

  claim if succeeds {
    result.seen_once
      == @items().count(item => @has_produced(source, item) and @times_seen(item) == 1)
  } by {
    recount_seen_once(self, source)
  }

  // Its recent figures are a recount of its recent draws. An item that just one draw has had is one
  // of that draw's discoveries.
  spec recent = @recent_history(source)

  claim if succeeds {
    result.recent().draws_since_fresh_start == @history(source).size
  }

  claim if succeeds { result.recent().draws == recent.size }
  claim if succeeds {
    result.recent().sightings == recent.sum(draw => draw.sightings)
  }

  claim if succeeds { is_cost_of(result.recent().cost, recent) } by {
    recount_recent_cost(self, source)
  }

  claim if succeeds {
    result.recent().seen_once == range_list(0, @items().size).count(
      position => @times_seen(@items()[position]) == 1
        and recent.any(draw => draw.has_found(position))
    )
  } by {
    recount_recent_seen_once(self, source)
  }

  // A source that doesn't fade and has lost no draws to a fresh start is judged by its totals.
  claim if succeeds and not result.is_fading and @history(source).size == result.draws {
    result.recent_unless_all is none
  }

  @report_at(@position(source))
}

// Counts the distinct items that both sources have produced, and those that only one of them has.
pub fn Search.overlap(self, first: Source, second: Source) -> Overlap fails Problem {
  claim if @efforts.has(first) and @efforts.has(second) { succeeds } else { fails :unknown_source }
  claim if succeeds {
    result.both
      == @items().count(item => @has_produced(first, item) and @has_produced(second, item))
  }

  claim if succeeds {
    result.only_first
      == @items().count(item => @has_produced(first, item) and not @has_produced(second, item))
  }

  claim if succeeds {
    result.only_second
      == @items().count(item => @has_produced(second, item) and not @has_produced(first, item))
  }

  first_at = @position(first)
  second_at = @position(second)
  both = @ledger.shared_items(first_at, second_at)
  Overlap {
    both,
    only_first: @ledger.distinct_items_of(first_at) - both,
    only_second: @ledger.distinct_items_of(second_at) - both,
  }
}

// Returns how many distinct items have been found, by all sources.
pub fn Search.distinct_items(self) -> Size {
  claim result == @items().size

  @ledger.distinct_items()
}

// Returns how many draws have had the item, from all sources.
pub fn Search.times_seen(self, item: Item) -> Int { @ledger.times_seen(item) }

// Returns the source that's credited with the item, or none if it has never been seen.
pub fn Search.discoverer(self, item: Item) -> Source? { @efforts.key_at(try @ledger.finder(item)) }

// Returns the report of the source at this position. The other calls' claims are about these.
fn Search.report_at(self, at: Size) -> Report {
  require at < @efforts.size

  claim result.discoveries == @ledger.count_found(at)
  claim result.seen_once == @ledger.count_seen_once(at)
  claim result.draws == @efforts.value_at(at).total_draws
  claim result.min_draws == @efforts.value_at(at).min_draws
  claim result.cost == @efforts.value_at(at).total_cost
  claim result.is_paused == @efforts.value_at(at).is_paused
  claim result.sightings == @ledger.tallies[at].sightings

  spec window = @efforts.value_at(at).window

  claim result.is_fading == window.is_fading
  claim result.recent().draws_since_fresh_start == window.draws_since_fresh_start
  claim result.recent().draws == window.recent_history().size
  claim result.recent().cost == window.recent_cost
  claim result.recent().sightings == window.recent_sightings
  claim result.recent().seen_once == @ledger.tallies[at].recent_seen_once

  // The estimates come from this source's own recent figures, by the README's formulas.
  spec once = F64(result.recent().seen_once)

  claim result.chance_of_new
    == if result.recent().sightings == 0 {
      none
    } else {
      some(once / F64(result.recent().sightings))
    }

  claim result.expected_yield
    == if result.recent().draws == 0 { none } else { some(once / result.recent().cost) }
  claim result.optimistic_yield
    == if result.recent().draws == 0 {
      F64.infinity()
    } else {
      (once + @optimism * (once.sqrt() + @optimism)) / result.recent().cost
    }

  claim if result.expected_yield is some(expected) { result.optimistic_yield >= expected }

  // Infinite yields all tie, whatever their sources have found, so only an untried one has one.
  claim result.optimistic_yield.is_finite() == (result.recent().draws_since_fresh_start > 0)
  claim (result.recent().draws > 0) == (result.recent().draws_since_fresh_start > 0)

  effort = @efforts.value_at(at)
  tally = @ledger.tallies[at]

  // While every draw is recent, the totals can stand in for the recent figures.
  prove if tally.recent_from == 0 { tally.recent_seen_once == tally.seen_once }
  prove if effort.window.recent_history().size == effort.total_draws {
    effort.window.recent_sightings == tally.sightings and tally.recent_from == 0
  }

  recent = Recent {
    draws_since_fresh_start: effort.window.draws_since_fresh_start,
    draws: effort.window.recent_draw_count(),
    cost: effort.window.recent_cost,
    sightings: effort.window.recent_sightings,
    seen_once: tally.recent_seen_once,
  }

  Report {
    min_draws: effort.min_draws,
    draws: effort.total_draws,
    cost: effort.total_cost,
    sightings: tally.sightings,
    distinct_items: @ledger.distinct_items_of(at),
    discoveries: tally.discoveries,
    seen_once: tally.seen_once,
    chance_of_new: estimate.chance_of_new(recent.seen_once, recent.sightings),
    expected_yield: estimate.expected_yield(recent.seen_once, recent.cost),
    optimistic_yield: estimate.optimistic_yield(recent.seen_once, recent.cost, @optimism),
    is_fading: effort.window.is_fading,
    is_paused: effort.is_paused,
    recent_unless_all: if recent.draws == effort.total_draws { none } else { recent },
  }
}
