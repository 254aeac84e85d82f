// The terms that the claims of Search, and of several of its calls, are written in. None of this
// runs. A term that just one file needs is in that file.

part of novelty

// Returns every item that has been seen, once each, in the order of discovery. A count of these is
// a count from scratch.
pub spec fn Search.items(self) -> List<Item> {
  claim result.all_distinct(item => item)
  claim every item: Item { result.has(item) == (@times_seen(item) > 0) }

  // So a count of these can't miss an item that a source has produced.
  claim every source: Source {
    every item: Item {
      if @has_produced(source, item) { result.has(item) }
    }
  }

  @ledger.items()
}

// Says whether any of the source's draws has had the item. The claims of `new`, `add_source` and
// `record` are what tie this to the draws.
pub spec fn Search.has_produced(self, source: Source, item: Item) -> Bool {
  @efforts.position(source) is some(at) and @ledger.has_produced(at, item)
}

// Says whether the source is paused, as its report does. One that hasn't been added isn't.
pub spec fn Search.is_paused(self, source: Source) -> Bool {
  @efforts.get(source) is some(effort) and effort.is_paused
}

// Returns the source's draws since its last fresh start. The claims of `add_source`, `fresh_start`
// and `record` are what tie this to the calls.
spec fn Search.history(self, source: Source) -> [DrawSummary] {
  effort = @efforts.get(source) else return []
  effort.window.history
}

// Returns the later half of those, rounded up, if the source is fading, and otherwise all of them.
spec fn Search.recent_history(self, source: Source) -> [DrawSummary] {
  effort = @efforts.get(source) else return []
  draws = @history(source)
  if effort.window.is_fading { draws[draws.size - (draws.size + 1) / 2..] } else { draws }
}

// Says that nothing has been found or forgotten. No item is new again or seen once again, no credit
// has moved, and each source has the items that it had before.
spec fn Search.has_same_finds(self, before: Search<Source, Item>) -> Bool {
  @items() == before.items()
    and every item: Item {
      @times_seen(item) == before.times_seen(item) and @discoverer(item) == before.discoverer(item)
    }
    and every producer: Source {
      every item: Item {
        @has_produced(producer, item) == before.has_produced(producer, item)
      }
    }
}

// Says that every source but this one has the settings, draws and pause that it had before.
spec fn Search.has_same_other_efforts(self, before: Search<Source, Item>, source: Source) -> Bool {
  every other: Source {
    other == source or identical(@efforts.get(other), before.efforts.get(other))
  }
}

// Says that the effort's recent figures fit the totals in its tally.
spec fn Effort.fits(self, tally: Tally) -> Bool {
  @window.recent_sightings <= tally.sightings
    and if @window.recent_history().size == @total_draws {
      @window.recent_sightings == tally.sightings and tally.recent_from == 0
    }
}

// Says that the window and the ledger agree on which of the source's finds are recent.
spec fn is_in_step<Item: Key + Copy + Owned>(
  window: Window,
  ledger: Ledger<Item>,
  at: Int,
) -> Bool {
  0 <= at < ledger.tallies.size
    and every draw in window.history { draw.found_until <= ledger.distinct_items() }
    and every draw in window.recent_history() { draw.found_from >= ledger.tallies[at].recent_from }
    and every position: Size {
      window.has_found(position) == ledger.is_recent_find(at, position)
    }
}
