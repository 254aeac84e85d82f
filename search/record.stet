// The call that records a draw, and all that it promises.

part of novelty

// Records the items that one draw produced and what it cost. Returns those that had never been seen
// before, each once, in the order given. A draw that worked and found nothing should be recorded
// too. If an attempt failed because its source was out of reach, call `pause` instead.
pub fn Search.record(
  edit self,
  source: Source,
  items: [Item],
  cost: F64 = 1.0,
) -> ignorable List<Item> fails Problem {
  claim succeeds
    == ((old @efforts).get(source) is some(effort)
      and cost >= 1e-30
      and (effort.total_cost + cost).is_finite())

  claim if fails {
    if (old @efforts).has(source) { fails :bad_cost } else { fails :unknown_source }
  }

  claim if fails { identical(self, old self) }

  claim @sources() == (old self).sources()
  claim @has_same_other_efforts(old self, source)

  // Each of these is spelled out below.
  claim if succeeds { @has_charged(old self, source, cost) }
  claim if succeeds { @has_added_to_history(old self, source, items, cost) }
  claim if succeeds { @has_counted(old self, source, items) }
  claim if succeeds { @has_discovered(old self, source, items, result) }

  at = @position(source)
  edit effort = @efforts.value_at(at)
  if not (cost >= min_cost and (effort.total_cost + cost).is_finite()) { fail :bad_cost }

  sightings_before = @ledger.tallies[at].sightings
  found_from = @ledger.distinct_items()
  discoveries = @ledger.record(at, items)
  draw = DrawSummary {
    cost,
    sightings: @ledger.tallies[at].sightings - sightings_before,
    found_from,
    found_until: @ledger.distinct_items(),
  }

  // The ledger now takes this draw's finds as recent too, so the window has to catch up.
  prove is_in_step((old @efforts).value_at(at).window, old @ledger, at)
  prove every earlier in effort.window.recent_history() {
    earlier.found_from >= @ledger.tallies[at].recent_from
  }

  prove draw.found_from >= @ledger.tallies[at].recent_from
  prove every position: Size {
    @ledger.is_recent_find(at, position)
      == (effort.window.has_found(position) or draw.has_found(position))
  }

  if effort.add(draw) is some(faded) {
    prove effort.window.recent_history().size < effort.total_draws
    @ledger.fade(at, faded.found_from, faded.found_until)
  }

  discoveries
}

// Says that the draw and its cost were charged to the source, whose settings and pause are the
// same.
spec fn Search.has_charged(self, before: Search<Source, Item>, source: Source, cost: F64) -> Bool {
  before.efforts.get(source) is some(earlier)
    and @efforts.get(source) is some(effort)
    and effort.min_draws == earlier.min_draws
    and effort.window.is_fading == earlier.window.is_fading
    and effort.is_paused == earlier.is_paused
    and effort.total_draws == earlier.total_draws + 1
    and effort.total_cost == earlier.total_cost + cost
}

// Says that the draw joined the source's history, with just its own cost, sightings and
// discoveries.
spec fn Search.has_added_to_history(
  self,
  before: Search<Source, Item>,
  source: Source,
  items: [Item],
  cost: F64,
) -> Bool {
  @history(source).last() is some(latest)
    and identical(@history(source), before.history(source) + [latest])
    and latest.cost == cost
    and latest.sightings == without_repeats(items).size
    and latest.found_from == before.items().size
    and latest.found_until == @items().size
}

// Says that each distinct item of the draw has been seen one more time, whichever source saw it
// before. It's one sighting for this source alone, and is now among this source's items. No other
// item's count changes, and nor do any other source's items.
spec fn Search.has_counted(
  self,
  before: Search<Source, Item>,
  source: Source,
  items: [Item],
) -> Bool {
  every item: Item {
    @times_seen(item) == before.times_seen(item) + Int(items.has(item))
  }
    and every at, producer in @sources() {
      @report_at(at).sightings
        == before.report_at(at).sightings
          + if producer == source { without_repeats(items).size } else { 0 }
    }
    and every producer: Source {
      every item: Item {
        @has_produced(producer, item)
          == (before.has_produced(producer, item) or (producer == source and items.has(item)))
      }
    }
}

// Says that the discoveries are just the draw's new items, each once and in the order given. They
// follow the earlier ones, this source gets the credit for them, and no earlier credit moves.
spec fn Search.has_discovered(
  self,
  before: Search<Source, Item>,
  source: Source,
  items: [Item],
  discoveries: [Item],
) -> Bool {
  every item: Item {
    discoveries.count_of(item) == Int(items.has(item) and before.times_seen(item) == 0)
  }
    and discoveries == without_repeats(items).filter(item => before.times_seen(item) == 0)
    and @items() == before.items() + discoveries
    and every item: Item {
      @discoverer(item)
        == if discoveries.has(item) { some(source) } else { before.discoverer(item) }
    }
}
