// The call that records a draw, and all that it promises.

part of novelty

// Records the items that one draw produced and what it cost. Returns those that had never been seen
// before, each once, in the order given. A draw that worked and found nothing should be recorded
// too. If an attempt failed because its source was out of reach, call `pause` instead.
pub fn Search.record(
  edit self,
  source: Source,
  items: [Item],
  cost: F64 = 1.0,
) -> ignorable List<Item> fails Problem {
  claim succeeds
    == ((old @efforts).get(source) is some(effort)
      and cost >= 1e-30
      and (effort.total_cost + cost).is_finite())

  claim if fails {
    if (old @efforts).has(source) { fails :bad_cost } else { fails :unknown_source }
  }

  claim if fails { identical(self, old self) }

  // The draw and its cost are charged to this source alone.
  claim if succeeds and (old @efforts).get(source) is some(before) {
    @efforts.get(source) is some(after)
      and after.min_draws == before.min_draws
      and after.window.is_fading == before.window.is_fading
      and after.is_paused == before.is_paused
      and after.total_draws == before.total_draws + 1
      and after.total_cost == before.total_cost + cost
  }

  claim @has_same_other_efforts(old self, source)
  claim @sources() == (old self).sources()

  // It joins the source's history, with just its own cost, sightings and discoveries.
  claim if succeeds { @items() == (old self).items() + result }
  claim if succeeds {
    @history(source).last() is some(latest)
      and identical(@history(source), (old self).history(source) + [latest])
      and latest.cost == cost
      and latest.sightings == without_repeats(items).size
      and latest.found_from == (old self).items().size
      and latest.found_until == @items().size
  }

  // Each item of the draw has been seen one more time, whichever source saw it before.
  claim if succeeds {
    every item: Item {
      @times_seen(item) == (old self).times_seen(item) + Int(items.has(item))
    }
  }

  // An item is returned once if it's new, and otherwise not at all.
  claim if succeeds {
    every item: Item {
      result.count_of(item) == Int(items.has(item) and (old self).times_seen(item) == 0)
    }
  }

  // They're returned in the order given.
  claim if succeeds {
    result == without_repeats(items).filter(item => (old self).times_seen(item) == 0)
  }

  // Each distinct item of the draw is one sighting, for this source alone.
  claim if succeeds {
    every at, producer in @sources() {
      @report_at(at).sightings
        == (old self).report_at(at).sightings
          + if producer == source { without_repeats(items).size } else { 0 }
    }
  }

  // This source gets the credit for those, and no earlier credit moves.
  claim if succeeds {
    every item: Item {
      @discoverer(item) == if result.has(item) { some(source) } else { (old self).discoverer(item) }
    }
  }

  // This source's items gain exactly those of the draw, and no other source's items change.
  claim if succeeds {
    every producer: Source {
      every item: Item {
        @has_produced(producer, item)
          == ((old self).has_produced(producer, item) or (producer == source and items.has(item)))
      }
    }
  }

  at = @position(source)
  edit effort = @efforts.value_at(at)
  if not (cost >= min_cost and (effort.total_cost + cost).is_finite()) { fail :bad_cost }

  sightings_before = @ledger.tallies[at].sightings
  found_from = @ledger.distinct_items()
  discoveries = @ledger.record(at, items)
  draw = DrawSummary {
    cost,
    sightings: @ledger.tallies[at].sightings - sightings_before,
    found_from,
    found_until: @ledger.distinct_items(),
  }

  // The ledger now takes this draw's finds as recent too, so the window has to catch up.
  prove is_in_step((old @efforts).value_at(at).window, old @ledger, at)
  prove every earlier in effort.window.recent_history() {
    earlier.found_from >= @ledger.tallies[at].recent_from
  }

  prove draw.found_from >= @ledger.tallies[at].recent_from
  prove every position: Size {
    @ledger.is_recent_find(at, position)
      == (effort.window.has_found(position) or draw.has_found(position))
  }

  if effort.add(draw) is some(faded) {
    prove effort.window.recent_history().size < effort.total_draws
    @ledger.fade(at, faded.found_from, faded.found_until)
  }

  discoveries
}
