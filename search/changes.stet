// The calls that say that a source has changed, or is out of reach for now.

part of novelty

// Says that a source has changed, so its draws so far stop being recent. It's untried until its
// next draw, and owes its minimum draws again. Nothing that it has found is forgotten.
pub fn Search.fresh_start(edit self, source: Source) fails Problem {
  claim if (old @efforts).has(source) { succeeds } else { fails :unknown_source }
  claim if fails or (old self).history(source).is_empty() { identical(self, old self) }
  claim @history(source).is_empty()

  // It keeps its place, its settings and its totals, and no other source's report changes.
  claim @sources() == (old self).sources()
  claim every at, other in @sources() {
    after = @report_at(at)
    before = (old self).report_at(at)
    if other == source {
      after.min_draws == before.min_draws
        and after.is_fading == before.is_fading
        and after.is_paused == before.is_paused
        and after.draws == before.draws
        and after.cost == before.cost
        and after.sightings == before.sightings
        and after.seen_once == before.seen_once
    } else {
      identical(after, before)
    }
  }

  claim @has_same_other_efforts(old self, source)
  claim @has_same_finds(old self)

  at = @position(source)
  edit effort = @efforts.value_at(at)
  if effort.window.draws_since_fresh_start == 0 { return }
  effort.window = Window.new(effort.window.is_fading)
  @ledger.fresh_start(at)
}

// Says that a source is out of reach, so that it isn't advised until it's resumed. Its draws and
// fresh starts are still accepted.
pub fn Search.pause(edit self, source: Source) fails Problem {
  claim if (old @efforts).has(source) { succeeds } else { fails :unknown_source }
  claim if fails or (old self).is_paused(source) { identical(self, old self) }
  claim if succeeds { @is_paused(source) }
  claim @differs_only_in_pause(old self, source)

  at = @position(source)
  @efforts.value_at(at).is_paused = true
}

// Lets a paused source be advised again, on its figures as they stand. This isn't a fresh start.
pub fn Search.resume(edit self, source: Source) fails Problem {
  claim if (old @efforts).has(source) { succeeds } else { fails :unknown_source }
  claim if fails or not (old self).is_paused(source) { identical(self, old self) }
  claim if succeeds { not @is_paused(source) }
  claim @differs_only_in_pause(old self, source)

  at = @position(source)
  @efforts.value_at(at).is_paused = false
}

// Says that the order, every count, cost, estimate and credit, and the other sources' pauses are
// all as they were before.
spec fn Search.differs_only_in_pause(self, before: Search<Source, Item>, source: Source) -> Bool {
  @sources() == before.sources()
    and identical(@ledger, before.ledger)
    and every at, other in @sources() {
      is_paused = if other == source { @is_paused(source) } else { before.is_paused(other) }
      identical(@efforts.value_at(at), Effort { ..before.efforts.value_at(at), is_paused })
        and identical(@report_at(at), Report { ..before.report_at(at), is_paused })
    }
    and every item: Item { @discoverer(item) == before.discoverer(item) }
}
