// The calls that start a search and give it its sources.

part of novelty

// Advice is asked for after every draw, so a source has many chances to look spent by bad luck. In
// simulations, 2 left about one source in 14 while it was still above the cutoff, and 3 one in 90.
const default_optimism = 3.0

// Starts a search that has no sources yet. `cutoff` is the lowest yield that's worth having, in new
// items per unit of cost. `optimism` is the size of the bonus, in standard errors.
pub fn Search.new(cutoff: F64, optimism: F64 = default_optimism) -> Search<Source, Item>
    fails Problem {
  claim succeeds == (cutoff >= 0.0 and cutoff.is_finite() and 0.0 <= optimism <= 1e12)
  claim if fails {
    if cutoff >= 0.0 and cutoff.is_finite() { fails :bad_optimism } else { fails :bad_cutoff }
  }

  claim if succeeds { result.cutoff == cutoff and result.optimism == optimism }
  claim if succeeds { result.sources().is_empty() and result.distinct_items() == 0 }
  claim if succeeds {
    every item: Item { result.times_seen(item) == 0 }
  }

  claim if succeeds {
    every source: Source {
      every item: Item { not result.has_produced(source, item) }
    }
  }

  if not (cutoff >= 0.0 and cutoff.is_finite()) { fail :bad_cutoff }
  Search {
    cutoff,
    optimism: Optimism.of(optimism) else fail :bad_optimism,
    efforts: Map(),
    ledger: Ledger.new(),
  }
}

// Adds a source, which may be done at any point in the search. Stopping won't be advised until it
// has had `min_draws` draws. A fading source is judged by just the later half of its draws.
pub fn Search.add_source(edit self, source: Source, min_draws: Size = 10, is_fading: Bool = false)
    fails Problem {
  claim if (old @efforts).has(source) { fails :duplicate_source } else { succeeds }
  claim if fails { identical(self, old self) }
  claim if succeeds {
    identical(
      @efforts.get(source),
      some(Effort {
        min_draws,
        total_draws: 0,
        total_cost: 0.0,
        window: Window.new(is_fading),
        is_paused: false,
      }),
    )
  }

  // It goes last, so it loses every tie, and the others keep their order and their reports.
  claim if succeeds { @sources() == (old self).sources() + [source] }
  claim every at in 0..(old @efforts).size { identical(@report_at(at), (old self).report_at(at)) }
  claim if succeeds { @report_at(old @efforts.size).sightings == 0 }

  claim @has_same_other_efforts(old self, source)
  claim @has_same_finds(old self)  // So the new source has produced nothing.

  if @efforts.has(source) { fail :duplicate_source }
  @efforts[source] = Effort { min_draws, window: Window.new(is_fading) }
  @ledger.add_source()
}

// Returns the sources in the order that they were added.
pub fn Search.sources(self) -> List<Source> { @efforts.keys() }

fn Search.position(self, source: Source) -> Size fails Problem {
  claim if @efforts.position(source) is some(at) {
    succeeds and result == at
  } else {
    fails :unknown_source
  }

  claim if succeeds { result < @efforts.size }  // This spares each caller a guard.

  @efforts.position(source) else fail :unknown_source
}
