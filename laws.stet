// Laws about a whole search, which take several calls to state. They are proved for sources and
// items that are Texts, and no program uses this code.

part of proved

// A draw as a caller gives it to `record`.
pub data GivenDraw { source: Text, items: List<Text>, cost: F64 }
pub data Outcome { search: Search<Text, Text>, discoveries: List<Text> }

// Records some draws in a new search, adding each source just before its first draw.
pub fn replay(cutoff: F64, draws: [GivenDraw]) -> Outcome fails Problem {
  // Ordinary draws are accepted, so the claims below aren't met by refusing them all. The prover
  // can't show that a total of any size stays finite.
  tested claim if cutoff >= 0.0
      and cutoff.is_finite()
      and draws.all(draw => 1e-30 <= draw.cost <= 1e30) {
    succeeds
  }

  claim if succeeds { agrees_with(result.search, draws) }

  // Over the whole search, nothing is announced twice and nothing is missed.
  claim if succeeds {
    every item: Text {
      result.discoveries.count_of(item) == Int(draws.any(draw => draw.items.has(item)))
    }
  }

  var search = Search<Text, Text>.new(cutoff), discoveries = List<Text>()
  for at, draw in draws {
    invariant agrees_with(search, draws[..at])
    invariant every item: Text {
      discoveries.count_of(item) == Int(search.times_seen(item) > 0)
    }

    if not search.sources().has(draw.source) { search.add_source(draw.source) }
    discoveries.append(search.record(draw.source, draw.items, draw.cost))
  }

  Outcome { search, discoveries }
}

spec fn agrees_with(search: Search<Text, Text>, draws: [GivenDraw]) -> Bool {
  every item: Text {
    search.times_seen(item) == draws.count(draw => draw.items.has(item))
      and search.discoverer(item) == draws.first_where(draw => draw.items.has(item))?.source
      and every source: Text {
        search.has_produced(source, item)
          == draws.any(draw => draw.source == source and draw.items.has(item))
      }
  }
}

// The spec's rule for stopping, put in terms of the calls that a user can make.
pub fn stops_only_when_spent(search: Search<Text, Text>, source: Text) -> Bool fails Problem {
  claim succeeds and result

  if search.advice() is not :stop or not search.sources().has(source) { return true }
  report = search.report(source)
  report.recent().draws_since_fresh_start >= report.min_draws
    and report.optimistic_yield < search.cutoff
}

// A source that has had a fresh start is never given up before it has been tried again.
pub fn advice_after_fresh_start(take search: Search<Text, Text>, source: Text) -> Advice<Text>
    fails Problem {
  claim succeeds == (old search).sources().has(source)
  claim if succeeds { result is not :stop }

  search.fresh_start(source)
  search.advice()
}

// Every call that can change a search.
pub type Call =
  | add_source(Text, Size, Bool)
  | record(GivenDraw)
  | fresh_start(Text)
  | pause(Text)
  | resume(Text)

// Once a source is paused, nothing but resuming it can get it advised.
pub fn advice_after_pause(
  take search: Search<Text, Text>,
  source: Text,
  calls: [Call],
) -> Advice<Text> fails Problem {
  claim succeeds == (old search).sources().has(source)
  claim if succeeds and result is :draw(advised) and advised == source {
    calls.any(call => call is :resume(resumed) and resumed == source)
  }

  search.pause(source)
  for at, call in calls {
    invariant search.is_paused(source)
      or calls[..at].any(earlier => earlier is :resume(resumed) and resumed == source)

    make_call(edit search, call) catch _ {}  // The law covers calls that are refused too.
  }

  search.advice()
}

fn make_call(edit search: Search<Text, Text>, call: Call) fails Problem {
  match call {
    :add_source(source, min_draws, is_fading) => search.add_source(source, min_draws, is_fading)
    :record(draw) => search.record(draw.source, draw.items, draw.cost)
    :fresh_start(source) => search.fresh_start(source)
    :pause(source) => search.pause(source)
    :resume(source) => search.resume(source)
  }
}
