// A user's own claims about a list of draws, to go after every_call.piece.
pub data Given { source: Source, items: List<Item>, cost: F64 }
pub data Outcome { search: Search<Source, Item>, discoveries: List<Item> }

pub fn replay(cutoff: F64, draws: [Given]) -> Outcome {
  claim if succeeds { agrees_with(result.search, draws) }
  claim if succeeds {
    every found: Item {
      result.discoveries.count_of(found) == Int(draws.any(draw => draw.items.has(found)))
    }
  }

  var search = Search<Source, Item>.new(cutoff), discoveries = List<Item>()
  for at, draw in draws {
    invariant agrees_with(search, draws[..at])
    invariant every found: Item {
      discoveries.count_of(found) == Int(search.times_seen(found) > 0)
    }

    if not search.sources().has(draw.source) { search.add_source(draw.source) }
    discoveries.append(search.record(draw.source, draw.items, draw.cost))
  }

  Outcome { search, discoveries }
}

spec fn agrees_with(search: Search<Source, Item>, draws: [Given]) -> Bool {
  every found: Item {
    search.times_seen(found) == draws.count(draw => draw.items.has(found))
      and search.discoverer(found) == draws.first_where(draw => draw.items.has(found))?.source
      and every producer: Source {
        search.has_produced(producer, found)
          == draws.any(draw => draw.source == producer and draw.items.has(found))
      }
  }
}
