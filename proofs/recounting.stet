// Lemmas for a report, whose figures are claimed to be a recount.

part of novelty

proof fn recount_seen_once<Source: Key + Copy + Owned, Item: Key + Copy + Owned>(
  search: Search<Source, Item>,
  source: Source,
) {
  claim if search.efforts.position(source) is some(at) {
    search.ledger.count_seen_once(at) == search.items()
      .count(item => search.has_produced(source, item) and search.times_seen(item) == 1)
  }
}

proof fn recount_recent_cost<Source: Key + Copy + Owned, Item: Key + Copy + Owned>(
  search: Search<Source, Item>,
  source: Source,
) {
  spec recent = search.recent_history(source)

  claim if search.efforts.get(source) is some(effort) {
    is_cost_of(effort.window.recent_cost, recent)
  }

  effort = search.efforts.get(source) else return

  // A source that doesn't fade adds up all its costs in order.
  prove if not effort.window.is_fading {
    effort.window.recent_cost
      == min(cost_backward(recent[..0]) + cost_forward(recent[0..]), F64.max_value())
  }
}

proof fn recount_recent_seen_once<Source: Key + Copy + Owned, Item: Key + Copy + Owned>(
  search: Search<Source, Item>,
  source: Source,
) {
  spec recent = search.recent_history(source)

  claim if search.efforts.position(source) is some(at) {
    search.ledger.tallies[at].recent_seen_once == range_list(0, search.items().size).count(
      position => search.times_seen(search.items()[position]) == 1
        and recent.any(draw => draw.has_found(position))
    )
  }

  at = search.efforts.position(source) else return
  search.ledger.recount_recent(at)
  prove every position in 0..search.items().size {
    recent.any(draw => draw.has_found(position)) == search.ledger.is_recent_find(at, position)
  }
}
