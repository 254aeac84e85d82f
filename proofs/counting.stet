// Lemmas for the ledger, whose sets hold positions while its claims count items.

part of ledger

// Items can be counted by going through a list of their positions, if it has none twice.
proof fn count_by_position<Item: Exact>(
  items: [Item],
  is_counted: fn(Item) -> Bool,
  positions: [Size],
  is_wanted: fn(Size) -> Bool,
) {
  require positions.all_distinct(position => position),
    every position in positions { position < items.size }
  require every at, item in items {
    is_counted(item) == positions.any(position => position == at and is_wanted(position))
  }

  claim items.count(is_counted) == positions.count(is_wanted)

  count_in_range(items.size, positions, is_wanted)
}

proof fn count_in_range(size: Int, positions: [Size], is_wanted: fn(Size) -> Bool) {
  require positions.all_distinct(position => position),
    every position in positions { position < size }

  claim range_list(0, size)
      .count(at => positions.any(position => position == at and is_wanted(position)))
    == positions.count(is_wanted)

  last = positions.last() else return
  rest = positions[..positions.size - 1]
  count_in_range(size, rest, is_wanted)
  count_differs_at(
    range_list(0, size),
    last,
    at => positions.any(position => position == at and is_wanted(position)),
    at => rest.any(position => position == at and is_wanted(position)),
  )
}

// The running count of a source's recent finds that are seen once is a count of their positions.
pub proof fn Ledger.recount_recent(self, source: Size) {
  require source < @tallies.size

  claim @tallies[source].recent_seen_once == range_list(0, @items().size)
    .count(position => @times_seen(@items()[position]) == 1 and @is_recent_find(source, position))

  from = @tallies[source].recent_from

  prove range_list(0, from)
      .count(position => @times_seen(@items()[position]) == 1 and @is_recent_find(source, position))
    == 0
  prove range_list(from, @entries.size)
      .count(position => @times_seen(@items()[position]) == 1 and @is_recent_find(source, position))
    == @count_seen_once_from(source, from)
}

// Seeing an item again takes it out of the counts that it was in, and changes no other.
proof fn seen_once_after_edit(before: [Entry], after: [Entry], at: Int, source: Int, from: Int) {
  require after.size == before.size, 0 <= at < before.size, 0 <= from <= before.size
  require after[at].times_seen != 1,
    every other in 0..before.size { other == at or after[other] == before[other] }

  claim after[from..].count(entry => entry.finder == source and entry.times_seen == 1)
    == before[from..].count(entry => entry.finder == source and entry.times_seen == 1)
      - Int(at >= from and before[at].finder == source and before[at].times_seen == 1)
}
