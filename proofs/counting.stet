// Lemmas for the ledger, whose sets hold positions while its claims count items.

part of ledger

// Items can be counted by going through a list of their positions, if it has none twice.
proof fn count_by_position<Item: Exact>(
  items: [Item],
  is_counted: fn(Item) -> Bool,
  positions: [Size],
  is_wanted: fn(Size) -> Bool,
) {
  require positions.all_distinct(position => position),
    every position in positions { position < items.size }
  require every at, item in items {
    is_counted(item) == positions.any(position => position == at and is_wanted(position))
  }

  claim items.count(is_counted) == positions.count(is_wanted)

  count_in_range(items.size, positions, is_wanted)
}

proof fn count_in_range(size: Int, positions: [Size], is_wanted: fn(Size) -> Bool) {
  require positions.all_distinct(position => position),
    every position in positions { position < size }

  claim range_list(0, size)
      .count(at => positions.any(position => position == at and is_wanted(position)))
    == positions.count(is_wanted)

  last = positions.last() else return
  rest = positions[..positions.size - 1]
  count_in_range(size, rest, is_wanted)
  count_differs_at(
    range_list(0, size),
    last,
    at => positions.any(position => position == at and is_wanted(position)),
    at => rest.any(position => position == at and is_wanted(position)),
  )
}
