expect chance_of_new(3, 12) == 0.25
expect chance_of_new(0, 0) is none

expect expected_yield(9, 100.0) == 0.09
expect expected_yield(0, 0.0) is none

expect optimistic_yield(9, 100.0, 2.0) == 0.19  // (9 + 2 * 3 + 4) / 100
expect optimistic_yield(9, 100.0, 0.0) == 0.09
expect optimistic_yield(0, 100.0, 3.0) == 0.09
expect optimistic_yield(0, 0.0, 0.0) == F64.infinity()

test "of two sources with the same estimate, the less tried one gets the larger bonus" (
  seen_once: u16,
  draws: u16,
) {
  cost = F64(draws) + 1.0
  light = optimistic_yield(seen_once, cost, 2.0)
  heavy = optimistic_yield(Int(seen_once) * 2, cost * 2.0, 2.0)
  expect light > heavy > F64(seen_once) / cost
}

test "a source never looks worse than one that has less seen once and has cost more" (
  counts: (Size, Size),
  costs: (F64, F64),
  optimism: Optimism,
) {
  (one, other) = (costs.0.abs(), costs.1.abs())
  if not (one.is_finite() and other.is_finite()) { return }  // A search refuses such a cost.

  better = optimistic_yield(max(counts.0, counts.1), min(one, other), optimism)
  worse = optimistic_yield(min(counts.0, counts.1), max(one, other), optimism)
  expect better >= worse
}
