// The Good-Turing estimate, and the bonus that makes it optimistic.
//
// If any one draw had been left until last, the items that only it has would have been its
// discoveries. So the items seen exactly once say how many discoveries to expect from as many draws
// again, at the present rate.

// These keep a yield from overflowing, whatever the count. Infinite yields would all tie, and so
// the first source to have one would get every draw.
const max_optimism = 1e12
pub const min_cost = 1e-30

// How many standard errors the bonus adds.
pub type Optimism = F64 where 0.0 <= it <= max_optimism

// Returns the chance that a source's next sighting is new, or none if it hasn't had any.
pub fn chance_of_new(seen_once: Int, sightings: Int) -> F64? {
  // So it isn't NaN, which a report needs to show that its chance equals the formula.
  claim if seen_once >= 0 and sightings > 0 { result is some(chance) and chance >= 0.0 }

  if sightings == 0 { return none }
  F64(seen_once) / F64(sightings)
}

// Returns the new items to expect for a unit of cost, or none if nothing has been spent.
pub fn expected_yield(seen_once: Int, cost: F64) -> F64? {
  if cost == 0.0 { return none }
  F64(seen_once) / cost
}

// Returns the expected yield plus a bonus, which shrinks as more is spent on the source.
pub fn optimistic_yield(seen_once: Int, cost: F64, optimism: Optimism) -> F64 {
  require seen_once >= 0, cost >= 0.0, cost.is_finite()

  claim result >= 0.0
  claim if cost >= min_cost { result.is_finite() }
  claim if expected_yield(seen_once, cost) is some(expected) { result >= expected }

  if cost == 0.0 { return F64.infinity() }

  // A count of rare events has a standard error of about its square root. That's 0 for a source
  // that has had no luck yet, so the second term keeps such a source in play.
  count = F64(seen_once)
  bonus = optimism * (count.sqrt() + optimism)
  (count + bonus) / cost
}
