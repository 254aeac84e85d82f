// A source's estimates, and the overlap of two sources.
import novelty { Overlap, Recent, Report, Search }
import ./helpers { survey }

test "a source's estimates fall when another source sees its items" {
  var search = survey([:marsh, :wood])
  search.record(:marsh, ["heron", "wren", "rail", "snipe"], 8.0)
  before = search.report(:marsh)
  expect before.chance_of_new == 1.0 and before.expected_yield == 0.5
  expect before.optimistic_yield == 1.5

  search.record(:wood, ["heron", "wren", "rail"])
  after = search.report(:marsh)
  expect after.chance_of_new == 0.25 and after.expected_yield == 0.125
  expect after.optimistic_yield == 0.875
}

test "an untried source has no estimate, and might yield anything" {
  report = survey([:marsh]).report(:marsh)
  expect report.chance_of_new is none and report.expected_yield is none
  expect report.optimistic_yield == F64.infinity()
}

test "a report that's built without recent figures equals that of a source whose draws all are" {
  var search = Search<Text, Text>.new(cutoff: 1.0)
  search.add_source("A")
  search.record("A", ["a"], 2.0)
  expect search.report("A") == Report {
    min_draws: 10,
    draws: 1,
    cost: 2.0,
    sightings: 1,
    distinct_items: 1,
    discoveries: 1,
    seen_once: 1,
    chance_of_new: 1.0,
    expected_yield: 0.5,
    optimistic_yield: 6.5,
  }

  expect search.report("A").recent()
    == Recent { draws_since_fresh_start: 1, draws: 1, cost: 2.0, sightings: 1, seen_once: 1 }
}

test "overlap counts the items that two sources share, whoever found them" {
  var search = survey([:marsh, :wood, :shore])
  search.record(:shore, ["gull", "crow"])
  search.record(:marsh, ["heron", "crow", "wren", "rail"])
  search.record(:wood, ["crow", "wren", "jay"])
  search.record(:wood, ["crow", "wren"])

  expect search.overlap(:marsh, :wood) == Overlap { both: 2, only_first: 2, only_second: 1 }
  expect search.overlap(:wood, :marsh) == Overlap { both: 2, only_first: 1, only_second: 2 }
  expect search.overlap(:marsh, :wood).similarity() == 0.4
  expect search.overlap(:wood, :wood).similarity() == 1.0
  expect search.report(:wood).distinct_items == 3
}

test "sources that have produced nothing have no similarity" {
  search = survey([:marsh, :wood])
  expect search.overlap(:marsh, :wood).similarity() is none
  expect search.overlap(:marsh, :shore) fails :unknown_source
  expect search.overlap(:shore, :marsh) fails :unknown_source
}

test "an overlap counts a source that has no items, or is paused, or has had a fresh start" {
  var search = Search<Text, Text>.new(cutoff: 1.0)
  for source in ["A", "B"] { search.add_source(source, min_draws: 1) }
  search.record("A", ["a", "b"])
  expect search.overlap("A", "B") == Overlap { both: 0, only_first: 2, only_second: 0 }
  expect search.overlap("A", "B").similarity() == 0.0

  search.pause("B")
  search.record("B", ["a"])
  search.fresh_start("B")
  expect search.overlap("A", "B") == Overlap { both: 1, only_first: 1, only_second: 0 }
  expect search.overlap("A", "B").similarity() == 0.5
}
