// Sources that fade.
import novelty { Overlap, Recent, Search }

fn five_fading_draws() -> Search<Text, Text> {
  var search = Search<Text, Text>.new(cutoff: 1.0)
  search.add_source("A", is_fading: true)
  search.add_source("B")
  search.record("A", ["a", "b"], 1.0)
  search.record("A", ["c"], 1.0)
  search.record("A", ["d", "e"], 2.0)
  search.record("A", ["c", "f"], 2.0)
  search.record("A", ["g"], 4.0)
  search
}

test "a fading source keeps its totals, and is judged by the later half of its draws" {
  search = five_fading_draws()
  report = search.report("A")
  expect report.is_fading and not search.report("B").is_fading
  expect report.draws == 5 and report.cost == 10.0 and report.sightings == 8
  expect report.discoveries == 7 and report.seen_once == 6
  expect report.recent()
    == Recent { draws_since_fresh_start: 5, draws: 3, cost: 8.0, sightings: 5, seen_once: 4 }
  expect report.chance_of_new == 0.8 and report.expected_yield == 0.5
  expect report.optimistic_yield == 2.375
}

test "faded items aren't new again, and another source's draws don't age a source" {
  var search = five_fading_draws()
  expect search.record("B", ["a", "d"]).is_empty()
  expect search.report("A").seen_once == 4
  expect search.report("A").recent()
    == Recent { draws_since_fresh_start: 5, draws: 3, cost: 8.0, sightings: 5, seen_once: 3 }

  expect search.record("A", ["b"]).is_empty()
  expect search.report("A").seen_once == 3
  expect search.report("A").recent()
    == Recent { draws_since_fresh_start: 6, draws: 3, cost: 7.0, sightings: 4, seen_once: 2 }
  expect ["a", "b", "c", "d", "e", "f", "g"].all(item => search.discoverer(item) == "A")
  expect search.overlap("A", "B") == Overlap { both: 2, only_first: 5, only_second: 0 }
}

test "a fading source fades from its last fresh start" {
  var search = Search<Text, Text>.new(cutoff: 1.0)
  search.add_source("A", is_fading: true)
  for number in 0..6 { search.record("A", ["{number}"]) }
  search.fresh_start("A")
  fresh = search.report("A")
  search.fresh_start("A")
  expect search.fresh_start("Z") fails :unknown_source
  expect search.report("A") == fresh and search.sources() == ["A"]

  for item in ["p", "q", "r"] { expect search.record("A", [item]) == [item] }
  report = search.report("A")
  expect report.draws == 9 and report.seen_once == 9
  expect report.recent()
    == Recent { draws_since_fresh_start: 3, draws: 2, cost: 2.0, sightings: 2, seen_once: 2 }
}

test "a huge cost that has faded leaves no trace in the recent cost" {
  var search = Search<Text, Text>.new(cutoff: 1.0)
  search.add_source("A", is_fading: true)
  for (cost, recent_cost, optimistic_yield) in [
    (1e20, 1e20, 9e-20),
    (1.0, 1.0, 9.0),
    (1.0, 2.0, 4.5),
    (1.0, 2.0, 4.5),
  ] {
    search.record("A", [], cost)
    expect search.report("A").recent().cost == recent_cost
    expect search.report("A").optimistic_yield == optimistic_yield
  }
}

test "a recent cost stays finite when the total is only just finite" {
  var search = Search<Text, Text>.new(cutoff: 1.0)
  search.add_source("A", is_fading: true)
  for _ in 0..each(0..12) { search.record("A", []) }
  search.record("A", [], F64.max_value())
  for _ in 0..12 {
    search.record("A", [], 9e291)
    expect search.report("A").recent().cost.is_finite()
  }
}

test "a source that was given up is advised again once its costly draw has faded" {
  var search = Search<Text, Text>.new(cutoff: 1.0)
  search.add_source("A", min_draws: 1, is_fading: true)
  search.record("A", [], 1.0)
  search.record("A", [], 100.0)
  expect search.advice() == :stop
  search.record("A", [])
  expect search.advice() == :stop and search.report("A").recent().cost == 101.0

  search.record("A", [])
  report = search.report("A")
  expect report.recent().cost == 2.0 and report.optimistic_yield == 4.5
  expect search.advice() == :draw("A")
}

test "a refused draw doesn't age a fading source" {
  var search = Search<Text, Text>.new(cutoff: 1.0)
  search.add_source("A", min_draws: 1, is_fading: true)
  for item in ["a", "b", "c"] { search.record("A", [item]) }
  before = search.report("A")
  expect before.draws == 3 and before.recent().draws == 2 and before.recent().seen_once == 2

  expect search.record("A", ["b", "d"], 0.0) fails :bad_cost
  expect search.report("A") == before and search.times_seen("b") == 1

  expect search.record("A", ["d"]) == ["d"]
  after = search.report("A")
  expect after.draws == 4 and after.recent().draws == 2 and after.recent().seen_once == 2
}
