// Fresh starts.
import novelty { Recent, Search }
import ./helpers { draw_blanks }

test "after a fresh start, a source is judged by its later draws alone" {
  var search = Search<Text, Text>.new(cutoff: 1.0)
  search.add_source("A", min_draws: 2)
  search.record("A", ["a", "b"], 10.0)
  search.record("A", ["c"], 10.0)
  expect search.advice() == :stop

  search.fresh_start("A")
  expect search.advice() == :draw("A")
  fresh = search.report("A")
  expect fresh.draws == 2 and fresh.cost == 20.0 and fresh.seen_once == 3
  expect fresh.recent()
    == Recent { draws_since_fresh_start: 0, draws: 0, cost: 0.0, sightings: 0, seen_once: 0 }
  expect fresh.chance_of_new is none and fresh.expected_yield is none
  expect fresh.optimistic_yield == F64.infinity()

  expect search.record("A", ["a", "x"], 20.0) == ["x"]
  tried = search.report("A")
  expect tried.recent().sightings == 2 and tried.recent().seen_once == 1
  expect tried.optimistic_yield == 0.65 and search.advice() == :draw("A")

  search.record("A", [], 6.0)
  expect search.report("A").optimistic_yield == 0.5 and search.advice() == :stop
}

test "the least drawn source goes by draws since a fresh start, which keeps its place" {
  var search = Search<Text, Text>.new(cutoff: 1.0)
  search.add_source("A", min_draws: 3)
  search.add_source("B", min_draws: 3)
  for _ in 0..5 { search.record("A", []) }
  for _ in 0..2 { search.record("B", []) }
  search.fresh_start("A")
  expect draw_blanks(edit search, 4) == ["A", "A", "A", "B"]
}

test "a source is tried after a fresh start, even if its minimum is 0" {
  var search = Search<Text, Text>.new(cutoff: 1000.0)
  search.add_source("A", min_draws: 0)
  expect draw_blanks(edit search, 5) == ["A"]
  search.fresh_start("A")
  expect draw_blanks(edit search, 5) == ["A"]
}

test "a cost is refused by the total for the whole search, even after a fresh start" {
  var search = Search<Text, Text>.new(cutoff: 1.0)
  search.add_source("A")
  search.record("A", [], F64.max_value())
  search.fresh_start("A")
  expect search.record("A", [], F64.max_value()) fails :bad_cost
}

test "another source's draw lowers what's seen once both before and after a fresh start" {
  var search = Search<Text, Text>.new(cutoff: 1.0)
  for source in ["A", "B"] { search.add_source(source, min_draws: 1) }
  search.record("A", ["a", "b"])
  search.fresh_start("A")
  search.record("A", ["c", "d"])
  expect search.record("B", ["a", "c"]).is_empty()

  report = search.report("A")
  expect report.seen_once == 2 and report.recent().seen_once == 1
  expect report.chance_of_new == 0.5 and report.optimistic_yield == 13.0
  expect search.report("B").optimistic_yield == 9.0 and search.advice() == :draw("A")
  expect ["a", "c"].all(item => search.times_seen(item) == 2 and search.discoverer(item) == "A")
}
