// Fresh starts and fading, as a program that imports the package sees them.
import novelty { Overlap, Recent, Report, Search }
import ./helpers { draw_blanks }

test "after a fresh start, a source is judged by its later draws alone" {
  var search = Search<Text, Text>.new(cutoff: 1.0)
  search.add_source("A", min_draws: 2)
  search.record("A", ["a", "b"], 10.0)
  search.record("A", ["c"], 10.0)
  expect search.advice() == :stop

  search.fresh_start("A")
  expect search.advice() == :draw("A")
  fresh = search.report("A")
  expect fresh.draws == 2 and fresh.cost == 20.0 and fresh.seen_once == 3
  expect fresh.recent()
    == Recent { draws_since_fresh_start: 0, draws: 0, cost: 0.0, sightings: 0, seen_once: 0 }
  expect fresh.chance_of_new is none and fresh.expected_yield is none
  expect fresh.optimistic_yield == F64.infinity()

  expect search.record("A", ["a", "x"], 20.0) == ["x"]
  tried = search.report("A")
  expect tried.recent().sightings == 2 and tried.recent().seen_once == 1
  expect tried.optimistic_yield == 0.65 and search.advice() == :draw("A")

  search.record("A", [], 6.0)
  expect search.report("A").optimistic_yield == 0.5 and search.advice() == :stop
}

test "the least drawn source goes by draws since a fresh start, which keeps its place" {
  var search = Search<Text, Text>.new(cutoff: 1.0)
  search.add_source("A", min_draws: 3)
  search.add_source("B", min_draws: 3)
  for _ in 0..5 { search.record("A", []) }
  for _ in 0..2 { search.record("B", []) }
  search.fresh_start("A")
  expect draw_blanks(edit search, 4) == ["A", "A", "A", "B"]
}

test "a source is tried after a fresh start, even if its minimum is 0" {
  var search = Search<Text, Text>.new(cutoff: 1000.0)
  search.add_source("A", min_draws: 0)
  expect draw_blanks(edit search, 5) == ["A"]
  search.fresh_start("A")
  expect draw_blanks(edit search, 5) == ["A"]
}

test "a cost is refused by the total for the whole search, even after a fresh start" {
  var search = Search<Text, Text>.new(cutoff: 1.0)
  search.add_source("A")
  search.record("A", [], F64.max_value())
  search.fresh_start("A")
  expect search.record("A", [], F64.max_value()) fails :bad_cost
}

test "a report that's built without recent figures equals that of a source whose draws all are" {
  var search = Search<Text, Text>.new(cutoff: 1.0)
  search.add_source("A")
  search.record("A", ["a"], 2.0)
  expect search.report("A") == Report {
    min_draws: 10,
    draws: 1,
    cost: 2.0,
    sightings: 1,
    distinct_items: 1,
    discoveries: 1,
    seen_once: 1,
    chance_of_new: 1.0,
    expected_yield: 0.5,
    optimistic_yield: 6.5,
  }

  expect search.report("A").recent()
    == Recent { draws_since_fresh_start: 1, draws: 1, cost: 2.0, sightings: 1, seen_once: 1 }
}

// Follows the advice on a listing of 100 pages of 20 items, and returns its report.
fn read_listing(is_fading: Bool) -> Report {
  var search = Search<Text, Int>.new(cutoff: 0.1), page = 0
  search.add_source("listing", is_fading: is_fading)
  while search.advice() is :draw(source) {
    search.record(source, List.filled_by(if page < 100 { 20 } else { 0 }, i => page * 20 + i))
    page += 1
  }

  search.report("listing")
}

test "a fading source that runs dry is given up once its finds have faded" {
  report = read_listing(is_fading: true)
  expect report.draws == 200 and report.discoveries == 2000 and report.seen_once == 2000
  expect report.recent().draws == 100 and report.recent().seen_once == 0
  expect report.chance_of_new is none and report.optimistic_yield == 0.09
  expect read_listing(is_fading: false).draws == 21_432
}

fn five_fading_draws() -> Search<Text, Text> {
  var search = Search<Text, Text>.new(cutoff: 1.0)
  search.add_source("A", is_fading: true)
  search.add_source("B")
  search.record("A", ["a", "b"], 1.0)
  search.record("A", ["c"], 1.0)
  search.record("A", ["d", "e"], 2.0)
  search.record("A", ["c", "f"], 2.0)
  search.record("A", ["g"], 4.0)
  search
}

test "a fading source keeps its totals, and is judged by the later half of its draws" {
  search = five_fading_draws()
  report = search.report("A")
  expect report.is_fading and not search.report("B").is_fading
  expect report.draws == 5 and report.cost == 10.0 and report.sightings == 8
  expect report.discoveries == 7 and report.seen_once == 6
  expect report.recent()
    == Recent { draws_since_fresh_start: 5, draws: 3, cost: 8.0, sightings: 5, seen_once: 4 }
  expect report.chance_of_new == 0.8 and report.expected_yield == 0.5
  expect report.optimistic_yield == 2.375
}

test "faded items aren't new again, and another source's draws don't age a source" {
  var search = five_fading_draws()
  expect search.record("B", ["a", "d"]).is_empty()
  expect search.report("A").seen_once == 4
  expect search.report("A").recent()
    == Recent { draws_since_fresh_start: 5, draws: 3, cost: 8.0, sightings: 5, seen_once: 3 }

  expect search.record("A", ["b"]).is_empty()
  expect search.report("A").seen_once == 3
  expect search.report("A").recent()
    == Recent { draws_since_fresh_start: 6, draws: 3, cost: 7.0, sightings: 4, seen_once: 2 }
  expect ["a", "b", "c", "d", "e", "f", "g"].all(item => search.discoverer(item) == "A")
  expect search.overlap("A", "B") == Overlap { both: 2, only_first: 5, only_second: 0 }
}

test "a fading source fades from its last fresh start" {
  var search = Search<Text, Text>.new(cutoff: 1.0)
  search.add_source("A", is_fading: true)
  for number in 0..6 { search.record("A", ["{number}"]) }
  search.fresh_start("A")
  fresh = search.report("A")
  search.fresh_start("A")
  expect search.fresh_start("Z") fails :unknown_source
  expect search.report("A") == fresh and search.sources() == ["A"]

  for item in ["p", "q", "r"] { expect search.record("A", [item]) == [item] }
  report = search.report("A")
  expect report.draws == 9 and report.seen_once == 9
  expect report.recent()
    == Recent { draws_since_fresh_start: 3, draws: 2, cost: 2.0, sightings: 2, seen_once: 2 }
}

test "a huge cost that has faded leaves no trace in the recent cost" {
  var search = Search<Text, Text>.new(cutoff: 1.0)
  search.add_source("A", is_fading: true)
  for (cost, recent_cost, optimistic_yield) in [
    (1e20, 1e20, 9e-20),
    (1.0, 1.0, 9.0),
    (1.0, 2.0, 4.5),
    (1.0, 2.0, 4.5),
  ] {
    search.record("A", [], cost)
    expect search.report("A").recent().cost == recent_cost
    expect search.report("A").optimistic_yield == optimistic_yield
  }
}

test "a recent cost stays finite when the total is only just finite" {
  var search = Search<Text, Text>.new(cutoff: 1.0)
  search.add_source("A", is_fading: true)
  for _ in 0..each(0..12) { search.record("A", []) }
  search.record("A", [], F64.max_value())
  for _ in 0..12 {
    search.record("A", [], 9e291)
    expect search.report("A").recent().cost.is_finite()
  }
}
