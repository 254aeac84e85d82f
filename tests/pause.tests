// Pausing and resuming, and the advice to wait.
import novelty { Overlap, Report, Search }
import ./helpers { draw_blanks }

fn three_sources(min_draws: Size) -> Search<Text, Text> {
  var search = Search<Text, Text>.new(cutoff: 1.0)
  for source in ["A", "B", "C"] { search.add_source(source, min_draws) }
  search
}

// Their optimistic yields are 19, 13 and 9.
fn three_tried_sources() -> Search<Text, Text> {
  var search = three_sources(min_draws: 1)
  search.record("A", ["a", "b", "c", "d"])
  search.record("B", ["e"])
  search.record("C", [])
  search
}

fn reports(search: Search<Text, Text>) -> List<Report> {
  search.sources().map(source => search.report(source))
}

fn yields(search: Search<Text, Text>) -> List<F64> {
  reports(search).map(report => report.optimistic_yield)
}

test "a paused source is passed over while it's untried, and catches up once it's resumed" {
  var search = three_sources(min_draws: 2)
  search.pause("A")
  expect draw_blanks(edit search, 5) == ["B", "C", "B", "C", "B"]
  search.resume("A")
  expect draw_blanks(edit search, 4) == ["A", "A", "A", "C"]
}

test "the advice is the best source that isn't paused" {
  var search = three_tried_sources()
  expect search.advice() == :draw("A") and yields(search) == [19.0, 13.0, 9.0]
  search.pause("A")
  expect search.advice() == :draw("B") and yields(search) == [19.0, 13.0, 9.0]
  search.pause("B")
  expect search.advice() == :draw("C") and yields(search) == [19.0, 13.0, 9.0]
  search.resume("A")
  expect search.advice() == :draw("A") and yields(search) == [19.0, 13.0, 9.0]
  expect reports(search).map(report => report.is_paused) == [false, true, false]
}

test "a paused source's items are still known" {
  var search = three_tried_sources()
  search.pause("A")
  expect search.record("B", ["a", "b", "c"]).is_empty()
  expect search.report("A").seen_once == 1 and yields(search) == [13.0, 6.5, 9.0]
  expect search.advice() == :draw("C")
  expect search.overlap("A", "B") == Overlap { both: 3, only_first: 1, only_second: 1 }
  search.resume("A")
  expect search.advice() == :draw("A")
}

test "a paused source's draw counts as usual, and doesn't resume it" {
  var search = three_tried_sources()
  search.pause("A")
  items: List<Text> = ["f", "g", "h", "i", "j"]
  expect search.record("A", items) == items
  expect items.all(item => search.discoverer(item) == "A")
  report = search.report("A")
  expect report.draws == 2 and report.seen_once == 9 and report.optimistic_yield == 13.5
  expect report.is_paused and search.advice() == :draw("B")
  search.resume("A")
  expect search.advice() == :draw("A")
}

test "a fresh start doesn't resume a paused source" {
  var search = three_tried_sources()
  search.pause("C")
  search.fresh_start("C")
  expect search.report("C").is_paused and search.report("C").optimistic_yield == F64.infinity()
  expect search.advice() == :draw("A")
  search.resume("C")
  expect search.advice() == :draw("C")
}

test "pauses don't add up, and an unknown source is refused" {
  var search = three_tried_sources()
  before = reports(search)
  search.pause("A")
  search.pause("A")
  search.resume("A")
  expect search.advice() == :draw("A")
  search.resume("B")
  expect search.pause("Z") fails :unknown_source
  expect search.resume("Z") fails :unknown_source
  expect search.sources() == ["A", "B", "C"] and reports(search) == before
}

test "a fading source doesn't age while it's paused, and resuming isn't a fresh start" {
  var search = Search<Text, Text>.new(cutoff: 1.0)
  search.add_source("A", min_draws: 10, is_fading: true)
  search.add_source("B", min_draws: 10)
  for number in 0..6 { search.record("A", ["{number}"]) }
  before = search.report("A")

  search.pause("A")
  for _ in 0..100 { search.record("B", []) }
  search.resume("A")
  expect search.report("A") == before and search.advice() == :draw("A")
  recent = search.report("A").recent()
  expect recent.draws_since_fresh_start == 6 and recent.draws == 3 and recent.seen_once == 3
}

test "the advice is to wait while only a paused source is worthwhile" {
  var search = three_tried_sources()
  search.pause("A")
  expect draw_blanks(edit search, 100).size == 22 and search.advice() == :wait
  search.resume("A")
  expect draw_blanks(edit search, 100) == List.filled(19, "A") and search.advice() == :stop
}

test "a paused source is waited for until it's tried and has had its minimum, however poor" {
  var search = Search<Text, Text>.new(cutoff: 1000.0)
  min_draws = each(0, 1, 3)
  search.add_source("A", min_draws)
  search.pause("A")
  for _ in 0..max(min_draws, 1) {
    expect search.advice() == :wait
    search.record("A", [])
  }

  expect search.advice() == :stop
  search.fresh_start("A")
  expect search.advice() == :wait
}

test "a wait ends in a stop if another source's draw leaves the paused one below the cutoff" {
  var search = Search<Text, Text>.new(cutoff: 1.0)
  for source in ["A", "B"] { search.add_source(source, min_draws: 1) }
  search.record("A", ["a"], 13.0)  // Its optimistic yield is exactly the cutoff.
  search.record("B", [], 10.0)
  search.pause("A")
  expect search.advice() == :wait
  search.record("B", ["a"])
  expect search.advice() == :stop
}

test "a cutoff of 0 doesn't advise stopping even if every source is paused" {
  var search = Search<Text, Text>.new(cutoff: 0.0, optimism: 0.0)
  search.add_source("A", min_draws: 0)
  search.record("A", [])
  search.pause("A")
  expect search.advice() == :wait
}
