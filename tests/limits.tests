// The limits that README.md gives for sources that repeat by design, run dry or are out of reach,
// and its remedy for each.
import novelty { Report, Search }

const full_listing = 1000  // This is in pages.

// Returns a page of a listing whose pages have 20 items, and start `step` items apart.
fn page(number: Int, step: Int = 20, pages: Int = full_listing) -> List<Int> {
  if number < pages { List.filled_by(20, i => number * step + i) } else { [] }
}

fn listing(is_fading: Bool = false, cutoff: F64 = 1.0) -> Search<Text, Int> {
  var search = Search<Text, Int>.new(cutoff)
  search.add_source("A", is_fading: is_fading)
  search
}

// Follows the advice to its end, reading each source from the page numbered `first`.
fn read_from(
  edit search: Search<Text, Int>,
  first: Int,
  step: Int = 20,
  pages: Int = full_listing,
) {
  while search.advice() is :draw(source) {
    drawn = search.report(source).recent().draws_since_fresh_start
    search.record(source, page(first + drawn, step, pages))
  }
}

test "a listing is read to its end" {
  var search = listing()
  read_from(edit search, 0)
  expect search.distinct_items() == 20_000
}

test "a mirror that's a source of its own ends the search early" {
  var search = listing()
  search.add_source("B")
  read_from(edit search, 0)
  expect search.advice() == :stop and search.distinct_items() == 200
  expect search.report("A").draws == 10 and search.report("B").draws == 10
}

test "recording each draw twice ends the search early" {
  var search = listing()
  while search.advice() is :draw(source) {
    search.record(source, page(search.report(source).draws / 2))
  }

  expect search.distinct_items() == 100
}

test "after a fresh start, a listing is only finished if its recorded pages are skipped" {
  var search = listing()
  for number in 0..15 { search.record("A", page(number)) }
  search.fresh_start("A")

  var from_the_top = copy search
  read_from(edit from_the_top, 0)
  expect from_the_top.distinct_items() == 300

  read_from(edit search, 15)
  expect search.distinct_items() == 20_000
}

test "pages that overlap end the search early" {
  var search = listing()
  read_from(edit search, 0, step: 10)
  expect search.report("A").draws == 43
}

test "pages that overlap are all read if each is recorded without the items of the one before" {
  var search = listing(is_fading: true), before = List<Int>()
  while search.advice() is :draw(source) {
    items = page(search.report(source).draws, step: 10)
    search.record(source, items.filter(item => not before.has(item)))
    before = items
  }

  expect search.advice() == :stop
  expect search.distinct_items() == 10_010 and search.report("A").draws == 1836

  // This one was on two pages.
  expect search.times_seen(10) == 1
}

// Follows the advice on a listing of 100 pages, and returns its report.
fn read_short_listing(is_fading: Bool) -> Report {
  var search = listing(is_fading, cutoff: 0.1)
  read_from(edit search, 0, pages: 100)
  search.report("A")
}

test "a fading source that runs dry is given up once its finds have faded" {
  report = read_short_listing(is_fading: true)
  expect report.draws == 200 and report.discoveries == 2000 and report.seen_once == 2000
  expect report.recent().draws == 100 and report.recent().seen_once == 0
  expect report.chance_of_new is none and report.optimistic_yield == 0.09
  expect read_short_listing(is_fading: false).draws == 21_432
}

test "a source that times out keeps its yield if it's paused, but not if that's recorded" {
  var search = listing()
  for number in 0..10 { search.record("A", page(number)) }

  search.pause("A")
  expect search.advice() == :wait
  search.resume("A")
  expect search.advice() == :draw("A")
  expect search.report("A").optimistic_yield.to_fixed(2) == "25.14"

  search.record("A", [], 300.0)
  expect search.advice() == :stop
  expect search.report("A").optimistic_yield.to_fixed(2) == "0.81"
}

// Returns how often a site that's down is advised while a good one gets 100 draws.
fn calls_refused(is_recorded: Bool) -> Int {
  var search = Search<Text, Int>.new(cutoff: 1.0), refused = 0
  for source in ["down", "good"] { search.add_source(source) }
  while search.report("good").draws < 100 and search.advice() is :draw(source) {
    if source == "good" {
      search.record(source, page(search.report(source).draws))
    } else {
      refused += 1
      if is_recorded { search.record(source, [], 1e-6) } else { search.pause(source) }
    }
  }

  refused
}

test "a site that's down is left alone if it's paused, but flooded if its refusals are recorded" {
  expect calls_refused(is_recorded: false) == 1
  expect calls_refused(is_recorded: true) == 419_790
}
