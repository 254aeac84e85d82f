// Sources that repeat themselves by design, and the README's remedies for them.
import novelty { Search }

const pages = 1000

// Returns a page of a listing whose pages have 20 items, and start `step` items apart.
fn page(number: Int, step: Int = 20) -> List<Int> {
  if number < pages { List.filled_by(20, i => number * step + i) } else { [] }
}

fn listing(is_fading: Bool = false) -> Search<Text, Int> {
  var search = Search<Text, Int>.new(cutoff: 1.0)
  search.add_source("A", is_fading: is_fading)
  search
}

// Follows the advice to its end, reading each source from the page numbered `first`.
fn read_from(edit search: Search<Text, Int>, first: Int, step: Int = 20) {
  while search.advice() is :draw(source) {
    drawn = search.report(source).recent().draws_since_fresh_start
    search.record(source, page(first + drawn, step))
  }
}

test "a listing is read to its end" {
  var search = listing()
  read_from(edit search, 0)
  expect search.distinct_items() == 20_000
}

test "a mirror that's a source of its own ends the search early" {
  var search = listing()
  search.add_source("B")
  read_from(edit search, 0)
  expect search.advice() == :stop and search.distinct_items() == 200
  expect search.report("A").draws == 10 and search.report("B").draws == 10
}

test "recording each draw twice ends the search early" {
  var search = listing()
  while search.advice() is :draw(source) {
    search.record(source, page(search.report(source).draws / 2))
  }

  expect search.distinct_items() == 100
}

test "after a fresh start, a listing is only finished if its recorded pages are skipped" {
  var search = listing()
  for number in 0..15 { search.record("A", page(number)) }
  search.fresh_start("A")

  var from_the_top = copy search
  read_from(edit from_the_top, 0)
  expect from_the_top.distinct_items() == 300

  read_from(edit search, 15)
  expect search.distinct_items() == 20_000
}

test "pages that overlap end the search early" {
  var search = listing()
  read_from(edit search, 0, step: 10)
  expect search.report("A").draws == 43
}

test "pages that overlap are all read if each is recorded without the items of the one before" {
  var search = listing(is_fading: true), before = List<Int>()
  while search.advice() is :draw(source) {
    items = page(search.report(source).draws, step: 10)
    search.record(source, items.filter(item => not before.has(item)))
    before = items
  }

  expect search.advice() == :stop
  expect search.distinct_items() == 10_010 and search.report("A").draws == 1836

  // This one was on two pages.
  expect search.times_seen(10) == 1
}
