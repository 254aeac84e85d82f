// Runs a long search to its end, and then one with many sources, and checks their totals.
// Then gives a fading source a million draws, and asks for advice among a million paused ones.
import novelty { Search }
import random

// Each source gives ten of its own `pages` addresses in a draw, and shares half with the next.
fn crawl(sources: Int, pages: Int) {
  start = Clock.monotonic()
  var search = Search<Int, Text>.new(cutoff: 0.5)
  for source in 0..sources { search.add_source(source) }

  var rng = random.new(1), is_found = List.filled((sources + 1) * pages / 2, false), draws = 0
  var of_first = Set<Int>(), of_second = Set<Int>()
  while search.advice() is :draw(source) {
    numbers = List.filled_by(10, _ => source * pages / 2 + rng.below(pages))
    var unseen = List<Text>()
    for number in numbers {
      if not replace(edit is_found[number], true) { unseen.push(address(number)) }
    }

    if search.record(source, numbers.map(address)) != unseen { panic("wrong discoveries") }
    if source == 0 { of_first.extend(numbers) }
    if source == 1 { of_second.extend(numbers) }
    draws += 1
  }

  found = is_found.count(is_seen => is_seen)
  credited = search.sources().map(source => search.report(source).discoveries).sum()
  if credited != found or search.distinct_items() != found { panic("wrong totals") }

  // At this cutoff, no source should be left with more than one page in 20 unseen.
  if found < is_found.size * 19 / 20 { panic("stopped early") }
  if search.overlap(0, 1).both != of_first.intersection(of_second).size { panic("wrong overlap") }
  Console.print("{sources} sources, {draws} draws, {found} items: {Clock.monotonic() - start}")
}

fn address(number: Int) -> Text { "/pages/{number}" }

fn fade(draws: Int) {
  start = Clock.monotonic()
  var search = Search<Int, Int>.new(cutoff: 0.0)
  search.add_source(0, is_fading: true)
  for item in 0..draws {
    search.record(0, [item])
    if search.advice() != :draw(0) { panic("wrong advice") }
  }

  elapsed = Clock.monotonic() - start
  report = search.report(0)
  if report.seen_once != draws or report.expected_yield != 1.0 { panic("wrong report") }
  if report.recent().draws != draws / 2 or report.recent().seen_once != draws / 2 {
    panic("wrong recent figures")
  }

  if elapsed >= 10s { panic("too slow") }
  Console.print("1 fading source, {draws} draws: {elapsed}")
}

// Only the last source is worthwhile, so each piece of advice has to look at them all.
fn pause_all(sources: Int) {
  start = Clock.monotonic()
  var search = Search<Int, Int>.new(cutoff: 1.0)
  last = sources - 1
  for source in 0..sources {
    search.add_source(source, min_draws: 1)
    search.record(source, [], if source == last { 1.0 } else { 10.0 })
    search.pause(source)
  }

  for _ in 0..10 {
    if search.advice() != :wait { panic("didn't wait") }
    search.resume(last)
    if search.advice() != :draw(last) { panic("didn't resume") }
    search.pause(last)
  }

  search.record(last, [], 9.0)
  if search.advice() != :stop { panic("didn't stop") }
  elapsed = Clock.monotonic() - start
  if elapsed >= 10s { panic("too slow") }
  Console.print("{sources} paused sources: {elapsed}")
}

fn main() {
  crawl(sources: 10, pages: 200_000)
  crawl(sources: 1000, pages: 200)
  fade(draws: 1_000_000)
  pause_all(sources: 1_000_000)
}
