// Makes every call of the package. It needs a file from sources/ and one from items/ after it.
// Those give the types Source and Item, and functions that make a different one from each letter.
import local/novelty { Search }

fn items(letters: Str) -> List<Item> { letters.char_list().map(item) }

fn name(of: Source) -> Char {
  ['A', 'B'].first_where(letter => source(letter) == of) else panic("only A and B are added")
}

fn print_advice(search: Search<Source, Item>) {
  match search.advice() {
    :draw(advised) => Console.print("draw {name(advised)}")
    :wait => Console.print("wait")
    :stop => Console.print("stop")
  }
}

fn main() {
  (a, b, g) = (source('A'), source('B'), item('g'))
  var search = Search<Source, Item>.new(cutoff: 1.0)
  search.add_source(a, min_draws: 1, is_fading: true)
  search.add_source(b, min_draws: 1)
  search.record(a, items("ab"))
  search.record(a, items("cdefg"))
  search.record(b, items("gh"))
  search.fresh_start(b)
  search.pause(b)
  print_advice(search)

  report = search.report(a)
  Console.print("{report.recent().draws} recent draw, {report.recent().seen_once} seen once")
  Console.print("optimistic yield {report.optimistic_yield}")

  overlap = search.overlap(a, b)
  Console.print("{overlap.both} in both, {overlap.only_first} in A, {overlap.only_second} in B")
  Console.print("similarity {overlap.similarity() else panic("both have items")}")

  Console.print("sources {search.sources().map(added => "{name(added)}").join(" and ")}")
  Console.print("{search.distinct_items()} items")
  finder = search.discoverer(g) else panic("g was found")
  Console.print("g seen {search.times_seen(g)} times, credited to {name(finder)}")

  search.add_source(b) catch problem { Console.print("{problem}") }
  search.resume(b)
  print_advice(search)
}
