// Which source is advised, and when the advice is to stop. pause.tests has the advice to wait.
import novelty { Search }
import ./helpers { Site, draw_blanks, survey }

test "sources take turns until each has had its own minimum, however poor they look" {
  var search = survey([], cutoff: 1000.0)
  search.add_source(:wood, min_draws: 3)
  search.add_source(:marsh, min_draws: 2)
  search.add_source(:shore, min_draws: 0)  // It's tried once anyway, since nothing is known of it.
  expect draw_blanks(edit search) == [:wood, :marsh, :wood, :marsh, :wood, :shore]
}

test "a yield that equals the cutoff is still worthwhile" {
  // With nothing seen once, the optimistic yield is 4 / draws, which is 0.5 after eight.
  var search = survey([:marsh], cutoff: 0.5)
  expect draw_blanks(edit search).size == 9
}

test "the source with more seen once comes next, until another sees its items" {
  var search = survey([:marsh, :wood, :shore])
  search.record(:marsh, ["heron"])
  search.record(:wood, ["wren", "jay"])
  search.record(:shore, [])
  expect search.advice() == :draw(:wood)

  search.record(:shore, ["wren", "jay"])
  expect search.advice() == :draw(:marsh)
}

test "of two equally novel sources, the cheaper comes next, or else the first" {
  var search = survey([:marsh, :wood, :shore])
  search.record(:marsh, ["heron"], 3.0)
  search.record(:wood, ["wren"], 2.0)
  search.record(:shore, ["tern"], 2.0)
  expect search.advice() == :draw(:wood)
}

test "a search that has stopped resumes for a new source or a late find" {
  var search = survey([:marsh])
  _ = draw_blanks(edit search)
  search.add_source(:wood)
  expect draw_blanks(edit search) == List.filled(10, Site.wood)

  search.record(:marsh, ["bittern"])
  expect search.advice() == :draw(:marsh)
}

test "a cutoff of 0 never advises stopping" {
  var search = survey([:marsh], cutoff: 0.0)
  search.record(:marsh, [], F64.max_value())
  expect search.advice() == :draw(:marsh)
}

expect survey([]).advice() == :stop

// Follows the advice for 100 draws between a marsh that has nothing and a wood whose every item is
// new. Returns how many of them went to the wood, or none if the search refuses the numbers.
fn draws_from_rich_source(optimism: F64, cost: F64) -> Int? {
  var search = Search<Site, Int>.new(0.0, optimism) catch :bad_optimism { return none }
  search.add_source(:marsh, min_draws: 0)
  search.add_source(:wood, min_draws: 0)
  for turn in 0..100 {
    :draw(site) = search.advice() else panic("a cutoff of 0 never stops")
    found: List<Int> = if site == :wood { [turn] } else { [] }
    _ = search.record(site, found, cost) catch :bad_cost { return none }
  }

  search.report(:wood).draws
}

test "a barren source doesn't crowd out a rich one, at any optimism and cost that are accepted" {
  optimism = each(0.0, 3.0, 1e12, 1e200, F64.max_value())
  cost = each(5e-324, 1e-300, 1e-30, 1.0, 1e300)
  if draws_from_rich_source(optimism, cost) is some(draws) { expect draws >= 50 }
}
