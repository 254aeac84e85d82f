type Site = marsh | wood | shore

fn survey(sites: [Site], cutoff: F64 = 0.5, min_draws: Size = 1) -> Search<Site, Text> {
  var search = Search<Site, Text>.new(cutoff, optimism: 2.0)
  for site in sites { search.add_source(site, min_draws) }
  search
}

test "a report adds up a source's draws" {
  var search = survey([:marsh, :wood])
  expect search.record(:marsh, ["heron", "wren", "rail"], 2.5) == ["heron", "wren", "rail"]
  expect search.record(:wood, ["wren", "jay"]) == ["jay"]
  expect search.record(:marsh, ["heron"], 0.5).is_empty()
  expect search.record(:marsh, []).is_empty()

  marsh = search.report(:marsh)
  expect marsh.draws == 3 and marsh.cost == 4.0
  expect marsh.sightings == 4 and marsh.discoveries == 3 and marsh.seen_once == 1
  expect search.distinct_items() == 4 and search.times_seen("wren") == 2
  expect search.discoverer("wren") == :marsh and search.discoverer("jay") == :wood
  expect search.discoverer("tern") is none
}

test "a source has to be added, and only once" {
  var search = survey([:wood, :marsh])
  expect search.add_source(:wood) fails :duplicate_source
  expect search.record(:shore, ["tern"]) fails :unknown_source
  expect search.report(:shore) fails :unknown_source
  expect search.sources() == [:wood, :marsh] and search.distinct_items() == 0
}

test "a draw with a bad cost changes nothing" {
  var search = survey([:marsh])
  search.record(:marsh, ["heron"], F64.max_value())
  before = search.report(:marsh)

  // The last of these is finite, but the total wouldn't be.
  cost = each(0.0, -1.0, 9.9e-31, 0.0 / 0.0, F64.infinity(), F64.max_value())
  expect search.record(:marsh, ["heron", "rail"], cost) fails :bad_cost
  expect search.report(:marsh) == before and search.distinct_items() == 1
}

test "a source's estimates fall when another source sees its items" {
  var search = survey([:marsh, :wood])
  search.record(:marsh, ["heron", "wren", "rail", "snipe"], 8.0)
  before = search.report(:marsh)
  expect before.chance_of_new == 1.0 and before.expected_yield == 0.5
  expect before.optimistic_yield == 1.5

  search.record(:wood, ["heron", "wren", "rail"])
  after = search.report(:marsh)
  expect after.chance_of_new == 0.25 and after.expected_yield == 0.125
  expect after.optimistic_yield == 0.875
}

test "an untried source has no estimate, and might yield anything" {
  report = survey([:marsh]).report(:marsh)
  expect report.chance_of_new is none and report.expected_yield is none
  expect report.optimistic_yield == F64.infinity()
}

test "the cutoff and the optimism are finite numbers that aren't negative" {
  bad = each(-0.5, 0.0 / 0.0, F64.infinity())
  expect Search<Site, Text>.new(0.5, bad) fails :bad_optimism
  expect Search<Site, Text>.new(bad) fails :bad_cutoff
}

test "the largest optimism and the smallest cost are accepted, and give a finite yield" {
  expect Search<Site, Text>.new(0.5, 1.01e12) fails :bad_optimism

  var search = Search<Site, Text>.new(0.5, 1e12)
  search.add_source(:marsh)
  search.record(:marsh, ["heron"], 1e-30)
  expect search.report(:marsh).optimistic_yield.is_finite()
}

// Follows the advice as if no draw produced anything, and returns the sources that were drawn from.
fn draw_blanks(edit search: Search<Site, Text>) -> List<Site> {
  var drawn = List<Site>()
  while search.advice() is :draw(site) {
    search.record(site, [])
    drawn.push(site)
  }

  drawn
}

test "sources take turns until each has had its own minimum, however poor they look" {
  var search = survey([], cutoff: 1000.0)
  search.add_source(:wood, min_draws: 3)
  search.add_source(:marsh, min_draws: 2)
  search.add_source(:shore, min_draws: 0)  // It's tried once anyway, since nothing is known of it.
  expect draw_blanks(edit search) == [:wood, :marsh, :wood, :marsh, :wood, :shore]
}

test "the minimum is ten draws unless it's given" {
  var search = survey([], cutoff: 1000.0)
  search.add_source(:wood)
  expect draw_blanks(edit search).size == 10
}

test "the optimism is 3 unless it's given" {
  var search = Search<Site, Text>.new(0.5)
  search.add_source(:wood)
  search.record(:wood, [])
  expect search.report(:wood).optimistic_yield == 9.0
}

test "a yield that equals the cutoff is still worthwhile" {
  // With nothing seen once, the optimistic yield is 4 / draws, which is 0.5 after eight.
  var search = survey([:marsh], cutoff: 0.5)
  expect draw_blanks(edit search).size == 9
}

test "the source with more seen once comes next, until another sees its items" {
  var search = survey([:marsh, :wood, :shore])
  search.record(:marsh, ["heron"])
  search.record(:wood, ["wren", "jay"])
  search.record(:shore, [])
  expect search.advice() == :draw(:wood)

  search.record(:shore, ["wren", "jay"])
  expect search.advice() == :draw(:marsh)
}

test "of two equally novel sources, the cheaper comes next, or else the first" {
  var search = survey([:marsh, :wood, :shore])
  search.record(:marsh, ["heron"], 3.0)
  search.record(:wood, ["wren"], 2.0)
  search.record(:shore, ["tern"], 2.0)
  expect search.advice() == :draw(:wood)
}

test "a search that has stopped resumes for a new source or a late find" {
  var search = survey([:marsh])
  _ = draw_blanks(edit search)
  search.add_source(:wood)
  expect draw_blanks(edit search) == List.filled(10, Site.wood)

  search.record(:marsh, ["bittern"])
  expect search.advice() == :draw(:marsh)
}

test "a cutoff of 0 never advises stopping" {
  var search = survey([:marsh], cutoff: 0.0)
  search.record(:marsh, [], F64.max_value())
  expect search.advice() == :draw(:marsh)
}

expect survey([]).advice() == :stop

// Follows the advice for 100 draws between a marsh that has nothing and a wood whose every item is
// new. Returns how many of them went to the wood, or none if the search refuses the numbers.
fn draws_from_rich_source(optimism: F64, cost: F64) -> Int? {
  var search = Search<Site, Int>.new(0.0, optimism) catch :bad_optimism { return none }
  search.add_source(:marsh, min_draws: 0)
  search.add_source(:wood, min_draws: 0)
  for turn in 0..100 {
    :draw(site) = search.advice() else panic("a cutoff of 0 never stops")
    found: List<Int> = if site == :wood { [turn] } else { [] }
    _ = search.record(site, found, cost) catch :bad_cost { return none }
  }

  search.report(:wood).draws
}

test "a barren source doesn't crowd out a rich one, at any optimism and cost that are accepted" {
  optimism = each(0.0, 3.0, 1e12, 1e200, F64.max_value())
  cost = each(5e-324, 1e-300, 1e-30, 1.0, 1e300)
  if draws_from_rich_source(optimism, cost) is some(draws) { expect draws >= 50 }
}

test "overlap counts the items that two sources share, whoever found them" {
  var search = survey([:marsh, :wood, :shore])
  search.record(:shore, ["gull", "crow"])
  search.record(:marsh, ["heron", "crow", "wren", "rail"])
  search.record(:wood, ["crow", "wren", "jay"])
  search.record(:wood, ["crow", "wren"])

  expect search.overlap(:marsh, :wood) == Overlap { both: 2, only_first: 2, only_second: 1 }
  expect search.overlap(:wood, :marsh) == Overlap { both: 2, only_first: 1, only_second: 2 }
  expect search.overlap(:marsh, :wood).similarity() == 0.4
  expect search.overlap(:wood, :wood).similarity() == 1.0
  expect search.report(:wood).distinct_items == 3
}

test "sources that have produced nothing have no similarity" {
  search = survey([:marsh, :wood])
  expect search.overlap(:marsh, :wood).similarity() is none
  expect search.overlap(:marsh, :shore) fails :unknown_source
  expect search.overlap(:shore, :marsh) fails :unknown_source
}

test "each problem's message names what was wrong" {
  expect "{Problem.duplicate_source}".contains("already been added")
  expect "{Problem.unknown_source}".contains("hasn't been added")
  expect "{Problem.bad_cost}".contains("cost")
  expect "{Problem.bad_cutoff}".contains("cutoff")
  expect "{Problem.bad_optimism}".contains("optimism")
}
