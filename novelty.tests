type Site = marsh | wood | shore

fn survey(sites: [Site]) -> Search<Site, Text> {
  var search = Search<Site, Text>.new()
  for site in sites { search.add_source(site) }
  search
}

test "a report adds up a source's draws" {
  var search = survey([:marsh, :wood])
  expect search.record(:marsh, ["heron", "wren", "rail"], 2.5) == ["heron", "wren", "rail"]
  expect search.record(:wood, ["wren", "jay"]) == ["jay"]
  expect search.record(:marsh, ["heron"], 0.5).is_empty()
  expect search.record(:marsh, []).is_empty()

  marsh = search.report(:marsh)
  expect marsh.draws == 3 and marsh.cost == 4.0
  expect marsh.sightings == 4 and marsh.discoveries == 3 and marsh.seen_once == 1
  expect search.distinct_items() == 4 and search.times_seen("wren") == 2
  expect search.discoverer("wren") == :marsh and search.discoverer("jay") == :wood
  expect search.discoverer("tern") is none
}

test "a source has to be added, and only once" {
  var search = survey([:wood, :marsh])
  expect search.add_source(:wood) fails :duplicate_source
  expect search.record(:shore, ["tern"]) fails :unknown_source
  expect search.report(:shore) fails :unknown_source
  expect search.sources() == [:wood, :marsh] and search.distinct_items() == 0
}

test "a draw with a bad cost changes nothing" {
  var search = survey([:marsh])
  search.record(:marsh, ["heron"], F64.max_value())
  before = search.report(:marsh)

  // The last of these is finite, but the total wouldn't be.
  cost = each(0.0, -1.0, 0.0 / 0.0, F64.infinity(), F64.max_value())
  expect search.record(:marsh, ["heron", "rail"], cost) fails :bad_cost
  expect search.report(:marsh) == before and search.distinct_items() == 1
}

test "a source's estimates fall when another source sees its items" {
  var search = survey([:marsh, :wood])
  search.record(:marsh, ["heron", "wren", "rail", "snipe"], 8.0)
  before = search.report(:marsh)
  expect before.chance_of_new == 1.0 and before.expected_yield == 0.5
  expect before.optimistic_yield == 1.5

  search.record(:wood, ["heron", "wren", "rail"])
  after = search.report(:marsh)
  expect after.chance_of_new == 0.25 and after.expected_yield == 0.125
  expect after.optimistic_yield == 0.875
}

test "an untried source has no estimate, and might yield anything" {
  report = survey([:marsh]).report(:marsh)
  expect report.chance_of_new is none and report.expected_yield is none
  expect report.optimistic_yield == F64.infinity()
}

test "optimism is a finite number that isn't negative" {
  optimism = each(-0.5, 0.0 / 0.0, F64.infinity())
  expect Search<Site, Text>.new(optimism: optimism) fails :bad_optimism
}
