// Recording draws, and the totals that they add to.
import ./helpers { survey }

test "a report adds up a source's draws" {
  var search = survey([:marsh, :wood])
  expect search.record(:marsh, ["heron", "wren", "rail"], 2.5) == ["heron", "wren", "rail"]
  expect search.record(:wood, ["wren", "jay"]) == ["jay"]
  expect search.record(:marsh, ["heron"], 0.5).is_empty()
  expect search.record(:marsh, []).is_empty()

  marsh = search.report(:marsh)
  expect marsh.draws == 3 and marsh.cost == 4.0
  expect marsh.sightings == 4 and marsh.discoveries == 3 and marsh.seen_once == 1
  expect search.distinct_items() == 4 and search.times_seen("wren") == 2
  expect search.discoverer("wren") == :marsh and search.discoverer("jay") == :wood
  expect search.discoverer("tern") is none
}

test "a draw with a bad cost changes nothing" {
  var search = survey([:marsh])
  search.record(:marsh, ["heron"], F64.max_value())
  before = search.report(:marsh)

  // The last of these is finite, but the total wouldn't be.
  cost = each(0.0, -1.0, 9.9e-31, 0.0 / 0.0, F64.infinity(), F64.max_value())
  expect search.record(:marsh, ["heron", "rail"], cost) fails :bad_cost
  expect search.report(:marsh) == before and search.distinct_items() == 1
}

test "an unknown source is named before a bad cost" {
  var search = survey([:marsh], cutoff: 1.0)
  expect search.record(:shore, ["a"], 0.0) fails :unknown_source
  expect search.distinct_items() == 0
}
