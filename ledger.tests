fn two_sources() -> Ledger<Text> {
  var ledger = Ledger<Text>.new()
  ledger.add_source()
  ledger.add_source()
  ledger
}

test "an item is a discovery only for the first source to produce it" {
  var ledger = two_sources()
  expect ledger.record(0, ["wren", "jay"]) == ["wren", "jay"]
  expect ledger.record(1, ["jay", "owl"]) == ["owl"]
  expect ledger.record(0, ["owl", "wren"]).is_empty()
  expect ledger.finder("jay") == 0 and ledger.finder("owl") == 1 and ledger.finder("tern") is none
  expect ledger.tallies.map(tally => tally.discoveries) == [2, 1]
  expect ledger.distinct_items() == 3
}

test "an item seen again from any source stops counting as seen once" {
  var ledger = two_sources()
  _ = ledger.record(0, ["wren", "jay"])
  _ = ledger.record(each(0, 1), ["jay"])
  expect ledger.tallies.map(tally => tally.seen_once) == [1, 0]

  // A third sighting takes nothing more away.
  _ = ledger.record(each(0, 1), ["jay"])
  expect ledger.tallies.map(tally => tally.seen_once) == [1, 0]
  expect ledger.times_seen("jay") == 3
}

test "an item that one draw lists twice is seen once" {
  var ledger = two_sources()
  expect ledger.record(0, ["wren", "jay", "wren"]) == ["wren", "jay"]
  expect ledger.tallies[0]
    == Tally { sightings: 2, discoveries: 2, seen_once: 2, recent_seen_once: 2 }

  _ = ledger.record(1, ["wren", "wren"])
  expect ledger.times_seen("wren") == 2
  expect ledger.tallies[1] == Tally { sightings: 1 }
}
