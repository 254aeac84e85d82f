// Remembers every item, who found it and how often it has been seen, and keeps each source's counts
// in step with that. Sources are numbered from 0, in the order that they were added.

part proofs/counting

type Entry { finder: Size, times_seen: Int, last_draw: Int }

pub data Tally {
  sightings: Int = 0,  // An item counts once for each of the source's draws that had it.
  discoveries: Int = 0,
  seen_once: Int = 0,

  // Entries are in the order of discovery, so its recent finds are those from this position on.
  recent_from: Size = 0,
  recent_seen_once: Int = 0,
}

pub type Ledger<Item: Key + Copy + Owned> {
  entries: Map<Item, Entry>,
  pub readonly tallies: List<Tally>,
  coverage: List<Set<Size>>,  // Each source's items, by their positions in `entries`.
  current_draw: Int,  // Draws from all sources are numbered from 1, and an entry has its last one.
}
  claim @coverage.size == @tallies.size
  claim every _, entry in @entries {
    entry.finder < @tallies.size and entry.times_seen >= 1 and entry.last_draw <= @current_draw
  }

  // A source's set has only items that have been seen, and has all those that it found.
  claim every positions in @coverage {
    every position in positions { position < @entries.size }
  }

  claim every position in 0..@entries.size {
    @coverage[@entries.value_at(position).finder].has(position)
  }

  // An item that has been seen once is in no set but its finder's.
  claim every source, positions in @coverage {
    every position in positions {
      @entries.value_at(position).times_seen > 1 or @entries.value_at(position).finder == source
    }
  }

  // The running counts are always what a count from scratch would give.
  claim every source, tally in @tallies { tally.discoveries == @count_found(source) }
  claim every source, tally in @tallies { tally.seen_once == @count_seen_once(source) }
  claim every tally in @tallies { tally.recent_from <= @entries.size }
  claim every source, tally in @tallies {
    tally.recent_seen_once == @count_seen_once_from(source, tally.recent_from)
  }

  claim every tally in @tallies { 0 <= tally.seen_once <= tally.discoveries <= tally.sightings }
  claim every tally in @tallies { 0 <= tally.recent_seen_once }
  claim @tallies.sum(tally => tally.discoveries) == @entries.size

pub spec fn Ledger.count_found(self, source: Int) -> Int {
  @entries.values().count(entry => entry.finder == source)
}

pub spec fn Ledger.count_seen_once(self, source: Int) -> Int {
  @entries.values().count(entry => entry.finder == source and entry.times_seen == 1)
}

pub spec fn Ledger.count_seen_once_from(self, source: Int, position: Int) -> Int {
  require 0 <= position <= @entries.size

  @entries.values()[position..].count(entry => entry.finder == source and entry.times_seen == 1)
}

pub spec fn Ledger.is_recent_find(self, source: Int, position: Int) -> Bool {
  0 <= source < @tallies.size
    and @tallies[source].recent_from <= position < @entries.size
    and @entries.value_at(position).finder == source
}

pub spec fn Ledger.has_produced(self, source: Int, item: Item) -> Bool {
  0 <= source < @coverage.size
    and @entries.position(item) is some(position)
    and @coverage[source].has(position)
}

// Returns every item that has been seen, once each.
pub spec fn Ledger.items(self) -> List<Item> {
  claim result.all_distinct(item => item)
  claim every item: Item { result.has(item) == (@times_seen(item) > 0) }

  @entries.keys()
}

// Returns a draw's items in the order given, each where it's first listed.
pub spec fn without_repeats<Item: Exact>(items: [Item]) -> [Item] {
  last = items.last() else return []
  earlier = items[..items.size - 1]
  if earlier.has(last) { without_repeats(earlier) } else { without_repeats(earlier) + [last] }
}

pub fn Ledger.new() -> Ledger<Item> {
  Ledger { entries: Map(), tallies: [], coverage: [], current_draw: 0 }
}

pub fn Ledger.add_source(edit self) {
  @tallies.push(Tally {})
  @coverage.push(Set())
}

// Makes all that the source has found so far stop being recent.
pub fn Ledger.fresh_start(edit self, source: Size) {
  require source < @tallies.size

  edit tally = @tallies[source]
  tally.recent_from = @entries.size
  tally.recent_seen_once = 0
}

// Makes the discoveries of the source's oldest recent draw stop being recent. They're at the
// positions from `from` up to `until`. Each item fades at most once, which pays for this recount.
// This can't be `pub`, and proved.stet says why.
internal fn Ledger.fade(edit self, source: Size, from: Size, until: Size) {
  require source < @tallies.size, until <= @entries.size
  proved require @tallies[source].recent_from <= from <= until
  proved require every position in 0..until {
    @is_recent_find(source, position) == (position >= from)
  }

  claim identical(@entries, old @entries) and identical(@coverage, old @coverage)
  claim @tallies.size == old @tallies.size and @tallies[source].recent_from == until
  claim @tallies[source].sightings == (old @tallies)[source].sightings
  claim every other, tally in @tallies { other == source or tally == (old @tallies)[other] }

  var faded = 0
  for position in from..until {
    invariant faded == @entries.values()[from..position]
      .count(entry => entry.finder == source and entry.times_seen == 1)

    if @entries.value_at(position).times_seen == 1 { faded += 1 }
  }

  edit tally = @tallies[source]
  tally.recent_seen_once -= faded
  tally.recent_from = until
}

pub fn Ledger.distinct_items(self) -> Size { @entries.size }

pub fn Ledger.times_seen(self, item: Item) -> Int { @entries.get(item)?.times_seen else 0 }

pub fn Ledger.finder(self, item: Item) -> Size? { @entries.get(item)?.finder }

pub fn Ledger.distinct_items_of(self, source: Size) -> Size {
  require source < @tallies.size

  claim result == @items().count(item => @has_produced(source, item))

  proof count_by_position(
    @items(),
    item => @has_produced(source, item),
    @coverage[source].keys(),
    _ => true,
  )
  @coverage[source].size
}

// Counts the distinct items that both sources have produced.
pub fn Ledger.shared_items(self, first: Size, second: Size) -> Int {
  require first < @tallies.size, second < @tallies.size

  claim result == @items().count(item => @has_produced(first, item) and @has_produced(second, item))

  (smaller, larger) = if @coverage[first].size <= @coverage[second].size {
    (first, second)
  } else {
    (second, first)
  }

  spec of_larger = @coverage[larger]
  proof count_by_position(
    @items(),
    item => @has_produced(first, item) and @has_produced(second, item),
    @coverage[smaller].keys(),
    position => of_larger.has(position),
  )
  @coverage[smaller].count(position => @coverage[larger].has(position))
}

// Enters one draw, and returns the items that it discovered.
pub fn Ledger.record(edit self, source: Size, items: [Item]) -> List<Item> {
  require source < @tallies.size

  claim @tallies.size == old @tallies.size
  claim every item: Item {
    @times_seen(item) == (old self).times_seen(item) + Int(items.has(item))
  }

  claim every item: Item {
    result.count_of(item) == Int(items.has(item) and (old self).times_seen(item) == 0)
  }

  claim every item: Item {
    @finder(item) == if result.has(item) { some(source) } else { (old self).finder(item) }
  }

  claim every producer in 0..@tallies.size {
    every item: Item {
      @has_produced(producer, item)
        == ((old self).has_produced(producer, item) or (producer == source and items.has(item)))
    }
  }

  // Its discoveries take the next positions, and are all that's added to any source's recent finds.
  claim @items() == (old self).items() + result
  claim every at, tally in @tallies { tally.recent_from == (old @tallies)[at].recent_from }
  claim every position in 0..@entries.size {
    @entries.value_at(position).finder
      == if position < old @entries.size {
        (old @entries).value_at(position).finder
      } else {
        source
      }
  }

  claim result == without_repeats(items).filter(item => (old self).times_seen(item) == 0)
  claim every producer, tally in @tallies {
    tally.sightings
      == (old @tallies)[producer].sightings
        + if producer == source { without_repeats(items).size } else { 0 }
  }

  @current_draw += 1
  var discoveries = List<Item>()
  for at, item in items {
    invariant every other: Item { @is_in_current_draw(other) == items[..at].has(other) }
    invariant every other: Item {
      @times_seen(other) == (old self).times_seen(other) + Int(items[..at].has(other))
    }

    invariant every other: Item {
      discoveries.count_of(other)
        == Int(items[..at].has(other) and (old self).times_seen(other) == 0)
    }

    invariant every other: Item {
      @finder(other) == if discoveries.has(other) { some(source) } else { (old self).finder(other) }
    }

    invariant every producer in 0..@tallies.size {
      every other: Item {
        @has_produced(producer, other)
          == ((old self).has_produced(producer, other)
            or (producer == source and items[..at].has(other)))
      }
    }

    invariant @items() == (old self).items() + discoveries
    invariant every producer, tally in @tallies {
      tally.recent_from == (old @tallies)[producer].recent_from
    }

    invariant every position in 0..@entries.size {
      @entries.value_at(position).finder
        == if position < old @entries.size {
          (old @entries).value_at(position).finder
        } else {
          source
        }
    }

    invariant discoveries
      == without_repeats(items[..at]).filter(other => (old self).times_seen(other) == 0)
    invariant every producer, tally in @tallies {
      tally.sightings
        == (old @tallies)[producer].sightings
          + if producer == source { without_repeats(items[..at]).size } else { 0 }
    }

    if @sight(source, item) { discoveries.push(item) }
  }

  discoveries
}

spec fn Ledger.is_in_current_draw(self, item: Item) -> Bool {
  @entries.get(item)?.last_draw == @current_draw
}

// Enters one item of the current draw, and returns whether it's a discovery.
fn Ledger.sight(edit self, source: Size, item: Item) -> Bool {
  require source < @tallies.size

  claim @tallies.size == old @tallies.size and @current_draw == old @current_draw
  claim result == ((old self).times_seen(item) == 0)
  claim every other: Item {
    @is_in_current_draw(other) == (other == item or (old self).is_in_current_draw(other))
  }

  claim every other: Item {
    @times_seen(other)
      == (old self).times_seen(other)
        + Int(other == item and not (old self).is_in_current_draw(item))
  }

  claim every other: Item {
    @finder(other) == if result and other == item { some(source) } else { (old self).finder(other) }
  }

  claim every producer in 0..@tallies.size {
    every other: Item {
      @has_produced(producer, other)
        == ((old self).has_produced(producer, other)
          or (producer == source and other == item and not (old self).is_in_current_draw(item)))
    }
  }

  claim every producer, tally in @tallies {
    tally.sightings
      == (old @tallies)[producer].sightings
        + Int(producer == source and not (old self).is_in_current_draw(item))
  }

  claim @items() == if result { (old self).items() + [item] } else { (old self).items() }
  claim every at, tally in @tallies { tally.recent_from == (old @tallies)[at].recent_from }
  claim every at in 0..@entries.size {
    @entries.value_at(at).finder
      == if at < old @entries.size { (old @entries).value_at(at).finder } else { source }
  }

  position = @entries.position(item) else {
    @coverage[source].add(@entries.size)
    @entries[item] = Entry { finder: source, times_seen: 1, last_draw: @current_draw }
    edit tally = @tallies[source]
    tally.sightings += 1
    tally.discoveries += 1
    tally.seen_once += 1
    tally.recent_seen_once += 1
    return true
  }

  edit entry = @entries.value_at(position)
  if entry.last_draw == @current_draw { return false }  // This draw has already listed it.
  if entry.times_seen == 1 {
    edit of_finder = @tallies[entry.finder]
    of_finder.seen_once -= 1
    if position >= of_finder.recent_from { of_finder.recent_seen_once -= 1 }
  }

  entry.times_seen += 1
  entry.last_draw = @current_draw
  @tallies[source].sightings += 1
  if source != entry.finder { @coverage[source].add(position) }

  // Just this entry has changed, so each recent count differs by at most this item.
  prove every producer, tally in @tallies {
    @count_seen_once_from(producer, tally.recent_from)
      == (old self).count_seen_once_from(producer, tally.recent_from) - Int(
        position >= tally.recent_from
          and (old @entries).value_at(position).finder == producer
          and (old @entries).value_at(position).times_seen == 1
      )
  } by {
    seen_once_after_edit(
      (old @entries).values(),
      @entries.values(),
      position,
      producer,
      tally.recent_from,
    )
  }

  false
}
