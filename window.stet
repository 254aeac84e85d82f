// Keeps track of which of one source's draws are recent, and adds up their costs and sightings.

import ./estimate { min_cost }
import ./queue { DrawSummary, Queue, cost_forward, is_cost_of }

// A window covers the draws since a fresh start, which replaces it with a new one.
pub type Window {
  pub readonly is_fading: Bool,
  pub readonly draws_since_fresh_start: Int,
  pub readonly recent_sightings: Int,
  pub readonly recent_cost: F64,
  queue: Queue,  // These are the recent draws if it's fading, and otherwise it stays empty.
  // These are all its draws, and take no memory.
  pub readonly history: ProofOnly<List<DrawSummary>>,
}
  claim @draws_since_fresh_start == @history.size
  claim if @is_fading {
    identical(@queue.items(), @history[@history.size / 2..])
  } else {
    @queue.items().is_empty()
  }

  claim every draw in @history {
    draw.cost >= min_cost and draw.sightings >= 0 and draw.found_from <= draw.found_until
  }

  claim every later in 0..@history.size {
    every earlier in 0..later { @history[earlier].found_until <= @history[later].found_from }
  }

  // The running figures are always what a recount would give.
  claim @recent_sightings == @recent_history().sum(draw => draw.sightings)
  claim if @is_fading {
    is_cost_of(@recent_cost, @recent_history())
  } else {
    @recent_cost == cost_forward(@history)
  }
  claim if @draws_since_fresh_start == 0 { @recent_cost == 0.0 } else { @recent_cost >= min_cost }
  claim if @is_fading { @recent_cost.is_finite() }

// Returns the recent draws. Leaving out half, rounded down, keeps the later half, rounded up.
pub spec fn Window.recent_history(self) -> [DrawSummary] {
  if @is_fading { @history[@history.size / 2..] } else { @history }
}

// Says whether a recent draw discovered the item at this position in the ledger.
pub spec fn Window.has_found(self, position: Int) -> Bool {
  any draw in @recent_history() { draw.has_found(position) }
}

pub fn Window.new(is_fading: Bool) -> Window {
  Window {
    is_fading,
    draws_since_fresh_start: 0,
    recent_sightings: 0,
    recent_cost: 0.0,
    queue: Queue.new(),
    history: proof_only([]),
  }
}

pub fn Window.recent_draw_count(self) -> Int {
  claim result == @recent_history().size

  if @is_fading { @queue.size() } else { @draws_since_fresh_start }
}

pub spec fn Window.can_add(self, draw: DrawSummary) -> Bool {
  draw.cost >= min_cost
    and 0 <= draw.sightings <= Int.max_value() - @recent_sightings
    and draw.found_from <= draw.found_until
    and every earlier in @history { earlier.found_until <= draw.found_from }
}

// Adds a draw, and returns the one that has stopped being recent, if any has.
// This can't be `pub`, and proved.stet says why.
internal fn Window.add(edit self, draw: DrawSummary) -> DrawSummary? {
  proved require @can_add(draw)

  claim @is_fading == old @is_fading and identical(@history, old @history + [draw])
  claim if result is some(faded) {
    identical([faded] + @recent_history(), (old self).recent_history() + [draw])
  } else {
    identical(@recent_history(), (old self).recent_history() + [draw])
  }

  claim if result is some(faded) {
    faded.found_from <= faded.found_until <= draw.found_from
      and every later in @recent_history() { faded.found_until <= later.found_from }
  }

  claim if result is some(faded) {
    every position in 0..faded.found_until { not @has_found(position) }
  }

  claim every position: Size {
    ((old self).has_found(position) or draw.has_found(position))
      == (@has_found(position) or (result is some(faded) and faded.has_found(position)))
  }

  claim @recent_history().size == (old self).recent_history().size + Int(result is none)
  claim @recent_sightings <= old @recent_sightings + draw.sightings
  claim if not @is_fading or (@draws_since_fresh_start == 1 and draw.cost.is_finite()) {
    @recent_cost == old @recent_cost + draw.cost
  }

  @history = proof_only(@history + [draw])
  @draws_since_fresh_start += 1
  @recent_sightings += draw.sightings
  if not @is_fading {
    @recent_cost += draw.cost
    return none
  }

  // The later half is rounded up, so it loses a draw whenever the count becomes even.
  @queue.push(draw)
  prove identical(@queue.items(), (old self).recent_history() + [draw])
  prove @recent_sightings == @queue.items().sum(kept => kept.sightings)
  spec before = @queue.items()
  faded = if @draws_since_fresh_start % 2 == 0 { some(@queue.pop()) } else { none }
  @recent_sightings -= faded?.sightings else 0
  prove if faded is some(oldest) {
    before.sum(kept => kept.sightings)
      == oldest.sightings + @queue.items().sum(kept => kept.sightings)
  }

  prove @recent_sightings == @queue.items().sum(kept => kept.sightings)
  prove identical(@queue.items(), @history[@history.size / 2..])
  @recent_cost = @queue.cost()
  faded
}
