// Keeps track of which of one source's draws are recent, and adds up their costs and sightings.

import ./queue { Draw, Queue }

// A window covers the draws since a fresh start, which replaces it with a new one.
pub type Window {
  pub readonly is_fading: Bool,
  pub readonly draws: Int,
  pub readonly recent_sightings: Int,
  pub readonly recent_cost: F64,
  queue: Queue,  // These are the recent draws if it's fading, and otherwise it stays empty.
}

pub fn Window.new(is_fading: Bool) -> Window {
  Window { is_fading, draws: 0, recent_sightings: 0, recent_cost: 0.0, queue: Queue.new() }
}

pub fn Window.recent_draws(self) -> Int {
  if @is_fading { @queue.size() } else { @draws }
}

// Adds a draw, and returns the one that has stopped being recent, if any has.
pub fn Window.add(edit self, draw: Draw) -> Draw? {
  @draws += 1
  @recent_sightings += draw.sightings
  if not @is_fading {
    @recent_cost += draw.cost
    return none
  }

  // The later half is rounded up, so it loses a draw whenever the count becomes even.
  @queue.push(draw)
  faded = if @draws % 2 == 0 { some(@queue.pop()) } else { none }
  @recent_sightings -= faded?.sightings else 0
  @recent_cost = @queue.cost()
  faded
}
