// Keeps track of which of one source's draws are recent, and adds up their costs and sightings.

pub data Draw { cost: F64, sightings: Int }

// A window covers the draws since a fresh start, which replaces it with a new one.
pub type Window {
  pub readonly draws: Int,
  pub readonly recent_sightings: Int,
  pub readonly recent_cost: F64,
}

pub fn Window.new() -> Window { Window { draws: 0, recent_sightings: 0, recent_cost: 0.0 } }

pub fn Window.recent_draws(self) -> Int { @draws }

pub fn Window.add(edit self, draw: Draw) {
  @draws += 1
  @recent_sightings += draw.sightings
  @recent_cost += draw.cost
}
