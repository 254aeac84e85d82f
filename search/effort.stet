// What a search keeps for each source, beside its tally in the ledger.

part of novelty

type Effort {
  min_draws: Size,
  total_draws: Int = 0,
  total_cost: F64 = 0.0,
  window: Window,
  is_paused: Bool = false,
} where total_cost >= 0.0 and total_cost.is_finite()
  claim @window.draws_since_fresh_start <= @total_draws
  claim @window.is_fading or @window.recent_cost <= @total_cost
  claim if @window.recent_history().size == @total_draws { @window.recent_cost == @total_cost }

// Charges a draw to the source, and returns the one that has stopped being recent, if any has.
fn Effort.add(edit self, draw: DrawSummary) -> DrawSummary? {
  proved require @window.can_add(draw), (@total_cost + draw.cost).is_finite()

  claim @total_cost == old @total_cost + draw.cost

  @total_draws += 1
  @total_cost += draw.cost
  @window.add(draw)
}
