// A queue of draws that knows their total cost.
//
// A cost is never subtracted, since a huge one would have rounded away the small ones that came
// after it. Instead the queue is in two parts. The newer part has one running sum. The older part
// has a sum from each of its draws onward, so a draw that leaves just takes its sum with it. When
// that part runs out the newer one takes its place, so each cost is added up at most twice.

import ./estimate { min_cost }

// What's kept of a draw once the ledger has its items. Its discoveries are the ledger's items from
// position `found_from` up to `found_until`.
pub data DrawSummary { cost: F64, sightings: Int, found_from: Size, found_until: Size }

pub spec fn DrawSummary.has_found(self, position: Int) -> Bool {
  @found_from <= position < @found_until
}

// These two add up the costs of some draws, in opposite orders.
pub spec fn cost_forward(draws: [DrawSummary]) -> F64 {
  claim if draws.all(draw => draw.cost >= min_cost) { draws.is_empty() or result >= min_cost }

  last = draws.last() else return 0.0
  cost_forward(draws[..draws.size - 1]) + last.cost
}

pub spec fn cost_backward(draws: [DrawSummary]) -> F64 {
  claim if draws.all(draw => draw.cost >= min_cost) { draws.is_empty() or result >= min_cost }

  first = draws.first() else return 0.0
  cost_backward(draws[1..]) + first.cost
}

// Says whether a cost comes from adding up just these draws, each of them once.
pub spec fn is_cost_of(cost: F64, draws: [DrawSummary]) -> Bool {
  any split in 0..=draws.size {
    cost == min(cost_backward(draws[..split]) + cost_forward(draws[split..]), F64.max_value())
  }
}

pub type Queue {
  summaries: Deque<DrawSummary>,
  older_costs: List<F64>,  // The last of these starts at the oldest draw.
  newer_cost: F64,
}
  claim every draw in @summaries.items() { draw.cost >= min_cost }
  claim @older_costs.size <= @summaries.items().size
  claim every at, cost in @older_costs {
    cost == cost_backward(@summaries.items()[@older_costs.size - 1 - at..@older_costs.size])
  }

  claim @newer_cost == cost_forward(@summaries.items()[@older_costs.size..])

// Returns the draws, oldest first.
pub spec fn Queue.items(self) -> [DrawSummary] { @summaries.items() }

pub fn Queue.new() -> Queue {
  Queue { summaries: Deque(), older_costs: [], newer_cost: 0.0 }
}

pub fn Queue.size(self) -> Size { @summaries.size }

pub fn Queue.cost(self) -> F64 {
  claim is_cost_of(result, @items())
  claim result.is_finite() and if @size() == 0 { result == 0.0 } else { result >= min_cost }

  // A search only accepts costs whose total is finite when they're added up in order. In another
  // order, a total that's within rounding of the largest float can round up to infinity.
  min((@older_costs.last() else 0.0) + @newer_cost, F64.max_value())
}

pub fn Queue.push(edit self, draw: DrawSummary) {
  require draw.cost >= min_cost

  claim identical(@items(), (old self).items() + [draw])

  @summaries.push_back(draw)
  @newer_cost += draw.cost
}

// Removes the oldest draw, and returns it.
pub fn Queue.pop(edit self) -> DrawSummary {
  require @size() > 0

  claim identical([result] + @items(), (old self).items())

  if @older_costs.is_empty() {
    var cost = 0.0
    for at in reverse 0..@summaries.size {
      invariant @older_costs.size == @summaries.size - at
        and cost == cost_backward(@summaries.items()[at..])
      invariant every earlier, sum in @older_costs {
        sum == cost_backward(@summaries.items()[@summaries.size - 1 - earlier..])
      }

      cost += @summaries[at].cost
      @older_costs.push(cost)
    }

    @newer_cost = 0.0
  }

  _ = @older_costs.pop()
  @summaries.pop_front() else panic("the queue isn't empty")
}
