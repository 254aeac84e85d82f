// A queue of draws that knows their total cost.
//
// A cost is never subtracted, since a huge one would have rounded away the small ones that came
// after it. Instead the queue is in two parts. The newer part has one running sum. The older part
// has a sum from each of its draws onward, so a draw that leaves just takes its sum with it. When
// that part runs out the newer one takes its place, so each cost is added up at most twice.

// A draw's discoveries are the ledger's items from position `found_from` up to `found_until`.
pub data Draw { cost: F64, sightings: Int, found_from: Size, found_until: Size }

pub type Queue {
  draws: Deque<Draw>,
  older_costs: List<F64>,  // The last of these starts at the oldest draw.
  newer_cost: F64,
}

pub fn Queue.new() -> Queue { Queue { draws: Deque(), older_costs: [], newer_cost: 0.0 } }

pub fn Queue.size(self) -> Size { @draws.size }

pub fn Queue.cost(self) -> F64 {
  // A search only accepts costs whose total is finite when they're added up in order. In another
  // order, a total that's within rounding of the largest float can round up to infinity.
  min((@older_costs.last() else 0.0) + @newer_cost, F64.max_value())
}

pub fn Queue.push(edit self, draw: Draw) {
  @draws.push_back(draw)
  @newer_cost += draw.cost
}

// Removes the oldest draw, and returns it.
pub fn Queue.pop(edit self) -> Draw {
  require @size() > 0

  if @older_costs.is_empty() {
    var cost = 0.0
    for at in reverse 0..@draws.size {
      cost += @draws[at].cost
      @older_costs.push(cost)
    }

    @newer_cost = 0.0
  }

  _ = @older_costs.pop()
  @draws.pop_front() else panic("the queue isn't empty")
}
