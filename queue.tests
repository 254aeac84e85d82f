fn blank(cost: F64) -> DrawSummary {
  DrawSummary { cost, sightings: 0, found_from: 0, found_until: 0 }
}

fn queue_of(costs: [F64]) -> Queue {
  var queue = Queue.new()
  for cost in costs { queue.push(blank(cost)) }
  queue
}

test "a huge cost that has left leaves no trace" {
  var queue = queue_of([1e20, 1.0, 2.0])
  expect queue.cost() == 1e20
  expect queue.pop().cost == 1e20 and queue.cost() == 3.0
  expect queue.pop().cost == 1.0 and queue.cost() == 2.0
  expect queue.pop().cost == 2.0 and queue.cost() == 0.0
}

test "costs whose total is finite in order have a finite total here" {
  // The largest float absorbs each of the last two, but not both at once.
  var queue = queue_of([1.0, F64.max_value(), 9e291, 9e291])
  _ = queue.pop()
  expect queue.cost() == F64.max_value()
}

type Exponent = Int where -30 <= it <= 300
type Step = push(Exponent, u8) | pop

test "draws leave in order, and the cost is a recount's to within rounding" (steps: List<Step>) {
  var queue = Queue.new(), costs = List<F64>()
  for step in steps {
    match step {
      :push(exponent, digits) => {
        // The lowest power rounds to just below the least cost that a search accepts.
        cost = max(F64(10).powi(exponent), min_cost) * (1.0 + F64(digits) / 100.0)
        queue.push(blank(cost))
        costs.push(cost)
      }

      :pop => if not costs.is_empty() { expect queue.pop().cost == costs.remove(0) }
    }

    var recount = 0.0
    for cost in costs { recount += cost }
    expect queue.size() == costs.size
    expect (queue.cost() - recount).abs() <= recount * F64.epsilon() * F64(costs.size)
  }
}
