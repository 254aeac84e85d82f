// Chooses the source to draw from next. Sources are named here by their positions.

part of novelty

// There are two reasons to draw from a source. Neither depends on whether it's paused.
fn Search.is_worth_a_draw(self, at: Size) -> Bool {
  require at < @efforts.size

  @efforts.value_at(at).is_short() or @is_promising(@report_at(at).optimistic_yield)
}

// Says whether the source still owes some of its minimum draws.
fn Effort.is_short(self) -> Bool { @window.draws_since_fresh_start < @min_draws }

// Says whether an optimistic yield is worth having.
fn Search.is_promising(self, optimistic_yield: F64) -> Bool { optimistic_yield >= @cutoff }

// Says whether the source owes a draw that can be made now. Such a source comes before any other.
fn Effort.is_due(self) -> Bool { @is_short() and not @is_paused }

// Returns the source that has had the fewest draws since its fresh start, of those that are due.
fn Search.least_drawn_due(self) -> Size? {
  var chosen: Size? = none, fewest = 0
  for at in 0..@efforts.size {
    invariant if chosen is some(best) {
      best < at
        and @efforts.value_at(best).is_due()
        and fewest == @efforts.value_at(best).window.draws_since_fresh_start
    }

    invariant every earlier in 0..at {
      if @efforts.value_at(earlier).is_due() {
        chosen is not none and fewest <= @efforts.value_at(earlier).window.draws_since_fresh_start
      }
    }

    invariant if chosen is some(best) {
      every earlier in 0..best {
        if @efforts.value_at(earlier).is_due() {
          fewest < @efforts.value_at(earlier).window.draws_since_fresh_start
        }
      }
    }

    // The test of `is_short` changes no answer. Ruling sources out in this order keeps the loop
    // fast both when few of them are short and when many are.
    effort = @efforts.value_at(at)
    draws = effort.window.draws_since_fresh_start
    if effort.is_short() and (chosen is none or draws < fewest) and effort.is_due() {
      chosen = at
      fewest = draws
    }
  }

  chosen
}

// Returns the unpaused source with the highest optimistic yield, if that's promising.
fn Search.most_promising(self) -> Size? {
  var chosen: Size? = none, highest = 0.0
  for at in 0..@efforts.size {
    invariant if chosen is some(best) {
      best < at
        and not @efforts.value_at(best).is_paused
        and highest == @report_at(best).optimistic_yield
        and highest >= @cutoff
    }

    invariant every earlier in 0..at {
      @efforts.value_at(earlier).is_paused
        or @report_at(earlier).optimistic_yield < @cutoff
        or (chosen is not none and @report_at(earlier).optimistic_yield <= highest)
    }

    invariant if chosen is some(best) {
      every earlier in 0..best {
        @efforts.value_at(earlier).is_paused or @report_at(earlier).optimistic_yield < highest
      }
    }

    if @efforts.value_at(at).is_paused { continue }
    optimistic = @report_at(at).optimistic_yield
    if @is_promising(optimistic) and (chosen is none or optimistic > highest) {
      chosen = at
      highest = optimistic
    }
  }

  chosen
}

// Says whether any paused source is worth a draw.
fn Search.is_worth_waiting(self) -> Bool {
  for at in 0..@efforts.size {
    invariant every earlier in 0..at {
      not @efforts.value_at(earlier).is_paused or @is_spent(earlier)
    }

    if @efforts.value_at(at).is_paused and @is_worth_a_draw(at) { return true }
  }

  false
}
