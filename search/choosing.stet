// Chooses the source to draw from next.

part of novelty

fn Search.least_drawn_below_minimum(self) -> Size? {
  var chosen: Size? = none, fewest = 0
  for at in 0..@efforts.size {
    invariant if chosen is some(best) {
      best < at
        and @efforts.value_at(best).is_short()
        and not @efforts.value_at(best).is_paused
        and fewest == @efforts.value_at(best).window.draws_since_fresh_start
    }

    invariant every earlier in 0..at {
      if @efforts.value_at(earlier).is_short() and not @efforts.value_at(earlier).is_paused {
        chosen is not none and fewest <= @efforts.value_at(earlier).window.draws_since_fresh_start
      }
    }

    invariant if chosen is some(best) {
      every earlier in 0..best {
        if @efforts.value_at(earlier).is_short() and not @efforts.value_at(earlier).is_paused {
          fewest < @efforts.value_at(earlier).window.draws_since_fresh_start
        }
      }
    }

    effort = @efforts.value_at(at)
    if effort.is_short()
        and (chosen is none or effort.window.draws_since_fresh_start < fewest)
        and not effort.is_paused {
      chosen = at
      fewest = effort.window.draws_since_fresh_start
    }
  }

  chosen
}

// Returns the unpaused source with the highest optimistic yield, unless that's below the cutoff.
fn Search.most_promising(self) -> Size? {
  var chosen: Size? = none, highest = 0.0
  for at in 0..@efforts.size {
    invariant if chosen is some(best) {
      best < at
        and not @efforts.value_at(best).is_paused
        and highest == @report_at(best).optimistic_yield
        and highest >= @cutoff
    }

    invariant every earlier in 0..at {
      @efforts.value_at(earlier).is_paused
        or @report_at(earlier).optimistic_yield < @cutoff
        or (chosen is not none and @report_at(earlier).optimistic_yield <= highest)
    }

    invariant if chosen is some(best) {
      every earlier in 0..best {
        @efforts.value_at(earlier).is_paused or @report_at(earlier).optimistic_yield < highest
      }
    }

    if @efforts.value_at(at).is_paused { continue }
    optimistic = @report_at(at).optimistic_yield
    if optimistic >= @cutoff and (chosen is none or optimistic > highest) {
      chosen = at
      highest = optimistic
    }
  }

  chosen
}

// Says whether any paused source is short of its minimum, or has a worthwhile yield.
fn Search.has_paused_work(self) -> Bool {
  for at in 0..@efforts.size {
    invariant every earlier in 0..at {
      not @efforts.value_at(earlier).is_paused or @is_spent(earlier)
    }

    effort = @efforts.value_at(at)
    if not effort.is_paused { continue }
    if effort.is_short() or @report_at(at).optimistic_yield >= @cutoff { return true }
  }

  false
}
