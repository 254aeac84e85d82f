// The call that gives advice, and all that it promises. choosing.stet works the advice out.

part of novelty

// Says which source to draw from next, or that none is worthwhile any more. Sources that are short
// of their minimum draws come first, and then the highest optimistic yield. A tie goes to the
// source that was added first. A paused source is passed over, but while it's worth a draw the
// search isn't finished, so the advice is to wait if no other is.
pub fn Search.advice(self) -> Advice<Source> {
  claim (result is :stop) == every at in 0..@efforts.size { @is_spent(at) }

  // A paused source is never advised, and nobody waits while there's a draw worth making.
  claim if result is :draw(source) { not @is_paused(source) }
  claim (result is :draw(_))
    == any at in 0..@efforts.size { not @is_spent(at) and not @report_at(at).is_paused }

  // A search is never ended while the plain estimate says that a source is worthwhile.
  claim if result is :stop {
    every at in 0..@efforts.size {
      @report_at(at).expected_yield is some(expected) and expected < @cutoff
    }
  }

  // Nor is a source given up untried, even if its minimum is 0, or at all if the cutoff is 0.
  claim if result is :stop {
    every at in 0..@efforts.size {
      @report_at(at).recent().draws_since_fresh_start > 0 and @cutoff > 0.0
    }
  }

  // While an unpaused source is untried, no other is drawn from beyond its minimum.
  claim if result is :draw(source) and @efforts.get(source) is some(chosen) {
    every _, other in @efforts {
      if other.window.draws_since_fresh_start == 0 and not other.is_paused {
        chosen.window.draws_since_fresh_start == 0
          or chosen.window.draws_since_fresh_start < chosen.min_draws
      }
    }
  }

  claim if result is :draw(source) {
    @efforts.position(source) is some(chosen)
      and not @is_spent(chosen)
      and every at in 0..@efforts.size {
        @report_at(at).is_paused or not @is_more_deserving(at, chosen)
      }
  }

  // It beats every unpaused source that was added before it, so a tie goes to the first.
  claim if result is :draw(source) and @sources().find(source) is some(chosen) {
    every earlier in 0..chosen {
      @report_at(earlier).is_paused or @is_more_deserving(chosen, earlier)
    }
  }

  at = @least_drawn_due() else @most_promising() else {
    return if @is_worth_waiting() { :wait } else { :stop }
  }

  :draw(@efforts.key_at(at))
}

// These two state the rule from the reports alone. They check choosing.stet, so they mustn't use
// its functions, however alike they look.
spec fn Search.is_spent(self, at: Size) -> Bool {
  require at < @efforts.size

  report = @report_at(at)
  report.recent().draws_since_fresh_start >= report.min_draws and report.optimistic_yield < @cutoff
}

spec fn Search.is_more_deserving(self, at: Size, than: Size) -> Bool {
  require at < @efforts.size, than < @efforts.size

  one = @report_at(at)
  other = @report_at(than)
  one_draws = one.recent().draws_since_fresh_start
  other_draws = other.recent().draws_since_fresh_start
  if other_draws < other.min_draws {
    one_draws < one.min_draws and one_draws < other_draws
  } else {
    one_draws < one.min_draws or one.optimistic_yield > other.optimistic_yield
  }
}
