// Runs searches on made-up sources whose true yields are known, to test that the advice is good and
// not merely that it follows its rule.
import novelty { Search }
import random

// A pool gives `batch` random numbers from `first` up to `first + size` in each draw. If it's
// skewed, the low numbers are common and the high ones rare.
data Pool { first: Int, size: Int, batch: Size = 1, cost: F64 = 1.0, is_skewed: Bool = false }

fn Pool.draw(self, edit rng: random.Rng) -> List<Int> {
  List.filled_by(@batch, _ => {
    offset = rng.below(@size)
    @first + if @is_skewed { rng.below(offset + 1) } else { offset }
  })
}

// Returns the new items that the next draw would really give on average, for a unit of cost.
fn Pool.true_yield(self, search: Search<Int, Int>) -> F64 {
  var expected = 0.0, skewed_chance = 0.0
  for offset in reverse 0..@size {
    skewed_chance += 1.0 / F64(@size * (offset + 1))
    chance = if @is_skewed { skewed_chance } else { 1.0 / F64(@size) }
    if search.times_seen(@first + offset) == 0 { expected += 1.0 - (1.0 - chance).powi(@batch) }
  }

  expected / @cost
}

fn start(pools: [Pool], cutoff: F64) -> Search<Int, Int> {
  var search = Search<Int, Int>.new(cutoff)
  for number in 0..pools.size { search.add_source(number) }
  search
}

fn draw_from(edit search: Search<Int, Int>, pools: [Pool], number: Int, edit rng: random.Rng) {
  search.record(number, pools[number].draw(edit rng), pools[number].cost)
}

const mixed_pools = [
  Pool { first: 0, size: 20 },
  Pool { first: 0, size: 300, is_skewed: true },
  Pool { first: 200, size: 400, batch: 5, cost: 3.0 },
  Pool { first: 550, size: 100, cost: 0.5 },
]

test "the estimate is right on average" {
  set_time_limit(120s)
  var rng = random.new(1), estimated = [0.0; 4], actual = [0.0; 4]

  // The smallest pool has only about one item seen once in a run, so its average takes many runs.
  for _ in 0..2000 {
    var search = start(mixed_pools, 0.0)
    for turn in 0..200 { draw_from(edit search, mixed_pools, turn % 4, edit rng) }
    for number, pool in mixed_pools {
      estimated[number] += search.report(number).expected_yield else panic("it was drawn from")
      actual[number] += pool.true_yield(search)
    }
  }

  for number in 0..4 {
    expect (estimated[number] / actual[number] - 1.0).abs() < 0.1
  }
}

test "a search stops neither early nor very late" {
  var rng = random.new(2), early = 0, late = 0
  for _ in 0..100 {
    var search = start(mixed_pools, 0.1)
    while search.advice() is :draw(number) { draw_from(edit search, mixed_pools, number, edit rng) }
    early += mixed_pools.count(pool => pool.true_yield(search) >= 0.1)
    late += Int(mixed_pools.all(pool => pool.true_yield(search) < 0.025))
  }

  // No more than one source in 40 may be left too early.
  expect early <= 10
  expect late == 0
}

test "following the advice finds far more than taking turns" {
  var uneven = List.filled_by(5, i => Pool { first: i * 20, size: 20 })
  uneven.push(Pool { first: 100, size: 5000 })
  var rng = random.new(each(1..=5)), advised = start(uneven, 0.0), in_turn = start(uneven, 0.0)
  for turn in 0..1200 {
    :draw(number) = advised.advice() else panic("a cutoff of 0 never stops")
    draw_from(edit advised, uneven, number, edit rng)
    draw_from(edit in_turn, uneven, turn % 6, edit rng)
  }

  expect advised.distinct_items() > 3 * in_turn.distinct_items()
}

// Says whether a source is given up within about 50 bursts, though its yield is always twice the
// cutoff. One draw in `burst` has that many new items, and the others have nothing.
fn is_bursty_source_left(
  burst: Size,
  min_draws: Size,
  is_fading: Bool,
  edit rng: random.Rng,
) -> Bool {
  var search = Search<Int, Int>.new(cutoff: 0.5)
  search.add_source(0, min_draws, is_fading)
  for turn in 0..50 * burst {
    if search.advice() is :stop { return true }
    found = if rng.below(burst) == 0 { burst } else { 0 }
    search.record(0, List.filled_by(found, i => turn * burst + i))
  }

  false
}

test "a minimum that covers 15 bursts keeps a bursty source from being left early" {
  var rng = random.new(3), left = 0
  for _ in 0..400 {
    left += Int(is_bursty_source_left(20, 300, is_fading: false, edit rng))
  }

  expect left <= 4
}

test "a bursty source that fades needs a minimum that covers 30 bursts" {
  set_time_limit(120s)
  var rng = random.new(4), left_with_15 = 0, left_with_30 = 0
  for _ in 0..400 {
    left_with_15 += Int(is_bursty_source_left(100, 1500, is_fading: true, edit rng))
    left_with_30 += Int(is_bursty_source_left(100, 3000, is_fading: true, edit rng))
  }

  // That's over one run in 10, against at most one in 20.
  expect left_with_15 > 40 and left_with_30 <= 20
}
