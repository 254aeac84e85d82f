// Compares a Search with a model that keeps every draw, and works each answer out from scratch.
import novelty { Advice, Overlap, Report, Search }

// These have few values, so that draws often repeat each other and yields often tie.
type Site = marsh | wood | shore
type Bird = Int where 0 <= it < 8
type Small = Int where 0 <= it <= 3

data Draw { site: Site, birds: List<Bird>, half_costs: Small }
type Step = add(Site, Small) | draw(Draw)

type Model {
  cutoff: F64,
  optimism: F64,
  minimums: Map<Site, Small> = Map(),
  draws: List<Draw> = [],
}

fn Draw.cost(self) -> F64 { F64(@half_costs) / 2.0 }

fn Model.times_seen(self, bird: Bird) -> Int { @draws.count(draw => draw.birds.has(bird)) }

fn Model.discoverer(self, bird: Bird) -> Site? {
  @draws.first_where(draw => draw.birds.has(bird))?.site
}

fn Model.birds_at(self, site: Site) -> Set<Bird> {
  Set.of(@draws.filter(draw => draw.site == site).flat_map(draw => draw.birds))
}

fn Model.report(self, site: Site) -> Report {
  draws = @draws.filter(draw => draw.site == site)
  birds = @birds_at(site)
  sightings = draws.sum(draw => Set.of(draw.birds).size)
  seen_once = birds.count(bird => @times_seen(bird) == 1)
  once = F64(seen_once)
  var cost = 0.0
  for draw in draws { cost += draw.cost() }

  Report {
    min_draws: @minimums[site],
    draws: draws.size,
    cost,
    sightings,
    distinct_items: birds.size,
    discoveries: birds.count(bird => @discoverer(bird) == site),
    seen_once,
    chance_of_new: if birds.is_empty() { none } else { once / F64(sightings) },
    expected_yield: if draws.is_empty() { none } else { once / cost },
    optimistic_yield: if draws.is_empty() {
      F64.infinity()
    } else {
      (once + @optimism * (once.sqrt() + @optimism)) / cost
    },
  }
}

fn Model.advice(self) -> Advice<Site> {
  sites = @minimums.keys()
  short = sites.filter(site => @report(site).draws < @minimums[site])
  if short.min_by(site => @report(site).draws) is some(site) { return :draw(site) }
  if sites.all(site => @report(site).optimistic_yield < @cutoff) { return :stop }
  :draw(sites.sorted_by(site => -@report(site).optimistic_yield)[0])
}

fn Model.overlap(self, first: Site, second: Site) -> Overlap {
  Overlap {
    both: @birds_at(first).intersection(@birds_at(second)).size,
    only_first: @birds_at(first).difference(@birds_at(second)).size,
    only_second: @birds_at(second).difference(@birds_at(first)).size,
  }
}

fn take_step(edit search: Search<Site, Bird>, edit model: Model, step: Step) {
  match step {
    :add(site, minimum) if model.minimums.has(site) => {
      expect search.add_source(site, minimum) fails :duplicate_source
    }
    :add(site, minimum) => {
      search.add_source(site, minimum)
      model.minimums[site] = minimum
    }
    :draw(draw) if not model.minimums.has(draw.site) => {
      expect search.record(draw.site, draw.birds, draw.cost()) fails :unknown_source
    }
    :draw(draw) if draw.half_costs == 0 => {
      expect search.record(draw.site, draw.birds, draw.cost()) fails :bad_cost
    }
    :draw(draw) => {
      unseen = Set.of(draw.birds).keys().filter(bird => model.times_seen(bird) == 0)
      expect search.record(draw.site, draw.birds, draw.cost()) == unseen
      model.draws.push(draw)
    }
  }
}

fn expect_same(search: Search<Site, Bird>, model: Model) {
  expect search.sources() == model.minimums.keys()
  expect search.advice() == model.advice()
  expect search.distinct_items() == Set.of(model.draws.flat_map(draw => draw.birds)).size
  for bird in 0..8 {
    expect search.times_seen(bird) == model.times_seen(bird)
    expect search.discoverer(bird) == model.discoverer(bird)
  }

  for site, _ in model.minimums {
    expect search.report(site) == model.report(site)
    for other, _ in model.minimums {
      expect search.overlap(site, other) == model.overlap(site, other)
    }
  }
}

test "a search agrees with the model after every step" (
  cutoff: Small,
  optimism: Small,
  steps: List<Step>,
) {
  var model = Model { cutoff: F64(cutoff), optimism: F64(optimism) / 2.0 }
  var search = Search<Site, Bird>.new(model.cutoff, model.optimism)
  for step in steps {
    take_step(edit search, edit model, step)
    expect_same(search, model)
  }
}
