// Compares a Search with a model that keeps every draw, and works each answer out from scratch.
import novelty { Advice, Overlap, Problem, Recent, Report, Search }
import random

type Site = Int
type Bird = Int
data ModelDraw { site: Site, birds: List<Bird>, half_costs: Int }

type Model {
  cutoff: F64,
  optimism: F64,
  species: Size,  // Birds are numbered from 0 up to this.
  minimums: Map<Site, Size> = Map(),
  fading: Set<Site> = Set(),
  paused: Set<Site> = Set(),
  log: List<ModelDraw> = [],
  started_at: Map<Site, Size> = Map(),  // How many draws came before its last fresh start.
}

fn ModelDraw.cost(self) -> F64 { F64(@half_costs) / 2.0 }

fn Model.times_seen(self, bird: Bird) -> Int { @log.count(draw => draw.birds.has(bird)) }

fn Model.discoverer(self, bird: Bird) -> Site? {
  @log.first_where(draw => draw.birds.has(bird))?.site
}

fn Model.birds_at(self, site: Site) -> Set<Bird> {
  Set.of(@log.filter(draw => draw.site == site).flat_map(draw => draw.birds))
}

fn Model.recent(self, site: Site) -> Recent {
  since_start = @log[@started_at[site]..].filter(draw => draw.site == site)
  draws = since_start.last_items(since_start.size.ceil_div(if @fading.has(site) { 2 } else { 1 }))
  var cost = 0.0
  for draw in draws { cost += draw.cost() }

  Recent {
    draws_since_fresh_start: since_start.size,
    draws: draws.size,
    cost,
    sightings: draws.sum(draw => Set.of(draw.birds).size),
    seen_once: Set.of(draws.flat_map(draw => draw.birds)).count(bird => @times_seen(bird) == 1),
  }
}

fn Model.report(self, site: Site) -> Report {
  draws = @log.filter(draw => draw.site == site)
  birds = @birds_at(site)
  sightings = draws.sum(draw => Set.of(draw.birds).size)
  seen_once = birds.count(bird => @times_seen(bird) == 1)
  recent = @recent(site)
  once = F64(recent.seen_once)
  var cost = 0.0
  for draw in draws { cost += draw.cost() }

  Report {
    min_draws: @minimums[site],
    draws: draws.size,
    cost,
    sightings,
    distinct_items: birds.size,
    discoveries: birds.count(bird => @discoverer(bird) == site),
    seen_once,
    chance_of_new: if recent.sightings == 0 { none } else { once / F64(recent.sightings) },
    expected_yield: if recent.draws == 0 { none } else { once / recent.cost },
    optimistic_yield: if recent.draws == 0 {
      F64.infinity()
    } else {
      (once + @optimism * (once.sqrt() + @optimism)) / recent.cost
    },
    is_fading: @fading.has(site),
    is_paused: @paused.has(site),
    recent_unless_all: if recent.draws == draws.size { none } else { recent },
  }
}

fn Model.advice(self) -> Advice<Site> {
  sites = @minimums.keys()
  if @choose_among(sites) is :stop { return :stop }
  next = @choose_among(sites.filter(site => not @paused.has(site)))
  if next is :stop { :wait } else { next }
}

// Returns what the advice would be if these were the only sites, and none was paused.
fn Model.choose_among(self, sites: [Site]) -> Advice<Site> {
  short = sites.filter(site => @recent(site).draws_since_fresh_start < @minimums[site])
  if short.min_by(site => @recent(site).draws_since_fresh_start) is some(site) {
    return :draw(site)
  }

  if sites.all(site => @report(site).optimistic_yield < @cutoff) { return :stop }
  :draw(sites.sorted_by(site => -@report(site).optimistic_yield)[0])
}

fn Model.overlap(self, first: Site, second: Site) -> Overlap {
  Overlap {
    both: @birds_at(first).intersection(@birds_at(second)).size,
    only_first: @birds_at(first).difference(@birds_at(second)).size,
    only_second: @birds_at(second).difference(@birds_at(first)).size,
  }
}

fn add_to_both(
  edit search: Search<Site, Bird>,
  edit model: Model,
  site: Site,
  minimum: Size,
  is_fading: Bool,
) {
  if model.minimums.has(site) {
    expect search.add_source(site, minimum, is_fading) fails :duplicate_source
  } else {
    search.add_source(site, minimum, is_fading)
    if is_fading { model.fading.add(site) }
    model.minimums[site] = minimum
    model.started_at[site] = model.log.size
  }
}

// The calls that take just a site.
type Change = fresh_start | pause | resume

fn change_search(edit search: Search<Site, Bird>, site: Site, change: Change) {
  match change {
    :fresh_start => search.fresh_start(site)
    :pause => search.pause(site)
    :resume => search.resume(site)
  }
}

fn change_both(edit search: Search<Site, Bird>, edit model: Model, site: Site, change: Change) {
  if not model.minimums.has(site) {
    expect change_search(edit search, site, change) fails :unknown_source
    return
  }

  change_search(edit search, site, change)
  match change {
    :fresh_start => model.started_at[site] = model.log.size
    :pause => model.paused.add(site)
    :resume => model.paused.retain(other => other != site)
  }
}

fn record_in_both(edit search: Search<Site, Bird>, edit model: Model, draw: ModelDraw) {
  if not model.minimums.has(draw.site) {
    expect search.record(draw.site, draw.birds, draw.cost()) fails :unknown_source
  } else if draw.half_costs == 0 {
    expect search.record(draw.site, draw.birds, draw.cost()) fails :bad_cost
  } else {
    unseen = Set.of(draw.birds).keys().filter(bird => model.times_seen(bird) == 0)
    expect search.record(draw.site, draw.birds, draw.cost()) == unseen
    model.log.push(draw)
  }
}

fn expect_same(search: Search<Site, Bird>, model: Model) {
  expect search.sources() == model.minimums.keys()
  expect search.advice() == model.advice()
  expect search.distinct_items() == Set.of(model.log.flat_map(draw => draw.birds)).size
  for bird in 0..model.species {
    expect search.times_seen(bird) == model.times_seen(bird)
    expect search.discoverer(bird) == model.discoverer(bird)
  }

  for site, _ in model.minimums {
    expect search.report(site) == model.report(site)
    expect search.report(site).recent() == model.recent(site)
    for other, _ in model.minimums {
      expect search.overlap(site, other) == model.overlap(site, other)
    }
  }
}

// These have few values, so that draws often repeat each other and yields often tie.
type FewSites = Int where 0 <= it < 3
type FewBirds = Int where 0 <= it < 8
type Small = Int where 0 <= it <= 3

type Step =
  | add(FewSites, Small, Bool)
  | draw(FewSites, List<FewBirds>, Small)
  | fresh_start(FewSites)
  | pause(FewSites)
  | resume(FewSites)

test "a search agrees with the model after every step" (
  cutoff: Small,
  optimism: Small,
  steps: List<Step>,
) {
  var model = Model { cutoff: F64(cutoff), optimism: F64(optimism) / 2.0, species: 8 }
  var search = Search<Site, Bird>.new(model.cutoff, model.optimism)
  for step in steps {
    match step {
      :add(site, minimum, is_fading) =>
        add_to_both(edit search, edit model, site, minimum, is_fading)
      :fresh_start(site) => change_both(edit search, edit model, site, :fresh_start)
      :pause(site) => change_both(edit search, edit model, site, :pause)
      :resume(site) => change_both(edit search, edit model, site, :resume)
      :draw(site, birds, half_costs) => {
        record_in_both(edit search, edit model, ModelDraw {
          site,
          birds: birds.map(bird => Int(bird)),
          half_costs,
        })
      }
    }

    expect_same(search, model)
  }
}

// The decisions that advice can face. Each one needs at least two sources.
type Situation =
  | stop
  | stop_held_up_by_minimum  // Every yield is below the cutoff, but a source is short of draws.
  | minimum_before_yield     // The source that's advised is short, and another has a higher yield.
  | fewest_draws             // Several sources are short, and one has the fewest draws.
  | tie_in_draws             // Several are short, and have equally few.
  | highest_yield            // None is short, and one is the best of several that are worthwhile.
  | tie_in_yield             // None is short, and the best have been tried and are equal.
  | yield_at_cutoff          // The best source is only just worthwhile.

fn Model.situations(self) -> List<Situation> {
  reports = @minimums.keys().map(site => @report(site))
  if reports.size < 2 { return [] }
  :draw(site) = @advice() else return [:stop]

  advised = @report(site)
  advised_draws = advised.recent().draws_since_fresh_start
  short = reports.filter(report => report.recent().draws_since_fresh_start < report.min_draws)
  worthwhile = reports.map(report => report.optimistic_yield).filter(value => value >= @cutoff)
  var found = List<Situation>()
  if not short.is_empty() {
    is_tied = short.count(report => report.recent().draws_since_fresh_start == advised_draws) > 1
    if short.size > 1 {
      found.push(if is_tied { :tie_in_draws } else { :fewest_draws })
    }

    if worthwhile.is_empty() { found.push(:stop_held_up_by_minimum) }
    if worthwhile.any(value => value > advised.optimistic_yield) {
      found.push(:minimum_before_yield)
    }
  } else if advised_draws > 0 {
    is_tied = worthwhile.count(value => value == advised.optimistic_yield) > 1
    if worthwhile.size > 1 {
      found.push(if is_tied { :tie_in_yield } else { :highest_yield })
    }

    if advised.optimistic_yield == @cutoff { found.push(:yield_at_cutoff) }
  }

  found
}

// Takes one step that a real user might, which is usually to follow the advice.
fn take_likely_step(
  edit search: Search<Site, Bird>,
  edit model: Model,
  do_sources_change: Bool,
  edit rng: random.Rng,
) {
  if do_sources_change and rng.below(10) == 0 {
    change_both(edit search, edit model, rng.below(8), :fresh_start)
    return
  }

  sites = model.minimums.keys()
  if sites.size < 2 or rng.below(10) == 0 {
    is_fading = do_sources_change and rng.below(2) == 0

    // Sites come in any order, so that the first added isn't also the lowest.
    add_to_both(edit search, edit model, rng.below(8), rng.below(5), is_fading)
    return
  }

  site = match model.advice() {
    :draw(advised) if rng.below(5) > 0 => advised
    else => sites[rng.below(sites.size)]
  }

  birds = List.filled_by(rng.below(4), _ => rng.below(model.species))
  record_in_both(edit search, edit model, ModelDraw { site, birds, half_costs: rng.between(1, 2) })
}

fn random_model(edit rng: random.Rng) -> Model {
  Model {
    cutoff: F64(rng.between(1, 4)) / 2.0,
    optimism: F64(rng.below(5)) / 2.0,
    species: rng.between(4, 40),
  }
}

// Compares 500 searches with the model after each of their steps. Returns those of the `cases` that
// fewer than 75 of the searches met.
//
// Nothing says how far generated steps get, so these tests make their own and count what they meet.
// They fail if a change to the steps or to the rules leaves a case seldom tried.
fn seldom_met<Case: Key + Copy + Owned>(
  cases: [Case],
  steps: Size,
  take_step: fn(edit Search<Site, Bird>, edit Model, edit random.Rng) fails Problem,
  cases_in: fn(Model) -> List<Case>,
) -> List<Case> {
  var rng = random.new(1), searches_with = Map<Case, Int>()
  for _ in 0..500 {
    var model = random_model(edit rng)
    var search = Search<Site, Bird>.new(model.cutoff, model.optimism), met = Set<Case>()
    for _ in 0..steps {
      take_step(edit search, edit model, edit rng)
      expect_same(search, model)
      met.extend(cases_in(model))
    }

    for case in met { searches_with.increment(case) }
  }

  cases.filter(case => (searches_with.get(case) else 0) < 75)
}

test "longer searches agree with the model, and meet every kind of decision often" {
  set_time_limit(120s)
  do_sources_change = each(false, true)
  expect seldom_met(
    Situation.all,
    steps: 40,
    (edit search, edit model, edit rng) => take_likely_step(
      edit search,
      edit model,
      do_sources_change,
      edit rng,
    ),
    model => model.situations(),
  ) == []
}

// What pauses can do to the advice, by why a paused site would otherwise have been next.
type PauseEffect =
  | passed_over_while_short
  | passed_over_with_best_yield
  | waited_for_while_short
  | waited_for_with_best_yield
  | stop_despite_pause

fn Model.pause_effects(self) -> List<PauseEffect> {
  if @paused.is_empty() { return [] }
  :draw(site) = @choose_among(@minimums.keys()) else return [:stop_despite_pause]
  if not @paused.has(site) { return [] }

  is_short = @recent(site).draws_since_fresh_start < @minimums[site]
  if @advice() is :wait {
    if is_short { [:waited_for_while_short] } else { [:waited_for_with_best_yield] }
  } else {
    if is_short { [:passed_over_while_short] } else { [:passed_over_with_best_yield] }
  }
}

fn take_step_with_pauses(edit search: Search<Site, Bird>, edit model: Model, edit rng: random.Rng) {
  match rng.below(6) {
    0 => change_both(edit search, edit model, rng.below(8), :pause)
    1 => change_both(edit search, edit model, rng.below(8), :resume)
    else => take_likely_step(edit search, edit model, do_sources_change: true, edit rng)
  }
}

test "longer searches with pauses agree with the model, and meet each effect of one often" {
  set_time_limit(120s)
  expect seldom_met(
    PauseEffect.all,
    steps: 60,
    take_step_with_pauses,
    model => model.pause_effects(),
  ) == []
}
