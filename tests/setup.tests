// Starting a search and adding its sources, and what a refusal says.
import novelty { Problem, Search }
import ./helpers { Site, draw_blanks, survey }

test "the cutoff and the optimism are finite numbers that aren't negative" {
  bad = each(-0.5, 0.0 / 0.0, F64.infinity())
  expect Search<Site, Text>.new(0.5, bad) fails :bad_optimism
  expect Search<Site, Text>.new(bad) fails :bad_cutoff
}

test "the largest optimism and the smallest cost are accepted, and give a finite yield" {
  expect Search<Site, Text>.new(0.5, 1.01e12) fails :bad_optimism

  var search = Search<Site, Text>.new(0.5, 1e12)
  search.add_source(:marsh)
  search.record(:marsh, ["heron"], 1e-30)
  expect search.report(:marsh).optimistic_yield.is_finite()
}

test "the optimism is 3 unless it's given" {
  var search = Search<Site, Text>.new(0.5)
  search.add_source(:wood)
  search.record(:wood, [])
  expect search.report(:wood).optimistic_yield == 9.0
}

test "a source has to be added, and only once" {
  var search = survey([:wood, :marsh])
  expect search.add_source(:wood) fails :duplicate_source
  expect search.record(:shore, ["tern"]) fails :unknown_source
  expect search.report(:shore) fails :unknown_source
  expect search.sources() == [:wood, :marsh] and search.distinct_items() == 0
}

test "the minimum is ten draws unless it's given" {
  var search = survey([], cutoff: 1000.0)
  search.add_source(:wood)
  expect draw_blanks(edit search).size == 10
}

test "each problem's message names what was wrong" {
  expect "{Problem.duplicate_source}".contains("already been added")
  expect "{Problem.unknown_source}".contains("hasn't been added")
  expect "{Problem.bad_cost}".contains("cost")
  expect "{Problem.bad_cutoff}".contains("cutoff")
  expect "{Problem.bad_optimism}".contains("optimism")
}

test "a source that's added again keeps its settings and its pause" {
  var search = Search<Text, Text>.new(cutoff: 1.0)
  search.add_source("A", min_draws: 2, is_fading: true)
  search.pause("A")
  expect search.add_source("A", min_draws: 5, is_fading: false) fails :duplicate_source

  report = search.report("A")
  expect report.is_fading and report.is_paused and report.min_draws == 2
  expect search.advice() == :wait
}

test "a bad cutoff is named before a bad optimism" {
  expect Search<Text, Text>.new(cutoff: -1.0, optimism: -1.0) fails :bad_cutoff
}
