# novelty
This Stet package tells you where to look next for something new, and when to stop looking. It suits
test generators, crawlers and field surveys, whose sources increasingly repeat what's already known.

You make each *draw* from a source, such as a test run, a page or a trap, and report the *items*
that it produced and what it cost. The package estimates each source's *yield*, which is the new
items to expect for a unit of cost. It advises the most promising source until all are below your
*cutoff*.

## A first search
Create a project and add the package to it, where DIR is the path of this folder:

```sh
stet new dice tool empty
cd dice
stet add DIR local/novelty
```

Replace src/main.stet with this program, which rolls two dice in search of faces that it hasn't
seen:

```stet
import local/novelty { Search }
import random

type Die = six_sided | hundred_sided

fn main() {
  var rng = random.new(1)

  // Go on while a source might give one new item for every 20 units of cost.
  var search = Search<Die, Int>.new(cutoff: 0.05)
  for die in Die.all { search.add_source(die) }

  while search.advice() is :draw(die) {
    (sides, cost) = match die {
      :six_sided => (6, 1.0)
      :hundred_sided => (100, 2.0)
    }

    search.record(die, [rng.between(1, sides)], cost)
  }

  for die in Die.all { Console.print("{die.name} was rolled {search.report(die).draws} times.") }
  shared = search.overlap(:six_sided, :hundred_sided).both
  Console.print("{search.distinct_items()} faces were found, and {shared} came up on both dice.")
}
```

Then `stet run` prints:

```text
six_sided was rolled 181 times.
hundred_sided was rolled 343 times.
97 faces were found, and 5 came up on both dice.
```

`stet release` ships your program with no extra step. For a longer example, see demo/main.stet.

## The calls
Sources and items can be of any type that can be a Map's key, such as Text, Int or your own variant.

| Call | What it does |
|-|-|
| `Search<Source, Item>.new(cutoff, optimism = 3.0)` | Starts a search. The cutoff is the lowest yield worth having. At 0, a search that has a source never stops. The optimism is from 0 to 1e12. |
| `add_source(source, min_draws = 10, is_fading = false)` | Adds a source, at any point in the search. It goes last in the order, and isn't paused. |
| `advice()` | Returns `:draw(source)` or `:stop`, or `:wait` if the only sources worth a draw are paused. A `match` has to cover all three. |
| `record(source, items, cost = 1.0)` | Records one draw, and returns its *discoveries*, which are its new items, in the order given. Record empty draws too. The cost is in any one unit. It must be at least 1e-30, and leave its source's total finite. |
| `report(source)` | Returns a source's settings, its totals for the whole search and its estimates. Its `recent()` has the figures that the estimates come from. |
| `overlap(first, second)` | Counts the distinct items that `both` have produced, `only_first` and `only_second`. Its `similarity()` is the share that both have, or none if neither has any. |
| `sources()`, `distinct_items()`, `times_seen(item)`, `discoverer(item)` | Say what has been added and found. |
| `fresh_start(source)` | Says that a source has changed. It keeps its place in the order, but is untried and owes its minimum draws again. If it was already untried, nothing changes. |
| `pause(source)`, `resume(source)` | Keep a source out of the advice, and let it back in at once, in its old place. Its draws and fresh starts still count meanwhile, and don't resume it. One `resume` ends any number of pauses, and does nothing if there's none. |

A call fails with a `Problem` if its source is unknown or added twice, or its cutoff, optimism or
cost is out of range.

## How it decides
An item is *seen once* while exactly one draw has had it, counting all sources. Each distinct item
of a draw is one *sighting*, however often the draw lists it.

A source is judged by its *recent draws*. Those are its draws since it was added or last had a fresh
start, or the later half of them, rounded up, if it fades. If they had `k` items that are seen once,
its report has these estimates:

    chance_of_new    = k / recent sightings   the Good-Turing chance that its next sighting is new
    expected_yield   = k / recent cost        new items for a unit of cost
    optimistic_yield = (k + optimism * (sqrt(k) + optimism)) / recent cost

With no recent sighting there's no chance to report. With no recent draw the source is *untried*: it
has no expected yield, and its optimistic yield is infinite, so it's tried even if its minimum is 0.

A source is *worth a draw* if it has had fewer than its minimum draws since its last fresh start, or
its optimistic yield is at least the cutoff. The advice names such a source that isn't paused. Those
short of their minimum come first, starting with the least drawn since its fresh start. Then comes
the highest optimistic yield, and a tie goes to the source that was added first. When no source is
worth a draw, the advice is to stop. So by default, one that produces nothing is given up once its
recent draws have cost more than `9 / cutoff`.

## Limits, and what to do about them
The estimates assume that a source's recent draws are independent and alike. Often they aren't.

**The estimates lag behind a source that has changed,** as in a new season or a new release. Call
`fresh_start` when you know of a change, which also gives a source that was given up another chance.

**They're too hopeful of a source that runs dry or drifts without warning.** Add it with
`is_fading: true`. At a cutoff of 0.1, a listing of 100 pages of 20 items is given up after 200
draws if it fades, and after 21,432 if it doesn't. Don't fade a steady source, which would be judged
on half the evidence, and take about twice the draws to give up. Only a source's own draws age it,
so fading doesn't revive one that was given up.

**Every repeat is taken as a sign of running dry,** so those that are there by design end a search
early. At a cutoff of 1, a listing of 1,000 pages of 20 items is read to its end, but with a mirror
as a second source the search stops at 200 items. Treat mirrors as one source. Record each page just
once, even after a fresh start, and leave out the items that it shares with the one before. Times
seen and overlaps then won't count those repeats.

**A source is more often left early if its finds come in clumps,** as a test's branches do. If they
come in rare bursts, give it enough minimum draws to meet about 15, or about 30 if it fades. A
fading source with 100 items in one draw of 100, at a cutoff of 0.5, was left within 5,000 draws in
16% of runs with 15 bursts, and in 3% with 30.

**A lower optimism stops sooner, but more often leaves a worthwhile source.** At 0, one with nothing
seen once may never be advised again, even if the cutoff is 0. If in doubt, keep the default.

**An attempt that failed isn't an empty draw.** If you record it, a costly timeout can get a rich
source given up, and cheap refusals can send nearly every draw to a site that's down. Call `pause`
instead, and `resume` when the source is back. The first example's loop would end silently on
`:wait`, so a program that pauses should tell that from `:stop`:

```stet
import local/novelty { Search }

fn main() {
  var search = Search<Text, Text>.new(cutoff: 1.0)
  for plot in ["hill", "marsh"] { search.add_source(plot) }
  search.pause("marsh")  // It's flooded.

  loop {
    match search.advice() {
      :draw(plot) => search.record(plot, ["{plot} beetle"])
      :wait => {
        Console.print("Only the marsh is left, so come back when it has drained.")
        search.resume("marsh")
      }
      :stop => break
    }
  }
}
```

**Advice takes time in proportion to the number of sources,** so a whole search grows with its
square. With tens of thousands of sources, group them. `record` takes time in proportion to its
items on average, and `overlap` to the smaller source's items.

**Every distinct item stays in memory,** so report a hash of a large one. Finding a million short
texts took about a second and 140 MB. Each source also takes about 30 bytes for each of its own
distinct items: 100,000 whole numbers took 8 MB from one source, and 305 MB when 100 sources each
gave them. Hashes don't help with that, so treat sources that give much the same items as one. Only
a fading source's memory grows with its draws. Allow 20 to 45 MB for a million, which a fresh start
frees.

**A program that says `must not panic` can't be released,** since the package's counts could
overflow 64 bits. Say `must only panic explicitly` instead.

**A negative `min_draws` panics in the caller.** Test one that comes from outside with `Size.of`.

## What's proved
- Each distinct item is returned as a discovery exactly once, in its draw's order. It's credited to
  the source that produced it first, and that credit never moves.
- Times seen, overlaps and a report's figures are what a recount of the draws would give. An
  overlap's similarity is the share that both sources have, from 0 to 1.
- The estimates follow the formulas above, and the optimistic yield is never below the expected one.
- The advice follows the rule above. It's to stop exactly when no source, paused or not, is worth a
  draw, and to wait exactly when some are and all of those are paused.
- A paused source is never advised until it's resumed. Pausing and resuming change nothing else.
- A fresh start leaves its source untried. Neither that nor fading forgets any item, credit or
  total. Adding a source, or giving one a fresh start, changes no other source's report.
- A call is refused exactly for the reasons above, with the right `Problem`, and then changes
  nothing.

These show that the advice follows the estimates, and not that the estimates are right about your
sources, so a stop doesn't prove that little is left to find. They're proved where sources and items
are Texts. To have a rule checked for your own types, put a claim on your own function that makes
the call, which adds about half a minute to your first release.

The proofs are about costs as 64-bit floats. One that's under about 1e-16 of its source's total adds
nothing to it, and a recent cost that would round up to infinity is reported as the largest float.
That no count overflows is checked at run time. The other "unproved guards" that `stet add` reports
are proved never to fail for Texts, and your program still checks them as it runs.

## What's only tested
- The advice is good on simulated sources. On four whose items turn up independently, the estimate
  is within 10% on average, and at most one source in 40 is left too early. Other tests cover uneven
  and bursty sources. That's evidence, and no guarantee for yours.
- A program that imports the package can be released. Both examples above are, and so are programs
  that make every call with four pairs of types, and two with claims of their own.
- A fading source's recent cost is within rounding of its recent draws' costs, added up in order.
- A long list of draws with ordinary costs is accepted, and a source never looks worse than one that
  has less seen once and has cost more.
- A million draws of a fading source take under 10 seconds, and advice stays quick among a million
  paused sources.
- The defaults are as given above, and each `Problem`'s message names what was wrong.

As a check on the proofs' own wording, 1,500 random searches are also compared after every call with
a model that recounts every draw. If you want to work on the package, start with AGENTS.md.
