# novelty
A Stet package that directs effort among sources by each one's chance of yielding something never
seen before, and says when further searching has stopped being worthwhile. It suits test generators,
crawlers and field surveys. You make the draws, and report what each produced and what it cost.

Add this folder to your project with `stet add DIR local/novelty`. Then:

```stet
import local/novelty { Search }
import random

type Die = six_sided | hundred_sided

fn main() {
  var rng = random.new(1)

  // Go on while a source might give one new item for every 20 units of cost.
  var search = Search<Die, Int>.new(cutoff: 0.05)
  for die in Die.all { search.add_source(die) }

  while search.advice() is :draw(die) {
    (sides, cost) = match die {
      :six_sided => (6, 1.0)
      :hundred_sided => (100, 2.0)
    }

    discoveries = search.record(die, [rng.between(1, sides)], cost)
    for face in discoveries { Console.print("{die.name} found {face}") }
  }

  shared = search.overlap(:six_sided, :hundred_sided).both
  Console.print("{search.distinct_items()} faces were found, and {shared} came up on both dice.")
}
```

Sources and items can be of any type that can be a Map's key, such as Text, Int or your own variant.
demo/main.stet is a longer example, which `stet run demo/main.stet` runs.

| Call | What it does |
|-|-|
| `Search<Source, Item>.new(cutoff, optimism = 3.0)` | Starts a search. The cutoff is the lowest yield worth having, in new items per unit of cost. At 0, no source is ever given up. |
| `add_source(source, min_draws = 10)` | Adds a source, at any point in the search. |
| `record(source, items, cost = 1.0)` | Records one draw, and returns the items that are new. Record empty draws too. The cost is in any one unit, and must be above 0. |
| `advice()` | Returns `:draw(source)` or `:stop`. |
| `report(source)` | Returns a source's counts and estimates. |
| `overlap(first, second)` | Counts the distinct items that `both` have produced, `only_first` and `only_second`. Its `similarity()` is the share that both have. |
| `sources()`, `distinct_items()`, `times_seen(item)`, `discoverer(item)` | Say what has been added and found. |

A call fails with a `Problem` if its source is unknown or added twice, or a number is out of range.

## How it decides
An item is *seen once* while exactly one draw has had it, counting all sources. A draw that lists an
item twice has seen it once. If `k` of a source's items are seen once, its report has:

    chance_of_new    = k / sightings        the Good-Turing chance that its next item is new
    expected_yield   = k / total cost       new items for a unit of cost
    optimistic_yield = (k + optimism * sqrt(k) + optimism^2) / total cost

Sources that are short of their minimum draws come first, the least drawn of them before the others.
Then comes the highest optimistic yield. Once all of those are below the cutoff, the advice is to
stop. So by default, a source that produces nothing is given up once it has cost more than
`9 / cutoff`. A lower optimism stops sooner, and more often leaves a source that was worthwhile.

The estimate assumes that a source's draws are independent and alike. It lags behind a source that
changes, and is too hopeful of a finite one that never repeats itself. If a source's finds come in
rare bursts, give it enough minimum draws to meet one.

`record` takes time in proportion to its items, `advice` to the number of sources, and `overlap` to
the smaller source's items. Every distinct item is kept in memory, so report a hash of a large one.
A search that found a million short texts in 330,000 draws took about a second and 140 MB.

## What's proved
- Each distinct item is returned as a discovery exactly once. It's credited to the source that
  produced it first, and that credit never moves.
- A source's count of items seen once is exactly its discoveries that no other draw has had.
- Stopping is advised exactly when every source has had its minimum draws and its optimistic yield
  is below the cutoff.
- Otherwise the advice is a least drawn source among those short of their minimum. If there are
  none, it's one with the highest optimistic yield, and that's at least the cutoff.
- An optimistic yield is never below the expected yield.
- A draw is charged to its own source alone. It's refused only for an unknown source or a bad cost,
  and a refused call changes nothing.

The proofs are checked for sources and items that are Ints.

## What's only tested
- The values of the three formulas, the counts of sightings and distinct items, overlap, the order
  of discoveries and how ties are broken. They're compared with a model that recounts every draw.
- That the advice is good. On simulated sources whose true yields are known, the estimate is within
  10% on average, at most one source in 40 is left too early, and one uneven search finds over three
  times as much as taking turns does. That's evidence, and no guarantee for your sources.
