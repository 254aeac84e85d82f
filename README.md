# novelty
A Stet package that directs effort among sources by each one's chance of yielding something never
seen before, and says when further searching has stopped being worthwhile. It suits test generators,
crawlers and field surveys. You make the draws, and report what each produced and what it cost.

Add this folder to your project with `stet add DIR local/novelty`. Then:

```stet
import local/novelty { Search }
import random

type Die = six_sided | hundred_sided

fn main() {
  var rng = random.new(1)

  // Go on while a source might give one new item for every 20 units of cost.
  var search = Search<Die, Int>.new(cutoff: 0.05)
  for die in Die.all { search.add_source(die) }

  while search.advice() is :draw(die) {
    (sides, cost) = match die {
      :six_sided => (6, 1.0)
      :hundred_sided => (100, 2.0)
    }

    discoveries = search.record(die, [rng.between(1, sides)], cost)
    for face in discoveries { Console.print("{die.name} found {face}") }
  }

  shared = search.overlap(:six_sided, :hundred_sided).both
  Console.print("{search.distinct_items()} faces were found, and {shared} came up on both dice.")
}
```

Sources and items can be of any type that can be a Map's key, such as Text, Int or your own variant.
demo/main.stet is a longer example, which `stet run demo/main.stet` runs.

`stet release` ships your program with no extra step or claim. It may say `must only panic
explicitly`, but not `must not panic`, which rejects the package's counts because they could overflow.

| Call | What it does |
|-|-|
| `Search<Source, Item>.new(cutoff, optimism = 3.0)` | Starts a search. The cutoff is the lowest yield worth having, in new items per unit of cost. At 0, a search that has a source never stops. The optimism is from 0 to 1e12. |
| `add_source(source, min_draws = 10, is_fading = false)` | Adds a source, at any point in the search. A fading one is judged by the later half of its draws. |
| `fresh_start(source)` | Says that a source has changed, so that it's judged by its draws from now on. |
| `pause(source)`, `resume(source)` | Keep a source out of the advice while it's out of reach, and let it back in. |
| `record(source, items, cost = 1.0)` | Records one draw, and returns the items that are new. Record empty draws too, but not an attempt that failed because its source was out of reach. The cost is in any one unit, and must be at least 1e-30. |
| `advice()` | Returns `:draw(source)` or `:stop`, or `:wait` if the only sources worth a draw are paused. |
| `report(source)` | Returns a source's totals for the whole search, its estimates, and whether it `is_fading` and `is_paused`. Its `recent()` has the `draws`, `cost`, `sightings` and `seen_once` that the estimates come from, and the `draws_since_fresh_start`. |
| `overlap(first, second)` | Counts the distinct items that `both` have produced, `only_first` and `only_second`. Its `similarity()` is the share that both have. |
| `sources()`, `distinct_items()`, `times_seen(item)`, `discoverer(item)` | Say what has been added and found. |

A call fails with a `Problem` if its source is unknown or added twice, or its cutoff, optimism or
cost is out of range. `min_draws` is a `Size`, so passing a negative one panics in the caller. Test
a minimum that comes from outside with `Size.of`.

## How it decides
An item is *seen once* while exactly one draw has had it, counting all sources. A draw that lists an
item twice has seen it once, which is one *sighting*. A source is judged by its *recent draws*, which
are all its draws unless it fades or has had a fresh start. If they had `k` items that are seen once,
its report has:

    chance_of_new    = k / recent sightings   the Good-Turing chance that its next sighting is new
    expected_yield   = k / recent cost        new items for a unit of cost
    optimistic_yield = (k + optimism * (sqrt(k) + optimism)) / recent cost

With no recent sighting there's no chance to report. With no recent draw the source is *untried*: it
has no expected yield, and its optimistic yield is infinite.

Sources that are short of their minimum draws come first, the least drawn of them before the others.
Then comes the highest optimistic yield. Once all of those are below the cutoff, the advice is to
stop. So by default, a source that produces nothing is given up once its recent draws have cost more
than `9 / cutoff`. A lower optimism stops sooner, and more often leaves a source that was worthwhile.
At an optimism of 0 there's no bonus, so a source with nothing seen once may never be advised again,
even if the cutoff is 0.

The estimate assumes that a source's recent draws are independent and alike. It lags behind a source
that changes, and is too hopeful of a finite one that never repeats itself. "Sources that change or
run dry" has a remedy for each.

The bonus also assumes that items turn up independently. It's too small for those that come in
clumps, as a test's branches or a site's pages do, so such a source is more often left early. If its
finds come in rare bursts, meeting one isn't enough: give it the minimum draws to meet about 15, or
**about 30 if it fades,** since only half of them stay recent. With 100 items in one draw of 100, at a
cutoff of 0.5, a fading source was left within 5,000 draws in 16% of runs with 15, and in 3% with 30.

`record` takes time in proportion to its items on average, `advice` to the number of sources, and
`overlap` to the smaller source's items. Every distinct item is kept in memory, so report a hash of a
large one. A search that found a million short texts in 330,000 draws took about a second and 140 MB.

**Memory also grows with each source's own distinct items,** even those that another source found
first, by about 30 bytes for each. 100,000 whole numbers from one source took 8 MB, and the same ones
from each of 100 sources took 305 MB. Hashes don't help with that, so allow for it, or treat sources
that give much the same items as one.

## Sources that repeat by design
**Every repeat is taken as a sign of running dry,** so one that's there by design ends a search early.
At a cutoff of 1, a listing of 1,000 pages of 20 items is read to its end. With a mirror as a second
source, the advice is to stop with 200 of its 20,000 items.
- Record each draw or page just once, even if it's delivered twice, or you read it again after a
  fresh start.
- Treat mirrors as one source.
- Leave out items that repeat only by design, such as those that a page shares with the one before.

Times seen and overlaps then won't count those repeats.

## Sources that change or run dry
**Call `fresh_start` when you know that a source has changed,** as in a new season, or after a new
release of the code under test. Its earlier draws stop being recent for good. It's untried until its
next draw and owes its minimum draws again, so a source that was given up gets another chance. It
keeps its place in the order.

**Add a source with `is_fading: true` when it may run dry or drift, and you won't be told,** as with
a listing that has a last page. Its recent draws are the later half, rounded up, of its own draws
since its last fresh start. At a cutoff of 0.1, a listing of 100 pages of 20 items is given up after
200 draws if it fades, and after 21,432 if it doesn't.

Don't fade a steady source. It would be judged on half the evidence, so one that produces nothing
takes about twice the draws to give up. Nor does fading revive a source that was given up, since
only its own draws age it.

A fading source keeps up to 40 bytes for each recent draw, however many items that had. With spare
capacity, allow 20 to 45 MB for a million draws. A fresh start frees that. Any other source's memory
grows only with its distinct items, and not with its draws.

Neither forgets anything. Discoveries, credit, times seen, overlaps and refusals of costs go by the
whole search.

## Sources that are out of reach
**Call `pause` when you can't draw from a source for now,** as when a site is rate-limited or a plot
is flooded, and `resume` when you can again. Meanwhile the next draw is chosen among the others, even
if the paused source is untried or short of its minimum.

**An empty draw is one that worked and found nothing.** An attempt that failed because its source was
out of reach isn't a draw, so don't record it, and pause the source until it's back. If it's recorded,
a costly timeout can get a rich source given up, and cheap refusals can send nearly every draw to a
site that's down.

A pause doesn't finish a search. If the only sources worth a draw are paused, the advice is `:wait`.
A loop on `while search.advice() is :draw(source)` would end there too, so a program that pauses
should tell `:wait` from `:stop`:

```stet
import local/novelty { Search }

fn main() {
  var search = Search<Text, Text>.new(cutoff: 1.0)
  for plot in ["hill", "marsh"] { search.add_source(plot) }
  search.pause("marsh")  // It's flooded.

  loop {
    match search.advice() {
      :draw(plot) => search.record(plot, ["{plot} beetle"])
      :wait => {
        Console.print("Only the marsh is left, so come back when it has drained.")
        search.resume("marsh")
      }
      :stop => break
    }
  }
}
```

Pausing and resuming change no count, cost, estimate or credit. A paused source's items are still
known, and its draws and fresh starts are still accepted, though neither resumes it. Once it's
resumed it competes at once, in its old place in the order. If it changed while it was out of reach,
call `fresh_start` too. Pauses don't add up, so one `resume` ends any number of them.

A program that never pauses is never told to wait, but a `match` on the advice has to cover it.

## What's proved
Items:
- Each distinct item is returned as a discovery exactly once, in the order that its draw listed it.
  It's credited to the source that produced it first, and that credit never moves.
- A source's items are exactly those that its own draws have had.
- An overlap counts exactly the distinct items that both sources have produced, and those that only
  one or the other has. Its `similarity()` is `both` divided by the sum of those three counts, from 0
  to 1. It's none exactly when neither source has produced anything.

Reports:
- A report's draws, cost, sightings, distinct items and discoveries are its own source's totals. Its
  `seen_once` counts exactly the source's items that just one draw has had.
- Its recent figures are what a recount of the source's recent draws would give. The recent cost
  adds up just those draws, each of them once.
- If the source doesn't fade and has had no fresh start, its recent figures equal its totals.
- Its three estimates are the formulas above, applied to its recent figures. The optimistic yield is
  never below the expected yield, and is infinite exactly while the source is untried.

Advice, where a source is *worth a draw* if it has had fewer than its minimum draws since its last
fresh start, or its optimistic yield is at least the cutoff:
- It's to stop exactly when no source, paused or not, is worth a draw. So it's never to stop while a
  source is untried, or while there's a source and the cutoff is 0.
- It's to wait exactly when some source is worth a draw, and every such source is paused.
- Otherwise it names a source that's worth a draw and isn't paused. Those short of their minimum come
  first, starting with the least drawn since its fresh start. Then comes the highest optimistic
  yield. A tie goes to the source that was added first.
- While a source that isn't paused is untried, no source that has been tried is advised beyond its
  minimum.

Changes:
- A new source goes last, with no draws or items, and isn't paused. The others keep their reports.
  No call reorders the sources.
- Fading and fresh starts forget nothing. Times seen, credit, each source's items and its totals stay
  as they were.
- A fresh start leaves its source untried, and changes no other source's report. If the source was
  already untried, it changes nothing.
- Once a source is paused, it's never advised until it's resumed, whatever other calls are made. Only
  `pause` and `resume` change whether it's paused, and its report says whether it is.
- Pausing and resuming change no count, cost, estimate or credit, and no other source's pause.
  Pausing a paused source changes nothing, and nor does resuming one that isn't paused.
- A call is refused exactly when its source is unknown or added twice, or its cutoff, optimism or
  cost is out of range. A cost is also out of range if it would make its source's total infinite. The
  `Problem` says what was wrong, and a refused call changes nothing.

Each rule is proved of one call, whatever came before it. proved.stet also proves that after any list
of accepted draws, the discoveries, credit, times seen and each source's items agree with that list.

Where the proofs stop:
- They show that the advice follows the estimates, and not that the estimates are right about your
  sources. A stop doesn't prove that little is left to find.
- The whole list is checked where sources and items are both Texts. To have a rule checked for your
  own types, put a claim on your own function that makes the call.
- Costs and estimates are 64-bit floats, and the rules are about their rounded values. So a cost
  that's less than about 1e-16 of its source's total adds nothing to that total, and a recent cost
  that would round up to infinity is reported as the largest float.
- They cover calls that return. That a count doesn't overflow 64 bits is checked at run time.
- The other "unproved guards" that `stet add` counts are proved never to fail, where sources and
  items are both Texts. Your program still checks them as it runs.

## What's only tested
- That a program can be released. test/release.sh adds the package to new projects, and releases both
  examples above, and a program that makes every call with four pairs of types. None of those
  proves the package's claims again. A program with claims of its own does, for its own types, which
  adds about 15 seconds to its first release. One such program is released too.
- A `Problem`'s message, and the default cost, minimum, optimism and fading.
- How close a fading source's recent cost is to adding up its recent draws in order, and that a
  million draws of one, with advice after each, take under 10 seconds.
- That advice stays quick among a million paused sources.
- That a whole list of draws with ordinary costs is accepted. When one draw is accepted is proved.
- That a source never looks worse than one that has less seen once and has cost more. This is tried
  on generated numbers.
- That the advice is good. On four simulated sources whose true yields are known and whose items
  turn up independently, the estimate is within 10% on average, and at most one source in 40 is left
  too early. One uneven search finds over three times as much as taking turns does. One bursty
  source at twice the cutoff is left at most once in 100, if its minimum covers 15 bursts. None of
  those sources fades. One with rarer bursts that does is left at most once in 20, if its minimum
  covers 30. That's evidence, and no guarantee for your sources.

As a check on the claims themselves, searches are also compared after every call with a model that
recounts every draw. Of 500 searches with up to eight sources, at least 75 have to meet each kind of
decision, such as a stop, a tie in draws or in yield, a clear best yield, and a yield at the cutoff.
The same goes for 500 more that have fading sources and fresh starts.
Another 500 have pauses too, and at least 75 of them have to meet each effect of one: a source that's
passed over or waited for, whether it's short or has the best yield, and a stop despite a pause.
