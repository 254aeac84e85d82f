# Reviews

## 2027-01-09, second review, at 5c174f9
**One bug was found.**

### Bug: a program that imports the package can't be released
Input, where DIR is this folder:

    stet new app tool && cd app
    rm src/main.tests src/rules.stet test/run.sh
    stet add DIR local/novelty
    # Replace src/main.stet with either of README.md's examples, unchanged.
    stet release

**The right answer** is a released out/main. SPEC.md asks for "a package that other programs import",
and `stet release` is how a program ships. The ticket on fading also said that existing programs need
no change. With the same toolchain, the first example is released against c19d130, and fails against
the next commit, 8be9c01.

**What happened:** nothing is built. The first example gets 16 errors and the second 11, all in the
package's ledger.stet and novelty.stet. The first is:

    deps/local.novelty/ledger.stet:139:3: error: unproved: This arithmetic may overflow, and
    `must only panic explicitly` covers it. This is in package `local/novelty`. Its author needs to
    fix it.

- It's easy to miss. The user's `stet run`, `stet build` and `stet prove` pass, and so does the
  package's own `stet release`.
- No way around it was found. It still fails with `--thorough`, after `stet prove deps`, with
  `must only panic explicitly` in the caller, from the archive that `stet publish` writes, and with
  the package marked `trusted`. So does `stet release --lib python` of a library that wraps it.

### What else was tried
These are from callers that aren't committed, and showed no bug:
- Eight tasks sharing one search, for 160,000 draws mixed with pauses and fresh starts. Each of its
  159,578 items was returned and credited once.
- 500 searches, each repeated with costs in another unit and items listed twice in another order, and
  again with renamed items and half the cutoff. The advice was the same up to the first one's stop.
- A million draws in a development build, which took 0.2 s.
- A steady source at twice the cutoff, fading or not. It was never left in 2,000 runs of 2,000 draws.

### For the owner to decide
The six gaps below, from the first review, are still open. These follow the rules as written too, and
have the same settings, with a cutoff of 1.

7. **Memory grows with the items of each source, and not just with the distinct items.** 100,000 Ints
   from one source took 13 MB. The same 100,000 from each of 1,000 sources took 2.5 GB. Test
   generators that cover the same branches could meet this, and README.md only says that every
   distinct item is kept. Should it give this cost?
8. **A source that repeats itself by design is left while it's still rich.** This is gap 1 with a
   single source. Each of these has 1,000 pages of 20 items. Should README.md warn of them?
   - If each page repeats half of the one before, as a moving feed's might, the advice is to stop
     after 43 pages, though each still gives 10 new items.
   - If each draw is recorded twice, as when a queue delivers it again, it stops after 5 pages.
   - If 15 pages are read, and it gets a fresh start and is read from its first page again, it stops
     at page 10, before it reaches anything new.
9. **A source that fails quickly can take nearly every draw.** A's draws are empty and cost 1e-6, as
   a refused call's might in seconds, and B's have 20 new items. A was advised 419,790 times while B
   got 100 draws. That wastes little cost, but would flood a site that's down. It goes with gap 2's
   question of what to record for a draw that failed.

## 2027-01-09, at d369f77
**No bug was found.**

What was tried, from callers that aren't committed:
- 3,000 searches of 100 calls each, with fading, fresh starts, pauses and refused calls. After every
  call the reports, an overlap and an item's credit were compared with a new model in Python. Half
  had costs from 1e-30 to 1e308, and bad ones such as NaN. The other half had costs that add up
  exactly, so that yields tie, and compared the advice too. Nothing differed.
- Optionals, variants, records, Bools and lists as sources or items, and a copy of a search.
- A million calls of each costly kind: patterned keys, long texts, huge draws that fade, fresh starts,
  refusals and lopsided overlaps. Each run took under 2 s. Memory was about as README.md says.
- README.md's two examples in a new project, its figures of 200 and 21,432 draws, and the demo.

### For the owner to decide
Each of these follows the rules as they're written, but could hurt a user. The optimism is 3, a
minimum is 10 and a cost is 1, unless it says otherwise.

1. **Two sources that give the same items in the same order end the search early.** At a cutoff of 1,
   a listing of 1,000 pages of 20 items is read to its end. Add a mirror of it, and the advice is to
   stop after 10 pages of each, with 200 of the 20,000 items found, since nothing is seen once. Two
   test generators with one seed would do the same. README.md asks for a source's draws to be
   independent, but doesn't warn of sources that follow each other. Should it?
2. **One very costly draw can give up a rich source for good.** At a cutoff of 1, a source has ten
   draws of 20 new items, and then an empty one that costs 300, as a timeout might. The advice is to
   stop, whether or not it fades, though its next draw would give 20 more. Only a fresh start or an
   unadvised draw brings it back. Should README.md say what to record for a draw that failed?
3. **A minimum that covers 15 bursts is too little for a fading source.** This is the share of 4,000
   runs that left a bursty source, though its yield was always twice the cutoff of 0.5. A run lasts
   for about 50 bursts. Should README.md ask for a larger minimum where a source fades?

   | Bursts | Minimum of 10 | 15 bursts | 15 bursts, fading | 30 bursts, fading |
   |-|-|-|-|-|
   | 20 items, in one draw of 20 | 42% | 0.5% | 6% | 0.8% |
   | 100 items, in one draw of 100 | 85% | 1.6% | 16% | 3% |
4. **A whole search takes time in proportion to the square of the number of sources.** Following the
   advice to its stop, with empty draws at a cutoff of 1, took 1 s for 10,000 sources, 12 s for
   30,000 and 119 s for 100,000. The tickets allow each piece of advice to look at every source, but
   a crawler with a source for each site could feel it.
5. **A loop on `while search.advice() is :draw(source)` ends silently on `:wait`.** With two sources,
   one of them paused, it ended with that one never tried. README.md warns of this, but its first
   example is such a loop. It goes with the open question in NOTES.md.
6. **An optimism of 0 can starve the only good source.** At a cutoff of 0, A never gives anything,
   and B gives a new item in every draw after its tenth. Of 10,000 advised draws, A got 9,990 and B
   got 10, so nothing was found. README.md warns of this, and NOTES.md allows it.
