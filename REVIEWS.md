# Reviews

## 2027-01-09, at d369f77
**No bug was found.**

What was tried, from callers that aren't committed:
- 3,000 searches of 100 calls each, with fading, fresh starts, pauses and refused calls. After every
  call the reports, an overlap and an item's credit were compared with a new model in Python. Half
  had costs from 1e-30 to 1e308, and bad ones such as NaN. The other half had costs that add up
  exactly, so that yields tie, and compared the advice too. Nothing differed.
- Optionals, variants, records, Bools and lists as sources or items, and a copy of a search.
- A million calls of each costly kind: patterned keys, long texts, huge draws that fade, fresh starts,
  refusals and lopsided overlaps. Each run took under 2 s. Memory was about as README.md says.
- README.md's two examples in a new project, its figures of 200 and 21,432 draws, and the demo.

### For the owner to decide
Each of these follows the rules as they're written, but could hurt a user. The optimism is 3, a
minimum is 10 and a cost is 1, unless it says otherwise.

1. **Two sources that give the same items in the same order end the search early.** At a cutoff of 1,
   a listing of 1,000 pages of 20 items is read to its end. Add a mirror of it, and the advice is to
   stop after 10 pages of each, with 200 of the 20,000 items found, since nothing is seen once. Two
   test generators with one seed would do the same. README.md asks for a source's draws to be
   independent, but doesn't warn of sources that follow each other. Should it?
2. **One very costly draw can give up a rich source for good.** At a cutoff of 1, a source has ten
   draws of 20 new items, and then an empty one that costs 300, as a timeout might. The advice is to
   stop, whether or not it fades, though its next draw would give 20 more. Only a fresh start or an
   unadvised draw brings it back. Should README.md say what to record for a draw that failed?
3. **A minimum that covers 15 bursts is too little for a fading source.** This is the share of 4,000
   runs that left a bursty source, though its yield was always twice the cutoff of 0.5. A run lasts
   for about 50 bursts. Should README.md ask for a larger minimum where a source fades?

   | Bursts | Minimum of 10 | 15 bursts | 15 bursts, fading | 30 bursts, fading |
   |-|-|-|-|-|
   | 20 items, in one draw of 20 | 42% | 0.5% | 6% | 0.8% |
   | 100 items, in one draw of 100 | 85% | 1.6% | 16% | 3% |
4. **A whole search takes time in proportion to the square of the number of sources.** Following the
   advice to its stop, with empty draws at a cutoff of 1, took 1 s for 10,000 sources, 12 s for
   30,000 and 119 s for 100,000. The tickets allow each piece of advice to look at every source, but
   a crawler with a source for each site could feel it.
5. **A loop on `while search.advice() is :draw(source)` ends silently on `:wait`.** With two sources,
   one of them paused, it ended with that one never tried. README.md warns of this, but its first
   example is such a loop. It goes with the open question in NOTES.md.
6. **An optimism of 0 can starve the only good source.** At a cutoff of 0, A never gives anything,
   and B gives a new item in every draw after its tenth. Of 10,000 advised draws, A got 9,990 and B
   got 10, so nothing was found. README.md warns of this, and NOTES.md allows it.
