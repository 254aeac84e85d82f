# Notes

## Open questions about the spec
There are none.

## Rules that must always hold
1. Each distinct item is credited as a discovery exactly once, to the source that produced it first.
   Once it's seen again, from any source, it stops counting as seen once. Fading and fresh starts
   never make it new again, or seen once again, and never move its credit.
2. A source is worth a draw while it's short of its minimum draws since its last fresh start, or its
   optimistic yield is at least the cutoff. I'm told to stop exactly when no source, paused or not, is
   worth a draw. I'm told to wait exactly when some source is, and every such source is paused.
3. I'm never sent to a source that I've paused, or to one that isn't worth a draw. Among the others,
   my next draw goes to one that's short of its minimum, or else to the one with the highest
   optimistic yield.
4. Only an untried source, which has had no draw since its last fresh start, has an infinite
   optimistic yield. While there's one that isn't paused, no other source is advised beyond its
   minimum. The limits on optimism and cost are there to keep this true.
5. The bonus never makes a source look worse than its plain estimate.
6. The overlap of two sources is exactly the distinct items that both have produced.
7. A source's recent figures are always what a recount of its recent draws would give. Its recent
   cost is right to within the rounding of adding up just those draws.
8. Pausing and resuming change no count, cost, estimate or credit.
9. A call that's refused changes nothing.
10. Importing the package never keeps my program from being released, whichever calls it makes and
    whatever types its sources and items have. I need no extra step or claim. This doesn't cover a
    program that says `must not panic`.

## Other rules
- A search with no sources advises stopping.
- Advice binds nobody. A draw from any source is accepted at any time, even after advice to stop,
  and it, a new source or a fresh start may make the search worthwhile again.
- Asking for advice changes nothing, so it stays the same until a draw, a new source, a fresh
  start, a pause or a resume.
- A report may gain fields. An existing program must keep its answers, but it may need a small edit
  where it prints a whole value, or has patterns that list everything in one.
