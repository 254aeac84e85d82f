# Notes

## Open questions about the spec
- **Does rule 13 have to cover a program that says `must not panic`?** Here it doesn't. That line
  rejects any count that could overflow 64 bits, such as a source's draws. Ruling that out would take
  a limit, and a new reason to refuse a draw. `must only panic explicitly` works.

## Rules that must always hold
1. Each distinct item is credited as a discovery exactly once, to the source that produced it first.
2. An item that's seen again, from any source, stops counting as seen once.
3. I'm told to stop exactly when every source has had its minimum draws since its last fresh start,
   and its optimistic yield is below the cutoff. That includes the paused ones.
4. Among the sources that aren't paused, my next draw goes to one that's short of its minimum, or
   else to the one with the highest optimistic yield. It never goes to one that's no longer
   worthwhile.
5. The bonus never makes a source look worse than its plain estimate.
6. The overlap of two sources is exactly the distinct items that both have produced.
7. A call that's refused changes nothing.
8. Only an untried source, which has had no draw since its last fresh start, has an infinite
   optimistic yield. While there's one that isn't paused, no other source is advised beyond its
   minimum. The limits on optimism and cost are there to keep this true.
9. A source's recent figures are always what a recount of its recent draws would give. Its recent
   cost is right to within the rounding of adding up just those draws.
10. Fading and fresh starts never make an item new again, or seen once again, and never move its
    credit.
11. I'm never sent to a source that I've paused.
12. Pausing and resuming change no count, cost, estimate or credit.
13. Importing the package never keeps my program from being released, whichever calls it makes and
    whatever types its sources and items have. I need no extra step or claim.
14. I'm told to wait exactly when some source is worth a draw, and every such source is paused. A
    program that lists every kind of advice has to cover that, even if it never pauses.

## Other rules
- An item that one draw lists twice is seen once.
- A yield is in new items per unit of cost, and so is the cutoff. A free draw is refused.
- The bonus doesn't grow when items come in clumps. Wider ones stopped later, and cost more than
  their extra finds were worth.
- An optimism of 0 is allowed. An optimism above 1e12 and a cost below 1e-30 are refused.
- Estimates, advice and stopping go by a source's recent draws. Those are all its draws since its
  last fresh start, or the later half of them, rounded up, if it was added as fading. Being added is
  the first fresh start. Old finds fade in no other way, and other sources' draws never age one.
- After a fresh start a source owes its minimum draws again, and keeps its place in the order. Which
  short source is least drawn goes by draws since then. A fresh start of an untried source changes
  nothing, and one of an unknown source is refused.
- Only a fading source's memory grows with its draws. Every source's grows with its distinct items.
- A source isn't paused when it's added, and only resuming it ends a pause. Its draws and fresh starts
  are accepted and count as usual, and its items are still known. Its report says that it's paused.
- A resumed source competes at once, on its figures as they stand, and has kept its place in the
  order. Resuming isn't a fresh start.
- Pausing a paused source changes nothing, and nor does resuming one that isn't paused. Either call
  refuses an unknown source.
- A tie between sources goes to the one that was added first.
- An untried source that isn't paused is advised even if its minimum is 0.
- A search with no sources advises stopping.
- Advice binds nobody. A draw from any source is accepted at any time, even after advice to stop,
  and it, a new source or a fresh start may make the search worthwhile again.
- Asking for advice changes nothing, so it stays the same until a draw, a new source, a fresh
  start, a pause or a resume.
- Discoveries are returned in the order that their draw listed them.
- A cost that would make its source's total for the whole search infinite is refused.
- A report may gain fields. An existing program must keep its answers, but it may need a small edit
  where it prints a whole value, or has patterns that list everything in one.
