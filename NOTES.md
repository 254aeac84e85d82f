# Notes

## Open questions about the spec
- **Is an item that one draw lists twice "seen again"?** Here it isn't: an item is seen at most once
  in a draw. Otherwise a crawler whose pages print each link twice would have nothing seen once, and
  would be told to stop while every page was still new.
- **What is a yield measured in?** Here it's new items for each unit of cost, and so is the cutoff.
  So of two sources with the same chance of novelty, the cheaper one comes first.
- **May a draw be free?** Here it's refused. A free source would have an infinite optimistic yield,
  so it would be chosen forever, even if it never produced anything.
- **Should the bonus grow when items come in clumps?** Here it doesn't. In simulations, a source of
  single items was left while still above the cutoff 1 to 4 times in 100. With clumps of 5 it was 24
  times, and with clumps of 20 it was 39, though seldom at twice the cutoff. The alternative is to
  work the error out from each draw's count of items seen once, which keeps more and stops later.
- **Should old finds fade?** Here they don't, as in plain Good-Turing. So a source that gives 1,000
  new items and then runs dry gets 10,000 more draws at a cutoff of 0.1. The alternative is to count
  only recent draws, which stops sooner but no longer counts every item that's been seen once.
- **Should an optimism of 0 be allowed?** Here it is, and it turns off the spec's bonus. Among
  sources with nothing seen once, the first then gets every draw. The alternative is to refuse it.

## Rules that must always hold
1. Each distinct item is credited as a discovery exactly once, to the source that produced it first.
2. An item that's seen again, from any source, stops counting as seen once.
3. I'm told to stop only when every source has had its minimum draws and its optimistic yield is
   below the cutoff. Once that's so, I am told.
4. My next draw goes to a source that's short of its minimum, or else to the one with the highest
   optimistic yield. It never goes to one that's no longer worthwhile.
5. The bonus never makes a source look worse than its plain estimate.
6. The overlap of two sources is exactly the distinct items that both have produced.
7. A call that's refused changes nothing.
8. Only an untried source has an infinite optimistic yield. While there's one, no other source is
   advised beyond its minimum. The limits on optimism and cost are there to keep this true.

## Other rules
- A tie between sources goes to the one that was added first.
- A source with no draws has an infinite optimistic yield, so it's tried even if its minimum is 0.
- A search with no sources advises stopping.
- Advice binds nobody. A draw from any source is accepted at any time, even after advice to stop,
  and it or a new source may make the search worthwhile again.
- Asking for advice changes nothing, so it stays the same until a draw or a source is added.
- Discoveries are returned in the order that their draw listed them.
- A cost that would make its source's total infinite is refused.
