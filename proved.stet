// Where the package is proved, and what keeps a program that imports it releasable.
//
// A Search is generic, and Stet proves generic code only for the types that it's called with. So
// whatever a user's release has to prove of it is proved anew, for types that nobody has tried.
// That is slow, and it fails for the guards that follow from claims. The package therefore asks for
// no proof in any file that users load, and does its proving from this one, which they don't load:
//
// 1. The line `must only panic explicitly` is here, and covers the whole package. Don't put it in
//    novelty.stet or in anything that it imports, or each user's release would check those guards.
// 2. `make_every_call` gives that line, and the claims, some types to be proved for. A call that it
//    left out might go unproved, so add each new one to it.
// 3. demo/main.stet is a program of its own, which this file doesn't cover. It has the same line,
//    so that the guards are proved for its types too, which are a variant and Int.
// 4. A function that has a `proved require` is never `pub`, or each user's release would have to
//    prove that, along with the claims that it rests on. `Ledger.fade` and `Window.add` are
//    `internal` for this reason.
//
// A program that has claims of its own still proves some of the package's again, for its own types.
//
// The package's own release can't show that all this works. test/release.sh is what checks it, by
// releasing programs from new projects. It also fails if `make_every_call` leaves out a call.

must only panic explicitly

import ./novelty { Advice, Problem, Search }

part laws

// Nothing runs this. It only gives the prover each call, for three pairs of types.
pub fn make_every_call(text: Text, number: Int) fails Problem {
  make_every_call_with(text, text)
  make_every_call_with(number, number)
  make_every_call_with(number, text)
}

fn make_every_call_with<Source: Key + Copy + Owned, Item: Key + Copy + Owned>(
  source: Source,
  item: Item,
) fails Problem {
  var search = Search<Source, Item>.new(cutoff: 1.0)
  search.add_source(source)
  search.record(source, [item])
  search.fresh_start(source)
  search.pause(source)
  search.resume(source)
  _ = (search.advice(), search.report(source).recent(), search.overlap(source, source).similarity())
  _ = (search.sources(), search.distinct_items(), search.times_seen(item), search.discoverer(item))
}
