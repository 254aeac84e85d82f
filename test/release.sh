#!/bin/sh
# Releases programs that import the package, each from a new project, as a user would.
# The package's own release can't show that this works, and nor can a user's run, build or prove.
set -eu

package=$PWD
work=$(mktemp -d)
trap 'rm -rf "$work"' EXIT

fail() {
  echo "$1"
  exit 1
}

# Releases the program on standard input as the project $1, and saves what it prints in $1/printed.
release() (
  cd "$work"
  stet new "$1" tool > /dev/null
  cd "$1"
  rm src/main.tests src/rules.stet test/run.sh
  cat > src/main.stet
  stet add "$package" local/novelty > log 2>&1 || fail "$1 can't add the package: $(cat log)"
  stet release > log 2>&1 || fail "$1 wasn't released: $(cat log)"
  out/main > printed
)

expect_same() {
  [ "$1" = "$2" ] || fail "expected '$2', but got '$1'"
}

readme_example() {
  awk -v wanted="$1" '/^```/ { on = /stet/ && ++count == wanted; next } on' README.md
}

readme_example 1 | release dice
expect_same "$(tail -n 1 "$work/dice/printed")" "97 faces were found, and 5 came up on both dice."

readme_example 2 | release marsh
expect_same "$(cat "$work/marsh/printed")" \
  "Only the marsh is left, so come back when it has drained."

# This prints a program that makes every call. It needs the types Source and Item, and the functions
# `source` and `item`, which make a different one from each letter.
every_call() {
  cat << 'END'
import local/novelty { Search }

fn items(letters: Str) -> List<Item> { letters.char_list().map(item) }

fn name(of: Source) -> Char {
  ['A', 'B'].first_where(letter => source(letter) == of) else panic("only A and B are added")
}

fn print_advice(search: Search<Source, Item>) {
  match search.advice() {
    :draw(advised) => Console.print("draw {name(advised)}")
    :wait => Console.print("wait")
    :stop => Console.print("stop")
  }
}

fn main() {
  (a, b, g) = (source('A'), source('B'), item('g'))
  var search = Search<Source, Item>.new(cutoff: 1.0)
  search.add_source(a, min_draws: 1, is_fading: true)
  search.add_source(b, min_draws: 1)
  search.record(a, items("ab"))
  search.record(a, items("cdefg"))
  search.record(b, items("gh"))
  search.fresh_start(b)
  search.pause(b)
  print_advice(search)

  report = search.report(a)
  Console.print("{report.recent().draws} recent draw, {report.recent().seen_once} seen once")
  Console.print("optimistic yield {report.optimistic_yield}")

  overlap = search.overlap(a, b)
  Console.print("{overlap.both} in both, {overlap.only_first} in A, {overlap.only_second} in B")
  Console.print("similarity {overlap.similarity() else panic("both have items")}")

  Console.print("sources {search.sources().map(added => "{name(added)}").join(" and ")}")
  Console.print("{search.distinct_items()} items")
  finder = search.discoverer(g) else panic("g was found")
  Console.print("g seen {search.times_seen(g)} times, credited to {name(finder)}")

  search.add_source(b) catch problem { Console.print("{problem}") }
  search.resume(b)
  print_advice(search)
}
END
}

answers='draw A
1 recent draw, 4 seen once
optimistic yield 19
1 in both, 6 in A, 1 in B
similarity 0.125
sources A and B
8 items
g seen 2 times, credited to A
that source has already been added
draw B'

# A call that's added to the package has to be added to that program too, and to proved.stet,
# where its guards are proved.
calls=$(stet doc novelty.stet --quiet | sed -nE 's/^(pub|export) fn ([A-Za-z]+\.)?([a-z0-9_]+).*/\3/p')
[ -n "$calls" ] || fail "no call was found in novelty.stet"
for call in $calls; do
  every_call | grep -qF ".$call(" || fail "every_call never calls $call"
  sed -n '/^fn make_every_call_with/,/^}/p' proved.stet | grep -qF ".$call(" \
    || fail "make_every_call_with in proved.stet never calls $call"
done

# Releases that program as the project $1, with the types on standard input.
release_every_call() {
  { every_call; cat; } | release "$1"
  expect_same "$(cat "$work/$1/printed")" "$answers"

  # Only a few types can be tried here, and a proof that works for those might fail for others. So
  # the release mustn't depend on proving any of the package's claims.
  grep -qE '^claims: [0-9]+, not proved here' "$work/$1/out/main.report" \
    || fail "$1 had to prove the package's claims: $(cat "$work/$1/out/main.report")"
}

release_every_call texts << 'END'
type Source = Text
type Item = Text
fn source(letter: Char) -> Source { "{letter}" }
fn item(letter: Char) -> Item { "{letter}" }
END

release_every_call variant_and_numbers << 'END'
type Source = north | south
type Item = Int
fn source(letter: Char) -> Source { if letter == 'A' { :north } else { :south } }
fn item(letter: Char) -> Item { Int(letter) }
END

release_every_call numbers_and_record << 'END'
type Source = Int
data Item { genus: Text, species: Int }
fn source(letter: Char) -> Source { Int(letter) }
fn item(letter: Char) -> Item { Item { genus: "Carabus", species: Int(letter) } }
END

release_every_call nested << 'END'
type Source = (Bool, List<Text?>)
type Item = leaf(Char) | branch(List<Item>)
fn source(letter: Char) -> Source { (true, [none, "{letter}"]) }
fn item(letter: Char) -> Item { :branch([:leaf(letter)]) }
END

# A program with any claim of its own does prove some of the package's again, for its own types.
{ every_call; cat; } << 'END' | release with_a_claim
type Source = north | south
data Item { genus: Text, species: Int }
fn source(letter: Char) -> Source { if letter == 'A' { :north } else { :south } }
fn item(letter: Char) -> Item { Item { genus: "Carabus", species: Int(letter) } }

pub fn advice_without(edit search: Search<Source, Item>, flooded: Source) -> Source? {
  claim if succeeds { result != flooded }

  search.pause(flooded)
  if search.advice() is :draw(advised) { advised } else { none }
}
END
expect_same "$(cat "$work/with_a_claim/printed")" "$answers"
