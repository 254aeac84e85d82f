#!/bin/sh
# Releases programs that import the package, each from a new project, as a user would. proved.stet
# says why that needs a test. The programs are README.md's examples, and others that are joined from
# the pieces of Stet in test/release/.
set -eu

check_programs() {
  # The first example prints what README.md shows, both by its own steps and once it's released.
  expect_same "$(follow_readme)" "$(readme_block text 1)"
  readme_block stet 1 | release dice
  expect_same "$(printed dice)" "$(readme_block text 1)"
  expect_same "$(printed dice | tail -n 1)" "97 faces were found, and 5 came up on both dice."

  readme_block stet 2 | release marsh
  expect_same "$(printed marsh)" "Only the marsh is left, so come back when it has drained."

  # Each of these prints every_call.expected, and proves none of the package's claims.
  #                     Program             Sources Items
  release_without_claim texts               text    text
  release_without_claim variant_and_numbers variant number
  release_without_claim numbers_and_record  number  beetle
  release_without_claim nested              tuple   tree

  # These print the same. Each has a claim of its own, so it does prove some of the package's again.
  release_every_call    claim_on_advice     variant beetle claim_on_advice.piece
  release_every_call    claim_on_record     text    text   claim_on_record.piece
}

# A call that's added to the package has to be added to every_call.piece too, and to proved.stet.
check_no_call_is_left_out() {
  calls=$(stet doc novelty.stet --quiet |
    sed -nE 's/^(pub|export) fn ([A-Za-z]+\.)?([a-z0-9_]+).*/\3/p')
  [ -n "$calls" ] || fail "stet doc lists no call of the package"
  for call in $calls; do
    grep -qF ".$call(" test/release/every_call.piece || fail "every_call.piece never calls $call"
    sed -n '/^fn make_every_call_with/,/^}/p' proved.stet | grep -qF ".$call(" \
      || fail "make_every_call_with in proved.stet never calls $call"
  done
}

# Only a few types can be tried here, and a proof that works for those might fail for others. So the
# release of a program with no claim mustn't depend on proving any of the package's.
release_without_claim() {
  release_every_call "$@"
  grep -qE '^claims: [0-9]+, not proved here' "$work/$1/out/main.report" \
    || fail "$1 had to prove the package's claims: $(cat "$work/$1/out/main.report")"
}

# Releases every_call.piece as the project $1, with the sources $2, the items $3 and any piece $4.
release_every_call() {
  program=$(cd test/release && cat every_call.piece "sources/$2.piece" "items/$3.piece" ${4-})
  printf '%s\n' "$program" | release "$1"
  expect_same "$(printed "$1")" "$(cat test/release/every_call.expected)"
}

# Releases the program on standard input as the project $1, and runs it.
release() (
  cd "$work"
  stet new "$1" tool empty > /dev/null
  cd "$1"
  cat > src/main.stet
  stet add "$package" local/novelty > log 2>&1 || fail "$1 can't add the package: $(cat log)"
  stet release > log 2>&1 || fail "$1 wasn't released: $(cat log)"
  out/main > printed
)

printed() {
  cat "$work/$1/printed"
}

# Takes the steps of README.md's first example, from an empty folder.
follow_readme() (
  mkdir "$work/newcomer"
  cd "$work/newcomer"
  eval "$(readme_block sh 1 | sed 's/DIR/"$package"/')" > "$work/newcomer.log" 2>&1
  readme_block stet 1 > src/main.stet
  stet run
)

# Prints the block of README.md that's number $2 among those in the language $1.
readme_block() {
  awk -v fence="\`\`\`$1" -v wanted="$2" \
    '/^```/ { on = $0 == fence && ++count == wanted; next } on' "$package/README.md"
}

expect_same() {
  [ "$1" = "$2" ] || fail "expected '$2', but got '$1'"
}

fail() {
  echo "$1"
  exit 1
}

package=$PWD
work=$(mktemp -d)
trap 'rm -rf "$work"' EXIT

check_no_call_is_left_out
check_programs
