#!/bin/sh
# Releases programs that import the package, each from a new project, as a user would.
# The package's own release can't show that this works, and nor can a user's run, build or prove.
set -eu

package=$PWD
work=$(mktemp -d)
trap 'rm -rf "$work"' EXIT

fail() {
  echo "$1"
  exit 1
}

# Releases the program on standard input as the project $1, and saves what it prints in $1/printed.
release() (
  cd "$work"
  stet new "$1" tool > /dev/null
  cd "$1"
  rm src/main.tests src/rules.stet test/run.sh
  cat > src/main.stet
  stet add "$package" local/novelty > log 2>&1 || fail "$1 can't add the package: $(cat log)"
  stet release > log 2>&1 || fail "$1 wasn't released: $(cat log)"
  out/main > printed
)

expect_same() {
  [ "$1" = "$2" ] || fail "expected '$2', but got '$1'"
}

readme_example() {
  awk -v wanted="$1" '/^```/ { on = /stet/ && ++count == wanted; next } on' README.md
}

readme_example 1 | release dice
expect_same "$(tail -n 1 "$work/dice/printed")" "97 faces were found, and 5 came up on both dice."

readme_example 2 | release marsh
expect_same "$(cat "$work/marsh/printed")" \
  "Only the marsh is left, so come back when it has drained."
