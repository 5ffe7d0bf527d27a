#!/bin/sh
# Adds the package to a new program as README.md says, and runs README.md's programs there.
set -eu

package=$PWD
scratch=$(mktemp -d)
trap 'rm -rf "$scratch"' EXIT
cd "$scratch"
stet new . tool empty
stet add "$package" local/digitsets

# Runs the example with this number, among those that have a main.
run_example() {
  awk -v wanted="$1" '/^import / { on = ++seen == wanted } /^```/ { on = 0 } on' \
    "$package/README.md" > src/main.stet
  stet run src/main.stet > printed

  # Each line's comment says what it prints.
  sed -n 's|.*  // ||p' src/main.stet | diff - printed
}

run_example 1
printf '45360358\n5172067840\n' | diff - printed
run_example 2
test "$(wc -l < printed)" -eq 3
run_example 3
test "$(wc -l < printed)" -eq 3

# The program has no claims, so any that are proved here are the package's, which take a minute.
stet prove > verdict 2>&1
if grep '^Proved' verdict; then
  echo "importing the package proves its claims again: see Minimal in core/minimize.stet"
  exit 1
fi
