#!/bin/sh
# Adds the package to a new program as README.md says, and runs README.md's first example there.
set -eu

package=$PWD
scratch=$(mktemp -d)
trap 'rm -rf "$scratch"' EXIT
cd "$scratch"
stet new . tool empty
stet add "$package" local/digitsets
awk '/^```stet/ { on = 1; next } /^```/ { exit } on' "$package/README.md" > src/main.stet

stet run src/main.stet > printed
printf '45360358\n5172067840\n' | diff - printed

# The program has no claims, so any that are proved here are the package's, which take a minute.
stet prove > verdict 2>&1
if grep '^Proved' verdict; then
  echo "importing the package proves its claims again: see Minimal in core/minimize.stet"
  exit 1
fi
