#!/bin/sh
# Times a new limit for a very large set. It's built first, since a script isn't optimized.
set -eu

scratch=$(mktemp -d)
trap 'rm -rf "$scratch"' EXIT
stet build test/programs/new_limit.stet -o "$scratch/new_limit"
"$scratch/new_limit"
