#!/bin/sh
# Times indexes in long ranges. They're built first, since a script isn't optimized.
set -eu

scratch=$(mktemp -d)
trap 'rm -rf "$scratch"' EXIT
stet build test/programs/early_members.stet -o "$scratch/early_members"
"$scratch/early_members"
