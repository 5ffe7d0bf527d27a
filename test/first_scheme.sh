#!/bin/sh
# Times the audits of README.md's first scheme. They're built first, since a script isn't optimized.
set -eu

scratch=$(mktemp -d)
trap 'rm -rf "$scratch"' EXIT
stet build test/programs/first_scheme.stet -o "$scratch/first_scheme"
"$scratch/first_scheme"
