#!/bin/sh
# Times jump swaps in large bases. They're built first, since a script isn't optimized.
set -eu

scratch=$(mktemp -d)
trap 'rm -rf "$scratch"' EXIT
stet build test/programs/byte_audits.stet -o "$scratch/byte_audits"
"$scratch/byte_audits"
