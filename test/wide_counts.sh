#!/bin/sh
# Measures the memory that wide sets are counted in. Each case has a process to itself.
set -eu

scratch=$(mktemp -d)
trap 'rm -rf "$scratch"' EXIT
stet build test/programs/wide_counts.stet -o "$scratch/wide_counts"

status=0
for name in wide_codes long_bound early_member $(seq 12); do
  "$scratch/wide_counts" "$name" || status=1
done
exit $status
