#!/bin/sh
# Runs the programs that have time limits, side by side. Each says at its top what it times. They're
# built first, since a script isn't optimized.
set -eu

programs="byte_audits byte_risks early_members first_scheme new_limit"
scratch=$(mktemp -d)
trap 'rm -rf "$scratch"' EXIT

for name in $programs; do
  {
    stet build "test/programs/$name.stet" -o "$scratch/$name" && "$scratch/$name" &&
      touch "$scratch/$name.passed"
  } > "$scratch/$name.log" 2>&1 &
done
wait

status=0
for name in $programs; do
  cat "$scratch/$name.log"
  test -e "$scratch/$name.passed" || { echo "test/programs/$name.stet failed"; status=1; }
done
exit $status
