#!/bin/sh
# Times the codes at risk in base 256. They're built first, since a script isn't optimized.
set -eu

scratch=$(mktemp -d)
trap 'rm -rf "$scratch"' EXIT
stet build test/programs/byte_risks.stet -o "$scratch/byte_risks"
"$scratch/byte_risks"
