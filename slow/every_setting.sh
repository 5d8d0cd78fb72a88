#!/bin/sh
# Compares first passes at every Band setting and every green Motor setting, and at 2 mm/s, which
# takes a hand. The gate tries only some of them, since this takes about ten minutes.
cd "$(dirname "$0")/.." || exit 1
speeds='List.filled_by(9, k => 2 + 2 * k)'
bands='List.filled_by(13, k => 16 + 2 * k)'
report=$(stet eval site/src/furnace.stet --for 60m "wrong_lessons($speeds, $bands)")
echo "$report"
echo "$report" | grep -q '=> \[\]$'
