#!/bin/sh
# Compares first passes at every Band setting and every green Motor setting, and at 2 mm/s, which
# takes a hand. The gate tries only some of them, since this takes minutes even when it's optimized.
# It would run any .tests file in the project, so this adds its test to a copy.
set -e
cd "$(dirname "$0")/.."
copy=$(mktemp -d)
trap 'rm -rf "$copy"' EXIT
cp site/src/*.stet site/src/furnace.tests "$copy"
cat >> "$copy/furnace.tests" <<'END'

test "every setting" {
  set_time_limit(1h)
  (motors, bands) = (List.filled_by(9, k => 2 + 2 * k), List.filled_by(13, k => 16 + 2 * k))
  expect wrong_lessons(motors, bands) == []
}
END
stet test "$copy/furnace.tests" --optimized --only "every setting"
