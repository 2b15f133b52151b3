#!/bin/sh
# The page stands still while the old whale thinks, so this limits the work that a hint may take.
# It counts Stet's units of work, each roughly a nanosecond, which don't vary with the machine's load.
set -eu
cd "$(dirname "$0")/../.."

# The costliest hint that's known is Black Sound's first, at 444 million.
limit=500000000

report=$(stet eval site/src/rules/old_whale.tests --for 5m --cost \
  'asks_for_hint(each(0..levels.size), each(0..60))')
echo "$report"

echo "$report" | grep -q '=> ok (all 540 cases)$' || { echo "Not every hint was tried."; exit 1; }
most=$(echo "$report" | sed -n 's/.*cost for .*: \([0-9]*\) units of work.*/\1/p' | sort -n | tail -n 1)
[ "$most" -le "$limit" ] || { echo "A hint took $most units of work, and $limit are allowed."; exit 1; }
