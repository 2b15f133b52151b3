#!/bin/sh
# The page stands still while the old whale thinks, so this limits the work that a hint may take.
# It counts Stet's units of work, each roughly a nanosecond, which don't vary with the machine's load.
set -eu
cd "$(dirname "$0")/../.."

# The costliest hint that's known is a late one in Black Sound, at 311 million.
# In a numbered sea, it's a late one in Sea 147, at 147 million.
limit=500000000

# No level or sea has more than 61 cells of water.
report=$(stet eval site/src/rules/old_whale/old_whale.tests --for 5m --cost \
  'asks_for_hint(each(0..measured.size), each(0..60))' \
  'asks_for_late_hint(each(0..measured.size), each(0..61))')
echo "$report"

for cases in 780 793; do
  echo "$report" | grep -q "=> ok (all $cases cases)$" || { echo "Not every hint was tried."; exit 1; }
done

most=$(echo "$report" | sed -n 's/.*cost for .*: \([0-9]*\) units of work.*/\1/p' | sort -n | tail -n 1)
[ "$most" -le "$limit" ] || { echo "A hint took $most units of work, and $limit are allowed."; exit 1; }
