#!/bin/sh
# Every numbered sea has to open at once, and be the same sea in a browser as it is in the tests.
set -eu
cd "$(dirname "$0")/../.."

# The page says nothing while it draws a sea, so that mustn't take long enough to notice. The
# costliest is Sea 6220, at 430,000 of Stet's units of work.
limit=2000000

report=$(stet eval site/src/rules/seas.stet --for 5m --cost '_ = numbered_sea(each(1..=9999))')
echo "$report"
echo "$report" | grep -q "=> ok (all 9999 cases)$" || { echo "Not every sea was opened."; exit 1; }

most=$(echo "$report" | sed -n 's/.*cost for .*: \([0-9]*\) units of work.*/\1/p' | sort -n | tail -n 1)
[ "$most" -le "$limit" ] || { echo "A sea took $most units of work, and $limit are allowed."; exit 1; }

# Tests run as native code, and the page as JavaScript.
stet test --js site/src/rules/seas.tests --only "always has"
