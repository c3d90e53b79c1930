#!/bin/sh
# Reconciles 1,000 styles, of which a tenth are off by one check-in, on a day with three mix-ups.
# Each of those styles could have traded a voter with any other, but only three have a note.
set -eu
. "$(dirname "$0")/helpers.sh"

for id in $(seq 0 999); do
  slip=$((id % 20 == 0 ? 1 : id % 20 == 10 ? -1 : 0))
  style "$id" checkins $((70 + slip))
done > counts
printf 'note: 1 mixup in %s\n' 5 6 7 >> counts

expect_exit 1 timeout 20 "$PROGRAM" "$examples/rules.txt" counts
expect_equal 'styles with explanations' 100 "$(grep -c '^  1\. UNCONFIRMED\. ' out)"
