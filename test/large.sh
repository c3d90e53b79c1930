#!/bin/sh
# Reconciles a vote center with 1,000 styles. Every fourth ballot box is off, by 1 to 9 ballots,
# and each surplus has a matching shortage, so that the polling place's total is right.
set -eu
. "$(dirname "$0")/helpers.sh"

for id in $(seq 0 999); do
  size=$((1 + id / 8 % 9))
  slip=$((id % 8 == 0 ? size : id % 8 == 4 ? -size : 0))
  style "$id" voted $((60 + slip))
done > counts
echo 'note: 3 jam' >> counts

expect_exit 1 "$PROGRAM" "$examples/rules.txt" counts
mv out sheet
expect_equal 'styles that balance' 750 "$(grep -c '^STYLE .*: BALANCED$' sheet)"
expect_equal 'styles with gaps' 250 "$(grep -c '^STYLE .*: NOT BALANCED$' sheet)"
expect_equal 'styles with explanations' 250 "$(grep -c '^  1\. UNCONFIRMED\. ' sheet)"

expect_exit 1 "$PROGRAM" "$examples/rules.txt" counts --totals
expect_equal 'heading' 'ALL STYLES: NOT BALANCED' "$(grep '^ALL STYLES' out)"
expect_equal 'sums of the ballot boxes' 1 "$(grep -c '^  voted  *60000  ' out)"
awk '/^[A-Z]/ { is_added = /^ALL STYLES/ } !is_added' out | cmp - sheet
