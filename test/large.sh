#!/bin/sh
# Reconciles a vote center with 1,000 styles. Every fourth ballot box is off, by 1 to 9 ballots,
# and each surplus has a matching shortage, so that the polling place's total is right.
set -eu
rules=$(dirname "$0")/../examples/rules.txt

awk 'BEGIN {
  for (style = 0; style < 1000; style++) {
    size = 1 + int(style / 8) % 9
    slip = style % 8 == 0 ? size : style % 8 == 4 ? -size : 0
    printf "style: %d\nreceived: 200\ncheckins: 70\nscanned: 60\nvoted: %d\n", style, 60 + slip
    print "emergency: 7\nprovisional: 3\nspoiled: 0\nunused: 130"
  }
  print "note: 3 jam"
}' > counts

expect_equal() {
  [ "$2" = "$3" ] || { echo "$1: expected $2, but got $3"; exit 1; }
}

code=0
"$PROGRAM" "$rules" counts > sheet || code=$?
expect_equal 'exit code' 1 "$code"
expect_equal 'styles that balance' 750 "$(grep -c '^STYLE .*: BALANCED$' sheet)"
expect_equal 'styles with gaps' 250 "$(grep -c '^STYLE .*: NOT BALANCED$' sheet)"
expect_equal 'styles with explanations' 250 "$(grep -c '^  1\. UNCONFIRMED\. ' sheet)"

code=0
"$PROGRAM" "$rules" counts --totals > with_totals || code=$?
expect_equal 'exit code with --totals' 1 "$code"
expect_equal 'heading' 'ALL STYLES: NOT BALANCED' "$(grep '^ALL STYLES' with_totals)"
expect_equal 'sums of the ballot boxes' 1 "$(grep -c '^  voted  *60000  ' with_totals)"
awk '/^[A-Z]/ { is_added = /^ALL STYLES/ } !is_added' with_totals | cmp - sheet
