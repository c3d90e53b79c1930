#!/bin/sh
# Reconciles 1,000 styles, of which a tenth are off by one check-in, on a day with three mix-ups.
# Each of those styles could have traded a voter with any other, but only three have a note.
set -eu
rules=$(dirname "$0")/../examples/rules.txt

awk 'BEGIN {
  for (style = 0; style < 1000; style++) {
    slip = style % 20 == 0 ? 1 : style % 20 == 10 ? -1 : 0
    printf "style: %d\nreceived: 200\ncheckins: %d\nscanned: 60\nvoted: 60\n", style, 70 + slip
    print "emergency: 7\nprovisional: 3\nspoiled: 0\nunused: 130"
  }
  print "note: 1 mixup in 5\nnote: 1 mixup in 6\nnote: 1 mixup in 7"
}' > counts

code=0
timeout 20 "$PROGRAM" "$rules" counts > sheet || code=$?
[ "$code" = 1 ] || { echo "expected exit code 1, but got $code (124 is out of time)"; exit 1; }

explained=$(grep -c '^  1\. UNCONFIRMED\. ' sheet)
[ "$explained" = 100 ] || { echo "expected 100 explained styles, but got $explained"; exit 1; }
