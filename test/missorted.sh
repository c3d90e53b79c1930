#!/bin/sh
# Reconciles a few styles with gaps among 3,000 that balance, where the rules would let missorted
# ballots pass through any two of those. The sheet is the same as with one, and comes in seconds.
set -eu
here=$(dirname "$0")

style() {  # name, checkins, emergency, provisional, spoiled, unused
  printf 'style: %s\nreceived: 200\ncheckins: %s\nscanned: 60\nvoted: 60\n' "$1" "$2"
  printf 'emergency: %s\nprovisional: %s\nspoiled: %s\nunused: %s\n' "$3" "$4" "$5" "$6"
}

# Repeats the section and any note of style 1 on a sheet, for the styles from 1 to $1.
with_copies() {
  awk -v copies="$1" '
    /^[A-Z]/ && is_held {
      for (n = 1; n <= copies; n++) printf "STYLE %d: BALANCED\n%s", n, section
      is_held = 0
    }
    /^STYLE 1: BALANCED$/ { is_held = 1; next }
    is_held { section = section $0 "\n"; next }
    sub(/, style 1\)$/, "") { for (n = 1; n <= copies; n++) print $0 ", style " n ")"; next }
    { print }'
}

# Takes the name of a day, and reads its extra mistake from standard input.
expect_sheets() {
  cat "$here/missorted_rules.txt" - > rules
  for copies in 1 3000; do
    "$1_counts" "$copies" > counts
    code=0
    timeout 10 "$PROGRAM" rules counts > sheet || code=$?
    [ "$code" = 1 ] || { echo "$1: expected exit code 1, got $code (124 is out of time)"; exit 1; }
    with_copies "$copies" < "$here/missorted_$1.txt" | cmp - sheet
  done
}

# Only style E used its emergency bin.
emergency_counts() {
  for name in A B C; do style $name 63 0 6 0 137; echo "recount voted in $name: 60"; done
  for name in $(seq "$1"); do style "$name" 63 0 3 0 137; done
  style E 66 3 3 0 134
}

expect_sheets emergency <<END
mistake: Emergency ballots were sorted into another style's pile
  too low: emergency
  too high in other style: emergency
  ballots: 1, 2, 3
END

# Every style but A has a note that the mistake fits.
spoiled_counts() {
  style A 70 7 3 2 130
  style B 70 7 3 0 129
  echo 'note: 1 spoil in B'
  for name in $(seq "$1"); do style "$name" 70 7 3 1 129; echo "note: 1 spoil in $name"; done
}

expect_sheets spoiled <<END
mistake: Spoiled ballots were sorted into another style's pile
  too low: spoiled
  too high in other style: spoiled
  ballots: 1, 2
  fits note: spoil
END
