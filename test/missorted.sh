#!/bin/sh
# Reconciles a few styles with gaps among 3,000 that balance, where the rules would let missorted
# ballots pass through any two of those. The sheet is the same as with one, and comes in seconds.
set -eu
. "$(dirname "$0")/helpers.sh"

# The example rules, except that a recount can rule out their two sorting mistakes.
strict_rules() {
  awk '
    /^mistake:/ { is_sorting = /sorted into another|left among the unused/ }
    !(is_sorting && /survives recount:/)' "$examples/rules.txt"
}

# Repeats the section and any note of style 1 on a sheet, for the styles from 1 to $1.
with_copies() {
  awk -v copies="$1" '
    /^[A-Z]/ && is_held {
      for (n = 1; n <= copies; n++) printf "STYLE %d: BALANCED\n%s", n, section
      is_held = 0
    }
    /^STYLE 1: BALANCED$/ { is_held = 1; next }
    is_held { section = section $0 "\n"; next }
    sub(/, style 1\)$/, "") { for (n = 1; n <= copies; n++) print $0 ", style " n ")"; next }
    { print }'
}

# Takes the name of a day, and reads its extra mistake from standard input.
expect_sheets() {
  { strict_rules; cat; } > "$1_rules"
  for copies in 1 3000; do
    "$1_counts" "$copies" > counts
    expect_exit 1 timeout 10 "$PROGRAM" "$1_rules" counts
    with_copies "$copies" < "$here/missorted_$1.txt" | cmp - out
  done
}

# Only style E used its emergency bin.
emergency_counts() {
  for name in A B C; do
    style $name checkins 63 emergency 0 provisional 6 unused 137
    echo "recount voted in $name: 60"
  done
  for name in $(seq "$1"); do style "$name" checkins 63 emergency 0 unused 137; done
  style E checkins 66 emergency 3 unused 134
}

expect_sheets emergency <<END
mistake: Emergency ballots were sorted into another style's pile
  too low: emergency
  too high in other style: emergency
  ballots: 1, 2, 3
END

# Every style but A has a note that the mistake fits.
spoiled_counts() {
  style A spoiled 2
  style B unused 129
  echo 'note: 1 spoil in B'
  for name in $(seq "$1"); do style "$name" spoiled 1 unused 129; echo "note: 1 spoil in $name"; done
}

expect_sheets spoiled <<END
mistake: Spoiled ballots were sorted into another style's pile
  too low: spoiled
  too high in other style: spoiled
  ballots: 1, 2
  fits note: spoil
END
