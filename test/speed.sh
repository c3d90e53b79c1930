#!/bin/sh
# Guards against two waits of minutes for a vote center's sheet. src/speed.tests tries random days.
set -eu
. "$(dirname "$0")/helpers.sh"

# The first wait: a style with a slip could have traded ballots with any other.
#
# A tenth of 1,000 styles are off by one check-in, and three styles have a note of a mix-up.
for id in $(seq 0 999); do
  slip=$((id % 20 == 0 ? 1 : id % 20 == 10 ? -1 : 0))
  style "$id" checkins $((70 + slip))
done > counts
printf 'note: 1 mixup in %s\n' 5 6 7 >> counts

expect_exit 1 timeout 20 "$PROGRAM" "$examples/rules.txt" counts
expect_equal 'styles with explanations' 100 "$(grep -c '^  1\. UNCONFIRMED\. ' out)"

# The second wait: a crowd of styles that balance could pass missorted ballots along.
#
# With 3,000 such styles the sheet has to be the same as with one, and come in seconds.

# The example rules, except that a recount can rule out their two sorting mistakes.
strict_rules() {
  awk '
    /^mistake:/ { is_sorting = /sorted into another|left among the unused/ }
    !(is_sorting && /survives recount:/)' "$examples/rules.txt"
}

# Repeats the section and any note of style 1 on a sheet, for the styles from 1 to $1.
with_copies() {
  awk -v copies="$1" '
    /^[A-Z]/ && is_held {
      for (n = 1; n <= copies; n++) printf "STYLE %d: BALANCED\n%s", n, section
      is_held = 0
    }
    /^STYLE 1: BALANCED$/ { is_held = 1; next }
    is_held { section = section $0 "\n"; next }
    sub(/, style 1\)$/, "") { for (n = 1; n <= copies; n++) print $0 ", style " n ")"; next }
    { print }'
}

# Takes the name of a day, and reads its extra mistake from standard input.
expect_sheets() {
  { strict_rules; cat; } > "$1_rules"
  for copies in 1 3000; do
    "$1_counts" "$copies" > counts
    expect_exit 1 timeout 10 "$PROGRAM" "$1_rules" counts
    with_copies "$copies" < "$here/speed_$1_sheet.txt" | cmp - out
  done
}

# Only style E used its emergency bin.
emergency_counts() {
  for name in A B C; do
    style $name checkins 63 emergency 0 provisional 6 unused 137
    echo "recount voted in $name: 60"
  done
  for name in $(seq "$1"); do style "$name" checkins 63 emergency 0 unused 137; done
  style E checkins 66 emergency 3 unused 134
}

expect_sheets emergency <<END
mistake: Emergency ballots were sorted into another style's pile
  too low: emergency
  too high in other style: emergency
  ballots: 1, 2, 3
END

# Every style but A has a note that the mistake fits.
spoiled_counts() {
  style A spoiled 2
  style B unused 129
  echo 'note: 1 spoil in B'
  for name in $(seq "$1"); do style "$name" spoiled 1 unused 129; echo "note: 1 spoil in $name"; done
}

expect_sheets spoiled <<END
mistake: Spoiled ballots were sorted into another style's pile
  too low: spoiled
  too high in other style: spoiled
  ballots: 1, 2
  fits note: spoil
END
