#!/bin/sh
# Runs the closing that README.md leads with, and compares the sheets with those that it shows.
set -eu
. "$(dirname "$0")/helpers.sh"

# Prints that section's blocks of one language.
blocks() {
  awk -v fence="\`\`\`$1" '
    /^## / { in_section = $0 == "## One closing" }
    /^```/ { in_block = $0 == fence; next }
    in_section && in_block' "$here/../README.md"
}

mkdir tmp
ln -s "$PROGRAM" tmp/closing
blocks sh | grep -v '^stet build' > commands
expect_exit 0 sh commands
expect_text out 'RESULT: BALANCED'
blocks text | cmp - out
