# What the scripts share. Each runs in an empty folder, with the built program in $PROGRAM.
here=$(dirname "$0")
examples=$here/../examples

fail() {
  echo "$1"
  exit 1
}

# Runs a command, saves what it prints in the files out and err, and checks its exit code.
expect_exit() {
  expected_code=$1
  shift
  code=0
  "$@" > out 2> err || code=$?
  [ "$code" != 124 ] || fail "$*: ran out of time"
  [ "$code" = "$expected_code" ] ||
    fail "$*: expected exit code $expected_code, but got $code: $(cat err)"
}

expect_equal() {  # what it is, expected, found
  [ "$2" = "$3" ] || fail "$1: expected $2, but got $3"
}

expect_text() {  # file, text
  grep -qF -- "$2" "$1" || fail "expected '$2' in $1, but got: $(cat "$1")"
}

# Prints a style for the example rules, as in `style A voted 61`. It balances unless a figure is
# given.
style() {
  style_name=$1
  shift
  checkins=70 voted=60 emergency=7 provisional=3 spoiled=0 unused=130
  while [ $# -gt 0 ]; do
    eval "$1=$2"
    shift 2
  done
  printf '%s: %s\n' style "$style_name" received 200 checkins $checkins scanned 60 voted $voted \
    emergency $emergency provisional $provisional spoiled $spoiled unused $unused
}
