#!/bin/sh
# Tests the output and exit codes of the built program, $PROGRAM. It runs in an empty folder.
set -eu

# Runs a command, saves what it prints in the files out and err, and checks its exit code.
expect_exit() {
  expected_code=$1
  shift
  code=0
  "$@" > out 2> err || code=$?
  if [ "$code" != "$expected_code" ]; then
    echo "$*: expected exit code $expected_code, but got $code: $(cat err)"
    exit 1
  fi
}

expect_text() {
  grep -qF -- "$2" "$1" || { echo "expected '$2' in $1, but got: $(cat "$1")"; exit 1; }
}

design() {
  "$PROGRAM" design --supplier-risk 5% --buyer-risk 10% "$@"
}

# The plan that design recommends is one that verdict takes.
expect_exit 0 design --lot 1000 --good 10 --bad 50
plan=$(sed -n 's/^Recommended: //p' out)
expect_exit 3 "$PROGRAM" verdict "$plan" 2
expect_text out 'Sample again'
expect_exit 0 "$PROGRAM" verdict "$plan" 2 1
expect_text out 'Accept the lot'
expect_exit 1 "$PROGRAM" verdict "$plan" 2 2
expect_text out 'Reject the lot'

# Large searches: thousands of parts, a limit that's just too low, most of a big lot, the largest lot.
expect_exit 0 design --lot 100000 --good 1000 --bad 1500
expect_text out 'Recommended: 2088:22/31+2417:56'
expect_exit 1 design --lot 100000 --good 1000 --bad 1500 --max-sample 3980
expect_text out 'No one-stage or two-stage plan'
expect_exit 0 design --lot 1000000 --good 0 --bad 5
expect_text out 'One-stage plan 369042:0'
expect_exit 0 design --lot 72057594037927936 --good 1000000000000000 --bad 5000000000000000
expect_text out 'One-stage plan 95:3'

# All of a huge lot, and a buyer who allows no risk.
expect_exit 0 design --lot 1000000000 --good 1 --bad 2
expect_text out 'Recommended: 683772234:0/2+316227766:1'
expect_exit 0 "$PROGRAM" design --lot 1000000 --good 0 --bad 10000 --supplier-risk 5% --buyer-risk 0
expect_text out 'Recommended: 916:-/1+989085:0'

expect_exit 0 "$PROGRAM" --help
expect_text out usage
