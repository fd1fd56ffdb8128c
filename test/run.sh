#!/bin/sh
# Tests the output and exit codes of the built program, $PROGRAM. It runs in an empty folder.
set -eu

# Runs a command, saves what it prints in the files out and err, and checks its exit code.
expect_exit() {
  expected_code=$1
  shift
  code=0
  "$@" > out 2> err || code=$?
  if [ "$code" != "$expected_code" ]; then
    echo "$*: expected exit code $expected_code, but got $code: $(cat err)"
    exit 1
  fi
}

expect_text() {
  grep -qF -- "$2" "$1" || { echo "expected '$2' in $1, but got: $(cat "$1")"; exit 1; }
}

design() {
  "$PROGRAM" design --supplier-risk 5% --buyer-risk 10% "$@"
}

# The plan that design recommends is one that verdict takes.
expect_exit 0 design --lot 1000 --good 10 --bad 50
plan=$(sed -n 's/^Recommended: //p' out)
expect_exit 3 "$PROGRAM" verdict "$plan" 2
expect_text out 'Sample again'
expect_exit 0 "$PROGRAM" verdict "$plan" 2 1
expect_text out 'Accept the lot'
expect_exit 1 "$PROGRAM" verdict "$plan" 2 2
expect_text out 'Reject the lot'

# Large searches: thousands of parts, a limit that's just too low, most of a big lot, the largest lot.
expect_exit 0 design --lot 100000 --good 1000 --bad 1500
expect_text out 'Recommended: 2088:22/31+2417:56'
expect_exit 1 design --lot 100000 --good 1000 --bad 1500 --max-sample 3980
expect_text out 'No one-stage or two-stage plan'
expect_exit 0 design --lot 1000000 --good 0 --bad 5
expect_text out 'One-stage plan 369042:0'
expect_exit 0 design --lot 72057594037927936 --good 1000000000000000 --bad 5000000000000000
expect_text out 'One-stage plan 95:3'

# All of a huge lot, and a buyer who allows no risk.
expect_exit 0 design --lot 1000000000 --good 1 --bad 2
expect_text out 'Recommended: 683772234:0/2+316227766:1'
expect_exit 0 "$PROGRAM" design --lot 1000000 --good 0 --bad 10000 --supplier-risk 5% --buyer-risk 0
expect_text out 'Recommended: 916:-/1+989085:0'

# The slowest of these takes about a second. The limit leaves room for a slow or busy machine.
check() {
  timeout 20 "$PROGRAM" check --lot 1000000000 --supplier-risk 5% --buyer-risk 10% "$@"
}

# Plans of 2,500 parts, with the highest accept numbers and the most counts left open.
expect_exit 0 check 1250:-/1251+1250:1250 --good 400000000 --bad 700000000
expect_text out 'Meets your limits.'

# Each of these rejects only if all 2,500 are defective, so they have the same range.
for plan in 2500:2499 2400:2300/2401+100:2499 1250:600/1251+1250:2499 1:-/2+2499:2499; do
  expect_exit 1 check "$plan" --good 400000000 --bad 700000000
  expect_text out "The buyer's limit holds for lots with 999,957,857 or more defective."
done

# A plan that design offers can be checked, even if it tests all of a huge lot.
expect_exit 0 check 683772234:0/2+316227766:1 --good 1 --bad 2
expect_text out "The supplier's limit holds for lots with 1 or fewer defective."

# The longest percentages, of the largest lot.
zeros=$(printf '%04998d' 0)
expect_exit 0 design --lot 72057594037927936 --good "1.${zeros}1%" --bad "5.${zeros}1%" \
  --max-sample "10${zeros}%" --at "50.${zeros}%"
mv out from_percentages
expect_exit 0 design --lot 72057594037927936 --good 720575940379279 --bad 3602879701896397 \
  --at 36028797018963968
cmp out from_percentages

expect_exit 0 "$PROGRAM" --help
expect_text out usage
expect_text out 'check PLAN...'
expect_text out 'percentage of the lot'
expect_exit 0 "$PROGRAM" design --help
expect_text out 'percentage of the lot'
