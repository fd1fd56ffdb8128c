#!/bin/sh
# Terms that the built program, $PROGRAM, has to answer within 10 seconds. It runs in an empty folder.
set -eu

# Runs the program with these arguments, and compares what it prints with the standard input.
expect_report() {
  expected_code=$1
  shift
  code=0
  timeout 10 "$PROGRAM" "$@" > out < /dev/null || code=$?
  if [ "$code" != "$expected_code" ]; then
    echo "$*: expected exit code $expected_code, but got $code (124 means that time ran out)"
    exit 1
  fi

  diff - out
}

# A lot that's nearly all defective.
expect_report 0 design --lot 10000 --good 9999 --bad 10000 --supplier-risk 5% \
  --buyer-risk 10% <<'END'
A lot of 10,000 parts is good with 9,999 or fewer defective, and bad with 10,000 or more.

One-stage plan 9500:9499
  Test 9,500 parts. Accept with 9,499 or fewer defective. Reject with 9,500 or more.
  Supplier's risk of a good lot being rejected: 5.00% (limit 5%)
  Buyer's risk of a bad lot being accepted: 0% (limit 10%)

Two-stage plan 4750:4749/4751+4750:9499
  Test 4,750 parts. Accept with 4,749 or fewer defective. Don't reject yet.
  Otherwise test 4,750 more. Accept with 9,499 or fewer defective in all. Reject with 9,500 or more.
  Average workload: 7,243.8 parts for a good lot, 9,500.0 for a bad one
  Supplier's risk of a good lot being rejected: 5.00% (limit 5%)
  Buyer's risk of a bad lot being accepted: 0% (limit 10%)

 Defective        One-stage   Average  Two-stage   Average
in the lot          accepts  workload    accepts  workload
         0             100%   9,500.0       100%   4,750.0
     9,997           99.99%   9,500.0     99.99%   5,437.2
     9,998           99.75%   9,500.0     99.75%   6,059.1
     9,999  good     95.00%   9,500.0     95.00%   7,243.8
    10,000  bad          0%   9,500.0         0%   9,500.0

Recommended: 4750:4749/4751+4750:9499
After testing, run: lotplan verdict 4750:4749/4751+4750:9499 FOUND [FOUND-IN-SECOND]
END
