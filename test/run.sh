#!/bin/sh
# The built program's output and exit codes, for everyday commands. speed.sh has the large ones.
set -eu
. "$(dirname "$0")/helpers.sh"

# The plan that design recommends is one that verdict takes.
run 0 design --lot 1000 --good 10 --bad 50 $risks
plan=$(sed -n 's/^Recommended: //p' out)
run 3 verdict "$plan" 2
expect_text 'Sample again'
run 0 verdict "$plan" 2 1
expect_text 'Accept the lot'
run 1 verdict "$plan" 2 2
expect_text 'Reject the lot'

run 0 --help
expect_text usage
expect_text 'check PLAN...'
expect_text 'percentage of the lot'
run 0 design --help
expect_text 'percentage of the lot'
