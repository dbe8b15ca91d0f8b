#!/bin/sh
# Within seconds, the check decides 100 jobs at a load of 99%, and up to 1,000 that mix fast and slow
# ones at up to 90%. It also ends on the largest sets, and on those that it has to give up on.
set -eu

work=$(mktemp -d)
trap 'rm -rf "$work"' EXIT

stet build test_programs/large_checks.stet -o "$work/checks"
"$work/checks"
