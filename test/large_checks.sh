#!/bin/sh
# The check decides 100 jobs at a load of 99% within seconds, and ends on the hardest sets too.
set -eu

work=$(mktemp -d)
trap 'rm -rf "$work"' EXIT

stet build bench/checks.stet -o "$work/checks"
"$work/checks"
