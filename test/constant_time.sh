#!/bin/sh
# Admitting a start takes constant time, and so does keeping a job to its work and holds: the calls
# run exactly as many instructions in a large system as in a small one. Unlike a time, that count
# doesn't depend on the machine's load or cache.
set -eu

if ! command -v valgrind >/dev/null; then
  echo "counting instructions needs valgrind" >"$SKIP_FILE"
  exit 0
fi

work=$(mktemp -d)
trap 'rm -rf "$work"' EXIT

# These take a program in test_programs/, and the function whose instructions are counted.
instructions() {
  valgrind --quiet --tool=callgrind --toggle-collect="*$2*" \
    --callgrind-out-file="$work/counts" "$work/$1" "$3" || exit 1
  sed -n 's/^totals: //p' "$work/counts"
}

expect_constant() {
  # An optimized build would inline the function.
  stet build "test_programs/$1.stet" --dev -o "$work/$1"

  small=$(instructions "$1" "$2" 2)
  if ! [ "$small" -gt 0 ]; then
    echo "no instructions were counted in $2" >&2
    exit 1
  fi

  for size in 30 1000; do
    large=$(instructions "$1" "$2" "$size")
    if [ "$large" != "$small" ]; then
      echo "$2 ran $small instructions at size 2, but $large at size $size" >&2
      exit 1
    fi
  done
}

expect_constant counted_starts counted_dispatch
expect_constant counted_holds counted_calls
