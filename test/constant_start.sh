#!/bin/sh
# Admitting a start takes constant time: dispatch runs exactly as many instructions in a large
# system as in a small one. Unlike a time, that count doesn't depend on the machine's load or cache.
set -eu

if ! command -v valgrind >/dev/null; then
  echo "counting instructions needs valgrind" >"$SKIP_FILE"
  exit 0
fi

work=$(mktemp -d)
trap 'rm -rf "$work"' EXIT

# An optimized build would inline the function whose instructions are counted.
stet build bench/starts.stet --dev -o "$work/starts"

instructions() {
  valgrind --quiet --tool=callgrind --toggle-collect='*counted_dispatch*' \
    --callgrind-out-file="$work/counts" "$work/starts" "$1" || exit 1
  sed -n 's/^totals: //p' "$work/counts"
}

small=$(instructions 2)
if ! [ "$small" -gt 0 ]; then
  echo "no instructions were counted" >&2
  exit 1
fi

for size in 30 1000; do
  large=$(instructions "$size")
  if [ "$large" != "$small" ]; then
    echo "dispatch ran $small instructions at size 2, but $large at size $size" >&2
    exit 1
  fi
done
