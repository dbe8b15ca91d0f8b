#!/bin/sh
# A program that adds this package can be released. Its release proves again whichever of the
# package's claims it relies on, and that can fail where the package's own release passes.
set -eu

package=$PWD
work=$(mktemp -d)
trap 'rm -rf "$work"' EXIT

quietly() {
  "$@" >"$work/log" 2>&1 || {
    cat "$work/log" >&2
    exit 1
  }
}

# This takes a language, and prints that block of README.md's example with the given number.
readme_block() {
  awk -v fence="\`\`\`$1" -v wanted="$2" '
    /^```/ { count += ($0 == "```stet"); is_inside = ($0 == fence && count == wanted); next }
    is_inside
  ' "$package/README.md"
}

# Releases the program on standard input as the project's only source, and runs it.
release_and_run() {
  echo "releasing $1"
  cat >src/main.stet
  quietly stet release
  out/main >"$work/printed"
}

quietly stet new "$work/caller" tool empty
cd "$work/caller"
quietly stet add "$package" local/onestack

for example in $(seq "$(grep -c '^```stet$' "$package/README.md")"); do
  readme_block stet "$example" | release_and_run "README.md's example $example"
  readme_block text "$example" | diff - "$work/printed"
done

for caller in "$package"/test_programs/callers/*.stet; do
  sed 's|^import onestack|import local/onestack|' "$caller" | release_and_run "${caller##*/}"
done
