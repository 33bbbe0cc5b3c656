#!/bin/sh
# Checks that each example in README.md prints the text that's shown below it.
set -eu
mkdir -p tmp
trap 'rm -f tmp/example.stet tmp/example.out' EXIT

# Takes the language of a fenced block, and which one of those to print.
fenced() {
  awk -v fence="\`\`\`$1" -v wanted="$2" '
    /^```/ { inside = $0 == fence && ++seen == wanted; next }
    inside
  ' README.md
}

count=$(grep -c '^```stet$' README.md)
for n in $(seq "$count"); do
  # Inside its own folder, the package has no scope in its name.
  fenced stet "$n" | sed 's|^import flash/coldswap|import coldswap|' > tmp/example.stet
  stet run tmp/example.stet > tmp/example.out
  fenced text "$n" | diff - tmp/example.out
done
