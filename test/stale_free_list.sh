#!/bin/sh
# Checks that README.md's first example in steps refuses a stale list of free blocks, and runs no step.
set -eu
mkdir -p tmp
trap 'rm -f tmp/stale.stet tmp/stale.out tmp/stale.err' EXIT

# Takes which example to run, a block that it lists as free, and when that block was written.
expect_refused() {
  awk -v wanted="$1" -v write="  written_at[$2] = $3" '
    /^```/ { inside = $0 == "```stet" && ++seen == wanted; next }
    inside && /^  policy = / { print write }
    inside { sub("^import flash/", "import "); print }
  ' README.md > tmp/stale.stet

  if stet run tmp/stale.stet > tmp/stale.out 2> tmp/stale.err; then
    echo "example $1 wasn't refused, though block $2 was written at tick $3:"
    cat tmp/stale.out
    exit 1
  fi

  grep "block $2 is listed as free, but holds data" tmp/stale.err
  test ! -s tmp/stale.out
}

expect_refused 2 3 990
