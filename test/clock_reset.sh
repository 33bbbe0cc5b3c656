#!/bin/sh
# Checks that README.md's first example still plans if a block's data is dated after now.
set -eu
mkdir -p tmp
trap 'rm -f tmp/reset.stet tmp/reset.out' EXIT

# Takes which example to print. Inside its own folder, the package has no scope in its name.
example() {
  awk -v wanted="$1" '
    /^```/ { inside = $0 == "```stet" && ++seen == wanted; next }
    inside { sub("^import flash/", "import "); print }
  ' README.md
}

# Takes which example to run, and a line to run before it plans.
run_after() {
  example "$1" | awk -v line="  $2" '/^  policy = / { print line } 1' > tmp/reset.stet
  stet run tmp/reset.stet
}

run_after 1 'written_at[2] = 12_000' > tmp/reset.out
diff - tmp/reset.out <<'END'
exchange the data on blocks 0 and 1
block 2 stays: no_partner
block 3 stays: already_worn
block 4 stays: no_partner
block 5 stays: cooling_down(9800)
block 6 stays: cooling_down(9800)
END
