#!/bin/sh
# Checks that each of README.md's examples gives an age of 1 to data that's dated now or later, as
# it may be after the clock is reset.
set -eu
. test/readme_helpers.sh
mkdir -p tmp
trap 'rm -f tmp/reset.stet tmp/reset.out tmp/reset.expected' EXIT

# Takes which example to run, and a line to run before it plans.
run_after() {
  example_with "$1" "$2" > tmp/reset.stet
  stet run tmp/reset.stet
}

run_after 1 'written_at[2] = 12_000' > tmp/reset.out
diff - tmp/reset.out <<'END'
exchange the data on blocks 0 and 1
block 2 stays: no_partner
block 3 stays: already_worn
block 4 stays: no_partner
block 5 stays: cooling_down(9800)
block 6 stays: cooling_down(9800)
END

# Takes which example to run, the blocks to date, and their date.
run_dated() {
  run_after "$1" "for block in $2 { written_at[block] = $3 }"
}

# Takes which example's blocks to list. It leaves out those that are erased.
blocks_with_data() {
  example "$1" | sed -n 's/.*var written_at.*= \[\(.*\)\].*/\1/p' | tr , '\n' | awk '!/none/ { print NR - 1 }'
}

# Each block's data is dated alone, and then all of it together.
for n in $(example_numbers); do
  blocks=$(blocks_with_data "$n")
  test -n "$blocks"
  for dated in $blocks "$(echo $blocks | tr ' ' ,)"; do
    run_dated "$n" "[$dated]" 'now - 1' > tmp/reset.expected
    for date in now 'now + 1' 'Int.max_value()'; do
      echo "example $n, with blocks [$dated] dated $date"
      run_dated "$n" "[$dated]" "$date" > tmp/reset.out
      diff tmp/reset.expected tmp/reset.out
    done
  done
done
