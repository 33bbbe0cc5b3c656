#!/bin/sh
# Checks that each of README.md's examples in steps refuses a stale list of free blocks, and runs no
# step. Left as it is, each has to end with a record that agrees with its list.
set -eu
. test/readme_helpers.sh
mkdir -p tmp
trap 'rm -f tmp/stale.stet tmp/stale.out tmp/stale.err' EXIT

# Takes which example to run, a block that it lists as free, and when that block was written.
expect_refused() {
  example_with "$1" "written_at[$2] = $3" > tmp/stale.stet
  if stet run tmp/stale.stet > tmp/stale.out 2> tmp/stale.err; then
    echo "example $1 wasn't refused, though block $2 was written at tick $3:"
    cat tmp/stale.out
    exit 1
  fi

  grep "block $2 is listed as free, but holds data" tmp/stale.err
  test ! -s tmp/stale.out
}

# Takes which example to run.
expect_record_kept() {
  check='  for block, at in written_at { if (at is none) != free_blocks.has(block) { panic("stale") } }'
  example "$1" | awk -v check="$check" '/^}/ { print check } 1' > tmp/stale.stet
  stet run tmp/stale.stet > tmp/stale.out
}

for n in $(example_numbers); do
  example "$n" | grep -q plan_in_steps || continue
  expect_record_kept "$n"
  listed=$(example "$n" | grep 'var free_blocks' | grep -o '[0-9][0-9]*')
  for block in $listed; do
    for tick in 0 990 now; do expect_refused "$n" "$block" "$tick"; done
  done
done
