#!/bin/sh
# Checks that each example in README.md prints the text that's shown below it.
set -eu
. test/readme_helpers.sh
mkdir -p tmp
trap 'rm -f tmp/example.stet tmp/example.out' EXIT

numbers=$(example_numbers)
test -n "$numbers"
for n in $numbers; do
  example "$n" > tmp/example.stet
  stet run tmp/example.stet > tmp/example.out
  fenced text "$n" | diff - tmp/example.out
done
