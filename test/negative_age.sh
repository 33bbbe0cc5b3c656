#!/bin/sh
# Checks that a least age of 0 is allowed, and that a negative one panics where it's passed in.
set -eu
mkdir -p tmp
trap 'rm -f tmp/least_age.stet' EXIT

cat > tmp/least_age.stet <<'END'
import coldswap { Policy }

fn main() {
  policy = Policy { cooldown: 0, budget: 1, min_age: -Env.args().size }
  Console.print("{policy.min_age}")
}
END
stet run tmp/least_age.stet | grep -x 0
stet run tmp/least_age.stet -- negative 2>&1 | grep 'not a valid Ticks'
