#!/bin/sh
# Checks that an age or a least age of 0 is allowed, and that a negative one panics where it's passed
# in.
set -eu
mkdir -p tmp
trap 'rm -f tmp/least_age.stet tmp/lookup_age.stet' EXIT

cat > tmp/least_age.stet <<'END'
import coldswap { Policy }

fn main() {
  policy = Policy { cooldown: 0, budget: 1, min_age: -Env.args().size }
  Console.print("{policy.min_age}")
}
END
stet run tmp/least_age.stet | grep -x 0
stet run tmp/least_age.stet -- negative 2>&1 | grep 'not a valid Ticks'

# Takes the function, and the lists that come after the lookup.
check_lookup() {
  cat > tmp/lookup_age.stet <<END
import coldswap { Policy }

fn main() {
  age = -Env.args().size
  plan = coldswap.$1([10, 900], _ => age, $2, 0, Policy { cooldown: 0, budget: 1 })
  Console.print("{plan.swaps.size}")
}
END
  stet run tmp/lookup_age.stet | grep -x 0
  stet run tmp/lookup_age.stet -- negative 2>&1 | grep 'not a valid Ticks'
}

check_lookup plan '[]'
check_lookup plan_in_steps '[], []'
