#!/bin/sh
# Checks that a lookup which reads the caller's state compiles, and one which changes it doesn't.
set -eu
mkdir -p tmp

# Takes the function, the lookup's body, and the lists that come after the lookup.
check_lookup() {
  cat > tmp/misuse.stet <<END
import coldswap { Policy, Ticks }

fn main() {
  var ages: List<Ticks> = [500, 1]
  ages[0] += 1
  _ = coldswap.$1([10, 900], block => $2, $3, 0, Policy { cooldown: 0, budget: 1 })
}
END
  stet check tmp/misuse.stet 2>&1
}

trap 'rm -f tmp/misuse.stet' EXIT
check_lookup plan 'ages[block]' '[]'
check_lookup plan 'replace(edit ages[block], 0)' '[]' | grep capture-edited
check_lookup plan_in_steps 'ages[block]' '[], []'
check_lookup plan_in_steps 'replace(edit ages[block], 0)' '[], []' | grep capture-edited
