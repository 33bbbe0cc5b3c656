// Plans for a device of a million blocks, checks SPEC.md's rules on the result, and prints the
// time.
import coldswap { PastSwap, Policy, Swap, Ticks }
import random

const block_count = 1 << 20
const now = 1_000_000_000

fn main() -> u8 {
  var rng = random.new(1)
  erase_counts = List.filled_by(block_count, _ => u32(rng.below(3_000)))
  ages: List<Ticks> = List.filled_by(block_count, _ => rng.below(now))
  history = List.filled_by(100_000, _ => {
    swap = Swap { from: rng.below(block_count), to: rng.below(block_count) }
    PastSwap { swap, at: now - rng.below(2_000) }
  })

  policy = Policy { cooldown: 1_000, budget: 200_000 }
  start = Clock.monotonic()
  plan = coldswap.plan(erase_counts, block => ages[block], history, now, policy)
  Console.print("planned {plan.swaps.size} swaps in {Clock.monotonic() - start}")

  var is_off_limits = List.filled(block_count, false)
  for past in history.filter(past => past.at + policy.cooldown > now) {
    is_off_limits[past.swap.from] = true
    is_off_limits[past.swap.to] = true
  }

  for swap in plan.swaps {
    if is_off_limits[swap.from] or is_off_limits[swap.to] {
      return failure("a block moved too soon or twice")
    }

    if erase_counts[swap.to] < erase_counts[swap.from] {
      return failure("data moved to a less worn block")
    }

    is_off_limits[swap.from] = true
    is_off_limits[swap.to] = true
  }

  if plan.swaps.size != policy.budget { return failure("the swaps don't match the budget") }
  skipped = plan.skip_reasons.count(reason => reason is not none)
  if skipped != block_count - 2 * plan.swaps.size {
    return failure("the reasons don't match the swaps")
  }

  0
}

fn failure(problem: Str) -> u8 {
  Console.print("failed: {problem}")
  1
}
