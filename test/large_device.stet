// Plans in both ways for a device of a million blocks, checks SPEC.md's rules on the results and
// their batches, and prints the times.
import coldswap { PastSwap, Policy, SteppedPlan, Swap, Ticks }
import random

const block_count = 1 << 20
const now = 1_000_000_000

fn main() -> u8 {
  var rng = random.new(1)
  erase_counts = List.filled_by(block_count, _ => u32(rng.below(3_000)))
  ages: List<Ticks> = List.filled_by(block_count, _ => rng.below(now))
  history = List.filled_by(100_000, _ => {
    swap = Swap { from: rng.below(block_count), to: rng.below(block_count) }
    PastSwap { swap, at: now - rng.below(2_000) }
  })

  policy = Policy { cooldown: 1_000, budget: 200_000 }
  start = Clock.monotonic()
  plan = coldswap.plan(erase_counts, block => ages[block], history, now, policy)
  Console.print("planned {plan.swaps.size} swaps in {Clock.monotonic() - start}")

  var is_off_limits = find_resting(history, policy)
  for swap in plan.swaps {
    if is_off_limits[swap.from] or is_off_limits[swap.to] {
      return failure("a block moved too soon or twice")
    }

    if erase_counts[swap.to] < erase_counts[swap.from] {
      return failure("data moved to a less worn block")
    }

    is_off_limits[swap.from] = true
    is_off_limits[swap.to] = true
  }

  if plan.swaps.size != policy.budget { return failure("the swaps don't match the budget") }
  skipped = plan.skip_reasons.count(reason => reason is not none)
  if skipped != block_count - 2 * plan.swaps.size {
    return failure("the reasons don't match the swaps")
  }

  if check_plan_in_steps(erase_counts, ages, history, policy) != 0 { return 1 }
  check_longest_batch()
}

// Every eighth block is free, which is too few for the budget.
fn check_plan_in_steps(
  erase_counts: [u32],
  ages: [Ticks],
  history: [PastSwap],
  policy: Policy,
) -> u8 {
  free_blocks = List.filled_by(block_count / 8, at => 8 * at)
  start = Clock.monotonic()
  plan = coldswap.plan_in_steps(
    erase_counts,
    block => if block % 8 == 0 { 0 } else { ages[block] },
    free_blocks,
    history,
    now,
    policy,
  )
  Console.print("planned {plan.swaps.size} swaps in steps in {Clock.monotonic() - start}")

  var is_off_limits = find_resting(history, policy)
  if plan.swaps.size != free_blocks.count(block => not is_off_limits[block]) {
    return failure("the swaps don't match the free blocks")
  }

  var is_erased = List.filled_by(block_count, block => block % 8 == 0)
  for swap in plan.swaps {
    for step in swap.steps() {
      match step {
        :copy_block(from, to) => {
          if is_off_limits[from] or is_off_limits[to] {
            return failure("a block moved too soon or twice")
          }

          if not is_erased[to] { return failure("a copy destroyed data") }
          is_erased[to] = false
        }
        :erase_block(block) => is_erased[block] = true
      }
    }

    for block in [swap.from, swap.to, swap.spare else swap.to] { is_off_limits[block] = true }
  }

  if is_erased.count(erased => erased) != free_blocks.size {
    return failure("the free blocks changed in number")
  }

  check_batch(plan, is_erased)
}

// Most of this plan's swaps have a spare. `ends_erased` is what running them one by one left.
fn check_batch(plan: SteppedPlan, ends_erased: [Bool]) -> u8 {
  var is_erased = List.filled_by(block_count, block => block % 8 == 0)
  for step in plan.batch() {
    match step {
      :copy_block(from, to) => {
        if is_erased[from] or not is_erased[to] { return failure("a batch's copy lost data") }
        is_erased[to] = false
      }
      :erase_block(block) => is_erased[block] = true
    }
  }

  if is_erased != ends_erased {
    return failure("the batch and the swaps left different blocks free")
  }

  0
}

// Each even block holds cold data, and each odd one is worn and free.
fn check_longest_batch() -> u8 {
  swap_count = 500_000
  plan = coldswap.plan_in_steps(
    List.filled_by(2 * swap_count, block => u32(if block % 2 == 0 { 10 } else { 900 })),
    block => if block % 2 == 0 { 500 } else { 0 },
    List.filled_by(swap_count, at => 2 * at + 1),
    [],
    1_000,
    Policy { cooldown: 100, budget: swap_count },
  )

  start = Clock.monotonic()
  batch = plan.batch()
  Console.print("gave a batch of {batch.size} steps in {Clock.monotonic() - start}")

  if batch.size != 1_000_000 { return failure("the batch doesn't have a million steps") }
  for at in 0..swap_count {
    if batch[at] != :copy_block(2 * at, 2 * at + 1)
        or batch[swap_count + at] != :erase_block(2 * at) {
      return failure("the batch is out of order")
    }
  }

  0
}

fn find_resting(history: [PastSwap], policy: Policy) -> List<Bool> {
  var is_resting = List.filled(block_count, false)
  for past in history.filter(past => past.at + policy.cooldown > now) {
    is_resting[past.swap.from] = true
    is_resting[past.swap.to] = true
  }

  is_resting
}

fn failure(problem: Str) -> u8 {
  Console.print("failed: {problem}")
  1
}
