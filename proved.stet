// This file is only here for its proofs, and the package's users can't import it.
//
// `plan` can't make claims about what its lookup answers, since a lookup may read a device and give
// a new answer each time. So they're made here, of a lookup that reads any list of ages.

// coldswap.stet doesn't import this file, so its own `must be proved` doesn't reach these claims.
must be proved

import ./batch_model { is_safe_run }
import ./coldswap {
  FreeBlockHoldsData, Plan, PastSwap, Policy, SkipReason, Step, SteppedPlan, Ticks, UnknownBlock,
  UnknownFreeBlock, has_rested, names_only_known_blocks,
}
import ./flash_model {
  after_steps, after_swaps, device_with, free_count, has_all_data, is_safe_at_every_step, was_made,
}
import ./spares
import ./steps { involves }
import ./wear_range
import ./pairing { Limits, age_at, is_most_urgent_first, is_useful, moves }

pub fn plan_with_ages(
  erase_counts: [u32],
  ages: [Ticks?],
  history: [PastSwap],
  now: Ticks,
  policy: Policy,
) -> Plan {
  require ages.size == erase_counts.size
  spec movable = ages_of_rested(ages, history, now, policy.cooldown)
  spec midpoint = wear_range.midpoint(erase_counts, movable)
  spec limits = Limits {
    max_source_wear: midpoint,
    min_wear_gap: policy.min_wear_gap,
    min_age: policy.min_age,
  }

  claim never panics
  claim terminates
  claim succeeds == names_only_known_blocks(history, erase_counts.size)

  // Each swap is useful, and is the most urgent one that's left.
  claim if succeeds {
    every swap in result.swaps { is_useful(erase_counts, movable, limits, swap.from, swap.to) }
  }

  claim if succeeds {
    is_most_urgent_first(erase_counts, movable, limits, result.swaps)
  }

  // Data that's newer than the least age is never a swap's cold data.
  claim if succeeds {
    every swap in result.swaps { age_at(ages, swap.from) >= policy.min_age }
  }

  // No budget is left unused while a useful swap remains.
  claim if succeeds and result.swaps.size < policy.budget {
    pairing.leaves_nothing_useful(erase_counts, movable, limits, result.swaps)
  }

  // A block is called unavailable exactly when it has rested and has no age.
  claim if succeeds {
    every block, reason in result.skip_reasons {
      (reason == :unavailable)
        == (ages[block] is none and has_rested(history, block, now, policy.cooldown))
    }
  }

  // A block that's called already worn is above the midpoint, and one with no partner isn't.
  claim if succeeds {
    every block, reason in result.skip_reasons {
      (reason != :already_worn or erase_counts[block] > midpoint)
        and (reason != :no_partner or erase_counts[block] <= midpoint)
    }
  }

  // However many blocks are free, and however new they are, they can't make all of the data count
  // as already worn.
  claim if succeeds {
    every block, reason in result.skip_reasons {
      if reason == :already_worn and age_at(movable, block) > 0 {
        any other in 0..ages.size {
          age_at(movable, other) > 0 and erase_counts[other] < erase_counts[block]
        }
      }
    }
  }

  // No two blocks that were skipped for one of those reasons could be usefully swapped.
  claim if succeeds {
    every from, from_reason in result.skip_reasons {
      every to, to_reason in result.skip_reasons {
        if from_reason is some(:no_partner | :already_worn)
            and to_reason is some(:no_partner | :already_worn) {
          not is_useful(erase_counts, movable, limits, from, to)
        }
      }
    }
  }

  // `plan` works out its own list of movable ages, which is equal to this one.
  prove every same: [Ticks?] {
    if same.size == movable.size
        and every block in 0..movable.size { same[block] == movable[block] } {
      same == movable and wear_range.midpoint(erase_counts, same) == midpoint
    }
  }

  coldswap.plan(erase_counts, block => ages[block], history, now, policy)
}

pub data Unreadable { block: Int }

// A generic function is only proved for the types that it's given, so this gives `plan` a lookup
// that can fail, for any choice of blocks.
pub fn plan_with_failures(
  erase_counts: [u32],
  ages: [Ticks?],
  is_readable: [Bool],
  history: [PastSwap],
  now: Ticks,
  policy: Policy,
) -> Plan {
  require ages.size == erase_counts.size, is_readable.size == erase_counts.size

  // A failure is never hidden, and a block that's cooling down can't cause one.
  claim succeeds
    == (names_only_known_blocks(history, erase_counts.size)
      and every block in 0..erase_counts.size {
        is_readable[block] or not has_rested(history, block, now, policy.cooldown)
      })

  // The failure that's passed on is one that the lookup gave.
  claim if fails Unreadable { block: failed } {
    0 <= failed < erase_counts.size
      and not is_readable[failed]
      and has_rested(history, failed, now, policy.cooldown)
  }

  claim (fails UnknownBlock) == not names_only_known_blocks(history, erase_counts.size)

  // A lookup that could have failed, but didn't, gives the same plan as one that can't.
  claim if succeeds {
    result == plan_with_ages(erase_counts, ages, history, now, policy)
  }

  coldswap.plan(erase_counts, block => {
    if not is_readable[block] { fail Unreadable { block } }
    ages[block]
  }, history, now, policy)
}

// A caller who records a plan's swaps isn't told to move any of their blocks before the cooldown is
// over, however the wear and the ages have changed by then.
pub fn plan_again(
  made: Plan,
  made_at: Ticks,
  erase_counts: [u32],
  ages: [Ticks?],
  history: [PastSwap],
  now: Ticks,
  policy: Policy,
) -> Plan {
  require ages.size == erase_counts.size
  claim if succeeds and now - made_at < policy.cooldown {
    every swap in result.swaps {
      not moves(made.swaps, swap.from) and not moves(made.swaps, swap.to)
    }
  }

  recorded = made.swaps.map(swap => PastSwap { swap, at: made_at })
  coldswap.plan(erase_counts, block => ages[block], history + recorded, now, policy)
}

// The budget only cuts a plan short, and the blocks that it cuts are the ones called over budget.
pub fn plan_with_and_without_budget(
  erase_counts: [u32],
  ages: [Ticks?],
  history: [PastSwap],
  now: Ticks,
  policy: Policy,
) -> (Plan, Plan) {
  require ages.size == erase_counts.size
  claim if succeeds { result.0.swaps == result.1.swaps.first_items(policy.budget) }
  claim if succeeds {
    every block, reason in result.0.skip_reasons {
      (reason == :over_budget)
        == (moves(result.1.swaps, block) and not moves(result.0.swaps, block))
    }
  }

  unlimited = Policy { ..policy, budget: Int.max_value() }
  (
    coldswap.plan(erase_counts, block => ages[block], history, now, policy),
    coldswap.plan(erase_counts, block => ages[block], history, now, unlimited),
  )
}

// Dropping the swaps that have cooled down, as README.md's example does, changes no later plan,
// whatever swaps are recorded after that. It can only hide an unknown block that they named.
pub fn plan_with_and_without_old_swaps(
  erase_counts: [u32],
  ages: [Ticks?],
  history: [PastSwap],
  dropped_at: Ticks,
  dropped_by_cooldown: Ticks,
  recorded_since: [PastSwap],
  now: Ticks,
  policy: Policy,
) -> (Plan, Plan) {
  require ages.size == erase_counts.size
  require now >= dropped_at, policy.cooldown <= dropped_by_cooldown
  claim succeeds == names_only_known_blocks(history + recorded_since, erase_counts.size)
  claim if succeeds { result.0 == result.1 }

  var kept = copy history
  kept.retain(past => past.is_cooling_down(dropped_at, dropped_by_cooldown))
  (
    coldswap.plan(erase_counts, block => ages[block], history + recorded_since, now, policy),
    coldswap.plan(erase_counts, block => ages[block], kept + recorded_since, now, policy),
  )
}

// The history can be in any order.
pub fn plan_with_history_reordered(
  erase_counts: [u32],
  ages: [Ticks?],
  history: [PastSwap],
  reordered: [PastSwap],
  now: Ticks,
  policy: Policy,
) -> (Plan, Plan) {
  require ages.size == erase_counts.size
  require history.all(past => reordered.has(past)), reordered.all(past => history.has(past))
  claim succeeds == names_only_known_blocks(history, erase_counts.size)
  claim if succeeds { result.0 == result.1 }

  (
    coldswap.plan(erase_counts, block => ages[block], history, now, policy),
    coldswap.plan(erase_counts, block => ages[block], reordered, now, policy),
  )
}

pub fn plan_in_steps_with_ages(
  erase_counts: [u32],
  ages: [Ticks?],
  free_blocks: [Int],
  history: [PastSwap],
  now: Ticks,
  policy: Policy,
) -> SteppedPlan {
  require ages.size == erase_counts.size
  spec movable = ages_of_rested(ages, history, now, policy.cooldown)
  spec is_usable =
    range_list(0, ages.size).map(block => free_blocks.has(block) and age_at(movable, block) >= 0)

  claim never panics
  claim terminates
  claim succeeds
    == (names_only_known_blocks(history, erase_counts.size) and every block in free_blocks {
      0 <= block < erase_counts.size and age_at(movable, block) <= 0
    })

  // Each failure names a block that it's true of.
  claim if fails UnknownFreeBlock { block: failed } {
    free_blocks.has(failed) and not (0 <= failed < erase_counts.size)
  }

  claim if fails FreeBlockHoldsData { block: failed } {
    free_blocks.has(failed) and age_at(movable, failed) > 0
  }

  claim if fails UnknownBlock(_) { not names_only_known_blocks(history, erase_counts.size) }

  claim if succeeds {
    spares.each_takes_its_block(result.swaps, erase_counts, is_usable)
  }

  coldswap.plan_in_steps(erase_counts, block => ages[block], free_blocks, history, now, policy)
}

// What a plan's steps do to a device on which just the listed blocks are erased.
pub fn plan_for_device(
  erase_counts: [u32],
  ages: [Ticks?],
  free_blocks: [Int],
  history: [PastSwap],
  now: Ticks,
  policy: Policy,
) -> SteppedPlan {
  require ages.size == erase_counts.size
  spec start = device_with(erase_counts.size, free_blocks)

  // Wherever they're cut off, all data is whole on some block, and no copy is onto data.
  claim if succeeds { is_safe_at_every_step(start, result.swaps) }
  claim if succeeds { has_all_data(start, after_swaps(start, result.swaps), none) }

  claim if succeeds {
    free_count(after_swaps(start, result.swaps)) == free_count(start)
  }

  claim if succeeds {
    every swap in result.swaps { was_made(start, after_swaps(start, result.swaps), swap) }
  }

  plan =
    coldswap.plan_in_steps(erase_counts, block => ages[block], free_blocks, history, now, policy)
  proof flash_model.swaps_are_safe(start, plan.swaps)
  plan
}

// What a plan's batch does to the same device.
pub fn batch_for_device(
  erase_counts: [u32],
  ages: [Ticks?],
  free_blocks: [Int],
  history: [PastSwap],
  now: Ticks,
  policy: Policy,
) -> List<Step> {
  require ages.size == erase_counts.size
  spec start = device_with(erase_counts.size, free_blocks)

  // Wherever it's cut off, all data is whole on some block, and no copy is onto data.
  claim if succeeds { is_safe_run(start, start, result) }

  // It leaves the device just as running one swap at a time does.
  claim if succeeds {
    after_steps(start, result) == after_swaps(
      start,
      plan_for_device(erase_counts, ages, free_blocks, history, now, policy).swaps,
    )
  }

  plan = plan_for_device(erase_counts, ages, free_blocks, history, now, policy)
  proof batch_model.batch_is_safe(start, plan.swaps)
  plan.batch()
}

// A plan in steps follows what `plan` would do on an unlimited budget, which is the second result.
pub fn plan_in_both_ways(
  erase_counts: [u32],
  ages: [Ticks?],
  free_blocks: [Int],
  history: [PastSwap],
  now: Ticks,
  policy: Policy,
) -> (SteppedPlan, Plan) {
  require ages.size == erase_counts.size
  claim if succeeds {
    result.0.swaps.size <= result.1.swaps.size and every i, swap in result.0.swaps {
      swap.from == result.1.swaps[i].from and swap.to == result.1.swaps[i].to
    }
  }

  // So its cold data is never newer than the least age either.
  claim if succeeds {
    every swap in result.0.swaps { age_at(ages, swap.from) >= policy.min_age }
  }

  // It only stops short of both that and the budget if every usable block is taken.
  claim if succeeds and result.0.swaps.size < min(result.1.swaps.size, policy.budget) {
    every block in free_blocks {
      if age_at(ages, block) >= 0 and has_rested(history, block, now, policy.cooldown) {
        involves(result.0.swaps, block)
      }
    }
  }

  // A block that's left alone, and isn't over budget, has no free block if `plan` would swap it.
  // Otherwise it has `plan`'s reason.
  claim if succeeds {
    every block, reason in result.0.skip_reasons {
      if reason is not none and reason != :over_budget {
        reason
          == if moves(result.1.swaps, block) {
            some(SkipReason.no_free_block)
          } else {
            result.1.skip_reasons[block]
          }
      }
    }
  }

  unlimited = Policy { ..policy, budget: Int.max_value() }
  (
    coldswap.plan_in_steps(erase_counts, block => ages[block], free_blocks, history, now, policy),
    coldswap.plan(erase_counts, block => ages[block], history, now, unlimited),
  )
}

// The budget only cuts a plan in steps short. The blocks that it cuts, spares included, are the
// ones called over budget.
pub fn plan_in_steps_with_and_without_budget(
  erase_counts: [u32],
  ages: [Ticks?],
  free_blocks: [Int],
  history: [PastSwap],
  now: Ticks,
  policy: Policy,
) -> (SteppedPlan, SteppedPlan) {
  require ages.size == erase_counts.size
  claim if succeeds { result.0.swaps == result.1.swaps.first_items(policy.budget) }
  claim if succeeds {
    every block, reason in result.0.skip_reasons {
      (reason == :over_budget)
        == (involves(result.1.swaps, block) and not involves(result.0.swaps, block))
    }
  }

  unlimited = Policy { ..policy, budget: Int.max_value() }
  (
    coldswap.plan_in_steps(erase_counts, block => ages[block], free_blocks, history, now, policy),
    coldswap.plan_in_steps(
      erase_counts,
      block => ages[block],
      free_blocks,
      history,
      now,
      unlimited,
    ),
  )
}

// Once a plan's swaps are recorded, neither way of planning uses any of their blocks, spares
// included, before the cooldown is over.
pub fn plan_again_after_steps(
  made: SteppedPlan,
  made_at: Ticks,
  erase_counts: [u32],
  ages: [Ticks?],
  free_blocks: [Int],
  history: [PastSwap],
  now: Ticks,
  policy: Policy,
) -> (SteppedPlan, Plan) {
  require ages.size == erase_counts.size
  claim if succeeds and now - made_at < policy.cooldown {
    every block in 0..erase_counts.size {
      if involves(made.swaps, block) {
        not involves(result.0.swaps, block) and not moves(result.1.swaps, block)
      }
    }
  }

  recorded = history + made.swaps.map(swap => PastSwap.of(swap, made_at))
  (
    coldswap.plan_in_steps(erase_counts, block => ages[block], free_blocks, recorded, now, policy),
    coldswap.plan(erase_counts, block => ages[block], recorded, now, policy),
  )
}

// Dropping the swaps that have cooled down changes no later plan in steps either.
pub fn plan_in_steps_with_and_without_old_swaps(
  erase_counts: [u32],
  ages: [Ticks?],
  free_blocks: [Int],
  history: [PastSwap],
  dropped_at: Ticks,
  dropped_by_cooldown: Ticks,
  recorded_since: [PastSwap],
  now: Ticks,
  policy: Policy,
) -> (SteppedPlan, SteppedPlan) {
  require ages.size == erase_counts.size
  require now >= dropped_at, policy.cooldown <= dropped_by_cooldown
  claim if succeeds { result.0 == result.1 }

  var kept = copy history
  kept.retain(past => past.is_cooling_down(dropped_at, dropped_by_cooldown))
  (
    coldswap.plan_in_steps(
      erase_counts,
      block => ages[block],
      free_blocks,
      history + recorded_since,
      now,
      policy,
    ),
    coldswap.plan_in_steps(
      erase_counts,
      block => ages[block],
      free_blocks,
      kept + recorded_since,
      now,
      policy,
    ),
  )
}

// The ages, with none for each block that's cooling down.
spec fn ages_of_rested(ages: [Ticks?], history: [PastSwap], now: Int, cooldown: Int) -> [Ticks?] {
  range_list(0, ages.size)
    .map(block => if has_rested(history, block, now, cooldown) { ages[block] } else { none })
}
