// Turns the blocks' ages into a plan: its swaps, cut to the budget, and a reason for each other
// block.

part of coldswap

fn plan_from_ages(
  erase_counts: [u32],
  ages: [Ticks?],
  cooling_since: [Ticks?],
  policy: Policy,
) -> Plan {
  require ages.size == erase_counts.size, cooling_since.size == erase_counts.size
  spec wear_limits = limits_for(erase_counts, ages, policy)
  spec all_swaps = pairing.pair_up(erase_counts, ages, wear_limits)
  claim result.swaps == all_swaps.first_items(policy.budget)
  claim every block, reason in result.skip_reasons {
    (reason == :over_budget) == (moves(all_swaps, block) and not moves(result.swaps, block))
  }

  claim result.skip_reasons.size == ages.size
  claim every block, reason in result.skip_reasons {
    if moves(result.swaps, block) {
      reason is none
    } else if not moves(all_swaps, block) {
      is_worn = erase_counts[block] > wear_limits.max_source_wear
      reason == reason_if_unpaired(cooling_since[block], ages[block], is_worn)
    }
  }

  claim every block, reason in result.skip_reasons {
    (reason == :unavailable) == (cooling_since[block] is none and ages[block] is none)
  }

  claim every block, reason in result.skip_reasons {
    (reason != :already_worn or erase_counts[block] > wear_limits.max_source_wear)
      and (reason != :no_partner or erase_counts[block] <= wear_limits.max_source_wear)
  }

  limits = limits_for(erase_counts, ages, policy)
  var skip_reasons = List.filled_by(ages.size, block => {
    is_worn = erase_counts[block] > limits.max_source_wear
    some(reason_if_unpaired(cooling_since[block], ages[block], is_worn))
  })

  var swaps = pairing.pair_up(erase_counts, ages, limits)
  fit_to_budget(edit swaps, edit skip_reasons, policy.budget, without_spare)
  Plan { swaps, skip_reasons }
}

// Starts from the plain plan on an unlimited budget, and gives its swaps their free blocks.
fn plan_steps_from_ages(
  erase_counts: [u32],
  ages: [Ticks?],
  cooling_since: [Ticks?],
  is_usable: [Bool],
  policy: Policy,
) -> SteppedPlan {
  require ages.size == erase_counts.size, cooling_since.size == erase_counts.size
  require is_usable.size == erase_counts.size
  proved require every block in 0..ages.size {
    if is_usable[block] { ages[block] == 0 and cooling_since[block] is none }
  }

  spec pairs = pairing.pair_up(erase_counts, ages, limits_for(erase_counts, ages, policy))
  spec all_swaps = spares.assign(pairs, erase_counts, is_usable)
  claim are_disjoint(result.swaps)
  claim result.swaps == all_swaps.first_items(policy.budget)
  claim result.skip_reasons.size == ages.size
  claim every block, reason in result.skip_reasons {
    (reason is none) == involves(result.swaps, block)
  }

  claim every block, reason in result.skip_reasons {
    (reason == :over_budget) == (involves(all_swaps, block) and not involves(result.swaps, block))
  }

  claim result.swaps.size <= pairs.size
    and every i, swap in result.swaps { swap.from == pairs[i].from and swap.to == pairs[i].to }

  claim if result.swaps.size < min(pairs.size, policy.budget) {
    every block in 0..is_usable.size {
      if is_usable[block] { involves(result.swaps, block) }
    }
  }

  spec plain =
    plan_from_ages(erase_counts, ages, cooling_since, Policy { ..policy, budget: Int.max_value() })
  claim every block, reason in result.skip_reasons {
    if reason is not none and reason != :over_budget {
      reason == (plain.skip_reasons[block] else SkipReason.no_free_block)
    }
  }

  claim spares.each_takes_its_block(result.swaps, erase_counts, is_usable)
  claim every swap in result.swaps {
    pairing.age_at(ages, swap.from) > 0 and pairing.age_at(ages, swap.to) >= 0
  }

  unlimited = Policy { ..policy, budget: Int.max_value() }
  wanted = plan_from_ages(erase_counts, ages, cooling_since, unlimited)
  var swaps = spares.assign(wanted.swaps, erase_counts, is_usable)

  // A block that the plain plan swaps keeps this reason if its swap got no free block.
  var skip_reasons = wanted.skip_reasons.map(reason => some(reason else SkipReason.no_free_block))
  fit_to_budget(edit swaps, edit skip_reasons, policy.budget, swap => swap)
  SteppedPlan { swaps, skip_reasons }
}

// Cuts either kind of swaps to the budget. The blocks of those that are kept lose their reasons,
// and the blocks of the rest are over budget. `blocks_of` gives a swap's source, target and any
// spare.
fn fit_to_budget<S: Plain + Equal>(
  edit swaps: List<S>,
  edit skip_reasons: List<SkipReason?>,
  budget: Budget,
  blocks_of: pure fn(S) -> SteppedSwap,
) {
  proved require are_disjoint(swaps.map(blocks_of))
    and are_on_device(swaps.map(blocks_of), skip_reasons.size)
  claim swaps == (old swaps).first_items(budget)
  claim skip_reasons.size == (old skip_reasons).size
  claim every block, reason in skip_reasons {
    if any swap in swaps { blocks_of(swap).has_block(block) } {
      reason is none
    } else if any swap in old swaps { blocks_of(swap).has_block(block) } {
      reason == :over_budget
    } else {
      reason == (old skip_reasons)[block]
    }
  }

  for rank, swap in swaps {
    invariant every block in 0..skip_reasons.size {
      every k in 0..rank {
        if blocks_of(swaps[k]).has_block(block) {
          skip_reasons[block] == reason_for_rank(k, budget)
        }
      }
    }

    invariant every block in 0..skip_reasons.size {
      skip_reasons[block] == (old skip_reasons)[block]
        or any k in 0..rank { blocks_of(swaps[k]).has_block(block) }
    }

    blocks = blocks_of(swap)
    reason = reason_for_rank(rank, budget)
    skip_reasons[blocks.from] = reason
    skip_reasons[blocks.to] = reason
    if blocks.spare is some(spare) { skip_reasons[spare] = reason }
  }

  swaps.truncate(budget)
}

fn without_spare(swap: Swap) -> SteppedSwap {
  SteppedSwap { from: swap.from, to: swap.to, spare: none }
}

// Cold data only leaves a block in the lower half of the range of wear. Otherwise the very coldest
// data would hop from one worn block to the next, and use up the budget while the rest stays
// parked.
fn limits_for(erase_counts: [u32], ages: [Ticks?], policy: Policy) -> Limits {
  require ages.size == erase_counts.size

  Limits {
    max_source_wear: wear_range.midpoint(erase_counts, ages),
    min_wear_gap: policy.min_wear_gap,
    min_age: policy.min_age,
  }
}

fn reason_if_unpaired(cooling_since: Ticks?, age: Ticks?, is_worn: Bool) -> SkipReason {
  if cooling_since is some(at) { return :cooling_down(at) }
  if age is none { :unavailable } else if is_worn { :already_worn } else { :no_partner }
}

fn reason_for_rank(rank: Int, budget: Budget) -> SkipReason? {
  if rank < budget { none } else { :over_budget }
}
