// Plans static wear-leveling swaps, which move cold data onto a flash device's most worn blocks.
//
// A block is named by its position in the list of erase counts. This file has what callers use,
// and its parts do the work.

pub module

part cooldowns, lookup, planning

must be proved

// `must not panic` would also bind each caller's lookup, so proved.stet claims that instead.
must only panic explicitly

import ./spares
import ./steps { are_disjoint, are_on_device, involves }
import ./wear_range
import ./pairing { Limits, moves, share_no_block }

// A point in time or a length of time, in whatever unit the caller counts. It's never negative.
pub type Ticks = pairing.Ticks

// An exchange of two blocks' data. The cold data on `from` goes to the worn block `to`, and the
// newer data on `to` goes to `from`.
pub type Swap = pairing.Swap

// A swap that keeps all data on the device throughout. The cold data on `from` goes to the worn
// block `to`, and `from` ends up free. If `to` holds data, that goes to the free block `spare`, and
// stays there. `steps()` says how.
pub type SteppedSwap = steps.SteppedSwap

// `copy_block(from, to)` or `erase_block(block)`.
pub type Step = steps.Step

pub type Budget = Int where it >= 0

// A swap that the caller made, and when. If it took a spare block, that cools down with the other
// two.
pub data PastSwap { swap: Swap, at: Ticks, spare: Int? = none }

// The record of a swap whose steps were finished at this time, with its spare.
pub fn PastSwap.of(swap: SteppedSwap, at: Ticks) -> PastSwap {
  PastSwap { swap: Swap { from: swap.from, to: swap.to }, at, spare: swap.spare }
}

pub data Policy {
  // How long a swap's blocks rest. They may be moved again once this many ticks have passed.
  cooldown: Ticks,
  // The most swaps that a plan may hold.
  budget: Budget,
  // How many more erases a block must have had than the one whose cold data it takes.
  min_wear_gap: u32 = 1,
  // The least age of a swap's cold data. Choose it above the longest time that data in use goes
  // between rewrites. Newer data can still be displaced from a target.
  min_age: Ticks = 0,
}

pub type SkipReason =
  // The block is resting after a swap. This holds the time of its latest one.
  | cooling_down(Ticks)
  // The lookup gave no age for the block.
  | unavailable
  // With a large enough budget, the block would have been swapped, or used as a spare.
  | over_budget
  // The block is in the upper half of the range of wear, so its data can stay, and no data that's
  // cold enough was left to move onto it. The range is that of the blocks that could be moved,
  // apart from any that already hold the data that suits them.
  | already_worn
  // The block is in the lower half of that range, but no block was left that would level wear by
  // swapping with it.
  | no_partner
  // `plan` would swap the block on a large enough budget, but no usable free block is left for that
  // swap. Only `plan_in_steps` gives this reason.
  | no_free_block

pub data Plan {
  // The most urgent swap is first. No two share a block, so they can be made in any order.
  swaps: List<Swap>,
  // Why each block was left alone, by block number. It's none for a block that's in a swap.
  skip_reasons: List<SkipReason?>,
}

pub data SteppedPlan {
  // The most urgent swap is first. No two share a block, so they can be made in any order.
  swaps: List<SteppedSwap>,
  // Why each block was left alone, by block number. It's none for a block that's in a swap, even as
  // a spare.
  skip_reasons: List<SkipReason?>,
}

// How many erases all of the plan's steps cost.
pub fn SteppedPlan.erases(self) -> Int {
  claim result == @swaps.sum(swap => steps.steps_of(swap).count(step => step is :erase_block(_)))

  @swaps.sum(swap => swap.erases())
}

// All of the plan's steps as one list, to run in order. It's a round of copies and then erases,
// each in the order of the swaps. If any swap has a spare, another round comes before that, to
// empty the targets that hold data, since nothing can be copied onto them until they're erased.
//
// In each round, the caller saves its map between the copies and the erases, and may then issue
// that round's erases together. Afterward it adds each swap to the history, by `PastSwap.of`.
pub fn SteppedPlan.batch(self) -> List<Step> {
  claim never panics
  claim terminates

  // Each step is there just as often as it is among the swaps' own steps.
  claim every step: Step {
    result.count_of(step) == @swaps.sum(swap => steps.steps_of(swap).count_of(step))
  }

  claim result.count(step => step is :erase_block(_)) == @erases()

  // The last round has every swap, and it's the only round if there are no spares.
  spec spare_count = @swaps.count(swap => swap.spare is not none)
  claim result.size == 2 * (spare_count + @swaps.size) and every i, swap in @swaps {
    result[2 * spare_count + i] == :copy_block(swap.from, swap.to)
      and result[2 * spare_count + @swaps.size + i] == :erase_block(swap.from)
  }

  // The round before it has the swaps that have a spare, in their order.
  claim every i, swap in @swaps {
    if swap.spare is some(spare) {
      rank = @swaps[..i].count(earlier => earlier.spare is not none)
      result.get(rank) == :copy_block(swap.to, spare)
        and result.get(spare_count + rank) == :erase_block(swap.to)
    }
  }

  prove every step: Step {
    steps.batch_of(@swaps).count_of(step) == @swaps.sum(swap => steps.steps_of(swap).count_of(step))
  } by {
    steps.batch_has_each_step(@swaps, step)
  }

  proof steps.batch_has_each_erase(@swaps)
  steps.batch(@swaps)
}

// The history names a block that has no erase count. Ignoring that could move a block too soon,
// since the history may number the blocks some other way.
pub data UnknownBlock { block: Int }

UnknownBlock is Shown {
  fn text(self) -> Text {
    "the swap history names block {@block}, which has no erase count"
  }
}

// A block that's listed as free has no erase count.
pub data UnknownFreeBlock { block: Int }

UnknownFreeBlock is Shown {
  fn text(self) -> Text { "block {@block} is listed as free, but has no erase count" }
}

// The lookup gave an age above 0 for a block that's listed as free. A copy onto it would destroy
// that data.
pub data FreeBlockHoldsData { block: Int }

FreeBlockHoldsData is Shown {
  fn text(self) -> Text { "block {@block} is listed as free, but holds data" }
}

// Whether this swap still keeps its blocks from moving, as one that's dated after `now` always
// does. Once it doesn't, the caller can drop it from the history. That changes no later plan,
// unless the clock is set back or the cooldown is made longer.
pub fn PastSwap.is_cooling_down(self, now: Ticks, cooldown: Ticks) -> Bool {
  claim result == (now < @at + cooldown)

  now - @at < cooldown
}

// Plans the swaps to make now. It changes nothing, so the caller moves the data, and adds each swap
// that it made to the history, which can be in any order.
//
// `age_of` says how long ago a block's data was written, and a swap doesn't count as a write. It
// should return 0 for a free block, and none for one that must be left alone, such as a bad block.
// For data that's dated now or later, as after a reset of the clock, it should return 1.
// It's asked once about each block that isn't cooling down, and if it fails, so does this call.
pub fn plan<E>(
  erase_counts: [u32],
  age_of: readonly fn(Int) -> Ticks? fails E,
  history: [PastSwap],
  now: Ticks,
  policy: Policy,
) -> Plan fails UnknownBlock | E {
  // These hold whatever the lookup answers. proved.stet has the claims that depend on the ages.
  claim if succeeds { share_no_block(result.swaps) }
  claim if succeeds { result.swaps.size <= policy.budget }
  claim if succeeds {
    every swap in result.swaps {
      0 <= swap.from < erase_counts.size
        and 0 <= swap.to < erase_counts.size
        and erase_counts[swap.to] >= erase_counts[swap.from] + policy.min_wear_gap
    }
  }

  claim if succeeds {
    every past in history {
      if now < past.at + policy.cooldown {
        not moves(result.swaps, past.swap.from)
          and not moves(result.swaps, past.swap.to)
          and if past.spare is some(spare) { not moves(result.swaps, spare) }
      }
    }
  }

  // A block has a reason exactly when it's left alone, and the reason is true.
  claim if succeeds {
    result.skip_reasons.size == erase_counts.size and every block, reason in result.skip_reasons {
      (reason is none) == moves(result.swaps, block)
    }
  }

  claim if succeeds {
    every block, reason in result.skip_reasons {
      if reason is some(:cooling_down(at)) {
        now < at + policy.cooldown and is_latest_swap(history, block, at)
      } else {
        has_rested(history, block, now, policy.cooldown)
      }
    }
  }

  claim if succeeds and result.skip_reasons.has(:over_budget) { result.swaps.size == policy.budget }
  claim if succeeds { not result.skip_reasons.has(:no_free_block) }

  cooling_since = find_cooling(erase_counts.size, history, now, policy.cooldown)
  ages = look_up_ages(age_of, cooling_since)
  plan_from_ages(erase_counts, ages, cooling_since, policy)
}

// Plans swaps whose steps lose no data, wherever a power cut stops them. They're the first swaps
// that `plan` would give on an unlimited budget, and each takes one free block, so they stop at the
// budget or when no usable one is left. The caller runs each swap's steps, or the plan's batch, and
// then adds `PastSwap.of(swap, now)` to the history for each swap. Nothing else may write to the
// device between this call and the last step.
//
// `free_blocks` lists the blocks that are free and erased, in any order, and may repeat them. Any
// other block is taken to hold data, even if its age is 0. The rest is as for `plan`.
pub fn plan_in_steps<E>(
  erase_counts: [u32],
  age_of: readonly fn(Int) -> Ticks? fails E,
  free_blocks: [Int],
  history: [PastSwap],
  now: Ticks,
  policy: Policy,
) -> SteppedPlan fails UnknownBlock | UnknownFreeBlock | FreeBlockHoldsData | E {
  // These hold whatever the lookup answers. proved.stet has the claims that depend on the ages.
  claim if succeeds {
    are_disjoint(result.swaps) and are_on_device(result.swaps, erase_counts.size)
  }

  claim if succeeds { result.swaps.size <= policy.budget }
  claim if succeeds {
    every swap in result.swaps {
      erase_counts[swap.to] >= erase_counts[swap.from] + policy.min_wear_gap
    }
  }

  claim if succeeds {
    every block in 0..erase_counts.size {
      if involves(result.swaps, block) { has_rested(history, block, now, policy.cooldown) }
    }
  }

  // Each swap has just one block that's listed as free, and it's the first that's copied onto.
  claim if succeeds {
    every swap in result.swaps {
      not free_blocks.has(swap.from)
        and free_blocks.has(swap.to) == (swap.spare is none)
        and if swap.spare is some(spare) { free_blocks.has(spare) }
    }
  }

  claim if succeeds {
    result.skip_reasons.size == erase_counts.size and every block, reason in result.skip_reasons {
      (reason is none) == involves(result.swaps, block)
    }
  }

  cooling_since = find_cooling(erase_counts.size, history, now, policy.cooldown)
  ages = look_up_ages(age_of, cooling_since)
  is_usable = find_usable(free_blocks, ages)
  plan_steps_from_ages(erase_counts, ages, cooling_since, is_usable, policy)
}
