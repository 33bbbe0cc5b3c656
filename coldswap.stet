// Plans static wear-leveling swaps, which move cold data onto a flash device's most worn blocks.
//
// A block is named by its position in the list of erase counts.

pub module

import ./pairing

// A point in time or a length of time, in whatever unit the caller counts. It's never negative.
pub type Ticks = pairing.Ticks

// An exchange of two blocks' data. The cold data on `from` goes to the worn block `to`, and the
// newer data on `to` goes to `from`.
pub type Swap = pairing.Swap

pub type Budget = Int where it >= 0

pub data Policy {
  // The most swaps that a plan may hold.
  budget: Budget,
  // How many more erases a block must have had than the one whose cold data it takes.
  min_wear_gap: u32 = 1,
}

pub type SkipReason =
  // The lookup gave no age for the block.
  | unavailable
  // With a large enough budget, the block would have been swapped.
  | over_budget
  // No swap with this block would level wear, apart from any with a block that's needed for a
  // better swap or can't be moved. A larger budget wouldn't change that.
  | no_partner

pub data Plan {
  // The most urgent swap is first. No two share a block, so they can be made in any order.
  swaps: List<Swap>,
  // Why each block was left alone, by block number. It's none for a block that's in a swap.
  skip_reasons: List<SkipReason?>,
}

// Plans the swaps to make now. It changes nothing, so the caller moves the data.
//
// `age_of` says how long ago a block's data was written. It should return 0 for a free block, and
// none for one that must be left alone, such as a bad block. It's asked once about each block, and
// if it fails, so does this call.
pub fn plan<E>(
  erase_counts: [u32],
  age_of: readonly fn(Int) -> Ticks? fails E,
  policy: Policy,
) -> Plan fails E {
  ages = List.filled_by(erase_counts.size, block => age_of(block))
  var skip_reasons: List<SkipReason?> = ages.map(age => {
    if age is none { some(SkipReason.unavailable) } else { some(SkipReason.no_partner) }
  })

  var swaps = pairing.pair_up(erase_counts, ages, policy.min_wear_gap)
  for rank, swap in swaps {
    reason: SkipReason? = if rank < policy.budget { none } else { :over_budget }
    skip_reasons[swap.from] = reason
    skip_reasons[swap.to] = reason
  }

  swaps.truncate(policy.budget)
  Plan { swaps, skip_reasons }
}
