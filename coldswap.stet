// Plans static wear-leveling swaps, which move cold data onto a flash device's most worn blocks.
//
// A block is named by its position in the list of erase counts.

pub module

import ./pairing

// A point in time or a length of time, in whatever unit the caller counts. It's never negative.
pub type Ticks = pairing.Ticks

// An exchange of two blocks' data. The cold data on `from` goes to the worn block `to`, and the
// newer data on `to` goes to `from`.
pub type Swap = pairing.Swap

pub type Budget = Int where it >= 0

// A swap that the caller made, and when.
pub data PastSwap { swap: Swap, at: Ticks }

pub data Policy {
  // How long both of a swap's blocks rest. They may be moved again once this many ticks have
  // passed.
  cooldown: Ticks,
  // The most swaps that a plan may hold.
  budget: Budget,
  // How many more erases a block must have had than the one whose cold data it takes.
  min_wear_gap: u32 = 1,
}

pub type SkipReason =
  // The block is resting after a swap. This holds the time of its latest one.
  | cooling_down(Ticks)
  // The lookup gave no age for the block.
  | unavailable
  // With a large enough budget, the block would have been swapped.
  | over_budget
  // No swap with this block would level wear, apart from any with a block that's needed for a
  // better swap or can't be moved. A larger budget wouldn't change that.
  | no_partner

pub data Plan {
  // The most urgent swap is first. No two share a block, so they can be made in any order.
  swaps: List<Swap>,
  // Why each block was left alone, by block number. It's none for a block that's in a swap.
  skip_reasons: List<SkipReason?>,
}

// The history names a block that has no erase count. Ignoring that could move a block too soon,
// since the history may number the blocks some other way.
pub data UnknownBlock { block: Int }

UnknownBlock is Shown {
  fn text(self) -> Text {
    "the swap history names block {@block}, which has no erase count"
  }
}

// Whether this swap still keeps its blocks from moving, as one that's dated after `now` always
// does. Once it doesn't, the caller can drop it from the history.
pub fn PastSwap.is_cooling_down(self, now: Ticks, cooldown: Ticks) -> Bool { now - @at < cooldown }

// Plans the swaps to make now. It changes nothing, so the caller moves the data, and adds each swap
// that it made to the history, which can be in any order.
//
// `age_of` says how long ago a block's data was written. It should return 0 for a free block, and
// none for one that must be left alone, such as a bad block. It's asked once about each block that
// isn't cooling down, and if it fails, so does this call.
pub fn plan<E>(
  erase_counts: [u32],
  age_of: readonly fn(Int) -> Ticks? fails E,
  history: [PastSwap],
  now: Ticks,
  policy: Policy,
) -> Plan fails UnknownBlock | E {
  cooling_since = find_cooling(erase_counts.size, history, now, policy.cooldown)
  ages = List.filled_by(erase_counts.size, block => {
    if cooling_since[block] is none { age_of(block) } else { none }
  })

  var skip_reasons = List.filled_by(ages.size, block => {
    some(reason_if_unpaired(cooling_since[block], ages[block]))
  })

  var swaps = pairing.pair_up(erase_counts, ages, policy.min_wear_gap)
  for rank, swap in swaps {
    reason: SkipReason? = if rank < policy.budget { none } else { :over_budget }
    skip_reasons[swap.from] = reason
    skip_reasons[swap.to] = reason
  }

  swaps.truncate(policy.budget)
  Plan { swaps, skip_reasons }
}

// Returns the time of each block's latest swap, or none if the block isn't cooling down.
fn find_cooling(
  block_count: Size,
  history: [PastSwap],
  now: Ticks,
  cooldown: Ticks,
) -> List<Ticks?> {
  var cooling_since = List<Ticks?>.filled(block_count, none)
  for past in history {
    for block in [past.swap.from, past.swap.to] {
      edit since = cooling_since.get(block) else fail UnknownBlock { block }
      if past.is_cooling_down(now, cooldown) { since = max(past.at, since else past.at) }
    }
  }

  cooling_since
}

fn reason_if_unpaired(cooling_since: Ticks?, age: Ticks?) -> SkipReason {
  if cooling_since is some(at) { return :cooling_down(at) }
  if age is none { :unavailable } else { :no_partner }
}
