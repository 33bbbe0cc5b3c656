// Plans static wear-leveling swaps, which move cold data onto a flash device's most worn blocks.
//
// A block is named by its position in the list of erase counts.

pub module

must be proved

// `must not panic` would also bind each caller's lookup, so proved.stet claims that instead.
must only panic explicitly

import ./spares
import ./steps { are_disjoint, are_on_device, involves }
import ./wear_range
import ./pairing { Limits, moves, share_no_block }

// A point in time or a length of time, in whatever unit the caller counts. It's never negative.
pub type Ticks = pairing.Ticks

// An exchange of two blocks' data. The cold data on `from` goes to the worn block `to`, and the
// newer data on `to` goes to `from`.
pub type Swap = pairing.Swap

// A swap that keeps all data on the device throughout. The cold data on `from` goes to the worn
// block `to`, and `from` ends up free. If `to` holds data, that goes to the free block `spare`, and
// stays there. `steps()` says how.
pub type SteppedSwap = steps.SteppedSwap

// `copy_block(from, to)` or `erase_block(block)`.
pub type Step = steps.Step

pub type Budget = Int where it >= 0

// A swap that the caller made, and when. If it took a spare block, that cools down with the other
// two.
pub data PastSwap { swap: Swap, at: Ticks, spare: Int? = none }

// The record of a swap whose steps were finished at this time, with its spare.
pub fn PastSwap.of(swap: SteppedSwap, at: Ticks) -> PastSwap {
  PastSwap { swap: Swap { from: swap.from, to: swap.to }, at, spare: swap.spare }
}

pub data Policy {
  // How long a swap's blocks rest. They may be moved again once this many ticks have passed.
  cooldown: Ticks,
  // The most swaps that a plan may hold.
  budget: Budget,
  // How many more erases a block must have had than the one whose cold data it takes.
  min_wear_gap: u32 = 1,
  // The least age of a swap's cold data. Choose it above the longest time that data in use goes
  // between rewrites. Newer data can still be displaced from a target.
  min_age: Ticks = 0,
}

pub type SkipReason =
  // The block is resting after a swap. This holds the time of its latest one.
  | cooling_down(Ticks)
  // The lookup gave no age for the block.
  | unavailable
  // With a large enough budget, the block would have been swapped, or used as a spare.
  | over_budget
  // The block is in the upper half of the range of wear, so its data can stay, and no data that's
  // cold enough was left to move onto it. The range is that of the blocks that could be moved,
  // apart from any that already hold the data that suits them.
  | already_worn
  // The block is in the lower half of that range, but no block was left that would level wear by
  // swapping with it.
  | no_partner
  // `plan` would swap the block on a large enough budget, but no usable free block is left for that
  // swap. Only `plan_in_steps` gives this reason.
  | no_free_block

pub data Plan {
  // The most urgent swap is first. No two share a block, so they can be made in any order.
  swaps: List<Swap>,
  // Why each block was left alone, by block number. It's none for a block that's in a swap.
  skip_reasons: List<SkipReason?>,
}

pub data SteppedPlan {
  // The most urgent swap is first. No two share a block, so they can be made in any order.
  swaps: List<SteppedSwap>,
  // Why each block was left alone, by block number. It's none for a block that's in a swap, even as
  // a spare.
  skip_reasons: List<SkipReason?>,
}

// How many erases all of the plan's steps cost.
pub fn SteppedPlan.erases(self) -> Int {
  claim result == @swaps.sum(swap => steps.steps_of(swap).count(step => step is :erase_block(_)))

  @swaps.sum(swap => swap.erases())
}

// All of the plan's steps as one list, to run in order. It's a round of copies and then erases,
// each in the order of the swaps. If any swap has a spare, another round comes before that, to
// empty the targets that hold data, since nothing can be copied onto them until they're erased.
//
// In each round, the caller saves its map between the copies and the erases, and may then issue
// that round's erases together. Afterward it adds each swap to the history, by `PastSwap.of`.
pub fn SteppedPlan.batch(self) -> List<Step> {
  claim never panics
  claim terminates

  // Each step is there just as often as it is among the swaps' own steps.
  claim every step: Step {
    result.count_of(step) == @swaps.sum(swap => steps.steps_of(swap).count_of(step))
  }

  claim result.count(step => step is :erase_block(_)) == @erases()

  // The last round has every swap, and it's the only round if there are no spares.
  spec spare_count = @swaps.count(swap => swap.spare is not none)
  claim result.size == 2 * (spare_count + @swaps.size) and every i, swap in @swaps {
    result[2 * spare_count + i] == :copy_block(swap.from, swap.to)
      and result[2 * spare_count + @swaps.size + i] == :erase_block(swap.from)
  }

  // The round before it has the swaps that have a spare, in their order.
  claim every i, swap in @swaps {
    if swap.spare is some(spare) {
      rank = @swaps[..i].count(earlier => earlier.spare is not none)
      result.get(rank) == :copy_block(swap.to, spare)
        and result.get(spare_count + rank) == :erase_block(swap.to)
    }
  }

  prove every step: Step {
    steps.batch_of(@swaps).count_of(step) == @swaps.sum(swap => steps.steps_of(swap).count_of(step))
  } by {
    steps.batch_has_each_step(@swaps, step)
  }

  proof steps.batch_has_each_erase(@swaps)
  steps.batch(@swaps)
}

// The history names a block that has no erase count. Ignoring that could move a block too soon,
// since the history may number the blocks some other way.
pub data UnknownBlock { block: Int }

UnknownBlock is Shown {
  fn text(self) -> Text {
    "the swap history names block {@block}, which has no erase count"
  }
}

// A block that's listed as free has no erase count.
pub data UnknownFreeBlock { block: Int }

UnknownFreeBlock is Shown {
  fn text(self) -> Text { "block {@block} is listed as free, but has no erase count" }
}

// The lookup gave an age above 0 for a block that's listed as free. A copy onto it would destroy
// that data.
pub data FreeBlockHoldsData { block: Int }

FreeBlockHoldsData is Shown {
  fn text(self) -> Text { "block {@block} is listed as free, but holds data" }
}

// Whether this swap still keeps its blocks from moving, as one that's dated after `now` always
// does. Once it doesn't, the caller can drop it from the history. That changes no later plan,
// unless the clock is set back or the cooldown is made longer.
pub fn PastSwap.is_cooling_down(self, now: Ticks, cooldown: Ticks) -> Bool {
  claim result == (now < @at + cooldown)

  now - @at < cooldown
}

// Plans the swaps to make now. It changes nothing, so the caller moves the data, and adds each swap
// that it made to the history, which can be in any order.
//
// `age_of` says how long ago a block's data was written, and a swap doesn't count as a write. It
// should return 0 for a free block, and none for one that must be left alone, such as a bad block.
// For data that's dated now or later, as after a reset of the clock, it should return 1.
// It's asked once about each block that isn't cooling down, and if it fails, so does this call.
pub fn plan<E>(
  erase_counts: [u32],
  age_of: readonly fn(Int) -> Ticks? fails E,
  history: [PastSwap],
  now: Ticks,
  policy: Policy,
) -> Plan fails UnknownBlock | E {
  // These hold whatever the lookup answers. proved.stet has the claims that depend on the ages.
  claim if succeeds { share_no_block(result.swaps) }
  claim if succeeds { result.swaps.size <= policy.budget }
  claim if succeeds {
    every swap in result.swaps {
      0 <= swap.from < erase_counts.size
        and 0 <= swap.to < erase_counts.size
        and erase_counts[swap.to] >= erase_counts[swap.from] + policy.min_wear_gap
    }
  }

  claim if succeeds {
    every past in history {
      if now < past.at + policy.cooldown {
        not moves(result.swaps, past.swap.from)
          and not moves(result.swaps, past.swap.to)
          and if past.spare is some(spare) { not moves(result.swaps, spare) }
      }
    }
  }

  // A block has a reason exactly when it's left alone, and the reason is true.
  claim if succeeds {
    result.skip_reasons.size == erase_counts.size and every block, reason in result.skip_reasons {
      (reason is none) == moves(result.swaps, block)
    }
  }

  claim if succeeds {
    every block, reason in result.skip_reasons {
      if reason is some(:cooling_down(at)) {
        now < at + policy.cooldown and is_latest_swap(history, block, at)
      } else {
        has_rested(history, block, now, policy.cooldown)
      }
    }
  }

  claim if succeeds and result.skip_reasons.has(:over_budget) { result.swaps.size == policy.budget }
  claim if succeeds { not result.skip_reasons.has(:no_free_block) }

  cooling_since = find_cooling(erase_counts.size, history, now, policy.cooldown)
  ages = look_up_ages(age_of, cooling_since)
  plan_from_ages(erase_counts, ages, cooling_since, policy)
}

// Plans swaps whose steps lose no data, wherever a power cut stops them. They're the first swaps
// that `plan` would give on an unlimited budget, and each takes one free block, so they stop at the
// budget or when no usable one is left. The caller runs each swap's steps, or the plan's batch, and
// then adds `PastSwap.of(swap, now)` to the history for each swap. Nothing else may write to the
// device between this call and the last step.
//
// `free_blocks` lists the blocks that are free and erased, in any order, and may repeat them. Any
// other block is taken to hold data, even if its age is 0. The rest is as for `plan`.
pub fn plan_in_steps<E>(
  erase_counts: [u32],
  age_of: readonly fn(Int) -> Ticks? fails E,
  free_blocks: [Int],
  history: [PastSwap],
  now: Ticks,
  policy: Policy,
) -> SteppedPlan fails UnknownBlock | UnknownFreeBlock | FreeBlockHoldsData | E {
  // These hold whatever the lookup answers. proved.stet has the claims that depend on the ages.
  claim if succeeds {
    are_disjoint(result.swaps) and are_on_device(result.swaps, erase_counts.size)
  }

  claim if succeeds { result.swaps.size <= policy.budget }
  claim if succeeds {
    every swap in result.swaps {
      erase_counts[swap.to] >= erase_counts[swap.from] + policy.min_wear_gap
    }
  }

  claim if succeeds {
    every block in 0..erase_counts.size {
      if involves(result.swaps, block) { has_rested(history, block, now, policy.cooldown) }
    }
  }

  // Each swap has just one block that's listed as free, and it's the first that's copied onto.
  claim if succeeds {
    every swap in result.swaps {
      not free_blocks.has(swap.from)
        and free_blocks.has(swap.to) == (swap.spare is none)
        and if swap.spare is some(spare) { free_blocks.has(spare) }
    }
  }

  claim if succeeds {
    result.skip_reasons.size == erase_counts.size and every block, reason in result.skip_reasons {
      (reason is none) == involves(result.swaps, block)
    }
  }

  cooling_since = find_cooling(erase_counts.size, history, now, policy.cooldown)
  ages = look_up_ages(age_of, cooling_since)
  is_usable = find_usable(free_blocks, ages)
  plan_steps_from_ages(erase_counts, ages, cooling_since, is_usable, policy)
}

fn plan_steps_from_ages(
  erase_counts: [u32],
  ages: [Ticks?],
  cooling_since: [Ticks?],
  is_usable: [Bool],
  policy: Policy,
) -> SteppedPlan {
  require ages.size == erase_counts.size, cooling_since.size == erase_counts.size
  require is_usable.size == erase_counts.size
  proved require every block in 0..ages.size {
    if is_usable[block] { ages[block] == 0 and cooling_since[block] is none }
  }

  spec can_move = movable_ages(ages, cooling_since)
  spec pairs = pairing.pair_up(erase_counts, can_move, limits_for(erase_counts, can_move, policy))
  spec all_swaps = spares.assign(pairs, erase_counts, is_usable)
  claim are_disjoint(result.swaps)
  claim result.swaps == all_swaps.first_items(policy.budget)
  claim every block, reason in result.skip_reasons {
    (reason == :over_budget) == (involves(all_swaps, block) and not involves(result.swaps, block))
  }

  claim result.swaps.size <= pairs.size
    and every i, swap in result.swaps { swap.from == pairs[i].from and swap.to == pairs[i].to }

  claim if result.swaps.size < min(pairs.size, policy.budget) {
    every block in 0..is_usable.size {
      if is_usable[block] { involves(result.swaps, block) }
    }
  }

  spec plain =
    plan_from_ages(erase_counts, ages, cooling_since, Policy { ..policy, budget: Int.max_value() })
  claim every block, reason in result.skip_reasons {
    if reason is not none and reason != :over_budget {
      reason == (plain.skip_reasons[block] else SkipReason.no_free_block)
    }
  }

  claim spares.each_takes_its_block(result.swaps, erase_counts, is_usable)
  claim every swap in result.swaps {
    pairing.age_at(ages, swap.from) > 0 and pairing.age_at(ages, swap.to) >= 0
  }

  unlimited = Policy { ..policy, budget: Int.max_value() }
  wanted = plan_from_ages(erase_counts, ages, cooling_since, unlimited)
  swaps = spares.assign(wanted.swaps, erase_counts, is_usable)
  fit_to_budget(swaps, wanted.skip_reasons, policy.budget)
}

// A lookup may cost a read from the device, so only blocks that could move are asked about.
fn look_up_ages<E>(
  age_of: readonly fn(Int) -> Ticks? fails E,
  cooling_since: [Ticks?],
) -> List<Ticks?> fails E {
  claim if succeeds { result.size == cooling_since.size }
  claim if succeeds {
    every block, age in result { cooling_since[block] is none or age is none }
  }

  List.filled_by(cooling_since.size, block => {
    if cooling_since[block] is none { age_of(block) } else { none }
  })
}

// Says whether each block is listed as free and has an age, which one that's cooling down doesn't.
fn find_usable(free_blocks: [Int], ages: [Ticks?]) -> List<Bool> {
  claim succeeds
    == every block in free_blocks { 0 <= block < ages.size and pairing.age_at(ages, block) <= 0 }

  claim if succeeds { result.size == ages.size }
  claim if succeeds {
    every block in 0..ages.size {
      result[block] == (free_blocks.has(block) and ages[block] == 0)
    }
  }

  var is_usable = List.filled(ages.size, false)
  for block in free_blocks {
    known_age = ages.get(block) else fail UnknownFreeBlock { block }
    age = known_age else continue
    if age > 0 { fail FreeBlockHoldsData { block } }
    is_usable[block] = true
  }

  is_usable
}

// Takes all of the swaps that have a free block, and `plan`'s reasons on an unlimited budget.
fn fit_to_budget(
  take swaps: List<SteppedSwap>,
  plain_reasons: [SkipReason?],
  budget: Budget,
) -> SteppedPlan {
  proved require are_disjoint(swaps) and are_on_device(swaps, plain_reasons.size)
  claim result.swaps == (old swaps).first_items(budget)
  claim are_disjoint(result.swaps)
  claim result.skip_reasons.size == plain_reasons.size
  claim every block, reason in result.skip_reasons {
    if involves(result.swaps, block) {
      reason is none
    } else if involves(old swaps, block) {
      reason == :over_budget
    } else {
      reason == (plain_reasons[block] else SkipReason.no_free_block)
    }
  }

  var skip_reasons = plain_reasons.map(reason => some(reason else SkipReason.no_free_block))
  for rank, swap in swaps {
    invariant every block in 0..plain_reasons.size {
      every k in 0..rank {
        if swaps[k].has_block(block) { skip_reasons[block] == reason_for_rank(k, budget) }
      }
    }

    invariant every block in 0..plain_reasons.size {
      involves(swaps[..rank], block)
        or skip_reasons[block] == (plain_reasons[block] else SkipReason.no_free_block)
    }

    reason = reason_for_rank(rank, budget)
    skip_reasons[swap.from] = reason
    skip_reasons[swap.to] = reason
    if swap.spare is some(spare) { skip_reasons[spare] = reason }
  }

  swaps.truncate(budget)
  SteppedPlan { swaps, skip_reasons }
}

fn plan_from_ages(
  erase_counts: [u32],
  ages: [Ticks?],
  cooling_since: [Ticks?],
  policy: Policy,
) -> Plan {
  require ages.size == erase_counts.size, cooling_since.size == erase_counts.size
  spec can_move = movable_ages(ages, cooling_since)
  spec wear_limits = limits_for(erase_counts, can_move, policy)
  spec all_swaps = pairing.pair_up(erase_counts, can_move, wear_limits)
  claim result.swaps == all_swaps.first_items(policy.budget)
  claim every block, reason in result.skip_reasons {
    (reason == :over_budget) == (moves(all_swaps, block) and not moves(result.swaps, block))
  }

  claim result.skip_reasons.size == ages.size
  claim every block, reason in result.skip_reasons {
    (reason == :unavailable) == (cooling_since[block] is none and ages[block] is none)
  }

  claim every block, reason in result.skip_reasons {
    (reason != :already_worn or erase_counts[block] > wear_limits.max_source_wear)
      and (reason != :no_partner or erase_counts[block] <= wear_limits.max_source_wear)
  }

  movable = movable_ages(ages, cooling_since)
  limits = limits_for(erase_counts, movable, policy)
  var skip_reasons = List.filled_by(ages.size, block => {
    is_worn = erase_counts[block] > limits.max_source_wear
    some(reason_if_unpaired(cooling_since[block], ages[block], is_worn))
  })

  var swaps = pairing.pair_up(erase_counts, movable, limits)
  spec unpaired_reasons = skip_reasons
  for rank, swap in swaps {
    invariant every k in 0..rank {
      reason_for_rank(k, policy.budget) == skip_reasons[swaps[k].from]
        and reason_for_rank(k, policy.budget) == skip_reasons[swaps[k].to]
    }

    invariant every block in 0..ages.size {
      moves(swaps[..rank], block) or skip_reasons[block] == unpaired_reasons[block]
    }

    reason = reason_for_rank(rank, policy.budget)
    skip_reasons[swap.from] = reason
    skip_reasons[swap.to] = reason
  }

  swaps.truncate(policy.budget)
  Plan { swaps, skip_reasons }
}

// Returns the time of each block's latest swap, or none if the block isn't cooling down.
fn find_cooling(
  block_count: Size,
  history: [PastSwap],
  now: Ticks,
  cooldown: Ticks,
) -> List<Ticks?> {
  claim succeeds == names_only_known_blocks(history, block_count)
  claim if succeeds { result.size == block_count }
  claim if succeeds { is_cooling_exact(result, history, now, cooldown) }

  var cooling_since = List<Ticks?>.filled(block_count, none)
  for past in history {
    // A swap with no spare names its target twice, which changes nothing.
    for block in [past.swap.from, past.swap.to, past.spare else past.swap.to] {
      edit since = cooling_since.get(block) else fail UnknownBlock { block }
      if past.is_cooling_down(now, cooldown) { since = max(past.at, since else past.at) }
    }
  }

  cooling_since
}

// Takes away the age of each block that's cooling down, which keeps it out of the pairing.
fn movable_ages(ages: [Ticks?], cooling_since: [Ticks?]) -> List<Ticks?> {
  require cooling_since.size == ages.size

  List.filled_by(ages.size, block => if cooling_since[block] is none { ages[block] } else { none })
}

// Cold data only leaves a block in the lower half of the range of wear. Otherwise the very coldest
// data would hop from one worn block to the next, and use up the budget while the rest stays
// parked.
fn limits_for(erase_counts: [u32], movable: [Ticks?], policy: Policy) -> Limits {
  require movable.size == erase_counts.size

  Limits {
    max_source_wear: wear_range.midpoint(erase_counts, movable),
    min_wear_gap: policy.min_wear_gap,
    min_age: policy.min_age,
  }
}

fn reason_if_unpaired(cooling_since: Ticks?, age: Ticks?, is_worn: Bool) -> SkipReason {
  if cooling_since is some(at) { return :cooling_down(at) }
  if age is none { :unavailable } else if is_worn { :already_worn } else { :no_partner }
}

fn reason_for_rank(rank: Int, budget: Budget) -> SkipReason? {
  if rank < budget { none } else { :over_budget }
}

// The claims are written in terms of these definitions, which are never compiled.

pub spec fn names_only_known_blocks(history: [PastSwap], block_count: Int) -> Bool {
  every past in history {
    0 <= past.swap.from < block_count
      and 0 <= past.swap.to < block_count
      and if past.spare is some(spare) { 0 <= spare < block_count }
  }
}

spec fn PastSwap.moved(self, block: Int) -> Bool {
  @swap.from == block or @swap.to == block or @spare == block
}

// Whether a whole cooldown has passed since each of the block's swaps.
pub spec fn has_rested(history: [PastSwap], block: Int, now: Int, cooldown: Int) -> Bool {
  every past in history {
    if past.moved(block) { past.at + cooldown <= now }
  }
}

spec fn is_latest_swap(history: [PastSwap], block: Int, at: Int) -> Bool {
  (any past in history { past.moved(block) and past.at == at }) and every past in history {
    if past.moved(block) { past.at <= at }
  }
}

spec fn is_cooling_exact(
  cooling_since: [Ticks?],
  history: [PastSwap],
  now: Int,
  cooldown: Int,
) -> Bool {
  every block, since in cooling_since {
    if since is some(at) {
      now < at + cooldown and is_latest_swap(history, block, at)
    } else {
      has_rested(history, block, now, cooldown)
    }
  }
}
