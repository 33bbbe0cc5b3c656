// Worked cases of `plan_in_steps`.
import coldswap {
  FreeBlockHoldsData, PastSwap, Plan, Policy, SkipReason, SteppedPlan, SteppedSwap, Swap, Ticks,
  UnknownBlock, UnknownFreeBlock,
}
import ../request { Request }

// Blocks 0 and 2 hold cold data, block 1 is worn and holds hot data, and blocks 3 and 4 are free.
pub const sample = Request {
  erase_counts: [10, 900, 20, 800, 30],
  ages: [500, 5, 400, 0, 0],
  free_blocks: [3, 4],
  now: 1_000,
  policy: Policy { cooldown: 100, budget: 10 },
}

pub const with_spare = SteppedSwap { from: 0, to: 1, spare: 4 }
pub const onto_free = SteppedSwap { from: 2, to: 3, spare: none }

test "a swap takes its target if that's free, and a spare if it isn't" {
  plan = sample.plan_in_steps()
  expect plan
    == SteppedPlan { swaps: [with_spare, onto_free], skip_reasons: [none, none, none, none, none] }
  expect plan.swaps[0].steps()
    == [:copy_block(1, 4), :erase_block(1), :copy_block(0, 1), :erase_block(0)]
  expect plan.swaps[1].steps() == [:copy_block(2, 3), :erase_block(2)]
  expect plan.erases() == 3
}

test "the budget counts swaps, and not erases" {
  plan = Request { ..sample, policy: Policy { cooldown: 100, budget: 1 } }.plan_in_steps()
  expect plan.swaps == [with_spare] and plan.erases() == 2
  expect plan.skip_reasons == [none, none, :over_budget, :over_budget, none]
}

test "a block that a larger budget would have used as a spare is over budget" {
  plan = Request { ..sample, policy: Policy { cooldown: 100, budget: 0 } }.plan_in_steps()
  expect plan.swaps == [] and plan.erases() == 0
  expect plan.skip_reasons == List<SkipReason?>.filled(5, :over_budget)
}

test "a plan stops when the free blocks are all taken, even with budget left" {
  expect Request { ..sample, free_blocks: [3] }.plan_in_steps() == SteppedPlan {
    swaps: [SteppedSwap { from: 0, to: 1, spare: 3 }],
    skip_reasons: [none, none, :no_free_block, none, :no_partner],
  }
}

test "with no free block there are no swaps, and no budget would help" {
  policy = Policy { cooldown: 100, budget: each(0, 10) }
  expect Request { ..sample, free_blocks: [], policy }.plan_in_steps() == SteppedPlan {
    swaps: [],
    skip_reasons: [:no_free_block, :no_free_block, :no_free_block, :no_free_block, :no_partner],
  }
}

test "a target that isn't listed holds data, even if its age is 0" {
  request = Request { ..sample, ages: [500, 0, 400, 0, 0], free_blocks: [4] }
  expect request.plan_in_steps().swaps == [with_spare]
}

test "a tie for the spare goes to the higher block, however the blocks are listed" {
  request = Request { ..sample, erase_counts: [10, 900, 20, 50, 50], free_blocks: [4, 3, 4] }
  expect request.plan_in_steps().swaps == [with_spare, onto_free]
}

test "a far more worn block whose data can't be displaced doesn't keep cold data parked" {
  plan = Request {
    erase_counts: [100, 115, 120, 40_000, 105],
    ages: [900, 1_000, 5, 999, 0],
    free_blocks: [4],
  }.plan_in_steps()

  expect plan == SteppedPlan {
    swaps: [SteppedSwap { from: 0, to: 2, spare: 4 }],
    skip_reasons: [none, :already_worn, none, :already_worn, none],
  }

  expect plan.swaps[0].steps()
    == [:copy_block(2, 4), :erase_block(2), :copy_block(0, 2), :erase_block(0)]
}

fn after_first_swap(now: Ticks, take ages: List<Ticks?>) -> Request {
  Request {
    erase_counts: [11, 901, 20, 800, 30],
    ages,
    free_blocks: [0, 3],
    history: [PastSwap.of(with_spare, 1_000)],
    now,
    policy: sample.policy,
  }
}

test "both ways of planning rest all three blocks of a recorded swap" {
  request = after_first_swap(1_099, [0, 599, 499, 0, 104])
  cooling = SkipReason.cooling_down(1_000)
  skip_reasons: List<SkipReason?> = [cooling, cooling, none, none, cooling]
  expect request.plan_in_steps() == SteppedPlan { swaps: [onto_free], skip_reasons }
  expect request.plan() == Plan { swaps: [Swap { from: 2, to: 3 }], skip_reasons }
  expect request.history[0].is_cooling_down(1_099, 100)
}

test "all three blocks may be used once the cooldown is over" {
  request = after_first_swap(1_100, [0, 600, 500, 0, 105])
  skip_reasons: List<SkipReason?> = [:no_partner, :already_worn, none, none, :no_partner]
  expect request.plan_in_steps() == SteppedPlan { swaps: [onto_free], skip_reasons }
  expect request.plan() == Plan { swaps: [Swap { from: 2, to: 3 }], skip_reasons }
  expect not request.history[0].is_cooling_down(1_100, 100)
}

test "a free block that's unavailable isn't used" {
  expect Request { ..sample, ages: [500, 5, 400, none, none] }.plan_in_steps() == SteppedPlan {
    swaps: [],
    skip_reasons: [:no_free_block, :no_free_block, :no_partner, :unavailable, :unavailable],
  }
}

test "a listed block that's cooling down isn't used, and isn't checked for data" {
  history = [PastSwap { swap: Swap { from: 4, to: 2 }, at: 950 }].list()
  request = Request { ..sample, ages: [500, 5, 400, 0, each(0, 7)], history }
  expect request.plan_in_steps().swaps == [SteppedSwap { from: 0, to: 1, spare: 3 }]
}

test "a listed block that has no erase count is refused" {
  unknown = each(5, -1)
  expect Request { ..sample, free_blocks: [3, unknown] }.plan_in_steps() fails UnknownFreeBlock {
    block: unknown,
  }

  expect "{UnknownFreeBlock { block: 5 }}" == "block 5 is listed as free, but has no erase count"
}

test "a listed block that holds data is refused, whatever the budget" {
  policy = Policy { cooldown: 100, budget: each(0, 10) }
  request = Request { ..sample, ages: [500, each(1, 5), 400, 0, 0], free_blocks: [3, 1], policy }
  expect request.plan_in_steps() fails FreeBlockHoldsData { block: 1 }
  expect "{FreeBlockHoldsData { block: 1 }}" == "block 1 is listed as free, but holds data"
}

test "a history that names an unknown block is refused" {
  history = [PastSwap.of(SteppedSwap { from: 0, to: 1, spare: 5 }, 0)].list()
  expect Request { ..sample, history }.plan_in_steps() fails UnknownBlock { block: 5 }
}

test "one plan can run short of both budget and free blocks" {
  request = Request {
    erase_counts: [10, 900, 20, 800, 30, 700, 40, 50],
    ages: [500, 5, 400, 6, 300, 7, 0, 0],
    free_blocks: [6, 7],
    policy: Policy { cooldown: 0, budget: 1 },
  }

  expect request.plan_in_steps() == SteppedPlan {
    swaps: [SteppedSwap { from: 0, to: 1, spare: 6 }],
    skip_reasons: [
      none,
      none,
      :over_budget,
      :over_budget,
      :no_free_block,
      :no_free_block,
      none,
      :over_budget,
    ],
  }
}

test "a device that holds no data gets no swaps from either way of planning" {
  request = Request {
    erase_counts: [10, 900, 455, 456],
    ages: [0, 0, 0, 0],
    free_blocks: [0, 1, 2, 3],
  }

  skip_reasons: List<SkipReason?> = [:no_partner, :already_worn, :no_partner, :already_worn]
  expect request.plan() == Plan { swaps: [], skip_reasons }
  expect request.plan_in_steps() == SteppedPlan { swaps: [], skip_reasons }
  expect request.plan_in_steps().batch() == []
}

test "equally worn blocks are swapped at a gap of 0, and not at the default gap" {
  request = Request { erase_counts: [7, 7, 7, 7], ages: [400, 0, 0, 300], free_blocks: [1, 2] }
  plan = Request { ..request, policy: Policy { ..request.policy, min_wear_gap: 0 } }.plan_in_steps()
  expect plan.swaps
    == [SteppedSwap { from: 0, to: 1, spare: none }, SteppedSwap { from: 3, to: 2, spare: none }]
  expect plan.batch() == [:copy_block(0, 1), :copy_block(3, 2), :erase_block(0), :erase_block(3)]

  expect request.plan_in_steps()
    == SteppedPlan { swaps: [], skip_reasons: List<SkipReason?>.filled(4, :no_partner) }
}

test "a past swap that's dated after now rests its spare too, even with a cooldown of 0" {
  request = Request {
    erase_counts: [10, 900, 20, 800, 30, 40, 50],
    ages: [500, 5, 400, 6, 0, 0, 0],
    free_blocks: [4, 5, 6],
    history: [PastSwap.of(SteppedSwap { from: 2, to: 3, spare: 4 }, 25_000)],
  }

  cooling = SkipReason.cooling_down(25_000)
  expect request.plan_in_steps() == SteppedPlan {
    swaps: [SteppedSwap { from: 0, to: 1, spare: 5 }],
    skip_reasons: [none, none, cooling, cooling, cooling, none, :no_partner],
  }

  expect Request { ..request, now: 25_000 }.plan_in_steps().swaps
    == [SteppedSwap { from: 0, to: 1, spare: 4 }, SteppedSwap { from: 2, to: 3, spare: 5 }]
}

fn with_largest_numbers(target_age: Ticks, min_wear_gap: u32) -> Request {
  Request {
    erase_counts: [0, u32.max_value(), u32.max_value() - 1],
    ages: [Int.max_value(), target_age, 0],
    free_blocks: [2],
    policy: Policy { cooldown: 0, budget: 10, min_wear_gap },
  }
}

test "the largest erase counts, ages and gap work" {
  half_as_old = Int.max_value() / 2
  widest_gap = u32.max_value()
  expect with_largest_numbers(half_as_old, widest_gap).plan_in_steps().swaps
    == [SteppedSwap { from: 0, to: 1, spare: 2 }]
  expect with_largest_numbers(half_as_old + 1, widest_gap).plan_in_steps()
    == SteppedPlan { swaps: [], skip_reasons: [:no_partner, :already_worn, :already_worn] }
  expect with_largest_numbers(half_as_old + 1, widest_gap - 1).plan_in_steps() == SteppedPlan {
    swaps: [SteppedSwap { from: 0, to: 2, spare: none }],
    skip_reasons: [none, :already_worn, none],
  }
}
