// Blocks 2 and 0 hold cold data, blocks 1 and 3 are worn, and block 4 is in between.
const erase_counts: List<u32> = [10, 900, 20, 800, 400]
const ages: List<Ticks> = [400, 2, 500, 1, 50]

fn plan_with(policy: Policy) -> Plan { plan(erase_counts, block => ages[block], [], 0, policy) }

test "a plan has the useful swaps, and a reason for each other block" {
  expect plan_with(Policy { cooldown: 0, budget: each(2, 3, Int.max_value()) }) == Plan {
    swaps: [Swap { from: 2, to: 1 }, Swap { from: 0, to: 3 }],
    skip_reasons: [none, none, none, none, :no_partner],
  }
}

test "a tight budget goes to the coldest data" {
  expect plan_with(Policy { cooldown: 0, budget: 1 }) == Plan {
    swaps: [Swap { from: 2, to: 1 }],
    skip_reasons: [:over_budget, none, none, :over_budget, :no_partner],
  }
}

test "a budget of 0 moves nothing" {
  expect plan_with(Policy { cooldown: 0, budget: 0 }) == Plan {
    swaps: [],
    skip_reasons: [:over_budget, :over_budget, :over_budget, :over_budget, :no_partner],
  }
}

test "a wear gap rules out the swaps that gain less" {
  expect plan_with(Policy { cooldown: 0, budget: 9, min_wear_gap: 800 }) == Plan {
    swaps: [Swap { from: 2, to: 1 }],
    skip_reasons: [:no_partner, none, none, :already_worn, :no_partner],
  }
}

test "by default, equally worn blocks aren't swapped" {
  expect plan([7, 7], block => ages[block], [], 0, Policy { cooldown: 0, budget: 9 }).swaps == []
}

fn plan_for(wear: [u32], write_ages: [Ticks]) -> Plan {
  plan(wear, block => write_ages[block], [], 20_000, Policy { cooldown: 0, budget: 10 })
}

test "data only displaces data that's at most half as old" {
  expect plan_for([10, 900], [500, 250]).swaps == [Swap { from: 0, to: 1 }]
  expect plan_for([10, 900], [500, 251])
    == Plan { swaps: [], skip_reasons: [:no_partner, :already_worn] }
  expect plan_for([10, 900, 800], [500, 300, 5])
    == Plan { swaps: [Swap { from: 0, to: 2 }], skip_reasons: [none, :already_worn, none] }
}

test "cold data that's already on a worn block leaves the budget to data that's parked" {
  policy = Policy { cooldown: 0, budget: 1 }
  write_ages: List<Ticks> = [500, 400, 1]
  expect plan([456, 10, 900], block => write_ages[block], [], 0, policy)
    == Plan { swaps: [Swap { from: 1, to: 2 }], skip_reasons: [:already_worn, none, none] }

  // A block that's exactly halfway counts as lightly worn.
  expect plan([455, 10, 900], block => write_ages[block], [], 0, policy)
    == Plan { swaps: [Swap { from: 0, to: 2 }], skip_reasons: [none, :no_partner, none] }
}

test "a bad block that was never erased doesn't make the others look worn" {
  write_ages: List<Ticks?> = [none, 500, 1]
  planned =
    plan([0, 800, 900], block => write_ages[block], [], 0, Policy { cooldown: 0, budget: 1 })
  expect planned.swaps == [Swap { from: 1, to: 2 }]
}

test "free blocks that were never erased don't make the others look worn" {
  free_count = each(1, 2, 5, 20)
  wear = [u32(800), 900] + List.filled(free_count, u32(0))
  write_ages: List<Ticks> = [500, 1] + List<Ticks>.filled(free_count, 0)
  planned = plan(wear, block => write_ages[block], [], 0, Policy { cooldown: 0, budget: 1 })
  expect planned.swaps == [Swap { from: 0, to: 1 }]
}

fn plan_with_fresh_block(age: Ticks) -> Plan {
  plan_for([900, 2900, 2900, 2900, 2900, 2000, 2000], [age, 12, 12, 12, 12, 20_000, 20_000])
}

test "a fresh block with hot data doesn't make the cold data look already worn" {
  expect plan_with_fresh_block(each(12, 13)) == Plan {
    swaps: [Swap { from: 5, to: 1 }, Swap { from: 6, to: 2 }],
    skip_reasons: [:no_partner, none, none, :already_worn, :already_worn, none, none],
  }
}

test "a fresh block goes ahead of the rest once its data is over half as old as theirs" {
  expect plan_with_fresh_block(10_000).swaps
    == [Swap { from: 5, to: 1 }, Swap { from: 6, to: 2 }, Swap { from: 0, to: 3 }]
  expect plan_with_fresh_block(10_001).swaps == [Swap { from: 0, to: 1 }]
}

fn plan_with_worn_block(age: Ticks) -> Plan {
  plan_for([100, 115, 120, 40_000], [900, 1_000, 5, age])
}

test "a far more worn block whose data can't be displaced doesn't keep cold data parked" {
  expect plan_with_worn_block(each(999, 501)) == Plan {
    swaps: [Swap { from: 0, to: 2 }],
    skip_reasons: [none, :already_worn, none, :already_worn],
  }
}

test "a far more worn block goes ahead of the rest while the median block's data can displace its own" {
  expect plan_with_worn_block(each(500, 0)).swaps
    == [Swap { from: 1, to: 3 }, Swap { from: 0, to: 2 }]
}

test "a far more worn block is judged against the oldest data on the median blocks" {
  wear: List<u32> = [100, 115, 120, 40_000, 115]
  expect plan_for(wear, [900, 1_000, 5, 601, 1_200]) == Plan {
    swaps: [Swap { from: 0, to: 2 }],
    skip_reasons: [none, :already_worn, none, :already_worn, :already_worn],
  }

  expect plan_for(wear, [900, 1_000, 5, 600, 1_200]) == Plan {
    swaps: [Swap { from: 4, to: 3 }, Swap { from: 1, to: 2 }],
    skip_reasons: [:no_partner, none, none, none, none],
  }
}

test "a block with no age is left alone" {
  planned = plan(erase_counts, block => if block == 1 { none } else { ages[block] }, [], 0, Policy {
    cooldown: 0,
    budget: 9,
  })

  expect planned == Plan {
    swaps: [Swap { from: 2, to: 3 }, Swap { from: 0, to: 4 }],
    skip_reasons: [none, :unavailable, none, none, none],
  }
}

test "a device with no blocks has an empty plan" {
  expect plan([], _ => 0, [], 0, Policy { cooldown: 0, budget: 9 })
    == Plan { swaps: [], skip_reasons: [] }
}

data Unreadable { block: Int }

fn age_or_failure(block: Int) -> Ticks? {
  if block == 3 { fail Unreadable { block } }
  ages[block]
}

test "a lookup's failure reaches the caller" {
  expect plan(erase_counts, age_or_failure, [], 0, Policy {
    cooldown: 0,
    budget: 9,
  }) fails Unreadable { block: 3 }
}

fn past(from: Int, to: Int, at: Ticks) -> PastSwap { PastSwap { swap: Swap { from, to }, at } }

fn plan_after(history: [PastSwap], now: Ticks, cooldown: Ticks = 100) -> Plan {
  plan(erase_counts, block => ages[block], history, now, Policy { cooldown, budget: 9 })
}

test "both blocks of a recent swap rest, and the others are planned without them" {
  expect plan_after([past(2, 1, 1000)], each(1000, 1099)) == Plan {
    swaps: [Swap { from: 0, to: 3 }],
    skip_reasons: [none, :cooling_down(1000), :cooling_down(1000), none, :no_partner],
  }
}

test "a block may move again as soon as the whole cooldown has passed" {
  expect plan_after([past(2, 1, 1000)], 1100) == plan_after([], 1100)
  expect plan_after([past(2, 1, 1000)], 1000, cooldown: 0) == plan_after([], 1000)
}

test "data isn't sent back to where it was until the cooldown is over" {
  // The cold data went from block 1 to block 2, and block 1 has since become the more worn.
  history = [past(1, 2, 1000)]
  expect not plan_after(history, 1099).swaps.has(Swap { from: 2, to: 1 })
  expect plan_after(history, 1100).swaps.has(Swap { from: 2, to: 1 })
}

test "a block's latest swap counts, wherever it is in the history" {
  history = [past(2, 1, 950), past(3, 2, 990), past(2, 4, 10)]
  expect plan_after(each(history[..].list(), history.reversed()), 1000) == Plan {
    swaps: [Swap { from: 0, to: 4 }],
    skip_reasons: [none, :cooling_down(950), :cooling_down(990), :cooling_down(990), none],
  }
}

test "a swap that's dated in the future is still cooling down" {
  latest = Int.max_value()
  planned = plan_after([past(2, 1, latest)], 0, cooldown: each(0, latest))
  expect planned.skip_reasons[2] == :cooling_down(latest)
}

test "a swap can be dropped from the history just when its cooldown is over" {
  expect past(2, 1, 1000).is_cooling_down(each(0, 1000, 1099), 100)
  expect not past(2, 1, 1000).is_cooling_down(each(1100, Int.max_value()), 100)
  expect past(2, 1, 1000).is_cooling_down(999, 0)
}

test "a history that names an unknown block is refused, however old the swap is" {
  unknown = each(-1, 5)
  expect plan_after([past(unknown, 1, 1000)], 1000) fails UnknownBlock { block: unknown }
  expect plan_after([past(1, unknown, 0)], 1000) fails UnknownBlock { block: unknown }
}

test "a recent swap's spare rests with its other two blocks, and no longer" {
  history = [PastSwap { ..past(2, 1, 1000), spare: 3 }]
  expect plan_after(history, each(1000, 1099)) == Plan {
    swaps: [Swap { from: 0, to: 4 }],
    skip_reasons: [none, :cooling_down(1000), :cooling_down(1000), :cooling_down(1000), none],
  }

  expect plan_after(history, 1100) == plan_after([], 1100)
}

test "a history that names an unknown spare is refused, however old the swap is" {
  unknown = each(-1, 5)
  history = [PastSwap { ..past(2, 1, each(0, 1000)), spare: unknown }]
  expect plan_after(history, 1000) fails UnknownBlock { block: unknown }
}

expect "{UnknownBlock { block: 5 }}" == "the swap history names block 5, which has no erase count"

port Metadata {
  age(block: Int) readonly -> Ticks
}

type FakeMetadata {}

FakeMetadata is Metadata {
  fn age(self, block: Int) -> Ticks { ages[block] }
}

test "the lookup is asked once about each block that could move" with Metadata = FakeMetadata {} {
  policy = Policy { cooldown: 100, budget: 9 }
  _ = plan(erase_counts, block => Metadata.age(block), [past(2, 1, 1000)], 1000, policy)
  expect Metadata.age.calls.map(call => call.args.block) == [0, 3, 4]
}

test "the lookup is asked once about each rested block, whatever the history and the policy" (
  swaps: List<(Int, Int, Ticks)>,
  now: Ticks,
  policy: Policy,
) with Metadata = FakeMetadata {} {
  history = swaps.map(((from, to, at)) => past(from.floor_mod(5), to.floor_mod(5), at))
  planned = plan(erase_counts, block => Metadata.age(block), history, now, policy)
  rested = List
    .filled_by(5, block => block)
    .filter(block => planned.skip_reasons[block] is not some(:cooling_down(_)))
  expect Metadata.age.calls.map(call => call.args.block).sorted() == rested
}
