// Worked cases of `plan`.
import coldswap { PastSwap, Plan, Policy, Swap, Ticks, UnknownBlock }
import ../request { Request }

// Blocks 2 and 0 hold cold data, blocks 1 and 3 are worn, and block 4 is in between.
const sample = Request {
  erase_counts: [10, 900, 20, 800, 400],
  ages: [400, 2, 500, 1, 50],
  now: 0,
  policy: Policy { cooldown: 100, budget: 9 },
}

test "a plan has the useful swaps, and a reason for each other block" {
  policy = Policy { cooldown: 0, budget: each(2, 3, Int.max_value()) }
  expect Request { ..sample, policy }.plan() == Plan {
    swaps: [Swap { from: 2, to: 1 }, Swap { from: 0, to: 3 }],
    skip_reasons: [none, none, none, none, :no_partner],
  }
}

test "a tight budget goes to the coldest data" {
  policy = Policy { cooldown: 0, budget: 1 }
  expect Request { ..sample, policy }.plan() == Plan {
    swaps: [Swap { from: 2, to: 1 }],
    skip_reasons: [:over_budget, none, none, :over_budget, :no_partner],
  }
}

test "a budget of 0 moves nothing" {
  policy = Policy { cooldown: 0, budget: 0 }
  expect Request { ..sample, policy }.plan() == Plan {
    swaps: [],
    skip_reasons: [:over_budget, :over_budget, :over_budget, :over_budget, :no_partner],
  }
}

test "a wear gap rules out the swaps that gain less" {
  policy = Policy { cooldown: 0, budget: 9, min_wear_gap: 800 }
  expect Request { ..sample, policy }.plan() == Plan {
    swaps: [Swap { from: 2, to: 1 }],
    skip_reasons: [:no_partner, none, none, :already_worn, :no_partner],
  }
}

test "by default, equally worn blocks aren't swapped" {
  expect Request { erase_counts: [7, 7], ages: [400, 2] }.plan().swaps == []
}

test "data only displaces data that's at most half as old" {
  expect Request { erase_counts: [10, 900], ages: [500, 250] }.plan().swaps
    == [Swap { from: 0, to: 1 }]
  expect Request { erase_counts: [10, 900], ages: [500, 251] }.plan()
    == Plan { swaps: [], skip_reasons: [:no_partner, :already_worn] }
  expect Request { erase_counts: [10, 900, 800], ages: [500, 300, 5] }.plan()
    == Plan { swaps: [Swap { from: 0, to: 2 }], skip_reasons: [none, :already_worn, none] }
}

test "cold data that's already on a worn block leaves the budget to data that's parked" {
  policy = Policy { cooldown: 0, budget: 1 }
  ages: List<Ticks?> = [500, 400, 1]
  expect Request { erase_counts: [456, 10, 900], ages, policy }.plan()
    == Plan { swaps: [Swap { from: 1, to: 2 }], skip_reasons: [:already_worn, none, none] }

  // A block that's exactly halfway counts as lightly worn.
  expect Request { erase_counts: [455, 10, 900], ages, policy }.plan()
    == Plan { swaps: [Swap { from: 0, to: 2 }], skip_reasons: [none, :no_partner, none] }
}

test "a bad block that was never erased doesn't make the others look worn" {
  request = Request {
    erase_counts: [0, 800, 900],
    ages: [none, 500, 1],
    policy: Policy { cooldown: 0, budget: 1 },
  }

  expect request.plan().swaps == [Swap { from: 1, to: 2 }]
}

test "free blocks that were never erased don't make the others look worn" {
  free_count = each(1, 2, 5, 20)
  request = Request {
    erase_counts: [u32(800), 900] + List.filled(free_count, u32(0)),
    ages: [some(Ticks(500)), 1] + List<Ticks?>.filled(free_count, 0),
    policy: Policy { cooldown: 0, budget: 1 },
  }

  expect request.plan().swaps == [Swap { from: 0, to: 1 }]
}

fn with_fresh_block(age: Ticks) -> Request {
  Request {
    erase_counts: [900, 2900, 2900, 2900, 2900, 2000, 2000],
    ages: [age, 12, 12, 12, 12, 20_000, 20_000],
  }
}

test "a fresh block with hot data doesn't make the cold data look already worn" {
  expect with_fresh_block(each(12, 13)).plan() == Plan {
    swaps: [Swap { from: 5, to: 1 }, Swap { from: 6, to: 2 }],
    skip_reasons: [:no_partner, none, none, :already_worn, :already_worn, none, none],
  }
}

test "a fresh block goes ahead of the rest once its data is over half as old as theirs" {
  expect with_fresh_block(10_000).plan().swaps
    == [Swap { from: 5, to: 1 }, Swap { from: 6, to: 2 }, Swap { from: 0, to: 3 }]
  expect with_fresh_block(10_001).plan().swaps == [Swap { from: 0, to: 1 }]
}

fn with_worn_block(age: Ticks) -> Request {
  Request { erase_counts: [100, 115, 120, 40_000], ages: [900, 1_000, 5, age] }
}

test "a far more worn block whose data can't be displaced doesn't keep cold data parked" {
  expect with_worn_block(each(999, 501)).plan() == Plan {
    swaps: [Swap { from: 0, to: 2 }],
    skip_reasons: [none, :already_worn, none, :already_worn],
  }
}

test "a far more worn block goes ahead of the rest while the median block's data can displace its own" {
  expect with_worn_block(each(500, 0)).plan().swaps
    == [Swap { from: 1, to: 3 }, Swap { from: 0, to: 2 }]
}

test "a far more worn block is judged against the oldest data on the median blocks" {
  erase_counts: List<u32> = [100, 115, 120, 40_000, 115]
  expect Request { erase_counts, ages: [900, 1_000, 5, 601, 1_200] }.plan() == Plan {
    swaps: [Swap { from: 0, to: 2 }],
    skip_reasons: [none, :already_worn, none, :already_worn, :already_worn],
  }

  expect Request { erase_counts, ages: [900, 1_000, 5, 600, 1_200] }.plan() == Plan {
    swaps: [Swap { from: 4, to: 3 }, Swap { from: 1, to: 2 }],
    skip_reasons: [:no_partner, none, none, none, none],
  }
}

test "a block that's left out of the range can still be a target" {
  expect Request { erase_counts: [100, 115, 120, 40_000], ages: [5_000, 1_000, 5, 999] }.plan()
    == Plan {
      swaps: [Swap { from: 0, to: 3 }],
      skip_reasons: [none, :already_worn, :already_worn, none],
    }
}

test "a block with no age is left alone" {
  expect Request { ..sample, ages: [400, none, 500, 1, 50] }.plan() == Plan {
    swaps: [Swap { from: 2, to: 3 }, Swap { from: 0, to: 4 }],
    skip_reasons: [none, :unavailable, none, none, none],
  }
}

test "a device with no blocks has an empty plan" {
  expect Request { erase_counts: [], ages: [] }.plan() == Plan { swaps: [], skip_reasons: [] }
}

fn past(from: Int, to: Int, at: Ticks) -> PastSwap { PastSwap { swap: Swap { from, to }, at } }

fn after(take history: List<PastSwap>, now: Ticks, cooldown: Ticks = 100) -> Request {
  Request { ..sample, history, now, policy: Policy { ..sample.policy, cooldown } }
}

test "both blocks of a recent swap rest, and the others are planned without them" {
  expect after([past(2, 1, 1000)], each(1000, 1099)).plan() == Plan {
    swaps: [Swap { from: 0, to: 3 }],
    skip_reasons: [none, :cooling_down(1000), :cooling_down(1000), none, :no_partner],
  }
}

test "a block may move again as soon as the whole cooldown has passed" {
  expect after([past(2, 1, 1000)], 1100).plan() == after([], 1100).plan()
  expect after([past(2, 1, 1000)], 1000, cooldown: 0).plan() == after([], 1000).plan()
}

test "data isn't sent back to where it was until the cooldown is over" {
  // The cold data went from block 1 to block 2, and block 1 has since become the more worn.
  history: List<PastSwap> = [past(1, 2, 1000)]
  expect not after(history, 1099).plan().swaps.has(Swap { from: 2, to: 1 })
  expect after(history, 1100).plan().swaps.has(Swap { from: 2, to: 1 })
}

test "a block's latest swap counts, wherever it is in the history" {
  history: List<PastSwap> = [past(2, 1, 950), past(3, 2, 990), past(2, 4, 10)]
  expect after(each(history, history.reversed()), 1000).plan() == Plan {
    swaps: [Swap { from: 0, to: 4 }],
    skip_reasons: [none, :cooling_down(950), :cooling_down(990), :cooling_down(990), none],
  }
}

test "the wear of a block that's cooling down doesn't count toward the range" {
  request = Request {
    erase_counts: [10, 400, 500, 40_000, 40_000],
    ages: [400, 500, 5, 0, 0],
    history: [past(3, 4, 19_990)],
  }

  expect Request { ..request, policy: Policy { cooldown: 100, budget: 1 } }.plan() == Plan {
    swaps: [Swap { from: 0, to: 2 }],
    skip_reasons: [none, :already_worn, none, :cooling_down(19_990), :cooling_down(19_990)],
  }

  expect Request { ..request, policy: Policy { cooldown: 10, budget: 1 } }.plan() == Plan {
    swaps: [Swap { from: 1, to: 3 }],
    skip_reasons: [:over_budget, none, :no_partner, none, :over_budget],
  }
}

test "a swap that's dated in the future is still cooling down" {
  latest = Int.max_value()
  planned = after([past(2, 1, latest)], 0, cooldown: each(0, latest)).plan()
  expect planned.skip_reasons[2] == :cooling_down(latest)
}

test "a swap can be dropped from the history just when its cooldown is over" {
  expect past(2, 1, 1000).is_cooling_down(each(0, 1000, 1099), 100)
  expect not past(2, 1, 1000).is_cooling_down(each(1100, Int.max_value()), 100)
  expect past(2, 1, 1000).is_cooling_down(999, 0)
}

test "a history that names an unknown block is refused, however old the swap is" {
  unknown = each(-1, 5)
  expect after([past(unknown, 1, 1000)], 1000).plan() fails UnknownBlock { block: unknown }
  expect after([past(1, unknown, 0)], 1000).plan() fails UnknownBlock { block: unknown }
}

test "a recent swap's spare rests with its other two blocks, and no longer" {
  history: List<PastSwap> = [PastSwap { ..past(2, 1, 1000), spare: 3 }]
  expect after(history, each(1000, 1099)).plan() == Plan {
    swaps: [Swap { from: 0, to: 4 }],
    skip_reasons: [none, :cooling_down(1000), :cooling_down(1000), :cooling_down(1000), none],
  }

  expect after(history, 1100).plan() == after([], 1100).plan()
}

test "a history that names an unknown spare is refused, however old the swap is" {
  unknown = each(-1, 5)
  history: List<PastSwap> = [PastSwap { ..past(2, 1, each(0, 1000)), spare: unknown }]
  expect after(history, 1000).plan() fails UnknownBlock { block: unknown }
}

expect "{UnknownBlock { block: 5 }}" == "the swap history names block 5, which has no erase count"
