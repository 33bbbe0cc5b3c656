// Blocks 2 and 0 hold cold data, blocks 1 and 3 are worn, and block 4 is in between.
const erase_counts: List<u32> = [10, 900, 20, 800, 400]
const ages: List<Ticks> = [400, 2, 500, 1, 50]

fn plan_with(policy: Policy) -> Plan { plan(erase_counts, block => ages[block], policy) }

test "a plan has the useful swaps, and a reason for each other block" {
  expect plan_with(Policy { budget: each(2, 3, Int.max_value()) }) == Plan {
    swaps: [Swap { from: 2, to: 1 }, Swap { from: 0, to: 3 }],
    skip_reasons: [none, none, none, none, :no_partner],
  }
}

test "a tight budget goes to the coldest data" {
  expect plan_with(Policy { budget: 1 }) == Plan {
    swaps: [Swap { from: 2, to: 1 }],
    skip_reasons: [:over_budget, none, none, :over_budget, :no_partner],
  }
}

test "a budget of 0 moves nothing" {
  expect plan_with(Policy { budget: 0 }) == Plan {
    swaps: [],
    skip_reasons: [:over_budget, :over_budget, :over_budget, :over_budget, :no_partner],
  }
}

test "a wear gap rules out the swaps that gain less" {
  expect plan_with(Policy { budget: 9, min_wear_gap: 800 }) == Plan {
    swaps: [Swap { from: 2, to: 1 }],
    skip_reasons: [:no_partner, none, none, :no_partner, :no_partner],
  }
}

test "by default, equally worn blocks aren't swapped" {
  expect plan([7, 7], block => ages[block], Policy { budget: 9 }).swaps == []
}

test "a block with no age is left alone" {
  planned =
    plan(erase_counts, block => if block == 1 { none } else { ages[block] }, Policy { budget: 9 })

  expect planned == Plan {
    swaps: [Swap { from: 2, to: 3 }, Swap { from: 0, to: 4 }],
    skip_reasons: [none, :unavailable, none, none, none],
  }
}

test "a device with no blocks has an empty plan" {
  expect plan([], _ => 0, Policy { budget: 9 }) == Plan { swaps: [], skip_reasons: [] }
}

data Unreadable { block: Int }

fn age_or_failure(block: Int) -> Ticks? {
  if block == 3 { fail Unreadable { block } }
  ages[block]
}

test "a lookup's failure reaches the caller" {
  expect plan(erase_counts, age_or_failure, Policy { budget: 9 }) fails Unreadable { block: 3 }
}
