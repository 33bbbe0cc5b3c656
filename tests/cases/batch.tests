// Worked cases of a plan's batch.
import coldswap { PastSwap, Policy, Swap }
import ../request { Request }
import ./in_steps { sample }

// Blocks 0, 2 and 4 hold cold data, and each of the worn blocks is free.
fn with_free_targets(budget: Int = 10) -> Request {
  Request {
    erase_counts: [10, 900, 20, 800, 30, 700],
    ages: [500, 0, 400, 0, 300, 0],
    free_blocks: [1, 3, 5],
    now: 1_000,
    policy: Policy { cooldown: 100, budget },
  }
}

test "a batch has the copies and then the erases, and leaves the plan as it was" {
  plan = with_free_targets().plan_in_steps()
  expect plan.swaps.map(swap => (swap.from, swap.to)) == [(0, 1), (2, 3), (4, 5)]
  batch = plan.batch()
  expect batch == [
    :copy_block(0, 1),
    :copy_block(2, 3),
    :copy_block(4, 5),
    :erase_block(0),
    :erase_block(2),
    :erase_block(4),
  ]
  expect plan.erases() == 3
  expect plan.batch() == batch
  expect plan.swaps[1].steps() == [:copy_block(2, 3), :erase_block(2)]
}

test "a batch has only the swaps that fit the budget" {
  expect with_free_targets(budget: 2).plan_in_steps().batch()
    == [:copy_block(0, 1), :copy_block(2, 3), :erase_block(0), :erase_block(2)]
  expect with_free_targets(budget: 1).plan_in_steps().batch()
    == [:copy_block(0, 1), :erase_block(0)]
}

test "a plan with no swaps has an empty batch" {
  expect with_free_targets(budget: 0).plan_in_steps().batch() == []
  expect Request { ..with_free_targets(), free_blocks: [] }.plan_in_steps().batch() == []
}

test "a batch is in the order of the swaps, and not of the blocks" {
  expect Request { ..with_free_targets(), ages: [300, 0, 500, 0, 400, 0] }.plan_in_steps().batch()
    == [
      :copy_block(2, 1),
      :copy_block(4, 3),
      :copy_block(0, 5),
      :erase_block(2),
      :erase_block(4),
      :erase_block(0),
    ]
}

test "a batch leaves out the blocks that are cooling down" {
  history = [PastSwap { swap: Swap { from: 0, to: 1 }, at: 950 }].list()
  expect Request { ..with_free_targets(), history }.plan_in_steps().batch()
    == [:copy_block(2, 3), :copy_block(4, 5), :erase_block(2), :erase_block(4)]
}

test "a batch empties a target that holds data before it copies onto it" {
  expect sample.plan_in_steps().batch() == [
    :copy_block(1, 4),
    :erase_block(1),
    :copy_block(0, 1),
    :copy_block(2, 3),
    :erase_block(0),
    :erase_block(2),
  ]
}

test "a batch empties all such targets in one round" {
  request = Request {
    ..sample,
    erase_counts: [10, 900, 20, 800, 30, 700, 40, 50],
    ages: [500, 0, 400, 5, 300, 5, 0, 0],
    free_blocks: [1, 6, 7],
  }

  expect request.plan_in_steps().batch() == [
    :copy_block(3, 6),
    :copy_block(5, 7),
    :erase_block(3),
    :erase_block(5),
    :copy_block(0, 1),
    :copy_block(2, 3),
    :copy_block(4, 5),
    :erase_block(0),
    :erase_block(2),
    :erase_block(4),
  ]
}
