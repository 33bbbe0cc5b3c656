// How both ways of planning call the lookup. A Request can't show that, since it only has answers.
import coldswap { PastSwap, Policy, SteppedSwap, Swap, Ticks }

const erase_counts: List<u32> = [10, 900, 20, 800, 400]
const ages: List<Ticks> = [400, 2, 500, 1, 50]
const policy = Policy { cooldown: 100, budget: 9 }

data Unreadable { block: Int }

fn age_unless(unreadable: Int, block: Int) -> Ticks? {
  if block == unreadable { fail Unreadable { block } }
  ages[block]
}

test "a lookup's failure reaches the caller" {
  expect coldswap.plan(
    erase_counts,
    block => age_unless(3, block),
    [],
    0,
    policy,
  ) fails Unreadable { block: 3 }
}

test "a lookup's failure reaches the caller of a plan in steps, even for a listed block" {
  expect coldswap.plan_in_steps(
    [10, 900],
    block => age_unless(1, block),
    [1],
    [],
    0,
    policy,
  ) fails Unreadable { block: 1 }
}

port Metadata {
  age(block: Int) readonly -> Ticks
}

type FakeMetadata { ages: List<Ticks> }

FakeMetadata is Metadata {
  fn age(self, block: Int) -> Ticks { @ages[block] }
}

test "the lookup is asked once about each block that could move"
    with Metadata = FakeMetadata { ages } {
  history = [PastSwap { swap: Swap { from: 2, to: 1 }, at: 1000 }]
  _ = coldswap.plan(erase_counts, block => Metadata.age(block), history, 1000, policy)
  expect Metadata.age.calls.map(call => call.args.block) == [0, 3, 4]
}

test "the lookup is asked once about each rested block, whatever the history and the policy" (
  swaps: List<(Int, Int, Ticks)>,
  now: Ticks,
  any_policy: Policy,
) with Metadata = FakeMetadata { ages } {
  history = swaps.map(((from, to, at)) => {
    PastSwap { swap: Swap { from: from.floor_mod(5), to: to.floor_mod(5) }, at }
  })

  planned = coldswap.plan(erase_counts, block => Metadata.age(block), history, now, any_policy)
  rested = List
    .filled_by(5, block => block)
    .filter(block => planned.skip_reasons[block] is not some(:cooling_down(_)))
  expect Metadata.age.calls.map(call => call.args.block).sorted() == rested
}

test "the lookup is asked once about each rested block, listed or not"
    with Metadata = FakeMetadata { ages: [0, 0, 499, 0, 0] } {
  history = [PastSwap.of(SteppedSwap { from: 0, to: 1, spare: 4 }, 1_000)]
  _ = coldswap.plan_in_steps(
    [11, 901, 20, 800, 30],
    block => Metadata.age(block),
    [3, 0, 3],
    history,
    1_099,
    policy,
  )
  expect Metadata.age.calls.map(call => call.args.block) == [2, 3]
}
