// Worked cases of the policy's least age, for both ways of planning.
import coldswap { Plan, Policy, SkipReason, SteppedPlan, Swap, Ticks }
import ../request { Request }
import ./in_steps { onto_free, sample, with_spare }

fn with_least_age(min_age: Ticks) -> Request {
  Request { ..sample, now: 20_000, policy: Policy { cooldown: 0, budget: 10, min_age } }
}

test "data may move once it has the least age, and may displace newer data" {
  request = with_least_age(400)
  expect request.plan_in_steps().swaps == [with_spare, onto_free]
  expect request.plan().swaps == [Swap { from: 0, to: 1 }, Swap { from: 2, to: 3 }]
}

test "data that's newer than the least age stays, for one of the usual reasons" {
  request = with_least_age(401)
  expect request.plan_in_steps() == SteppedPlan {
    swaps: [with_spare],
    skip_reasons: [none, none, :no_partner, :already_worn, none],
  }

  expect request.plan() == Plan {
    swaps: [Swap { from: 0, to: 1 }],
    skip_reasons: [none, none, :no_partner, :already_worn, :no_partner],
  }
}

test "if no data has the least age there are no swaps, and the range of wear is the same" {
  request = with_least_age(each(501, Int.max_value()))
  skip_reasons: List<SkipReason?> = [
    :no_partner,
    :already_worn,
    :no_partner,
    :already_worn,
    :no_partner,
  ]
  expect request.plan_in_steps() == SteppedPlan { swaps: [], skip_reasons }
  expect request.plan() == Plan { swaps: [], skip_reasons }
}
