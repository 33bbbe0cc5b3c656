// One call of the planner, as a value. The worked cases and the model share it.
import coldswap { PastSwap, Plan, Policy, SteppedPlan, Ticks }

pub data Request {
  erase_counts: List<u32>,
  // What the lookup answers for each block.
  ages: List<Ticks?>,
  // Only a plan in steps is given these.
  free_blocks: List<Int> = [],
  history: List<PastSwap> = [],
  now: Ticks = 20_000,
  policy: Policy = Policy { cooldown: 0, budget: 10 },
}

pub fn Request.plan(self) -> Plan {
  coldswap.plan(@erase_counts, block => @ages[block], @history, @now, @policy)
}

pub fn Request.plan_in_steps(self) -> SteppedPlan {
  coldswap.plan_in_steps(
    @erase_counts,
    block => @ages[block],
    @free_blocks,
    @history,
    @now,
    @policy,
  )
}
