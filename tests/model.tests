// Compares whole plans with a slow model, which is written from README.md and NOTES.md and shares
// no code with the package.
import coldswap {
  FreeBlockHoldsData, PastSwap, Plan, Policy, SkipReason, Step, SteppedPlan, SteppedSwap, Swap,
  Ticks, UnknownBlock, UnknownFreeBlock,
}
import random
import ./request { Request }

fn Request.model_plan(self) -> Plan {
  blocks = List.filled_by(@ages.size, block => block)
  movable = @movable_blocks()
  midpoint = @midpoint(movable)
  swaps = @choose_swaps(movable, midpoint, @policy.budget)
  unlimited_swaps = @choose_swaps(movable, midpoint, Int.max_value())

  skip_reasons: List<SkipReason?> = blocks.map(block => {
    if is_in(swaps, block) { return none }
    if @cooling_since(block) is some(at) { return some(SkipReason.cooling_down(at)) }
    if @ages[block] is none { return some(SkipReason.unavailable) }
    if is_in(unlimited_swaps, block) { return some(SkipReason.over_budget) }
    some(if @wear(block) > midpoint { SkipReason.already_worn } else { SkipReason.no_partner })
  })

  Plan { swaps, skip_reasons }
}

fn Request.movable_blocks(self) -> List<Int> {
  List
    .filled_by(@ages.size, block => block)
    .filter(block => @cooling_since(block) is none and @ages[block] is not none)
}

fn is_in(swaps: [Swap], block: Int) -> Bool {
  swaps.any(swap => swap.from == block or swap.to == block)
}

fn blocks_of(past: PastSwap) -> List<Int> {
  [some(past.swap.from), past.swap.to, past.spare].filter_map(block => block)
}

fn Request.wear(self, block: Int) -> Int { @erase_counts[block] }

fn Request.age(self, block: Int) -> Int { @ages[block] else panic("a movable block has an age") }

fn Request.cooling_since(self, block: Int) -> Ticks? {
  latest = try @history.filter(past => blocks_of(past).has(block)).map(past => past.at).max()
  if i128(latest) + @policy.cooldown > @now { latest } else { none }
}

fn Request.midpoint(self, movable: [Int]) -> Int {
  if movable.is_empty() { return 0 }
  counted = movable.filter(block => not @is_left_out(movable, block))
  by_wear = counted.sorted_by(block => @wear(block))
  (@wear(by_wear[0]) + @wear(by_wear[by_wear.size - 1])) / 2
}

fn Request.is_left_out(self, movable: [Int], block: Int) -> Bool {
  in_use = movable.filter(other => @age(other) > 0)
  median = in_use
      .map(other => @wear(other))
      .filter(wear => {
        2 * in_use.count(other => @wear(other) <= wear) >= in_use.size
      })
      .min()
    else return false

  median_blocks = movable.filter(other => @wear(other) == median)
  if @wear(block) > median {
    return median_blocks.all(other => 2 * i128(@age(block)) > @age(other))
  }

  oldest = movable.filter(other => @wear(other) <= median).map(other => @age(other)).max()
    else panic("a block has the median wear")
  @wear(block) < median and 2 * i128(@age(block)) <= oldest
}

// Looks at every two blocks to choose each swap.
fn Request.choose_swaps(self, movable: [Int], midpoint: Int, budget: Int) -> List<Swap> {
  var swaps = List<Swap>()
  while swaps.size < budget {
    unpaired = movable.filter(block => not is_in(swaps, block))
    useful = unpaired.flat_map(from => unpaired.map(to => Swap { from, to })).filter(swap => {
      @age(swap.from) > 0
        and @age(swap.from) >= @policy.min_age
        and @age(swap.from) >= 2 * i128(@age(swap.to))
        and @wear(swap.from) <= midpoint
        and @wear(swap.to) - @wear(swap.from) >= @policy.min_wear_gap
    })

    most_urgent = useful.min_by(
      swap => (
        (-@age(swap.from), @wear(swap.from), swap.from),
        (-@wear(swap.to), @age(swap.to), swap.to),
      )
    ) else break
    swaps.push(most_urgent)
  }

  swaps
}

fn expect_model_plan(request: Request) {
  named = request.history.flat_map(blocks_of)
  if named.first_where(block => not (0 <= block < request.ages.size)) is some(block) {
    expect request.plan() fails UnknownBlock { block }
  } else {
    expect request.plan() == request.model_plan()
  }
}

test "a plan agrees with the model on any request" (
  blocks: List<(u32, Ticks?)>,
  history: List<PastSwap>,
  now: Ticks,
  policy: Policy,
) {
  erase_counts = blocks.map(((erase_count, _)) => erase_count)
  ages = blocks.map(((_, age)) => age)
  request = Request { erase_counts, ages, history, now, policy }
  expect_model_plan(request)

  // Most drawn histories are refused, so this one is also tried with its blocks brought in range.
  if blocks.is_empty() { return }
  known_history = history.map(past => PastSwap {
    swap: Swap {
      from: past.swap.from.floor_mod(blocks.size),
      to: past.swap.to.floor_mod(blocks.size),
    },
    at: past.at,
    spare: past.spare.map(spare => spare.floor_mod(blocks.size)),
  })

  expect_model_plan(Request { ..request, history: known_history })
}

// Draws ages and most wear from `spread` values, so a small one makes many blocks tie. The past
// swaps fall on both sides of `now` and of the cooldown's end.
fn draw_request(edit rng: random.Rng, block_count: Size, spread: Int) -> Request {
  erase_counts = List.filled_by(block_count, _ => {
    u32(if rng.below(6) == 0 { rng.below(7 * spread) } else { 3 * spread + rng.below(spread) })
  })

  ages: List<Ticks?> = List.filled_by(block_count, _ => {
    if rng.below(8) == 0 { none } else { some(rng.below(spread)) }
  })

  history = List.filled_by(rng.below(block_count / 2 + 1), _ => PastSwap {
    swap: Swap { from: rng.below(block_count), to: rng.below(block_count) },
    at: rng.below(10),
    spare: if rng.below(3) == 0 { some(rng.below(block_count)) } else { none },
  })

  policy = Policy {
    cooldown: rng.below(4),
    budget: rng.below(block_count / 2 + 2),
    min_wear_gap: u32(rng.below(3)),
    min_age: if rng.below(3) == 0 { rng.below(spread + 1) } else { 0 },
  }

  Request { erase_counts, ages, history, now: 8, policy }
}

test "a plan agrees with the model on small devices, where many blocks tie" (seed: Int) {
  var rng = random.new(seed)
  for block_count in 0..=20 {
    for spread in [2, 4, 20] {
      expect_model_plan(draw_request(edit rng, block_count, spread))
    }
  }
}

test "a plan agrees with the model on a device of 150 blocks" {
  var rng = random.new(each(1, 2, 3))
  expect_model_plan(draw_request(edit rng, 150, each(5, 1_000)))
}

test "the drawn requests often leave out a block at each end of the range" {
  var rng = random.new(1)
  is_worn = each(false, true)
  requests = List.filled_by(200, _ => draw_request(edit rng, 20, 4))
  expect requests.count(request => {
    movable = request.movable_blocks()
    movable.any(block => {
      request.is_left_out(movable, block)
        and if is_worn { request.wear(block) > 15 } else { request.wear(block) < 12 }
    })
  }) >= 10
}

test "the drawn requests often reach several swaps, and each reason" {
  var rng = random.new(1)
  plans = List.filled_by(200, _ => draw_request(edit rng, 12, 4).plan())
  expect plans.count(plan => plan.swaps.size >= 2) >= 20

  reason = each(SkipReason.cooling_down(8), :unavailable, :over_budget, :already_worn, :no_partner)
  expect plans.count(plan => plan.skip_reasons.has(reason)) >= 20
}

fn Request.model_plan_in_steps(self) -> SteppedPlan {
  plain = @model_plan()
  wanted =
    Request { ..self, policy: Policy { ..@policy, budget: Int.max_value() } }.model_plan().swaps
  swaps = @take_free_blocks(wanted, @policy.budget)
  unlimited_swaps = @take_free_blocks(wanted, Int.max_value())

  skip_reasons: List<SkipReason?> = List.filled_by(@ages.size, block => {
    if is_used(swaps, block) { return none }
    if is_used(unlimited_swaps, block) { return some(SkipReason.over_budget) }
    if is_in(wanted, block) { return some(SkipReason.no_free_block) }
    plain.skip_reasons[block]
  })

  SteppedPlan { swaps, skip_reasons }
}

fn is_used(swaps: [SteppedSwap], block: Int) -> Bool {
  swaps.any(swap => swap.from == block or swap.to == block or swap.spare == block)
}

// Looks at every block to choose each spare.
fn Request.take_free_blocks(self, wanted: [Swap], budget: Int) -> List<SteppedSwap> {
  var swaps = List<SteppedSwap>()
  for swap in wanted.first_items(budget) {
    left = @movable_blocks().filter(block => @free_blocks.has(block) and not is_used(swaps, block))
    spare = left.min_by(block => (@wear(block), -block)) else break
    expect not is_used(swaps, swap.from) and not is_used(swaps, swap.to)
    swaps.push(SteppedSwap {
      from: swap.from,
      to: swap.to,
      spare: if @free_blocks.has(swap.to) { none } else { some(spare) },
    })
  }

  swaps
}

// Sorts the swaps' own steps by how far each is from the end of its swap. The sort is stable.
fn model_batch(plan: SteppedPlan) -> List<Step> {
  var placed = List<(Int, Step)>()
  for swap in plan.swaps {
    steps = swap.steps()
    for at, step in steps { placed.push((at - steps.size, step)) }
  }

  placed.sorted_by(((place, _)) => place).map(((_, step)) => step)
}

fn Request.has_block(self, block: Int) -> Bool { 0 <= block < @ages.size }

fn Request.is_seen_to_hold_data(self, block: Int) -> Bool {
  @movable_blocks().has(block) and @age(block) > 0
}

// If several failures apply, any of them will do.
fn expect_model_plan_in_steps(request: Request) {
  free = request.free_blocks
  named = request.history.flat_map(blocks_of)
  plan = request.plan_in_steps() catch e {
    expect match e {
      UnknownBlock(f) => named.has(f.block) and not request.has_block(f.block)
      UnknownFreeBlock(f) => free.has(f.block) and not request.has_block(f.block)
      FreeBlockHoldsData(f) => free.has(f.block) and request.is_seen_to_hold_data(f.block)
    }

    return
  }

  expect (named + free).all(block => request.has_block(block))
  expect not free.any(block => request.is_seen_to_hold_data(block))
  expect plan == request.model_plan_in_steps()
  expect plan.erases()
    == plan.swaps.flat_map(swap => swap.steps()).count(step => step is :erase_block(_))
  expect plan.batch() == model_batch(plan)
  expect plan.batch().count(step => step is :erase_block(_)) == plan.erases()
}

test "a plan in steps agrees with the model on any request" (
  blocks: List<(u32, Ticks?)>,
  free_blocks: List<Int>,
  history: List<PastSwap>,
  now: Ticks,
  policy: Policy,
) {
  erase_counts = blocks.map(((erase_count, _)) => erase_count)
  ages = blocks.map(((_, age)) => age)
  request = Request { erase_counts, ages, free_blocks, history, now, policy }
  expect_model_plan_in_steps(request)

  // Most drawn histories and lists are refused, so it's also tried with ones that aren't.
  var known = Request { ..request, history: [] }
  expect_model_plan_in_steps(known)
  if blocks.is_empty() { return }
  known.free_blocks = free_blocks.map(block => block.floor_mod(blocks.size))
  expect_model_plan_in_steps(known)
  for block in known.free_blocks { known.ages[block] = 0 }
  expect_model_plan_in_steps(known)
}

// Lists some blocks as free, with repeats, and gives those that have an age the age of 0.
fn Request.draw_free_blocks(edit self, edit rng: random.Rng) {
  @free_blocks = List.filled_by(rng.below(@ages.size / 2 + 1), _ => rng.below(@ages.size))
  for block in @free_blocks {
    if @ages[block] is not none { @ages[block] = 0 }
  }
}

test "a plan in steps agrees with the model on small devices, where many blocks tie" (seed: Int) {
  var rng = random.new(seed)
  for block_count in 0..=20 {
    for spread in [2, 4, 20] {
      var request = draw_request(edit rng, block_count, spread)
      request.draw_free_blocks(edit rng)
      expect_model_plan_in_steps(request)
    }
  }
}

test "the drawn requests often reach both kinds of swap in one plan, and run out of free blocks" {
  var rng = random.new(1)
  plans = List.filled_by(200, _ => {
    var request = draw_request(edit rng, 20, 4)
    request.draw_free_blocks(edit rng)
    request.plan_in_steps()
  })

  expect plans.count(plan => {
    plan.swaps.any(swap => swap.spare is none) and plan.swaps.any(swap => swap.spare is not none)
  }) >= 20

  reason = each(SkipReason.over_budget, :no_free_block)
  expect plans.count(plan => not plan.swaps.is_empty() and plan.skip_reasons.has(reason)) >= 10
}
