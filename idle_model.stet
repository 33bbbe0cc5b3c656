// Proves that a device that's never written to gets only finitely many swaps. It's only here for
// its proofs, and the package's users can't import it.
//
// Once the device has been idle for longer than its data took to write, no data is twice as old as
// any other, so every swap is onto a free block. That block is more worn than the source, which is
// erased once and is then free in its place. So no free block ever passes the wear that they
// started within, and each swap brings one block an erase closer to that.

must be proved

import ./coldswap { PastSwap, Policy, SteppedSwap, Ticks, names_only_known_blocks }
import ./proved
import ./steps { are_disjoint }

// `written_at` says when each block's data was written, and is none for a free block.
pub data Device { erase_counts: List<u32>, written_at: List<Ticks?> }

// All of a device's data was written between these times, and no free block has had more erases.
pub data Bounds { first_write: Ticks, last_write: Ticks, free_wear: u32 }

// All that the caller may change from one plan to the next.
pub data Request {
  now: Ticks,
  policy: Policy,
  history: List<PastSwap>,
  unavailable: List<Int>,
  is_in_steps: Bool,
}

// Makes a plan for each request, makes all of its swaps, and counts them.
pub fn count_swaps(edit device: Device, requests: [Request], bounds: Bounds) -> Int {
  proved require device.is_within(bounds)
  proved require every request in requests { request.is_covered(bounds) }

  claim succeeds == every request in requests {
    names_only_known_blocks(request.history, (old device).erase_counts.size)
  }

  // The limit doesn't depend on how many plans there are.
  claim if succeeds { result <= (old device).erase_counts.size * bounds.free_wear }

  var swap_count = 0
  for request in requests {
    // No free block ever passes the wear that they started within.
    invariant device.is_within(bounds)
    invariant swap_count <= device.wear_up_to(bounds.free_wear)

    swap_count += if request.is_in_steps {
      device.swap_in_steps(request, bounds)
    } else {
      device.swap_plainly(request, bounds)
    }
  }

  swap_count
}

fn Device.swap_plainly(edit self, request: Request, bounds: Bounds) -> Int {
  proved require @is_within(bounds) and request.is_covered(bounds)
  claim succeeds == names_only_known_blocks(request.history, (old self).erase_counts.size)
  claim if succeeds { @is_within(bounds) }
  claim if succeeds {
    @wear_up_to(bounds.free_wear) >= (old self).wear_up_to(bounds.free_wear) + result
  }

  plan = proved.plan_with_ages(
    @erase_counts,
    @ages(request),
    request.history,
    request.now,
    request.policy,
  )
  for made, swap in plan.swaps {
    invariant @is_within(bounds)
    invariant @wear_up_to(bounds.free_wear) >= (old self).wear_up_to(bounds.free_wear) + made
    invariant every k in made..plan.swaps.size {
      @is_onto_free(plan.swaps[k].from, plan.swaps[k].to)
    }

    @written_at.swap(swap.from, swap.to)
    @erase_counts[swap.from] += 1
    @erase_counts[swap.to] += 1
  }

  plan.swaps.size
}

fn Device.swap_in_steps(edit self, request: Request, bounds: Bounds) -> Int {
  proved require @is_within(bounds) and request.is_covered(bounds)
  claim succeeds == names_only_known_blocks(request.history, (old self).erase_counts.size)
  claim if succeeds { @is_within(bounds) }
  claim if succeeds {
    @wear_up_to(bounds.free_wear) >= (old self).wear_up_to(bounds.free_wear) + result
  }

  swaps = @plan_in_steps(request, bounds)
  for made, swap in swaps {
    invariant every k in made..swaps.size { @is_onto_free(swaps[k].from, swaps[k].to) }

    if swap.spare is some(spare) { @move(swap.to, spare) }
    @move(swap.from, swap.to)
  }

  swaps.size
}

fn Device.plan_in_steps(self, request: Request, bounds: Bounds) -> List<SteppedSwap> {
  proved require @is_within(bounds) and request.is_covered(bounds)
  claim succeeds == names_only_known_blocks(request.history, @erase_counts.size)
  claim if succeeds { are_disjoint(result) }
  claim if succeeds {
    every swap in result { @is_onto_free(swap.from, swap.to) }
  }

  claim if succeeds {
    every swap in result { swap.spare is none }
  }

  (plan, _) = proved.plan_in_both_ways(
    @erase_counts,
    @ages(request),
    @free_blocks(),
    request.history,
    request.now,
    request.policy,
  )
  plan.swaps
}

fn Device.free_blocks(self) -> List<Int> {
  claim every block in result { 0 <= block < @written_at.size }
  claim every block, written in @written_at { result.has(block) == (written is none) }

  var free_blocks = List<Int>()
  for block, written in @written_at {
    if written is none { free_blocks.push(block) }
  }

  free_blocks
}

fn Device.ages(self, request: Request) -> List<Ticks?> {
  List.filled_by(@written_at.size, block => {
    if request.unavailable.has(block) { return none }
    if @written_at[block] is some(at) { some(request.now - at) } else { some(0) }
  })
}

// Copies the data, which keeps its age, and erases the block that it leaves.
fn Device.move(edit self, from: Int, to: Int) {
  @written_at[to] = @written_at[from]
  @written_at[from] = none
  @erase_counts[from] += 1
}

// The claims are written in terms of these definitions, which are never compiled.

// Whether the gap is at least 1, and the device has been idle for longer than its data took to
// write.
spec fn Request.is_covered(self, bounds: Bounds) -> Bool {
  @policy.min_wear_gap >= 1 and @now - bounds.last_write > bounds.last_write - bounds.first_write
}

spec fn Device.is_within(self, bounds: Bounds) -> Bool {
  @written_at.size == @erase_counts.size and every block, written in @written_at {
    if written is some(at) {
      bounds.first_write <= at <= bounds.last_write
    } else {
      @erase_counts[block] <= bounds.free_wear
    }
  }
}

// Whether `from` holds data, and `to` is free and more worn.
spec fn Device.is_onto_free(self, from: Int, to: Int) -> Bool {
  @written_at.size == @erase_counts.size
    and 0 <= from < @written_at.size
    and 0 <= to < @written_at.size
    and @written_at[from] is not none
    and @written_at[to] is none
    and @erase_counts[from] < @erase_counts[to]
}

// All of the blocks' erases, counting no more than `most_wear` of each one's.
spec fn Device.wear_up_to(self, most_wear: Int) -> Int {
  @erase_counts.sum(erases => min(Int(erases), most_wear))
}
