// Runs plans' steps on a simulated flash device, which can lose power at any of them.
import coldswap { PastSwap, Policy, Step, SteppedPlan, SteppedSwap, Ticks }
import random

// A block is garbled if the power failed while it was being written or erased.
type Contents = erased | garbled | holding(Int)

type Device {
  erase_counts: List<u32>,
  contents: List<Contents>,
  // The firmware's map, which has the block that each piece of data is read from.
  block_of: List<Int>,
  // When each piece was last written.
  written_at: List<Ticks>,
  history: List<PastSwap> = [],
  // When each block may next be in a step. It's kept apart from the history, to check that.
  rests_until: List<Ticks>,
  now: Ticks,
}

// Each block but the last few holds the piece of the same number.
fn Device.new(take erase_counts: List<u32>, take written_at: List<Ticks>, now: Ticks) -> Device {
  size = erase_counts.size
  Device {
    erase_counts,
    contents: List.filled_by(size, block => {
      if block < written_at.size { Contents.holding(block) } else { Contents.erased }
    }),
    block_of: List.filled_by(written_at.size, piece => piece),
    written_at,
    rests_until: List<Ticks>.filled(size, 0),
    now,
  }
}

fn Device.free_blocks(self) -> List<Int> {
  List.filled_by(@contents.size, block => block).filter(block => @contents[block] is :erased)
}

fn Device.has_all_data(self) -> Bool {
  for piece, block in @block_of {
    if @contents[block] != :holding(piece) { return false }
  }

  true
}

fn Device.age_of(self, block: Int) -> Ticks {
  if @contents[block] is :holding(piece) { @now - @written_at[piece] } else { 0 }
}

fn Device.plan(edit self, policy: Policy) -> SteppedPlan {
  @history.retain(past => past.is_cooling_down(@now, policy.cooldown))
  coldswap.plan_in_steps(
    @erase_counts,
    block => @age_of(block),
    @free_blocks(),
    @history,
    @now,
    policy,
  )
}

fn changed_by(step: Step) -> Int {
  match step {
    :copy_block(_, to) => to
    :erase_block(block) => block
  }
}

fn Device.run_step(edit self, step: Step) {
  // No data is read from the block that's about to change, so a cut during the step loses none.
  expect @has_all_data() and not @block_of.has(changed_by(step))

  match step {
    :copy_block(from, to) => {
      piece = @copy_piece(from, to)
      @block_of[piece] = to
    }
    :erase_block(block) => {
      expect @rests_until[block] <= @now
      @erase(block)
    }
  }
}

// Returns the piece that was copied.
fn Device.copy_piece(edit self, from: Int, to: Int) -> Int {
  expect @contents[to] is :erased
  expect @rests_until[from] <= @now and @rests_until[to] <= @now
  :holding(piece) = @contents[from] else panic("only data is copied")
  @contents[to] = :holding(piece)
  piece
}

fn Device.erase(edit self, block: Int) {
  @contents[block] = :erased
  @erase_counts[block] += 1
}

// Runs the steps until the power fails, partway through the one at position `cut`. The firmware
// then starts again, and erases each block that its map doesn't name, unless that's erased already.
fn Device.run_plan(edit self, policy: Policy, cut: Int? = none) {
  free_count = @free_blocks().size
  erases_before = @erase_counts.sum(Int)
  plan = @plan(policy)
  var position = 0
  for swap in plan.swaps {
    for step in swap.steps() {
      if cut == position {
        @contents[changed_by(step)] = :garbled
        @restart()
        expect @has_all_data() and @free_blocks().size == free_count
        return
      }

      @run_step(step)
      position += 1
    }

    @record(swap, policy)
  }

  expect @has_all_data() and @free_blocks().size == free_count
  expect @erase_counts.sum(Int) == erases_before + plan.erases()
}

// The same for a plan's batch. The map is only saved after a round's last copy, and a round's
// erases are issued together, so a cut in one garbles all of its blocks that are left.
fn Device.run_batch(edit self, policy: Policy, cut: Int? = none) {
  free_count = @free_blocks().size
  erases_before = @erase_counts.sum(Int)
  plan = @plan(policy)
  batch = plan.batch()
  var position = 0, saves = 0, unsaved_map = @block_of
  for group in batch.chunks_by(step => step is :erase_block(_)) {
    is_erasing = group[0] is :erase_block(_)
    for at, step in group {
      if cut == position {
        for ruined in if is_erasing { group[at..] } else { group[at..at + 1] } {
          @contents[changed_by(ruined)] = :garbled
        }

        @restart()
        expect @has_all_data() and @free_blocks().size == free_count
        return
      }

      match step {
        :copy_block(from, to) => unsaved_map[@copy_piece(from, to)] = to
        :erase_block(_) => @run_step(step)
      }

      position += 1
    }

    if not is_erasing {
      @block_of = unsaved_map
      saves += 1
    }
  }

  for swap in plan.swaps { @record(swap, policy) }
  expect @has_all_data() and @free_blocks().size == free_count
  expect @erase_counts.sum(Int) == erases_before + plan.erases()
  has_spare = plan.swaps.any(swap => swap.spare is not none)
  expect saves == if has_spare { 2 } else { min(plan.swaps.size, 1) }
}

fn Device.record(edit self, swap: SteppedSwap, policy: Policy) {
  @history.push(PastSwap.of(swap, @now))
  for step in swap.steps() { @rests_until[changed_by(step)] = @now + policy.cooldown }
}

fn Device.restart(edit self) {
  for block in 0..@contents.size {
    if @contents[block] is not :erased and not @block_of.has(block) { @erase(block) }
  }
}

test "a plan's steps leave its sources free, and the displaced data on the spare" {
  var device = Device([10, 900, 20, 800, 30], [500, 995, 600], 1_000)
  device.run_plan(Policy { cooldown: 100, budget: 10 })
  expect device.contents == [:erased, :holding(0), :erased, :holding(2), :holding(1)]
  expect device.erase_counts == [11, 901, 21, 800, 30]
}

// Some data was written at this very tick, so its age is that of a free block.
fn draw_device(edit rng: random.Rng, size: Size) -> (Device, Policy) {
  erase_counts = List.filled_by(size, _ => u32(rng.below(6)))
  written_at: List<Ticks> = List.filled_by(size - rng.below(size / 2 + 1), _ => rng.below(6))
  policy = Policy { cooldown: rng.below(3), budget: size, min_wear_gap: u32(rng.below(2)) }
  (Device(erase_counts, written_at, 5), policy)
}

test "no data is lost, whichever step the power fails in" (seed: Int) {
  var rng = random.new(seed)
  for size in 2..=16 {
    (start, policy) = draw_device(edit rng, size)
    for cut in 0..=2 * size {
      var device = copy start
      device.run_plan(policy, cut)
      device.run_plan(policy)
    }
  }
}

test "a batch loses no data in a power cut, and with none it does what the swaps do" (seed: Int) {
  var rng = random.new(seed)
  for size in 2..=16 {
    (start, policy) = draw_device(edit rng, size)
    for cut in 0..=2 * size {
      var device = copy start
      device.run_batch(policy, cut)
      device.run_batch(policy)
    }

    var batched = copy start, swap_by_swap = copy start
    batched.run_batch(policy)
    swap_by_swap.run_plan(policy)
    expect batched == swap_by_swap
  }
}

// A new device has 256 blocks, of which 24 are free, and rewrites one of 32 pieces in place in each
// tick. Returns how many erases apart its blocks end, the free ones too.
fn spread_after_run(seed: Int, budget: Int, has_power_cuts: Bool) -> Int {
  policy = Policy { cooldown: 200, budget, min_wear_gap: 50 }
  var rng = random.new(seed)
  var device = Device(List.filled(256, u32(0)), List<Ticks>.filled(256 - 24, 0), 0)
  for _ in 0..204_800 {
    device.now += 1
    piece = rng.below(32)
    device.erase_counts[device.block_of[piece]] += 1
    device.written_at[piece] = device.now
    if device.now % 100 != 0 { continue }

    device.run_plan(policy, if has_power_cuts { some(rng.below(32)) } else { none })
  }

  wear = device.erase_counts.sorted()
  wear[wear.size - 1] - wear[0]
}

test "plans in steps level every block of a device that writes in place, and lose no data" {
  expect spread_after_run(each(1, 2, 3), 4, has_power_cuts: each(false, true)) <= 150
  expect spread_after_run(1, 0, has_power_cuts: false) >= 6_000
}
