// The simulated flash device that the long runs share. It makes a plan's swaps as firmware would,
// and checks each one as it goes.
import coldswap { PastSwap, Policy, Step, SteppedPlan, Swap, Ticks }

// Each piece of data has a number. A block is garbled if the power failed while it was being
// written or erased.
pub type Contents = erased | garbled | bad | holding(Int)

// Where a write goes: back on the block that held the data, to the block that has been free the
// longest, or to the least worn free block.
pub type Writes = in_place | longest_free | least_worn_free

// The order that a plan's steps are run in.
pub type Order = swap_by_swap | as_batch

pub data Device {
  // The firmware differs from test to test in just these two ways.
  writes: Writes = :in_place,
  // Whether a plain swap erases its target even if that's free, and so costs two erases, not one.
  erases_free_targets: Bool = false,

  erase_counts: List<u32>,
  contents: List<Contents>,
  // The erased blocks. The one that has been free the longest is first.
  free_blocks: List<Int> = [],
  // Each block that has been free at any time.
  ever_free: Set<Int> = Set(),
  // The firmware's map, which has the block that each piece of data is read from.
  block_of: List<Int> = [],
  // When each piece was last written.
  written_at: List<Ticks>,
  history: List<PastSwap> = [],
  // When each block may next be in a swap. It's kept apart from the history, to check that.
  rests_until: List<Ticks>,
  now: Ticks,
}

// Puts the pieces on the good blocks in order, and leaves the rest free.
pub fn Device.new(
  take erase_counts: List<u32>,
  take written_at: List<Ticks>,
  now: Ticks = 0,
  bad_blocks: [Int] = [],
) -> Device {
  size = erase_counts.size
  var device = Device {
    erase_counts,
    contents: List.filled(size, Contents.erased),
    written_at,
    rests_until: List<Ticks>.filled(size, 0),
    now,
  }

  for block in 0..size {
    piece = device.block_of.size
    if bad_blocks.has(block) {
      device.set_contents(block, :bad)
    } else if piece < device.written_at.size {
      device.set_contents(block, :holding(piece))
      device.block_of.push(block)
    } else {
      device.set_contents(block, :erased)
    }
  }

  device
}

pub fn Device.rewrite(edit self, piece: Int) {
  block = @block_of[piece]
  match @writes {
    :in_place => @erase_counts[block] += 1
    :longest_free => @move_to_free_block(block, @free_blocks[0])
    :least_worn_free => {
      least_worn = @free_blocks.min_by(free => @erase_counts[free]) else panic("a block is free")
      @move_to_free_block(block, least_worn)
    }
  }

  @written_at[piece] = @now
}

// Makes the swaps of one plain plan, and returns how many it had.
pub fn Device.swap_plainly(edit self, policy: Policy) -> Int {
  @history.retain(past => past.is_cooling_down(@now, policy.cooldown))
  plan = coldswap.plan(@erase_counts, block => @age_of(block), @history, @now, policy)
  for swap in plan.swaps {
    expect @has_rested(swap.from) and @has_rested(swap.to)
    @exchange(swap)
    @record(PastSwap { swap, at: @now }, policy)
  }

  plan.swaps.size
}

fn Device.exchange(edit self, swap: Swap) {
  if @contents[swap.to] is :erased {
    if @erases_free_targets { @erase(swap.to) }
    return @move_to_free_block(swap.from, swap.to)
  }

  cold = @piece_on(swap.from)
  displaced = @piece_on(swap.to)
  for (block, piece) in [(swap.to, cold), (swap.from, displaced)] {
    @erase_counts[block] += 1
    @set_contents(block, :holding(piece))
    @point_map_at(block)
  }
}

fn Device.move_to_free_block(edit self, from: Int, to: Int) {
  @copy_data(from, to)
  @point_map_at(to)
  @erase(from)
}

// Runs the steps of one plan, and returns how many swaps it had. If the power fails, partway
// through the step at position `cut`, the firmware then starts again.
pub fn Device.swap_in_steps(edit self, policy: Policy, order: Order, cut: Int? = none) -> Int {
  free_count = @free_blocks.size
  erases_before = @erase_counts.sum(Int)
  @history.retain(past => past.is_cooling_down(@now, policy.cooldown))
  plan = coldswap.plan_in_steps(
    @erase_counts,
    block => @age_of(block),
    @free_blocks,
    @history,
    @now,
    policy,
  )

  is_finished = match order {
    :swap_by_swap => @run_swaps(plan, policy, cut)
    :as_batch => @run_batch(plan, policy, cut)
  }

  if is_finished {
    expect @erase_counts.sum(Int) == erases_before + plan.erases()
  } else {
    @restart()
  }

  expect @has_all_data() and @free_blocks.size == free_count
  plan.swaps.size
}

// Returns false if the power failed. The map is saved after each copy.
fn Device.run_swaps(edit self, plan: SteppedPlan, policy: Policy, cut: Int?) -> Bool {
  var position = 0
  for swap in plan.swaps {
    for step in swap.steps() {
      if cut == position {
        @set_contents(changed_by(step), :garbled)
        return false
      }

      @run_step(step)
      if step is :copy_block(_, to) { @point_map_at(to) }
      position += 1
    }

    @record(PastSwap.of(swap, @now), policy)
  }

  true
}

// Returns false if the power failed. The map is only saved after a round's last copy, and a round's
// erases are issued together, so a cut in one garbles all of its blocks that are left.
fn Device.run_batch(edit self, plan: SteppedPlan, policy: Policy, cut: Int?) -> Bool {
  batch = plan.batch()
  var position = 0, saves = 0
  for group in batch.chunks_by(step => step is :erase_block(_)) {
    is_erasing = group[0] is :erase_block(_)
    for at, step in group {
      if cut == position {
        for ruined in if is_erasing { group[at..] } else { group[at..at + 1] } {
          @set_contents(changed_by(ruined), :garbled)
        }

        return false
      }

      @run_step(step)
      position += 1
    }

    if not is_erasing {
      for step in group { @point_map_at(changed_by(step)) }
      saves += 1
    }
  }

  has_spare = plan.swaps.any(swap => swap.spare is not none)
  expect saves == if has_spare { 2 } else { min(plan.swaps.size, 1) }
  for swap in plan.swaps { @record(PastSwap.of(swap, @now), policy) }
  true
}

fn Device.run_step(edit self, step: Step) {
  // No data is read from the block that's about to change, so a cut during the step loses none.
  expect @has_all_data() and not @block_of.has(changed_by(step))

  match step {
    :copy_block(from, to) => {
      expect @has_rested(from) and @has_rested(to)
      @copy_data(from, to)
    }
    :erase_block(block) => {
      expect @has_rested(block)
      @erase(block)
    }
  }
}

fn changed_by(step: Step) -> Int {
  match step {
    :copy_block(_, to) => to
    :erase_block(block) => block
  }
}

// Erases each block that the map doesn't name, unless it's bad or erased already.
fn Device.restart(edit self) {
  for block in 0..@contents.size {
    if @contents[block] is :garbled | :holding(_) and not @block_of.has(block) { @erase(block) }
  }
}

fn Device.record(edit self, past: PastSwap, policy: Policy) {
  @history.push(past)
  for block in [past.swap.from, past.swap.to, past.spare else past.swap.to] {
    @rests_until[block] = @now + policy.cooldown
  }
}

fn Device.has_rested(self, block: Int) -> Bool { @rests_until[block] <= @now }

// Unlike README.md's lookups, this gives an age of 0 to data that was written in this very tick, so
// plans also meet data that looks like a free block.
fn Device.age_of(self, block: Int) -> Ticks? {
  match @contents[block] {
    :holding(piece) => @now - @written_at[piece]
    :erased | :garbled => 0
    :bad => none
  }
}

fn Device.has_all_data(self) -> Bool {
  for piece, block in @block_of {
    if @contents[block] != :holding(piece) { return false }
  }

  true
}

fn Device.piece_on(self, block: Int) -> Int {
  :holding(piece) = @contents[block] else panic("only data is moved")
  piece
}

fn Device.point_map_at(edit self, block: Int) { @block_of[@piece_on(block)] = block }

fn Device.copy_data(edit self, from: Int, to: Int) {
  expect @contents[to] is :erased
  @set_contents(to, :holding(@piece_on(from)))
}

fn Device.erase(edit self, block: Int) {
  @set_contents(block, :erased)
  @erase_counts[block] += 1
}

// Every change to a block goes through here, which keeps the list of free blocks true.
fn Device.set_contents(edit self, block: Int, contents: Contents) {
  @contents[block] = contents
  @free_blocks.retain(free => free != block)
  if contents is :erased {
    @free_blocks.push(block)
    @ever_free.add(block)
  }
}
