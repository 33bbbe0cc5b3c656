// What steps do to a flash device. This file is only here for proved.stet, and is never compiled.
//
// A device is a list of what each block holds: a piece of data, or none if it's erased.

import ./steps { Step, SteppedSwap, are_disjoint, involves, steps_of }

// Each block that isn't listed as free has its own piece of data.
pub spec fn device_with(block_count: Int, free_blocks: [Int]) -> [Int?] {
  range_list(0, block_count).map(block => if free_blocks.has(block) { none } else { some(block) })
}

spec fn after_step(device: [Int?], step: Step) -> [Int?] {
  block = changed_by(step)
  if not (0 <= block < device.size) { return device }
  match step {
    :copy_block(from, _) => device.with_item_at(block, data_on(device, from))
    :erase_block(_) => device.with_item_at(block, none)
  }
}

pub spec fn after_steps(device: [Int?], run: [Step]) -> [Int?] {
  last = run.last() else return device
  after_step(after_steps(device, run[..run.size - 1]), last)
}

pub spec fn after_swaps(device: [Int?], swaps: [SteppedSwap]) -> [Int?] {
  last = swaps.last() else return device
  after_steps(after_swaps(device, swaps[..swaps.size - 1]), steps_of(last))
}

spec fn changed_by(step: Step) -> Int {
  match step {
    :copy_block(_, to) => to
    :erase_block(block) => block
  }
}

pub spec fn data_on(device: [Int?], block: Int) -> Int? {
  if 0 <= block < device.size { device[block] } else { none }
}

pub spec fn is_erased(device: [Int?], block: Int) -> Bool {
  0 <= block < device.size and device[block] is none
}

pub spec fn free_count(device: [Int?]) -> Int { device.count(piece => piece is none) }

// Whether each piece of data that was on `start` is on the device, on some block other than `lost`.
pub spec fn has_all_data(start: [Int?], device: [Int?], lost: Int?) -> Bool {
  every piece in start {
    piece is none or any block in 0..device.size { lost != block and device[block] == piece }
  }
}

// A cut partway through a step may garble the block that it changes, so no data can depend on that.
pub spec fn is_safe_step(start: [Int?], device: [Int?], step: Step) -> Bool {
  has_all_data(start, device, changed_by(step))
    and if step is :copy_block(_, to) { is_erased(device, to) }
}

spec fn is_safe_swap(start: [Int?], device: [Int?], swap: SteppedSwap) -> Bool {
  every at, step in steps_of(swap) {
    is_safe_step(start, after_steps(device, steps_of(swap)[..at]), step)
  }
}

// Whether each step is safe on the device that the steps before it leave.
pub spec fn is_safe_at_every_step(start: [Int?], swaps: [SteppedSwap]) -> Bool {
  every i, swap in swaps { is_safe_swap(start, after_swaps(start, swaps[..i]), swap) }
}

// Whether the cold data went to the target, any data that was there went to the spare, and the
// source is free.
pub spec fn was_made(start: [Int?], device: [Int?], swap: SteppedSwap) -> Bool {
  is_erased(device, swap.from)
    and data_on(device, swap.to) == data_on(start, swap.from)
    and if swap.spare is some(spare) { data_on(device, spare) == data_on(start, swap.to) }
}

// Whether the first block that the swap copies onto is erased, and its others hold data.
pub spec fn is_ready(device: [Int?], swap: SteppedSwap) -> Bool {
  data_on(device, swap.from) is not none
    and if swap.spare is some(spare) {
      swap.from != swap.to and is_erased(device, spare) and data_on(device, swap.to) is not none
    } else {
      is_erased(device, swap.to)
    }
}

// Every swap is made of one or two moves, each of which is a copy and then an erase.
proof fn move_is_safe(start: [Int?], device: [Int?], from: Int, to: Int) {
  require has_all_data(start, device, none)
  require data_on(device, from) is not none, is_erased(device, to)

  spec copied = after_step(device, :copy_block(from, to))
  spec moved = after_step(copied, :erase_block(from))
  claim is_safe_step(start, device, :copy_block(from, to))
  claim is_safe_step(start, copied, :erase_block(from))
  claim has_all_data(start, moved, none) and free_count(moved) == free_count(device)
}

proof fn swap_is_safe(start: [Int?], device: [Int?], swap: SteppedSwap) {
  require has_all_data(start, device, none), is_ready(device, swap)

  spec swapped = after_steps(device, steps_of(swap))
  claim is_safe_swap(start, device, swap) and was_made(device, swapped, swap)
  claim has_all_data(start, swapped, none) and free_count(swapped) == free_count(device)
  claim swapped.size == device.size
  claim every block in 0..device.size { swap.has_block(block) or swapped[block] == device[block] }

  run = steps_of(swap)
  prove after_steps(device, run[..0]) == device
  prove after_steps(device, run[..1]) == after_step(device, run[0])
  halfway = after_step(after_step(device, run[0]), run[1])
  prove after_steps(device, run[..2]) == halfway
  if swap.spare is some(spare) {
    move_is_safe(start, device, swap.to, spare)
    move_is_safe(start, halfway, swap.from, swap.to)
    prove after_steps(device, run[..3]) == after_step(halfway, run[2])
    prove swapped == after_step(after_step(halfway, run[2]), run[3])
  } else {
    move_is_safe(start, device, swap.from, swap.to)
    prove swapped == halfway
  }
}

pub proof fn swaps_are_safe(start: [Int?], swaps: [SteppedSwap]) {
  require are_disjoint(swaps), every swap in swaps { is_ready(start, swap) }

  spec end = after_swaps(start, swaps)
  claim is_safe_at_every_step(start, swaps)
  claim has_all_data(start, end, none) and free_count(end) == free_count(start)
  claim every swap in swaps { was_made(start, end, swap) }
  claim end.size == start.size
  claim every block in 0..start.size { involves(swaps, block) or end[block] == start[block] }

  if swaps.last() is some(last) {
    earlier = swaps[..swaps.size - 1]
    swaps_are_safe(start, earlier)
    swap_is_safe(start, after_swaps(start, earlier), last)
  }
}
