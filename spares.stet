// Gives each swap the free block that it needs. It knows nothing of budgets or cooldowns.

import ./pairing { Swap, moves, share_no_block }
import ./steps { SteppedSwap, are_disjoint, are_on_device, involves }

type FreeBlock { block: Size, erase_count: u32 }

// Returns the first of `pair_up`'s swaps, one for each block that's usable. A swap takes its target
// if that's usable, and otherwise the least worn usable block that's left, as a spare.
//
// `pair_up` uses free targets in just the opposite order to spares. So the two only meet when every
// usable block is taken, and no swap finds that its target has become a spare.
pub fn assign(swaps: [Swap], erase_counts: [u32], is_usable: [Bool]) -> List<SteppedSwap> {
  require is_usable.size == erase_counts.size
  proved require share_no_block(swaps)
  proved require every swap in swaps {
    0 <= swap.from < is_usable.size and 0 <= swap.to < is_usable.size and not is_usable[swap.from]
  }

  proved require takes_last_spares_first(swaps, erase_counts, is_usable)
  claim are_disjoint(result) and are_on_device(result, is_usable.size)
  claim result.size <= swaps.size
    and every i, swap in result { swap.from == swaps[i].from and swap.to == swaps[i].to }

  claim each_takes_its_block(result, erase_counts, is_usable)
  claim if result.size < swaps.size {
    every block in 0..is_usable.size {
      if is_usable[block] { involves(result, block) }
    }
  }

  free = least_worn_first(erase_counts, is_usable)
  var stepped = List<SteppedSwap>(), next_spare = 0
  for at, swap in swaps.first_items(free.size) {
    invariant stepped.size == at and 0 <= next_spare <= at
    invariant every i, earlier in stepped {
      earlier.from == swaps[i].from and earlier.to == swaps[i].to
    }

    // Spares have come from the start of the list, and targets from its end.
    invariant every k in 0..free.size {
      moves(swaps[..at], free[k].block) == (k >= free.size - (at - next_spare))
    }

    invariant every k in 0..free.size {
      involves(stepped, free[k].block) == (k < next_spare or k >= free.size - (at - next_spare))
    }

    // The two ends haven't met, so no block has been taken twice.
    invariant are_disjoint(stepped) and are_on_device(stepped, is_usable.size)
    invariant each_takes_its_block(stepped, erase_counts, is_usable)

    if is_usable[swap.to] {
      prove swap.to == free[free.size - (at - next_spare) - 1].block
      stepped.push(SteppedSwap { from: swap.from, to: swap.to, spare: none })
    } else {
      stepped.push(SteppedSwap { from: swap.from, to: swap.to, spare: free[next_spare].block })
      next_spare += 1
    }
  }

  stepped
}

// Lists the usable blocks. The sort is stable, so a tie goes to the higher number.
fn least_worn_first(erase_counts: [u32], is_usable: [Bool]) -> List<FreeBlock> {
  require is_usable.size == erase_counts.size
  claim every listed in result { is_marked(is_usable, listed.block) }
  claim every block in 0..is_usable.size {
    if is_usable[block] {
      any listed in result { listed.block == block }
    }
  }

  claim every j in 0..result.size {
    every i in 0..j {
      is_earlier_spare(erase_counts, result[i].block, result[j].block)
    }
  }

  var free = List<FreeBlock>()
  for block in reverse 0..is_usable.size {
    invariant every j in 0..free.size {
      every i in 0..j { free[i].block > free[j].block }
    }

    invariant every listed in free {
      listed.block >= block
        and is_marked(is_usable, listed.block)
        and listed.erase_count == erase_counts[listed.block]
    }

    if is_usable[block] {
      free.push(FreeBlock { block, erase_count: erase_counts[block] })
    }
  }

  free.sort_by_int(listed => listed.erase_count)
  free
}

// The claims are written in terms of these definitions, which are never compiled.

pub spec fn is_marked(marks: [Bool], block: Int) -> Bool {
  0 <= block < marks.size and marks[block]
}

// Whether the block is less worn than the other, or is just as worn and has the higher number.
spec fn is_earlier_spare(erase_counts: [u32], block: Int, other: Int) -> Bool {
  0 <= block < erase_counts.size
    and 0 <= other < erase_counts.size
    and (erase_counts[block] < erase_counts[other]
      or (erase_counts[block] == erase_counts[other] and block > other))
}

// Whether a usable block is only a target once all those that would be later spares have been.
pub spec fn takes_last_spares_first(swaps: [Swap], erase_counts: [u32], is_usable: [Bool]) -> Bool {
  every i, swap in swaps {
    every other in 0..is_usable.size {
      if is_marked(is_usable, swap.to)
          and is_usable[other]
          and is_earlier_spare(erase_counts, swap.to, other) {
        moves(swaps[..i], other)
      }
    }
  }
}

// Whether each swap has a spare just if its target isn't usable, and that's a usable block which
// comes before each other one that no earlier swap took.
pub spec fn each_takes_its_block(
  swaps: [SteppedSwap],
  erase_counts: [u32],
  is_usable: [Bool],
) -> Bool {
  every i, swap in swaps {
    (swap.spare is none) == is_marked(is_usable, swap.to)
      and if swap.spare is some(spare) {
        is_marked(is_usable, spare) and every other in 0..is_usable.size {
          if is_usable[other] and other != spare {
            is_earlier_spare(erase_counts, spare, other)
              or any j in 0..i { swaps[j].has_block(other) }
          }
        }
      }
  }
}
