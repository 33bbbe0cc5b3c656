// Gives each swap the free block that it needs. It knows nothing of budgets or cooldowns.

import ./pairing { Swap }
import ./steps { SteppedSwap }

type FreeBlock { block: Size, erase_count: u32 }

// Returns the first of `pair_up`'s swaps, one for each block that's usable. A swap takes its target
// if that's usable, and otherwise the least worn usable block that's left, as a spare.
//
// `pair_up` uses free targets in just the opposite order to spares. So the two only meet when every
// usable block is taken, and no swap finds that its target has become a spare.
pub fn assign(swaps: [Swap], erase_counts: [u32], is_usable: [Bool]) -> List<SteppedSwap> {
  require is_usable.size == erase_counts.size
  require swaps.all(swap => 0 <= swap.to < is_usable.size)

  free = least_worn_first(erase_counts, is_usable)
  var stepped = List<SteppedSwap>(), next_spare = 0
  for swap in swaps.first_items(free.size) {
    if is_usable[swap.to] {
      stepped.push(SteppedSwap { from: swap.from, to: swap.to, spare: none })
    } else {
      stepped.push(SteppedSwap { from: swap.from, to: swap.to, spare: free[next_spare].block })
      next_spare += 1
    }
  }

  stepped
}

// Lists the usable blocks. The sort is stable, so a tie goes to the higher number.
fn least_worn_first(erase_counts: [u32], is_usable: [Bool]) -> List<FreeBlock> {
  require is_usable.size == erase_counts.size

  var free = List<FreeBlock>()
  for block in reverse 0..is_usable.size {
    if is_usable[block] {
      free.push(FreeBlock { block, erase_count: erase_counts[block] })
    }
  }

  free.sort_by_int(each_free => each_free.erase_count)
  free
}
