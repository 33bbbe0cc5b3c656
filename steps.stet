// Breaks a swap into what flash can do: copy onto an erased block, and erase.

pub type Step =
  // Copies the data on `from` onto `to`, which is erased.
  | copy_block(from: Int, to: Int)
  // Erases a block whose data has been copied.
  | erase_block(block: Int)

// A swap that keeps all data on the device throughout. The cold data on `from` goes to the worn
// block `to`, and `from` ends up free. If `to` holds data, that goes to the free block `spare`, and
// stays there.
pub data SteppedSwap { from: Int, to: Int, spare: Int? }

// The steps to run, in order.
pub fn SteppedSwap.steps(self) -> List<Step> {
  claim result == steps_of(self)

  spare = @spare else return [:copy_block(@from, @to), :erase_block(@from)]
  [:copy_block(@to, spare), :erase_block(@to), :copy_block(@from, @to), :erase_block(@from)]
}

// How many of the steps are erases.
pub fn SteppedSwap.erases(self) -> Int {
  claim result == steps_of(self).count(step => step is :erase_block(_))

  if @spare is none { 1 } else { 2 }
}

// The data on `from` is copied onto `to`, and then `from` is erased.
data Move { from: Int, to: Int }

// All of the swaps' steps. A target that holds data has to be erased before it's copied onto, so
// those targets are emptied in a round of their own.
pub fn batch(swaps: [SteppedSwap]) -> List<Step> {
  round(displaced_moves(swaps)) + round(cold_moves(swaps))
}

fn displaced_moves(swaps: [SteppedSwap]) -> List<Move> {
  swaps.filter_map(swap => swap.spare.map(spare => Move { from: swap.to, to: spare }))
}

fn cold_moves(swaps: [SteppedSwap]) -> List<Move> {
  swaps.map(swap => Move { from: swap.from, to: swap.to })
}

// All of the moves' copies, and then all of their erases.
fn round(moves: [Move]) -> List<Step> {
  moves.map(move => Step.copy_block(move.from, move.to))
    + moves.map(move => Step.erase_block(move.from))
}

// The claims are written in terms of these definitions, which are never compiled.

// flash_model.stet proves that these steps are safe.
pub spec fn steps_of(swap: SteppedSwap) -> [Step] {
  if swap.spare is some(spare) {
    [
      :copy_block(swap.to, spare),
      :erase_block(swap.to),
      :copy_block(swap.from, swap.to),
      :erase_block(swap.from),
    ]
  } else {
    [:copy_block(swap.from, swap.to), :erase_block(swap.from)]
  }
}

pub spec fn SteppedSwap.has_block(self, block: Int) -> Bool {
  @from == block or @to == block or @spare == block
}

// Whether the block is the source, the target or the spare of one of the swaps.
pub spec fn involves(swaps: [SteppedSwap], block: Int) -> Bool {
  any swap in swaps { swap.has_block(block) }
}

// Whether no block has two parts in one swap, or a part in two.
pub spec fn are_disjoint(swaps: [SteppedSwap]) -> Bool {
  every i, swap in swaps {
    swap.from != swap.to and swap.spare != swap.from and swap.spare != swap.to and every j in 0..i {
      not swaps[j].has_block(swap.from)
        and not swaps[j].has_block(swap.to)
        and if swap.spare is some(spare) { not swaps[j].has_block(spare) }
    }
  }
}

pub spec fn are_on_device(swaps: [SteppedSwap], block_count: Int) -> Bool {
  every swap in swaps {
    0 <= swap.from < block_count
      and 0 <= swap.to < block_count
      and if swap.spare is some(spare) { 0 <= spare < block_count }
  }
}
