// Breaks a swap into what flash can do: copy onto an erased block, and erase.

pub type Step =
  // Copies the data on `from` onto `to`, which is erased.
  | copy_block(from: Int, to: Int)
  // Erases a block whose data has been copied.
  | erase_block(block: Int)

// A swap that keeps all data on the device throughout. The cold data on `from` goes to the worn
// block `to`, and `from` ends up free. If `to` holds data, that goes to the free block `spare`, and
// stays there.
pub data SteppedSwap { from: Int, to: Int, spare: Int? }

// The steps to run, in order.
pub fn SteppedSwap.steps(self) -> List<Step> {
  claim result == steps_of(self)

  spare = @spare else return [:copy_block(@from, @to), :erase_block(@from)]
  [:copy_block(@to, spare), :erase_block(@to), :copy_block(@from, @to), :erase_block(@from)]
}

// How many of the steps are erases.
pub fn SteppedSwap.erases(self) -> Int {
  claim result == steps_of(self).count(step => step is :erase_block(_))

  if @spare is none { 1 } else { 2 }
}

// The data on `from` is copied onto `to`, and then `from` is erased.
pub data Move { from: Int, to: Int }

// All of the swaps' steps. A target that holds data has to be erased before it's copied onto, so
// those targets are emptied in a round of their own.
pub fn batch(swaps: [SteppedSwap]) -> List<Step> {
  claim result == batch_of(swaps)

  round(displaced_moves(swaps)) + round(cold_moves(swaps))
}

fn displaced_moves(swaps: [SteppedSwap]) -> List<Move> {
  claim result == displaced_moves_of(swaps)

  swaps.filter_map(swap => swap.spare.map(spare => Move { from: swap.to, to: spare }))
}

fn cold_moves(swaps: [SteppedSwap]) -> List<Move> {
  swaps.map(swap => Move { from: swap.from, to: swap.to })
}

// All of the moves' copies, and then all of their erases.
fn round(moves: [Move]) -> List<Step> {
  moves.map(move => Step.copy_block(move.from, move.to))
    + moves.map(move => Step.erase_block(move.from))
}

// The claims are written in terms of these definitions, which are never compiled.

// flash_model.stet proves that these steps are safe.
pub spec fn steps_of(swap: SteppedSwap) -> [Step] {
  if swap.spare is some(spare) {
    [
      :copy_block(swap.to, spare),
      :erase_block(swap.to),
      :copy_block(swap.from, swap.to),
      :erase_block(swap.from),
    ]
  } else {
    [:copy_block(swap.from, swap.to), :erase_block(swap.from)]
  }
}

// batch_model.stet proves that these steps are safe.
pub spec fn batch_of(swaps: [SteppedSwap]) -> [Step] {
  round_of(displaced_moves_of(swaps)) + round_of(cold_moves_of(swaps))
}

pub spec fn round_of(moves: [Move]) -> [Step] {
  claim result.count(step => step is :erase_block(_)) == moves.size

  moves.map(move => Step.copy_block(move.from, move.to))
    + moves.map(move => Step.erase_block(move.from))
}

pub spec fn displaced_moves_of(swaps: [SteppedSwap]) -> [Move] {
  claim result.size == swaps.count(swap => swap.spare is not none)
  claim every move in result {
    any swap in swaps { swap.to == move.from and swap.spare == move.to }
  }

  claim every swap in swaps {
    swap.spare is none or any move in result { swap.to == move.from and swap.spare == move.to }
  }

  claim every i, swap in swaps {
    if swap.spare is some(spare) {
      result.get(swaps[..i].count(earlier => earlier.spare is not none))
        == Move { from: swap.to, to: spare }
    }
  }

  last = swaps.last() else return []
  earlier = displaced_moves_of(swaps[..swaps.size - 1])
  if last.spare is some(spare) { earlier + [Move { from: last.to, to: spare }] } else { earlier }
}

pub spec fn cold_moves_of(swaps: [SteppedSwap]) -> [Move] {
  swaps.map(swap => Move { from: swap.from, to: swap.to })
}

pub spec fn SteppedSwap.has_block(self, block: Int) -> Bool {
  @from == block or @to == block or @spare == block
}

// Whether the block is the source, the target or the spare of one of the swaps.
pub spec fn involves(swaps: [SteppedSwap], block: Int) -> Bool {
  any swap in swaps { swap.has_block(block) }
}

// Whether no block has two parts in one swap, or a part in two.
pub spec fn are_disjoint(swaps: [SteppedSwap]) -> Bool {
  every i, swap in swaps {
    swap.from != swap.to and swap.spare != swap.from and swap.spare != swap.to and every j in 0..i {
      not swaps[j].has_block(swap.from)
        and not swaps[j].has_block(swap.to)
        and if swap.spare is some(spare) { not swaps[j].has_block(spare) }
    }
  }
}

pub spec fn are_on_device(swaps: [SteppedSwap], block_count: Int) -> Bool {
  every swap in swaps {
    0 <= swap.from < block_count
      and 0 <= swap.to < block_count
      and if swap.spare is some(spare) { 0 <= spare < block_count }
  }
}

// How many of the move's two steps are this one.
spec fn Move.count_of(self, step: Step) -> Int {
  Int(step == :copy_block(@from, @to)) + Int(step == :erase_block(@from))
}

proof fn round_has_each_step(moves: [Move], step: Step) {
  claim round_of(moves).count_of(step) == moves.sum(move => move.count_of(step))
}

proof fn moves_have_each_step(swaps: [SteppedSwap], step: Step) {
  claim displaced_moves_of(swaps).sum(move => move.count_of(step))
      + cold_moves_of(swaps).sum(move => move.count_of(step))
    == swaps.sum(swap => steps_of(swap).count_of(step))

  if swaps.size > 0 { moves_have_each_step(swaps[..swaps.size - 1], step) }
}

pub proof fn batch_has_each_step(swaps: [SteppedSwap], step: Step) {
  claim batch_of(swaps).count_of(step) == swaps.sum(swap => steps_of(swap).count_of(step))

  // Counting move by move keeps this proof quick and steady.
  round_has_each_step(displaced_moves_of(swaps), step)
  round_has_each_step(cold_moves_of(swaps), step)
  moves_have_each_step(swaps, step)
}

pub proof fn batch_has_each_erase(swaps: [SteppedSwap]) {
  claim batch_of(swaps).count(step => step is :erase_block(_))
    == swaps.sum(swap => steps_of(swap).count(step => step is :erase_block(_)))

  // Each swap has one erase, and one more if it has a spare.
  prove swaps.sum(swap => steps_of(swap).count(step => step is :erase_block(_)))
    == swaps.size + swaps.count(swap => swap.spare is not none)
}
