// Breaks a swap into what flash can do: copy onto an erased block, and erase.

pub type Step =
  // Copies the data on `from` onto `to`, which is erased.
  | copy_block(from: Int, to: Int)
  // Erases a block whose data has been copied.
  | erase_block(block: Int)

// A swap that keeps all data on the device throughout. The cold data on `from` goes to the worn
// block `to`, and `from` ends up free. If `to` holds data, that goes to the free block `spare`, and
// stays there.
pub data SteppedSwap { from: Int, to: Int, spare: Int? }

// The steps to run, in order.
pub fn SteppedSwap.steps(self) -> List<Step> {
  spare = @spare else return [:copy_block(@from, @to), :erase_block(@from)]
  [:copy_block(@to, spare), :erase_block(@to), :copy_block(@from, @to), :erase_block(@from)]
}

// How many of the steps are erases.
pub fn SteppedSwap.erases(self) -> Int {
  if @spare is none { 1 } else { 2 }
}
