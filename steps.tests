test "a swap onto a free block is a copy and an erase" {
  swap = SteppedSwap { from: 2, to: 3, spare: none }
  expect swap.steps() == [:copy_block(2, 3), :erase_block(2)]
  expect swap.erases() == 1
}

test "a swap with a spare first moves the target's data there" {
  swap = SteppedSwap { from: 0, to: 1, spare: 4 }
  expect swap.steps() == [:copy_block(1, 4), :erase_block(1), :copy_block(0, 1), :erase_block(0)]
  expect swap.erases() == 2
}
