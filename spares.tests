// Blocks 0 to 2 hold cold data, blocks 3 and 4 hold hot data, and the rest may be free.
const wear: List<u32> = [1, 2, 3, 900, 700, 800, 40, 30]

const swaps: List<Swap> = [
  Swap { from: 0, to: 3 },
  Swap { from: 1, to: 5 },
  Swap { from: 2, to: 4 },
]

fn spares_from(usable: [Int], erase_counts: [u32] = wear) -> List<Int?> {
  is_usable = List.filled_by(erase_counts.size, block => usable.has(block))
  assign(swaps, erase_counts, is_usable).map(swap => swap.spare)
}

test "a swap takes its target if that's usable, and otherwise the least worn block that's left" {
  expect assign(swaps, wear, List.filled_by(8, block => block >= 5)) == [
    SteppedSwap { from: 0, to: 3, spare: 7 },
    SteppedSwap { from: 1, to: 5, spare: none },
    SteppedSwap { from: 2, to: 4, spare: 6 },
  ]
}

test "of two equally worn blocks, the higher numbered is the first spare" {
  expect spares_from([5, 6, 7], [1, 2, 3, 900, 700, 800, 30, 30]) == [7, none, 6]
  expect spares_from([5, 6, 7], [1, 2, 3, 900, 700, 800, 30, 31]) == [6, none, 7]
}

test "the swaps stop when every usable block is taken, as a target or as a spare" {
  expect spares_from([5, 6]) == [6, none]
  expect spares_from([6, 7]) == [7, 6]
  expect spares_from([]) == []
}

test "a later swap's target is a spare if it's the last usable block" {
  expect spares_from([5]) == [5]
}
