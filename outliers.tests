// Seven blocks that are worn alike. The least worn holds data of age 100, and the oldest is 500.
const usual_counts: List<u32> = [1000, 1010, 1010, 1020, 1030, 1030, 1030]
const usual_ages: List<Ticks?> = [100, 500, 0, 7, 300, 2, 40]

// Whether an eighth block counts toward the range of wear. The other seven always do.
fn counts(erase_count: u32, age: Ticks) -> Bool {
  kept = without_settled(usual_counts + [erase_count], usual_ages + [some(age)])
  expect kept[..7] == usual_ages
  kept[7] == age
}

test "a far more worn block counts until no usual block holds older data" {
  expect counts(9000, each(0, 499))
  expect not counts(9000, each(500, Int.max_value()))
}

test "a far less worn block counts until it's free, or holds much newer data than the next" {
  expect counts(0, each(51, Int.max_value()))
  expect not counts(0, each(0, 50))
}

test "a block is far from the rest if it's further from their range than that is wide" {
  // The middle six run from 1010 to 1030.
  expect counts(1050, 500) and not counts(1051, 500)

  // Here they run from 1000 to 1030.
  expect counts(970, 0) and not counts(969, 0)
}

test "up to an eighth of the blocks can be outliers at each end" {
  erase_counts: List<u32> = [0, 0, u32.max_value(), u32.max_value()] + List.filled(12, u32(1000))
  ages: List<Ticks?> = [some(0), some(0), some(9), some(9)] + List<Ticks?>.filled(12, 9)
  expect without_settled(erase_counts, ages) == List<Ticks?>.filled(4, none) + ages[4..]

  // A block with no age isn't one of them, so two of the fifteen that are left is too many.
  fewer = ages[..15] + [none]
  expect without_settled(erase_counts, fewer) == fewer
}

test "fewer than eight blocks have no outliers" {
  expect without_settled([0, 5, 5, 5, 5, 5, 9000], [0, 1, 1, 1, 1, 1, 9]) == [0, 1, 1, 1, 1, 1, 9]
  expect without_settled([7], [none]) == [none]
  expect without_settled([], []) == []
}
