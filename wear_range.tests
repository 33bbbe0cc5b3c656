test "the midpoint of wear is that of the blocks that have an age" {
  expect midpoint([0, 10, 21, 11, 999], [none, 5, 2, 5, none]) == 15
  expect midpoint([u32.max_value(), u32.max_value()], [5, 5]) == u32.max_value()
  expect midpoint([7], [none]) == 0
}

test "a block that's left out of the range doesn't move the midpoint" {
  expect midpoint([0, 10, 21, 11, 999], [none, 5, 5, 5, none]) == 10
}

// The median wear is 1010, with or without one more block. The data on those three blocks is from
// 100 to 500 ticks old.
const other_counts: List<u32> = [1000, 1010, 1010, 1010, 1030]
const other_ages: List<Ticks?> = [900, 500, 100, 300, 2]

// Whether a sixth block counts toward the range of wear. The other five always do.
fn counts(erase_count: u32, age: Ticks) -> Bool {
  kept = ages_in_range(other_counts + [erase_count], other_ages + [some(age)])
  expect kept[..5] == other_ages
  kept[5] == age
}

test "a more worn block counts until its data is over half as old as that on each median block" {
  expect counts(each(1011, u32.max_value()), each(0, 250))
  expect not counts(each(1011, u32.max_value()), each(251, 499, 500, Int.max_value()))
}

test "a more worn block's age is compared exactly with an odd, tiny or huge age at the median" {
  (at_median, half) = each((1, 0), (2, 1), (3, 1), (Int.max_value(), Int.max_value() / 2))
  expect ages_in_range([5, 5, 9], [at_median, 1, half])[2] == half
  expect ages_in_range([5, 5, 9], [at_median, 1, half + 1])[2] is none
}

test "a free block that's more worn than the median always counts" {
  expect ages_in_range([5, 5, 9], [each(some(0), 1), 1, 0])[2] == 0
}

test "a less worn block counts until its data is at most half as old as the oldest up to the median" {
  expect counts(each(0, 1009), each(451, 1799))
  expect not counts(each(0, 1009), each(0, 450))
}

test "the oldest data is never left out on a less worn block, and can leave out the others there" {
  kept = ages_in_range(
    other_counts + [each(u32(0), 1009)],
    other_ages + [each(some(1800), Int.max_value())],
  )
  expect kept[0] is none and kept[5] is not none
}

test "older data on a more worn block doesn't leave out a less worn one" {
  expect ages_in_range([0, 5, 9], [51, 100, 9_000]) == [51, 100, none]
}

test "a median block always counts" {
  expect ages_in_range([5, 5, 5], [0, 1, Int.max_value()]) == [0, 1, Int.max_value()]
}

test "any number of blocks can be left out at each end" {
  size = each(1, 2, 20)
  erase_counts = List.filled(size, u32(0)) + [1000] + List.filled(size, u32.max_value())
  ages = List<Ticks?>.filled(size, 1) + List<Ticks?>.filled(size + 1, 9)
  left_out = List<Ticks?>.filled(size, none)
  expect ages_in_range(erase_counts, ages) == left_out + [some(9)] + left_out
}

test "the median is the lower of the middle two, and leaves out free and unavailable blocks" {
  expect median_wear([40, 10, 30, 20], [1, 1, 1, 1]) == 20
  expect median_wear([40, 10, 30, 20], [1, each(some(0), none), 1, 1]) == 30
}

test "no block is left out if none holds data" {
  expect ages_in_range([0, 5, 9000], [0, 0, 0]) == [0, 0, 0]
  expect ages_in_range([7], [none]) == [none]
  expect ages_in_range([], []) == []
}
