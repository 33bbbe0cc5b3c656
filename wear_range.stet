// Measures the range of wear, without the blocks that shouldn't count toward it.
//
// Blocks that are far more worn than the rest would put all of those in the lower half of the
// range, so the coldest data would hop between them and use up the budget. Blocks that are far less
// worn would put them all in the upper half, so no cold data would move at all.
//
// But a block is only left out once it holds the data that suits it. Until then, its pull on the
// range is what gets it that data ahead of the rest.

import ./pairing { Limits, Ticks, age_at, is_useful }

// Returns the erase count halfway along the range of wear, rounded down. The range runs over the
// blocks that have an age, apart from those that are left out. If no block has one, there's nothing
// to compare the result with, and it's 0.
pub fn midpoint(erase_counts: [u32], ages: [Ticks?]) -> u32 {
  require ages.size == erase_counts.size
  spec counted = ages_in_range(erase_counts, ages)
  claim every least in 0..ages.size {
    every most in 0..ages.size {
      if spans_wear(erase_counts, counted, least, most) {
        result == (erase_counts[least] + erase_counts[most]) / 2
      }
    }
  }

  claim if every block in 0..ages.size { age_at(counted, block) < 0 } { result == 0 }

  // However the range is measured, the least worn block is in its lower half.
  claim every block in 0..ages.size {
    if age_at(ages, block) >= 0 and erase_counts[block] > result {
      any other in 0..ages.size { age_at(ages, other) >= 0 and erase_counts[other] <= result }
    }
  }

  // So is the least worn block that isn't free.
  claim every block in 0..ages.size {
    if age_at(ages, block) > 0 and erase_counts[block] > result {
      any other in 0..ages.size {
        age_at(ages, other) > 0 and erase_counts[other] < erase_counts[block]
      }
    }
  }

  // Blocks with much newer data never make colder data count as already worn, unless it's on a
  // block that's more worn than the median.
  claim if median_wear(erase_counts, ages) is some(median) {
    every block in 0..ages.size {
      if age_at(ages, block) >= 0 and result < erase_counts[block] <= median {
        any other in 0..ages.size {
          erase_counts[other] <= result and 2 * age_at(ages, other) > age_at(ages, block)
        }
      }
    }
  }

  var least_wear = u32.max_value(), most_wear = u32(0)
  for block, age in ages_in_range(erase_counts, ages) {
    invariant every other in 0..block {
      if age_at(counted, other) >= 0 { least_wear <= erase_counts[other] <= most_wear }
    }

    invariant least_wear == u32.max_value() or any other in 0..block {
      age_at(counted, other) >= 0 and erase_counts[other] == least_wear
    }

    invariant most_wear == 0 or any other in 0..block {
      age_at(counted, other) >= 0 and erase_counts[other] == most_wear
    }

    if age is none { continue }
    least_wear = min(least_wear, erase_counts[block])
    most_wear = max(most_wear, erase_counts[block])
  }

  if least_wear > most_wear { 0 } else { u32((Int(least_wear) + most_wear) / 2) }
}

// Returns the ages, with none for each block that's left out of the range.
fn ages_in_range(erase_counts: [u32], ages: [Ticks?]) -> List<Ticks?> {
  require ages.size == erase_counts.size
  claim result.size == ages.size
  claim every block, age in result {
    age
      == if median_wear(erase_counts, ages) is some(median)
          and is_left_out(erase_counts, ages, median, block) {
            none
          } else {
            ages[block]
          }
  }

  // A block only widens the range above the median if a median block's data could displace its own.
  // Otherwise it would pull on the range, and no swap from the median could end that.
  claim if median_wear(erase_counts, ages) is some(median) {
    every block, age in result {
      if age is not none and erase_counts[block] > median {
        can_take_data_from(erase_counts, ages, median, block)
      }
    }
  }

  median = median_wear(erase_counts, ages) else return ages.list()

  oldest_at_median = oldest_between(erase_counts, ages, median, median)
  oldest_up_to_median = oldest_between(erase_counts, ages, 0, median)
  List.filled_by(ages.size, block => {
    age = try ages[block]
    if erase_counts[block] > median and age > oldest_at_median / 2 { return none }
    if erase_counts[block] < median and age <= oldest_up_to_median / 2 { return none }
    some(age)
  })
}

// Returns the age of the oldest data on the blocks that have had from `least` to `most` erases, or
// 0 if there's none.
fn oldest_between(erase_counts: [u32], ages: [Ticks?], least: u32, most: u32) -> Ticks {
  require ages.size == erase_counts.size
  claim every block in 0..ages.size {
    if has_wear(erase_counts, ages, block, least, most) { age_at(ages, block) <= result }
  }

  claim result == 0 or any block in 0..ages.size {
    has_wear(erase_counts, ages, block, least, most) and age_at(ages, block) == result
  }

  var oldest: Ticks = 0
  for block, known_age in ages {
    age = known_age else continue
    if least <= erase_counts[block] <= most { oldest = max(oldest, age) }
  }

  oldest
}

// Returns the median erase count of the blocks whose age is above 0, or the lower of the middle
// two. If free blocks counted, one could be the median, and every more worn block would be
// left out.
fn median_wear(erase_counts: [u32], ages: [Ticks?]) -> u32? {
  require ages.size == erase_counts.size
  spec by_wear = wear_in_use(erase_counts, ages, ages.size).sorted()
  claim if result is some(median) {
    median == by_wear[(by_wear.size - 1) / 2]
      and any block in 0..ages.size { age_at(ages, block) > 0 and erase_counts[block] == median }
  } else {
    every block in 0..ages.size { age_at(ages, block) <= 0 }
  }

  var wear = List<u32>()
  for block, known_age in ages {
    invariant wear == wear_in_use(erase_counts, ages, block)

    if known_age is some(age) and age > 0 { wear.push(erase_counts[block]) }
  }

  if wear.is_empty() { return none }
  wear.sort_by_int(erase_count => erase_count)
  wear[(wear.size - 1) / 2]
}

// The claims are written in terms of these definitions, which are never compiled.

// A block that's more worn than the median is left out if its data is over half as old as that on
// each median block. One that's less worn is if its data is at most half as old as that on some
// block that's no more worn than the median.
spec fn is_left_out(erase_counts: [u32], ages: [Ticks?], median: Int, block: Int) -> Bool {
  0 <= block < erase_counts.size
    and erase_counts[block] != median
    and if erase_counts[block] > median {
      every other in 0..erase_counts.size {
        if has_wear(erase_counts, ages, other, median, median) {
          2 * age_at(ages, block) > age_at(ages, other)
        }
      }
    } else {
      any other in 0..erase_counts.size {
        has_wear(erase_counts, ages, other, 0, median)
          and 2 * age_at(ages, block) <= age_at(ages, other)
      }
    }
}

// Whether these are the least and the most worn of the blocks that have an age.
spec fn spans_wear(erase_counts: [u32], ages: [Ticks?], least: Int, most: Int) -> Bool {
  age_at(ages, least) >= 0 and age_at(ages, most) >= 0 and every block in 0..ages.size {
    if age_at(ages, block) >= 0 {
      erase_counts[least] <= erase_counts[block] <= erase_counts[most]
    }
  }
}

// Whether some block with this wear could usefully swap its data onto the target, were it not for
// the range of wear and the policy.
spec fn can_take_data_from(erase_counts: [u32], ages: [Ticks?], wear: u32, target: Int) -> Bool {
  no_limits = Limits { max_source_wear: u32.max_value(), min_wear_gap: 0, min_age: 0 }
  any source in 0..erase_counts.size {
    erase_counts[source] == wear and is_useful(erase_counts, ages, no_limits, source, target)
  }
}

// The erase counts of the blocks before `end` whose age is above 0.
spec fn wear_in_use(erase_counts: [u32], ages: [Ticks?], end: Int) -> [u32] {
  range_list(0, end)
    .filter(block => age_at(ages, block) > 0)
    .map(block => erase_counts.get(block) else 0)
}

// Whether the block has an age, and from `least` to `most` erases.
spec fn has_wear(erase_counts: [u32], ages: [Ticks?], block: Int, least: Int, most: Int) -> Bool {
  0 <= block < erase_counts.size
    and age_at(ages, block) >= 0
    and least <= erase_counts[block] <= most
}
