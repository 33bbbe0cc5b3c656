// Finds the blocks that shouldn't count toward the range of wear.
//
// A block that's far more worn than the rest would put all of them in the lower half of the range,
// so the coldest data would hop between them and use up the budget. One that's far less worn would
// put them all in the upper half, so no cold data would move at all.
//
// But a block only stops counting once it holds the data that suits it. Until then, its pull on the
// range is what gets it that data ahead of the rest.

import ./pairing { Ticks, age_at }

// The erase counts that aren't far from the rest. Both ends are included.
type UsualWear { low: Int, high: Int }

// Returns the midpoint of the range of wear, which runs over the blocks that have an age, apart
// from the settled outliers.
pub fn range_midpoint(erase_counts: [u32], ages: [Ticks?]) -> u32 {
  require ages.size == erase_counts.size
  claim result == pairing.wear_midpoint(erase_counts, without_settled(erase_counts, ages))

  // However the range is measured, the least worn block is in its lower half.
  claim every block in 0..ages.size {
    if age_at(ages, block) >= 0 and erase_counts[block] > result {
      any other in 0..ages.size { age_at(ages, other) >= 0 and erase_counts[other] <= result }
    }
  }

  pairing.wear_midpoint(erase_counts, without_settled(erase_counts, ages))
}

// Takes away the age of each outlier that already holds the data that suits it.
fn without_settled(erase_counts: [u32], ages: [Ticks?]) -> List<Ticks?> {
  require ages.size == erase_counts.size
  spec usual_spec = usual_wear(erase_counts, ages)
  claim result.size == ages.size
  claim every block, age in result {
    age == if is_settled(erase_counts, ages, usual_spec, block) { none } else { ages[block] }
  }

  usual = usual_wear(erase_counts, ages)

  // Of the usual blocks, these are the oldest data, and the newest data on the least worn.
  var oldest = 0, least_wear = Int.max_value(), newest_on_least_worn = 0
  spec var oldest_block = -1
  spec var least_worn_block = -1
  for block, known_age in ages {
    invariant every other in 0..block {
      if is_usual(erase_counts, ages, usual, other) {
        age_at(ages, other) <= oldest
          and erase_counts[other] >= least_wear
          and (erase_counts[other] > least_wear or age_at(ages, other) >= newest_on_least_worn)
      }
    }

    invariant oldest == 0
      or (is_usual(erase_counts, ages, usual, oldest_block)
        and age_at(ages, oldest_block) == oldest)
    invariant least_wear == Int.max_value()
      or (is_usual(erase_counts, ages, usual, least_worn_block)
        and erase_counts[least_worn_block] == least_wear
        and age_at(ages, least_worn_block) == newest_on_least_worn)

    age = known_age else continue
    wear = erase_counts[block]
    if not (usual.low <= wear <= usual.high) { continue }

    spec oldest_block = if age > oldest { block } else { oldest_block }
    oldest = max(oldest, age)
    if wear < least_wear or (wear == least_wear and age < newest_on_least_worn) {
      spec least_worn_block = block
      least_wear = wear
      newest_on_least_worn = age
    }
  }

  List.filled_by(ages.size, block => {
    age = try ages[block]
    if erase_counts[block] > usual.high and age >= oldest { return none }
    if erase_counts[block] < usual.low and age <= newest_on_least_worn / 2 { return none }
    some(age)
  })
}

// Sets aside the least and the most worn eighth of the blocks that have an age. Wear is usual if
// it's no further from the range of the others than that range is wide.
fn usual_wear(erase_counts: [u32], ages: [Ticks?]) -> UsualWear {
  require ages.size == erase_counts.size
  spec by_wear = wear_of_aged(erase_counts, ages, ages.size).sorted()
  spec eighth = by_wear.size / 8
  claim if by_wear.size > 0 {
    result.low == 2 * by_wear[eighth] - by_wear[by_wear.size - 1 - eighth]
      and result.high == 2 * by_wear[by_wear.size - 1 - eighth] - by_wear[eighth]
  }

  claim result.low <= result.high

  // Some block is always usual.
  claim (every age in ages { age is none })
    or any block in 0..ages.size { is_usual(erase_counts, ages, result, block) }

  var wear = List<u32>()
  for block, age in ages {
    invariant wear == wear_of_aged(erase_counts, ages, block)

    if age is not none { wear.push(erase_counts[block]) }
  }

  if wear.is_empty() { return UsualWear { low: 0, high: 0 } }
  wear.sort_by_int(erase_count => erase_count)
  least = Int(wear[wear.size / 8])
  most = Int(wear[wear.size - 1 - wear.size / 8])
  UsualWear { low: least - (most - least), high: most + (most - least) }
}

// The claims are written in terms of these definitions, which are never compiled.

// A far more worn block is settled if no usual block holds older data. A far less worn one is if
// its data is at most half as old as that on each of the least worn usual blocks.
spec fn is_settled(erase_counts: [u32], ages: [Ticks?], usual: UsualWear, block: Int) -> Bool {
  if not (0 <= block < erase_counts.size) { return false }
  if erase_counts[block] > usual.high {
    return every other in 0..erase_counts.size {
      if is_usual(erase_counts, ages, usual, other) { age_at(ages, other) <= age_at(ages, block) }
    }
  }

  erase_counts[block] < usual.low and every other in 0..erase_counts.size {
    if is_least_worn_usual(erase_counts, ages, usual, other) {
      2 * age_at(ages, block) <= age_at(ages, other)
    }
  }
}

// The erase counts of the blocks before `end` that have an age.
spec fn wear_of_aged(erase_counts: [u32], ages: [Ticks?], end: Int) -> [u32] {
  range_list(0, end)
    .filter(block => age_at(ages, block) >= 0)
    .map(block => erase_counts.get(block) else 0)
}

spec fn is_usual(erase_counts: [u32], ages: [Ticks?], usual: UsualWear, block: Int) -> Bool {
  0 <= block < erase_counts.size
    and age_at(ages, block) >= 0
    and usual.low <= erase_counts[block] <= usual.high
}

spec fn is_least_worn_usual(
  erase_counts: [u32],
  ages: [Ticks?],
  usual: UsualWear,
  block: Int,
) -> Bool {
  is_usual(erase_counts, ages, usual, block) and every other in 0..erase_counts.size {
    if is_usual(erase_counts, ages, usual, other) { erase_counts[block] <= erase_counts[other] }
  }
}
