// Asks the caller's lookup for ages, and checks the list of free blocks against them.

part of coldswap

// A lookup may cost a read from the device, so only blocks that could move are asked about. One
// that's cooling down gets no age, which keeps it out of the pairing and the range of wear.
fn look_up_ages<E>(
  age_of: readonly fn(Int) -> Ticks? fails E,
  cooling_since: [Ticks?],
) -> List<Ticks?> fails E {
  claim if succeeds { result.size == cooling_since.size }
  claim if succeeds {
    every block, age in result { cooling_since[block] is none or age is none }
  }

  List.filled_by(cooling_since.size, block => {
    if cooling_since[block] is none { age_of(block) } else { none }
  })
}

// Says whether each block is listed as free and has an age, which one that's cooling down doesn't.
fn find_usable(free_blocks: [Int], ages: [Ticks?]) -> List<Bool> {
  claim succeeds
    == every block in free_blocks { 0 <= block < ages.size and pairing.age_at(ages, block) <= 0 }

  claim if succeeds { result.size == ages.size }
  claim if succeeds {
    every block in 0..ages.size {
      result[block] == (free_blocks.has(block) and ages[block] == 0)
    }
  }

  var is_usable = List.filled(ages.size, false)
  for block in free_blocks {
    known_age = ages.get(block) else fail UnknownFreeBlock { block }
    age = known_age else continue
    if age > 0 { fail FreeBlockHoldsData { block } }
    is_usable[block] = true
  }

  is_usable
}
