// Chooses which blocks should exchange their data. It knows nothing of budgets or cooldowns.

// A point in time or a length of time, in whatever unit the caller counts.
pub type Ticks = Int where it >= 0

// An exchange of two blocks' data. The cold data on `from` goes to the worn block `to`, and the
// newer data on `to` goes to `from`.
pub data Swap { from: Int, to: Int }

// What a swap has to meet to be worth the erases that it costs.
pub data Limits { max_source_wear: u32, min_wear_gap: u32, min_age: Ticks }

type Candidate { block: Size, erase_count: u32, age: Ticks }

// Returns swaps, most urgent first, until no useful one is left. Each takes the coldest data that
// can still move to the most worn block that can take it. A block with no age takes no part.
pub fn pair_up(erase_counts: [u32], ages: [Ticks?], limits: Limits) -> List<Swap> {
  require ages.size == erase_counts.size
  claim every swap in result { is_useful(erase_counts, ages, limits, swap.from, swap.to) }

  claim share_no_block(result)
  claim leaves_nothing_useful(erase_counts, ages, limits, result)
  claim is_most_urgent_first(erase_counts, ages, limits, result)

  candidates = list_candidates(erase_counts, ages)
  sources = coldest_first(candidates)
  targets = most_worn_first(candidates)
  prove describes(sources, erase_counts, ages)
  prove describes(targets, erase_counts, ages)

  var swaps = List<Swap>(), is_target = List.filled(ages.size, false), next_target = 0
  for at, source in sources {
    invariant is_target.size == ages.size and 0 <= next_target <= targets.size
    invariant every block in 0..ages.size {
      is_target[block] == any swap in swaps { swap.to == block }
    }

    // No source is used twice, and each one so far is at least as cold as those that are left.
    invariant every swap in swaps {
      every k in at..sources.size {
        sources[k].block != swap.from and age_at(ages, swap.from) >= sources[k].age
      }
    }

    // No swap has taken the targets ahead. Those behind are taken, or too cold for any source
    // that's left.
    invariant every k in next_target..targets.size { not is_target[targets[k].block] }
    invariant every k in 0..next_target {
      is_target[targets[k].block]
        or every later in at..sources.size { 2 * targets[k].age > sources[later].age }
    }

    // A source was only passed over if no unpaired block could take its data.
    invariant every k in 0..at {
      every to in 0..ages.size {
        if is_useful(erase_counts, ages, limits, sources[k].block, to) {
          moves(swaps, sources[k].block) or moves(swaps, to)
        }
      }
    }

    if source.age == 0 or source.age < limits.min_age { break }
    if is_target[source.block] or source.erase_count > limits.max_source_wear { continue }

    // Later sources are no colder, so a target whose data is too old for this one is too old for
    // all of them. That also passes over each block that has been a source.
    while next_target < targets.size and targets[next_target].age > source.age / 2 {
      invariant every k in 0..next_target {
        is_target[targets[k].block] or 2 * targets[k].age > source.age
      }

      next_target += 1
    }

    target = targets.get(next_target) else break
    if Int(target.erase_count) - source.erase_count < limits.min_wear_gap { continue }

    swap = Swap { from: source.block, to: target.block }
    proof most_urgent_goes_next(erase_counts, ages, limits, swaps, swap)
    swaps.push(swap)
    is_target[target.block] = true
    next_target += 1
  }

  swaps
}

fn list_candidates(erase_counts: [u32], ages: [Ticks?]) -> List<Candidate> {
  require ages.size == erase_counts.size
  claim describes(result, erase_counts, ages)
  claim is_in_block_order(result)

  var candidates = List<Candidate>()
  for block, known_age in ages {
    age = known_age else continue
    candidates.push(Candidate { block, erase_count: erase_counts[block], age })
  }

  candidates
}

// Sorts are stable, so in each of these the first sort breaks the second one's ties.
fn coldest_first(take candidates: List<Candidate>) -> List<Candidate> {
  claim is_permutation(result, old candidates)
  claim result.sorted((a, b) => a.age > b.age)
  claim if is_in_block_order(old candidates) {
    result.sorted((a, b) => (b.age, a.erase_count, a.block) < (a.age, b.erase_count, b.block))
  }

  candidates.sort_by_int(candidate => candidate.erase_count)
  candidates.sort_by_int(candidate => -candidate.age)
  candidates
}

fn most_worn_first(take candidates: List<Candidate>) -> List<Candidate> {
  claim is_permutation(result, old candidates)
  claim result.sorted((a, b) => a.erase_count > b.erase_count)
  claim if is_in_block_order(old candidates) {
    result.sorted((a, b) => (b.erase_count, a.age, a.block) < (a.erase_count, b.age, b.block))
  }

  candidates.sort_by_int(candidate => candidate.age)
  candidates.sort_by_int(candidate => -Int(candidate.erase_count))
  candidates
}

// The claims are written in terms of these definitions, which are never compiled.

// Whether the block is at either end of one of the swaps.
pub spec fn moves(swaps: [Swap], block: Int) -> Bool {
  any swap in swaps { swap.from == block or swap.to == block }
}

pub spec fn share_no_block(swaps: [Swap]) -> Bool {
  every i, swap in swaps {
    swap.from != swap.to and every j in 0..i {
      swaps[j].from != swap.from
        and swaps[j].from != swap.to
        and swaps[j].to != swap.from
        and swaps[j].to != swap.to
    }
  }
}

// A swap is useful if it sends data from a lightly worn block to one that's more worn by at least
// the gap, and whose data is at most half as old. The data's age has to be above 0, and no less
// than the least age.
pub spec fn is_useful(
  erase_counts: [u32],
  ages: [Ticks?],
  limits: Limits,
  from: Int,
  to: Int,
) -> Bool {
  0 <= from < erase_counts.size
    and 0 <= to < erase_counts.size
    and age_at(ages, from) > 0
    and age_at(ages, from) >= limits.min_age
    and 0 <= 2 * age_at(ages, to) <= age_at(ages, from)
    and erase_counts[to] >= erase_counts[from] + limits.min_wear_gap
    and erase_counts[from] <= limits.max_source_wear
}

pub spec fn leaves_nothing_useful(
  erase_counts: [u32],
  ages: [Ticks?],
  limits: Limits,
  swaps: [Swap],
) -> Bool {
  every from in 0..erase_counts.size {
    every to in 0..erase_counts.size {
      if is_useful(erase_counts, ages, limits, from, to) { moves(swaps, from) or moves(swaps, to) }
    }
  }
}

// Of the useful swaps that the ones before it leave possible, none moves colder data than each swap
// does, moves the same data to a more worn block, or should have won a tie with it.
pub spec fn is_most_urgent_first(
  erase_counts: [u32],
  ages: [Ticks?],
  limits: Limits,
  swaps: [Swap],
) -> Bool {
  every i, swap in swaps { is_most_urgent(erase_counts, ages, limits, swaps[..i], swap) }
}

spec fn is_most_urgent(
  erase_counts: [u32],
  ages: [Ticks?],
  limits: Limits,
  earlier: [Swap],
  swap: Swap,
) -> Bool {
  0 <= swap.to < erase_counts.size and every from in 0..erase_counts.size {
    every to in 0..erase_counts.size {
      if is_useful(erase_counts, ages, limits, from, to)
          and not moves(earlier, from)
          and not moves(earlier, to) {
        age_at(ages, from) <= age_at(ages, swap.from)
          and (from != swap.from or erase_counts[to] <= erase_counts[swap.to])
          and wins_source_tie(erase_counts, ages, swap.from, from)
          and (from != swap.from or wins_target_tie(erase_counts, ages, swap.to, to))
      }
    }
  }
}

// Of two blocks with equally old data, the less worn one moves first, and then the lower block.
spec fn wins_source_tie(erase_counts: [u32], ages: [Ticks?], chosen: Int, other: Int) -> Bool {
  0 <= chosen < erase_counts.size
    and 0 <= other < erase_counts.size
    and if age_at(ages, chosen) == age_at(ages, other) {
      erase_counts[chosen] < erase_counts[other]
        or (erase_counts[chosen] == erase_counts[other] and chosen <= other)
    }
}

// Of two equally worn targets, the one with newer data is used first, and then the lower block.
spec fn wins_target_tie(erase_counts: [u32], ages: [Ticks?], chosen: Int, other: Int) -> Bool {
  0 <= chosen < erase_counts.size
    and 0 <= other < erase_counts.size
    and if erase_counts[chosen] == erase_counts[other] {
      age_at(ages, chosen) < age_at(ages, other)
        or (age_at(ages, chosen) == age_at(ages, other) and chosen <= other)
    }
}

spec fn is_in_block_order(candidates: [Candidate]) -> Bool {
  candidates.sorted((a, b) => a.block < b.block)
}

// A block's age, or -1 if it has none.
pub spec fn age_at(ages: [Ticks?], block: Int) -> Int {
  if 0 <= block < ages.size and ages[block] is some(ticks) { ticks } else { -1 }
}

// Whether the list has each block that has an age, just once, with its true erase count and age.
spec fn describes(candidates: [Candidate], erase_counts: [u32], ages: [Ticks?]) -> Bool {
  candidates.all_distinct(candidate => candidate.block)
    and (every candidate in candidates {
      candidate.block < erase_counts.size
        and candidate.erase_count == erase_counts[candidate.block]
        and candidate.age == age_at(ages, candidate.block)
    })
    and every block in 0..ages.size {
      if age_at(ages, block) >= 0 {
        any candidate in candidates { candidate.block == block }
      }
    }
}

proof fn most_urgent_goes_next(
  erase_counts: [u32],
  ages: [Ticks?],
  limits: Limits,
  swaps: [Swap],
  next: Swap,
) {
  require is_most_urgent_first(erase_counts, ages, limits, swaps)
  require is_most_urgent(erase_counts, ages, limits, swaps, next)
  claim is_most_urgent_first(erase_counts, ages, limits, swaps + [next])
}
