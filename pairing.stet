// Chooses which blocks should exchange their data. It knows nothing of budgets or cooldowns.

// A point in time or a length of time, in whatever unit the caller counts.
pub type Ticks = Int where it >= 0

// An exchange of two blocks' data. The cold data on `from` goes to the worn block `to`, and the
// newer data on `to` goes to `from`.
pub data Swap { from: Int, to: Int }

type Candidate { block: Size, erase_count: u32, age: Ticks }

// Returns swaps, most urgent first, until no useful one is left. Each takes the coldest data that
// can still move to the most worn block that can take it. A block with no age takes no part.
pub fn pair_up(erase_counts: [u32], ages: [Ticks?], min_wear_gap: u32) -> List<Swap> {
  require ages.size == erase_counts.size

  candidates = list_candidates(erase_counts, ages)
  sources = coldest_first(candidates)
  targets = most_worn_first(candidates)

  var swaps = List<Swap>(), is_paired = List.filled(ages.size, false), next_target = 0
  for source in sources {
    if is_paired[source.block] { continue }

    // Later sources are no colder, so a target whose data is too old for this one is too old for
    // all of them. That also passes over each block that has been a source.
    while next_target < targets.size and targets[next_target].age >= source.age { next_target += 1 }
    target = targets.get(next_target) else break
    if Int(target.erase_count) - source.erase_count < min_wear_gap { continue }

    swaps.push(Swap { from: source.block, to: target.block })
    is_paired[target.block] = true
    next_target += 1
  }

  swaps
}

fn list_candidates(erase_counts: [u32], ages: [Ticks?]) -> List<Candidate> {
  require ages.size == erase_counts.size

  var candidates = List<Candidate>()
  for block, known_age in ages {
    age = known_age else continue
    candidates.push(Candidate { block, erase_count: erase_counts[block], age })
  }

  candidates
}

// Sorts are stable, so in each of these the first sort breaks the second one's ties.
fn coldest_first(take candidates: List<Candidate>) -> List<Candidate> {
  candidates.sort_by_int(candidate => candidate.erase_count)
  candidates.sort_by_int(candidate => -candidate.age)
  candidates
}

fn most_worn_first(take candidates: List<Candidate>) -> List<Candidate> {
  candidates.sort_by_int(candidate => candidate.age)
  candidates.sort_by_int(candidate => -Int(candidate.erase_count))
  candidates
}
