// Finds the blocks that are cooling down, from the history.

part of coldswap

// Returns the time of each block's latest swap, or none if the block isn't cooling down.
fn find_cooling(
  block_count: Size,
  history: [PastSwap],
  now: Ticks,
  cooldown: Ticks,
) -> List<Ticks?> {
  claim succeeds == names_only_known_blocks(history, block_count)
  claim if succeeds { result.size == block_count }
  claim if succeeds { is_cooling_exact(result, history, now, cooldown) }

  var cooling_since = List<Ticks?>.filled(block_count, none)
  for past in history {
    // A swap with no spare names its target twice, which changes nothing.
    for block in [past.swap.from, past.swap.to, past.spare else past.swap.to] {
      edit since = cooling_since.get(block) else fail UnknownBlock { block }
      if past.is_cooling_down(now, cooldown) { since = max(past.at, since else past.at) }
    }
  }

  cooling_since
}

// The claims are written in terms of these definitions, which are never compiled.

pub spec fn names_only_known_blocks(history: [PastSwap], block_count: Int) -> Bool {
  every past in history {
    0 <= past.swap.from < block_count
      and 0 <= past.swap.to < block_count
      and if past.spare is some(spare) { 0 <= spare < block_count }
  }
}

spec fn PastSwap.moved(self, block: Int) -> Bool {
  @swap.from == block or @swap.to == block or @spare == block
}

// Whether a whole cooldown has passed since each of the block's swaps.
pub spec fn has_rested(history: [PastSwap], block: Int, now: Int, cooldown: Int) -> Bool {
  every past in history {
    if past.moved(block) { past.at + cooldown <= now }
  }
}

spec fn is_latest_swap(history: [PastSwap], block: Int, at: Int) -> Bool {
  (any past in history { past.moved(block) and past.at == at }) and every past in history {
    if past.moved(block) { past.at <= at }
  }
}

spec fn is_cooling_exact(
  cooling_since: [Ticks?],
  history: [PastSwap],
  now: Int,
  cooldown: Int,
) -> Bool {
  every block, since in cooling_since {
    if since is some(at) {
      now < at + cooldown and is_latest_swap(history, block, at)
    } else {
      has_rested(history, block, now, cooldown)
    }
  }
}
