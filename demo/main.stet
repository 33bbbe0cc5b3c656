// Simulates a flash device on which most data is never rewritten, with and without the planner.
import coldswap { PastSwap, Policy, Swap, Ticks }

const block_count = 64

// Only this many pieces of data are ever rewritten. The other blocks hold cold data.
const hot_count = 8

const ticks_between_plans = 50

// Each block holds one piece of data. A piece is named by the block that it started on.
type Device {
  erase_counts: List<u32> = List.filled(block_count, 0),
  pieces: List<Int> = List.filled_by(block_count, block => block),
  // The device was filled one block to a tick.
  written_at: List<Ticks> = List.filled_by(block_count, block => block),
}

fn Device.rewrite(edit self, piece: Int, now: Ticks) {
  block = @pieces.find(piece) else panic("every piece is on some block")
  @erase_counts[block] += 1
  @written_at[block] = now
}

// Moving data doesn't make it any less cold, so the time of its write goes with it.
fn Device.exchange(edit self, swap: Swap) {
  @pieces.swap(swap.from, swap.to)
  @written_at.swap(swap.from, swap.to)
  @erase_counts[swap.from] += 1
  @erase_counts[swap.to] += 1
}

// Rewrites one piece of hot data in each tick, and returns the device as that leaves it.
fn run_device(ticks: Ticks, policy: Policy) -> Device {
  var device = Device {}, history = List<PastSwap>()
  for now in block_count..block_count + ticks {
    device.rewrite(now % hot_count, now)
    if now % ticks_between_plans != 0 { continue }

    history.retain(past => past.is_cooling_down(now, policy.cooldown))
    plan = coldswap.plan(
      device.erase_counts,
      block => max(now - device.written_at[block], 1),
      history,
      now,
      policy,
    )
    for swap in plan.swaps {
      device.exchange(swap)
      history.push(PastSwap { swap, at: now })
    }
  }

  device
}

fn Device.wear(self) -> (u32, u32) {
  least = @erase_counts.min() else panic("a device has blocks")
  most = @erase_counts.max() else panic("a device has blocks")
  (least, most)
}

fn print_wear(title: Str, device: Device) {
  (least, most) = device.wear()
  Console.print("{title}: {least} to {most} erases a block, {device.erase_counts.sum(Int)} in all")
}

fn main() {
  policy = Policy { cooldown: 500, budget: 2, min_wear_gap: 50 }
  print_wear("No swaps", run_device(100_000, Policy { ..policy, budget: 0 }))
  print_wear("Swaps at any wear gap", run_device(100_000, Policy { ..policy, min_wear_gap: 1 }))
  print_wear("Swaps at a wear gap of 50", run_device(100_000, policy))
}
