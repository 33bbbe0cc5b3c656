// Runs plans' steps on a simulated flash device, which can lose power at any of them.
import coldswap { Policy, Ticks }
import random
import ./device { Device }

test "a plan's steps leave its sources free, and the displaced data on the spare" {
  var device = Device([10, 900, 20, 800, 30], [500, 995, 600], 1_000)
  _ = device.swap_in_steps(Policy { cooldown: 100, budget: 10 }, :swap_by_swap)
  expect device.contents == [:erased, :holding(0), :erased, :holding(2), :holding(1)]
  expect device.erase_counts == [11, 901, 21, 800, 30]
}

// Some data was written at this very tick, so its age is that of a free block.
fn draw_device(edit rng: random.Rng, size: Size) -> (Device, Policy) {
  erase_counts = List.filled_by(size, _ => u32(rng.below(6)))
  written_at: List<Ticks> = List.filled_by(size - rng.below(size / 2 + 1), _ => rng.below(6))
  policy = Policy { cooldown: rng.below(3), budget: size, min_wear_gap: u32(rng.below(2)) }
  (Device(erase_counts, written_at, 5), policy)
}

test "no data is lost, whichever step the power fails in" (seed: Int) {
  var rng = random.new(seed)
  for size in 2..=16 {
    (start, policy) = draw_device(edit rng, size)
    for cut in 0..=2 * size {
      var device = copy start
      _ = device.swap_in_steps(policy, :swap_by_swap, cut)
      _ = device.swap_in_steps(policy, :swap_by_swap)
    }
  }
}

test "a batch loses no data in a power cut, and with none it does what the swaps do" (seed: Int) {
  var rng = random.new(seed)
  for size in 2..=16 {
    (start, policy) = draw_device(edit rng, size)
    for cut in 0..=2 * size {
      var device = copy start
      _ = device.swap_in_steps(policy, :as_batch, cut)
      _ = device.swap_in_steps(policy, :as_batch)
    }

    var batched = copy start, swap_by_swap = copy start
    _ = batched.swap_in_steps(policy, :as_batch)
    _ = swap_by_swap.swap_in_steps(policy, :swap_by_swap)
    expect batched == swap_by_swap
  }
}

// A new device has 256 blocks, of which 24 are free, and rewrites one of 32 pieces in place in each
// tick. Returns how many erases apart its blocks end, the free ones too.
fn spread_after_run(seed: Int, budget: Int, has_power_cuts: Bool) -> Int {
  policy = Policy { cooldown: 200, budget, min_wear_gap: 50 }
  var rng = random.new(seed)
  var device = Device(List.filled(256, u32(0)), List<Ticks>.filled(256 - 24, 0))
  for _ in 0..204_800 {
    device.now += 1
    device.rewrite(rng.below(32))
    if device.now % 100 != 0 { continue }

    cut = if has_power_cuts { some(rng.below(32)) } else { none }
    _ = device.swap_in_steps(policy, :swap_by_swap, cut)
  }

  wear = device.erase_counts.sorted()
  wear[wear.size - 1] - wear[0]
}

test "plans in steps level every block of a device that writes in place, and lose no data" {
  expect spread_after_run(each(1, 2, 3), 4, has_power_cuts: each(false, true)) <= 150
  expect spread_after_run(1, 0, has_power_cuts: false) >= 6_000
}
