// Runs plans for a long time on devices that the swaps could wear out sooner, or fail to level.
import coldswap { Policy, Ticks }
import random
import ./device { Device }

test "plans in steps stop on a device that's never written to" {
  var device =
    Device(List.filled_by(1_024, block => u32(block % 10)), List.filled_by(768, piece => piece))
  var swap_count = 0, last_swap_at = 0
  for now in 1_034..31_034 {
    device.now = now
    made = device.swap_in_steps(Policy { cooldown: 100, budget: 1 }, :as_batch)
    swap_count += made
    if made > 0 { last_swap_at = now }
  }

  expect 700 <= swap_count <= 760
  expect last_swap_at <= 25_000
  expect device.erase_counts.all(erases => erases <= 10)
}

// A new, full device of 256 blocks rewrites one piece in each of a million ticks. Returns its erase
// counts, and how many swaps it made.
fn run_new_device(policy: Policy, piece_at: fn(Ticks) -> Int) -> (List<u32>, Int) {
  var device = Device(List.filled(256, u32(0)), List.filled_by(256, piece => piece))
  var swap_count = 0
  for now in 256..1_000_256 {
    device.now = now
    device.rewrite(piece_at(now))
    if now % 50 == 0 { swap_count += device.swap_plainly(policy) }
  }

  (device.erase_counts, swap_count)
}

test "a device whose hot data shifts from file to file is leveled" {
  policy = Policy { cooldown: 500, budget: 2, min_wear_gap: 50, min_age: 5_000 }
  (erase_counts, _) = run_new_device(policy, now => now / 200 % 24 * 8 + now % 8)
  by_wear = erase_counts.sorted()
  expect by_wear[255] <= 4_050 and by_wear[0] >= 3_850
}

test "a device whose data is all rewritten evenly gets no swaps" {
  policy = Policy { cooldown: 0, budget: 1, min_age: 5_000 }
  (erase_counts, swap_count) = run_new_device(policy, now => now % 256)
  expect erase_counts.max() == 3_907 and erase_counts.min() == 3_906
  expect swap_count == 0
}

test "a device whose writes are evenly random gets no swaps" {
  var rng = random.new(1)
  policy = Policy { cooldown: 500, budget: 2, min_wear_gap: 50, min_age: 5_000 }
  (_, swap_count) = run_new_device(policy, _ => rng.below(256))
  expect swap_count == 0
}

type Planning = plain | in_steps

// Files take turns to be written. Any other data is never rewritten.
data Workload { file_count: Int, file_size: Int, turn: Int, cold_count: Int, free_count: Int }

fn Workload.most_wear(self, planning: Planning, policy: Policy) -> u32 {
  piece_count = @file_count * @file_size + @cold_count
  var device =
    Device(List.filled(piece_count + @free_count, u32(0)), List<Ticks>.filled(piece_count, 0))
  device.erases_free_targets = true  // This is the costlier way to make a plain swap.
  for now in 0..1_000 * piece_count {
    device.now = now
    device.rewrite(now / @turn % @file_count * @file_size + now % @file_size)
    if now % 50 != 0 { continue }

    _ = match planning {
      :plain => device.swap_plainly(policy)
      :in_steps => device.swap_in_steps(policy, :as_batch)
    }
  }

  device.erase_counts.max() else panic("a device has blocks")
}

test "with a least age above the time between rewrites, swaps don't wear the worst block more" {
  var rng = random.new(each(0..60))
  file_size = 1 + rng.below(4)
  workload = Workload {
    file_count: 2 + rng.below(15),
    file_size,
    turn: file_size * (1 + rng.below(25)),
    cold_count: 8 * rng.below(3),
    free_count: rng.below(5),
  }

  policy = Policy {
    cooldown: rng.below(500),
    budget: 1 + rng.below(2),
    min_wear_gap: u32(1 + 49 * rng.below(2)),
    min_age: workload.file_count * workload.turn + 1,
  }

  planning = each(Planning.all)
  expect workload.most_wear(planning, policy)
    <= workload.most_wear(planning, Policy { ..policy, budget: 0 })
}

test "one fresh block doesn't stop a device being leveled, when most of its data is hot" {
  var device = Device([u32(0)] + List.filled(63, u32(2_000)), List<Ticks>.filled(64, 0))
  policy = Policy { cooldown: 48, budget: 2, min_wear_gap: 50 }
  for day in 1..=999 {
    device.now = 24 * day
    for piece in 0..40 { device.rewrite(piece) }
    device.now += 12
    _ = device.swap_plainly(policy)
  }

  by_wear = device.erase_counts[1..].sorted()
  expect by_wear[0] >= 2_600 and by_wear[62] <= 2_660
}

test "one far more worn block doesn't stop a device being leveled, when its data is nearly the oldest" {
  var device = Device(List.filled(64, u32(20_000)), List.filled_by(64, piece => piece))
  device.erase_counts[30] = 40_000
  policy =
    each(Policy { cooldown: 0, budget: 1 }, Policy { cooldown: 500, budget: 2, min_age: 5_000 })
  for now in 64..100_064 {
    device.now = now
    device.rewrite(now % 8)
    if now % 50 == 0 { _ = device.swap_plainly(policy) }
  }

  expect device.erase_counts.remove(30) == 40_000
  by_wear = device.erase_counts.sorted()
  expect by_wear[0] >= 21_600 and by_wear[62] <= 21_750
}
