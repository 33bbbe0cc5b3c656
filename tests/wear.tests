// Runs the planner for a long time on a device that has free and bad blocks, and isn't new. The
// demo's tests cover a new one that's full.
import coldswap { Policy, Ticks }
import random
import ./device { Device, Writes }

const block_count = 64
const bad_blocks = [20, 40]
const writes_per_block = 1_600
const ticks_between_plans = 50
const usual_hot_count = 8

// The wear that the device's blocks start from.
const prior_wear = 20_000

// The pieces were written one to a tick, and any good blocks after theirs are free.
fn device_with(
  piece_count: Size,
  writes: Writes,
  take erase_counts: List<u32>,
  bad: [Int],
) -> Device {
  written_at: List<Ticks> = List.filled_by(piece_count, piece => piece)
  Device { ..Device(erase_counts, written_at, now: piece_count, bad_blocks: bad), writes }
}

// If writes go to free blocks, this leaves six. Otherwise it leaves none, since no plan could wear
// a free block that the device never writes to.
fn filled_device(writes: Writes, take erase_counts: List<u32>) -> Device {
  free_count = if writes is :in_place { 0 } else { 6 }
  device_with(block_count - bad_blocks.size - free_count, writes, erase_counts, bad_blocks)
}

// Rewrites one of the first `hot_count` pieces in each tick, and makes plain plans.
fn Device.run(edit self, policy: Policy, hot_count: Int = usual_hot_count) {
  var rng = random.new(1)
  for _ in 0..writes_per_block * @erase_counts.size {
    @now += 1
    @rewrite(rng.below(hot_count))
    if @now % ticks_between_plans == 0 { _ = @swap_plainly(policy) }
  }
}

// How many more erases the most worn good block has had than the least worn.
fn Device.wear_spread(self, left_out: [Int] = []) -> Int {
  wear = List
    .filled_by(@erase_counts.size, block => block)
    .filter(block => @contents[block] is not :bad and not left_out.has(block))
    .map(block => Int(@erase_counts[block]))
    .sorted()
  wear[wear.size - 1] - wear[0]
}

// The same, after a run on a copy of the device.
fn Device.spread_after(
  self,
  policy: Policy,
  left_out: [Int],
  hot_count: Int = usual_hot_count,
) -> Int {
  var device = copy self
  device.run(policy, hot_count)

  // A device that writes in place doesn't wear a block for as long as that's free.
  unused = if @writes is :in_place { device.ever_free.keys() } else { [] }
  device.wear_spread(left_out + unused)
}

// The good blocks are up to 1,000 erases apart. One bad block was never used, and one wore out.
fn used_wear() -> List<u32> {
  var rng = random.new(2)
  var erase_counts = List.filled_by(block_count, _ => u32(prior_wear + rng.below(1_000)))
  erase_counts[bad_blocks[0]] = 0
  erase_counts[bad_blocks[1]] = 5 * prior_wear
  erase_counts
}

// The first would move data as often as it's allowed to, so its budget is always the limit.
const policies = [
  Policy { cooldown: 0, budget: 1 },
  Policy { cooldown: 500, budget: 2 },
  Policy { cooldown: 500, budget: 2, min_wear_gap: 50 },
]

test "without swaps, a used device wears unevenly wherever its writes go" {
  var device = filled_device(each(Writes.all), used_wear())
  device.run(Policy { cooldown: 0, budget: 0 })
  expect device.wear_spread() >= 7_000
}

test "swaps level a used device that has free and bad blocks" {
  var device = filled_device(each(Writes.all), used_wear())
  device.run(each(policies))
  expect device.wear_spread() <= 300
}

// It starts with hot data, with the oldest cold data, with other cold data, or with the newest. On
// a device that has free blocks, the last one starts free.
const odd_blocks = [0, 8, 30, 57, 63]

test "one block that's far more worn is rested, and the others are still leveled" {
  odd_block = each(odd_blocks)
  var erase_counts = used_wear()
  erase_counts[odd_block] = 2 * prior_wear
  var device = filled_device(each(Writes.all), erase_counts)
  device.run(each(policies))
  expect device.wear_spread(left_out: [odd_block]) <= 300
  expect device.erase_counts[odd_block] <= 2 * prior_wear + 100
}

test "one block that's far less worn is put to use, and the others are still leveled" {
  odd_block = each(odd_blocks)
  var erase_counts = used_wear()
  erase_counts[odd_block] = 0
  var device = filled_device(each(Writes.all), erase_counts)
  device.run(each(policies))
  expect device.wear_spread(left_out: [odd_block]) <= 300

  // An even share of the writes would be about 1,600.
  expect device.erase_counts[odd_block] >= 6_000
}

test "far more worn and far less worn blocks together don't stop the others being leveled" {
  var erase_counts = used_wear()
  erase_counts[30] = 0
  erase_counts[31] = 2 * prior_wear
  erase_counts[32] = each(prior_wear, 10 * prior_wear)
  erase_counts[33] = each(prior_wear / 4, prior_wear)
  var device = filled_device(each(Writes.all), erase_counts)
  device.run(each(policies))
  expect device.wear_spread(left_out: [30, 31, 32, 33]) <= 300
}

fn device_with_group(writes: Writes, group: [Int], group_wear: u32) -> Device {
  var erase_counts = used_wear()
  for block in group { erase_counts[block] = group_wear }
  filled_device(writes, erase_counts)
}

test "a group of far more worn blocks doesn't stop the others being leveled" {
  first = each(8, 21)  // The oldest cold data starts on block 8.
  group = List.filled_by(each(7, 9, 16), at => first + at)
  device = device_with_group(each(Writes.all), group, 2 * prior_wear)
  expect device.spread_after(each(policies), group) <= 300
}

test "a group of far less worn blocks doesn't stop the others being leveled" {
  group = List.filled_by(9, at => 21 + at)
  expect device_with_group(:longest_free, group, 0).spread_after(each(policies), group) <= 300
}

// If the coldest data could keep moving, it would take the whole budget.
test "data that's much older than the other cold data seldom keeps that parked" {
  var device = filled_device(each(Writes.all), List.filled(block_count, 0))
  device.now += 10_000_000
  newer_count = each(20, 50)
  for piece in 0..newer_count { device.written_at[piece] += 10_000_000 }
  policy = each(policies)
  device.run(policy)

  // The exception is in README.md's Limits: the newer data is on few blocks, and the gap is small.
  is_exception = newer_count == 20 and policy.min_wear_gap == 1
  expect device.wear_spread() <= if is_exception { 2_200 } else { 300 }
}

// Up to a quarter of the blocks are far less worn than the rest, up to a quarter are far more worn,
// and up to a quarter are free. Returns the device, how many of its pieces are hot, and the blocks
// that are far from the rest.
fn draw_device(edit rng: random.Rng, size: Size) -> (Device, Int, List<Int>) {
  var blocks = List.filled_by(size, block => block)
  rng.shuffle(edit blocks)
  less_worn = blocks.first_items(rng.below(size / 4 + 1))
  more_worn = blocks.last_items(rng.below(size / 4 + 1))
  erase_counts = List.filled_by(size, block => {
    if less_worn.has(block) { return u32(rng.below(prior_wear / 4)) }
    u32(
      prior_wear
        + if more_worn.has(block) { prior_wear + rng.below(prior_wear) } else { rng.below(100) }
    )
  })

  writes = Writes.all[rng.below(Writes.all.size)]
  hot_count = 1 + rng.below(size / 2)
  free_count = 1 + rng.below(size / 4)
  (device_with(size - free_count, writes, erase_counts, []), hot_count, less_worn + more_worn)
}

test "blocks that are free or far from the rest don't stop the others being leveled" {
  var rng = random.new(each(0..40))
  size = each(6, 16, 48)
  (device, hot_count, odd_ones) = draw_device(edit rng, size)
  policy = Policy {
    cooldown: rng.below(4 * size),
    budget: 1 + rng.below(2),
    min_wear_gap: u32(1 + 49 * rng.below(2)),
  }

  expect device.spread_after(policy, odd_ones, hot_count) <= 300
}
