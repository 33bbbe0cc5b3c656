// Runs the planner for a long time on a device that has free and bad blocks, and isn't new. The
// demo's tests cover a new one that's full.
import coldswap { PastSwap, Policy, Swap, Ticks }
import random

const block_count = 64
const bad_blocks = [20, 40]
const writes_per_block = 1_600
const ticks_between_plans = 50

// The wear that the device's blocks start from.
const prior_wear = 20_000

// Where a write goes: back on the block that held the data, to the block that has been free the
// longest, or to the least worn free block.
type Writes = in_place | longest_free | least_worn_free

type Device {
  writes: Writes,
  erase_counts: List<u32>,
  bad_blocks: List<Int>,
  // The piece of data on each block, or none if it's free or bad.
  pieces: List<Int?> = [],
  // Only this many pieces are ever rewritten, and they're the first.
  hot_count: Int = 8,
  // When each piece was last written.
  written_at: List<Ticks> = [],
  free_blocks: List<Int> = [],
  // The blocks that were free once, and have since been given data.
  once_free: Set<Int> = Set(),
  now: Ticks = 0,
}

// Puts data on each good block but the last few, one to a tick.
fn Device.fill(edit self, free_count: Int) {
  @pieces = List.filled(@erase_counts.size, none)
  for block in 0..@erase_counts.size {
    if @bad_blocks.has(block) { continue }
    if block >= @erase_counts.size - free_count {
      @free_blocks.push(block)
    } else {
      @pieces[block] = @written_at.size
      @written_at.push(@now)
      @now += 1
    }
  }
}

// If writes go to free blocks, this leaves six. Otherwise it leaves none, since no plan could wear
// a free block that the device never writes to.
fn filled_device(writes: Writes, take erase_counts: List<u32>) -> Device {
  var device = Device { writes, erase_counts, bad_blocks: bad_blocks.list() }
  device.fill(if writes is :in_place { 0 } else { 6 })
  device
}

fn Device.age_of(self, block: Int) -> Ticks? {
  if @bad_blocks.has(block) { return none }
  piece = @pieces[block] else return 0
  @now - @written_at[piece]
}

// Only the block that the data leaves is erased, since a free one has been already.
fn Device.move_to_free_block(edit self, from: Int, to: Int) {
  @pieces.swap(from, to)
  @erase_counts[from] += 1
  @free_blocks.retain(block => block != to)
  @free_blocks.push(from)
  @once_free.add(to)
}

fn Device.rewrite(edit self, piece: Int) {
  block = @pieces.find_where(held => held == piece) else panic("every piece is on some block")
  match @writes {
    :in_place => @erase_counts[block] += 1
    :longest_free => @move_to_free_block(block, @free_blocks[0])
    :least_worn_free => {
      least_worn = @free_blocks.min_by(free => @erase_counts[free]) else panic("a block is free")
      @move_to_free_block(block, least_worn)
    }
  }

  @written_at[piece] = @now
}

fn Device.exchange(edit self, swap: Swap) {
  if @free_blocks.has(swap.to) { return @move_to_free_block(swap.from, swap.to) }
  @pieces.swap(swap.from, swap.to)
  @erase_counts[swap.from] += 1
  @erase_counts[swap.to] += 1
}

// Rewrites a piece of hot data in each tick, and checks that every swap is safe to make.
fn Device.run(edit self, policy: Policy) {
  var rng = random.new(1), history = List<PastSwap>()
  var rests_until = List.filled(@erase_counts.size, 0)
  for _ in 0..writes_per_block * @erase_counts.size {
    @now += 1
    @rewrite(rng.below(@hot_count))
    if @now % ticks_between_plans != 0 { continue }

    history.retain(past => past.is_cooling_down(@now, policy.cooldown))
    plan = coldswap.plan(@erase_counts, block => @age_of(block), history, @now, policy)
    for swap in plan.swaps {
      expect @pieces[swap.from] is not none and not @bad_blocks.has(swap.to)
      expect rests_until[swap.from] <= @now and rests_until[swap.to] <= @now

      @exchange(swap)
      history.push(PastSwap { swap, at: @now })
      rests_until[swap.from] = @now + policy.cooldown
      rests_until[swap.to] = @now + policy.cooldown
    }
  }
}

// How many more erases the most worn good block has had than the least worn.
fn Device.wear_spread(self, left_out: [Int] = []) -> Int {
  wear = List
    .filled_by(@erase_counts.size, block => block)
    .filter(block => not @bad_blocks.has(block) and not left_out.has(block))
    .map(block => Int(@erase_counts[block]))
    .sorted()
  wear[wear.size - 1] - wear[0]
}

// The same, after a run on a copy of the device.
fn Device.spread_after(self, policy: Policy, left_out: [Int]) -> Int {
  var device = copy self
  device.run(policy)

  // A device that writes in place doesn't wear a block for as long as that's free.
  unused = if @writes is :in_place { device.free_blocks + device.once_free.keys() } else { [] }
  device.wear_spread(left_out + unused)
}

// The good blocks are up to 1,000 erases apart. One bad block was never used, and one wore out.
fn used_wear() -> List<u32> {
  var rng = random.new(2)
  var erase_counts = List.filled_by(block_count, _ => u32(prior_wear + rng.below(1_000)))
  erase_counts[bad_blocks[0]] = 0
  erase_counts[bad_blocks[1]] = 5 * prior_wear
  erase_counts
}

// The first would move data as often as it's allowed to, so its budget is always the limit.
const policies = [
  Policy { cooldown: 0, budget: 1 },
  Policy { cooldown: 500, budget: 2 },
  Policy { cooldown: 500, budget: 2, min_wear_gap: 50 },
]

test "without swaps, a used device wears unevenly wherever its writes go" {
  var device = filled_device(each(Writes.all), used_wear())
  device.run(Policy { cooldown: 0, budget: 0 })
  expect device.wear_spread() >= 7_000
}

test "swaps level a used device that has free and bad blocks" {
  var device = filled_device(each(Writes.all), used_wear())
  device.run(each(policies))
  expect device.wear_spread() <= 300
}

// It starts with hot data, with the oldest cold data, with other cold data, or with the newest. On
// a device that has free blocks, the last one starts free.
const odd_blocks = [0, 8, 30, 57, 63]

test "one block that's far more worn is rested, and the others are still leveled" {
  odd_block = each(odd_blocks)
  var erase_counts = used_wear()
  erase_counts[odd_block] = 2 * prior_wear
  var device = filled_device(each(Writes.all), erase_counts)
  device.run(each(policies))
  expect device.wear_spread(left_out: [odd_block]) <= 300
  expect device.erase_counts[odd_block] <= 2 * prior_wear + 100
}

test "one block that's far less worn is put to use, and the others are still leveled" {
  odd_block = each(odd_blocks)
  var erase_counts = used_wear()
  erase_counts[odd_block] = 0
  var device = filled_device(each(Writes.all), erase_counts)
  device.run(each(policies))
  expect device.wear_spread(left_out: [odd_block]) <= 300

  // An even share of the writes would be about 1,600.
  expect device.erase_counts[odd_block] >= 6_000
}

test "far more worn and far less worn blocks together don't stop the others being leveled" {
  var erase_counts = used_wear()
  erase_counts[30] = 0
  erase_counts[31] = 2 * prior_wear
  erase_counts[32] = each(prior_wear, 10 * prior_wear)
  erase_counts[33] = each(prior_wear / 4, prior_wear)
  var device = filled_device(each(Writes.all), erase_counts)
  device.run(each(policies))
  expect device.wear_spread(left_out: [30, 31, 32, 33]) <= 300
}

fn device_with_batch(writes: Writes, batch: [Int], batch_wear: u32) -> Device {
  var erase_counts = used_wear()
  for block in batch { erase_counts[block] = batch_wear }
  filled_device(writes, erase_counts)
}

test "a batch of far more worn blocks doesn't stop the others being leveled" {
  first = each(8, 21)  // The oldest cold data starts on block 8.
  batch = List.filled_by(each(7, 9, 16), at => first + at)
  device = device_with_batch(each(Writes.all), batch, 2 * prior_wear)
  expect device.spread_after(each(policies), batch) <= 300
}

test "a batch of far less worn blocks doesn't stop the others being leveled" {
  batch = List.filled_by(9, at => 21 + at)
  expect device_with_batch(:longest_free, batch, 0).spread_after(each(policies), batch) <= 300
}

// If the coldest data could keep moving, it would take the whole budget.
test "data that's much older than the other cold data seldom keeps that parked" {
  var device = filled_device(each(Writes.all), List.filled(block_count, 0))
  device.now += 10_000_000
  newer_count = each(20, 50)
  for piece in 0..newer_count { device.written_at[piece] += 10_000_000 }
  policy = each(policies)
  device.run(policy)

  // The exception is in README.md's Limits: the newer data is on few blocks, and the gap is small.
  is_exception = newer_count == 20 and policy.min_wear_gap == 1
  expect device.wear_spread() <= if is_exception { 2_200 } else { 300 }
}

// Up to a quarter of the blocks are far less worn than the rest, up to a quarter are far more worn,
// and up to a quarter are free. Returns the device, and the blocks that are far from the rest.
fn draw_device(edit rng: random.Rng, size: Size) -> (Device, List<Int>) {
  var blocks = List.filled_by(size, block => block)
  rng.shuffle(edit blocks)
  less_worn = blocks.first_items(rng.below(size / 4 + 1))
  more_worn = blocks.last_items(rng.below(size / 4 + 1))
  erase_counts = List.filled_by(size, block => {
    if less_worn.has(block) { return u32(rng.below(prior_wear / 4)) }
    u32(
      prior_wear
        + if more_worn.has(block) { prior_wear + rng.below(prior_wear) } else { rng.below(100) }
    )
  })

  writes = Writes.all[rng.below(Writes.all.size)]
  var device = Device { writes, erase_counts, bad_blocks: [], hot_count: 1 + rng.below(size / 2) }
  device.fill(1 + rng.below(size / 4))
  (device, less_worn + more_worn)
}

test "blocks that are free or far from the rest don't stop the others being leveled" {
  var rng = random.new(each(0..40))
  size = each(6, 16, 48)
  (device, odd_ones) = draw_device(edit rng, size)
  policy = Policy {
    cooldown: rng.below(4 * size),
    budget: 1 + rng.below(2),
    min_wear_gap: u32(1 + 49 * rng.below(2)),
  }

  expect device.spread_after(policy, odd_ones) <= 300
}
