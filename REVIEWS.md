# Reviews

## 2027-01-07, at c739b3a
I used the package from a separate program. I tried the ticket's six cases, the edge of a cooldown, an empty device, the largest numbers, bad lists of free blocks, a failing lookup, and a million blocks that were tied, sorted, reversed or random. I found nothing wrong in any one plan or batch, and no batch lost data. Then I simulated long runs of plans on 16 to 4,096 blocks, with idle, skewed, shifting and even writes. Both bugs showed there.

### Bug 1: `plan_in_steps` wears out a device that's never written to
**Input.** There are 1,024 blocks, and block `b` has had `b % 10` erases. Blocks 768 and up are free, and each other block's data was written at tick `b`. The policy is `Policy { cooldown: 100, budget: 1 }`, with the default gap. From tick 1,034, plan once a tick, run the batch and record its swaps, as README.md shows. Nothing is ever written.

**The right answer.** The plans soon become empty, since the blocks are within 9 erases of each other and nothing else wears them. README.md warns of endless swapping only for a gap of 0. `plan` stops on this input after 2,238 swaps, with no block above 15 erases.

**What it did.** In a million plans it made 999,659 swaps, and was still swapping in the last. The blocks ended with 1,568 to 1,593 erases, further apart than they began.

- With a gap of 2 it did the same, and ended at 1,646 to 1,673. A gap of 5 stopped on this input.
- It doesn't need many free blocks, or a cooldown. On 4,096 blocks with `b % 5` erases, the last 16 free, a cooldown of 0 and a budget of 16, 600,000 plans took every block past 2,360 erases.
- It doesn't need a special start. A new device of 1,024 blocks, 256 of them free, took 1,000 writes a block to an eighth of its data, each to the least worn free block. It planned every 50 ticks, with a cooldown of 500 and a budget of 4, and ended at 1,073 to 1,085 erases. The writes then stopped, and a million more plans took it to 7,031 to 7,051.

Many other sizes and policies did stop, so one run that stops says little.

### Bug 2: if all of the data is rewritten evenly, swaps pile wear onto the most worn block
**Input.** In demo/main.stet, set `block_count` and `hot_count` to 256, run for 1,000,000 ticks, and use `Policy { cooldown: 0, budget: 1 }`, with the default gap. Each piece of data is then rewritten in turn, as in a circular log.

**The right answer.** The most worn block ends near the 3,907 erases that it has with no swaps, plus its share of the swaps' 4%. Leveling mustn't make an evenly worn device fail sooner. This isn't one of the two kinds of device under README.md's Limits, and those are only said not to be leveled.

**What it did.** The blocks ended with 3,906 to 40,001 erases, so the worst is ten times as worn as with no swaps. With the demo's own cooldown of 500 and budget of 2, they ended at 4,067 to 6,001.

A gap of 50 stops that case, but not this one, where each write goes to a piece that's drawn evenly at random. It has 256 blocks, one write a tick, 10,000 writes a block, and a plan every 50 ticks.

| Device | Cooldown, budget, gap | Most erases with no swaps | With swaps |
|-|-|-|-|
| Full, writes in place, `plan` | 0, 1, 50 | 10,258 | 19,344 |
| The same | 500, 2, 50 | 10,258 | 14,844 |
| 16 free, writes to the longest free block, `plan_in_steps` | 500, 2, 50 | 10,287 | 14,470 |

In the runs where a tenth or more of the data was never rewritten, the swaps helped.

### For the owner to decide
- **Should a batch that's cut off start its swaps' cooldowns?** README.md says that it doesn't, as the ticket has it. But a cut in the last erases comes after all of the data has moved, so every block of the batch can be moved again at once. Take erase counts [10, 900, 20, 800], ages [500, 5, 0, 0], blocks 2 and 3 free, and a cooldown of 100. The batch copies 1 to 2 and 0 to 1, and is cut off while it erases 0. One tick later, the next plan moves block 2's data to 3. With the swap recorded, that plan is empty. It costs wear, and loses no data.
- **Are two rounds right for a batch that has a spare?** That's NOTES.md's open question. I agree that copying everything first would lose data.

## 2027-01-07, a second look, at e8d7053
I added the package to a separate program, and simulated about 3,000 devices, looking for workloads that the review above didn't try: writes in bursts, a coarse clock, one fresh block among worn ones, and hot data that shifts while other data stays cold. That found two more bugs, numbered on from those above. Each plan in them follows NOTES.md's rules, and no data was lost.

I found nothing wrong with these:
- `plan` on 45 idle devices of up to 4,096 blocks, at the default gap. It stopped swapping on each.
- 16 million blocks, with erase counts and ages over their whole ranges, repeats in the free list, and four past swaps a block. A plan took under 6 seconds.
- Saving the history as JSON and reading it back.
- A lookup that changes state through a port or a shared value. The compiler refuses both.

### Bug 3: if the hot data shifts, swaps wear out a third of the blocks and leave most of the rest idle
**Input.** In demo/main.stet, set `block_count` to 256, run for 1,000,000 ticks, and rewrite piece `now / 200 % 24 * 8 + now % 8` in each tick. Keep the demo's policies. That's 24 files of 8 blocks, each written for 200 ticks in its turn, and 64 blocks of data that's never rewritten.

**The right answer.** The most worn block ends at no more than the 5,225 erases that it has with no swaps. An even share would be about 4,200, and a quarter of the device holds the parked data that the package is for. README.md's Limits doesn't cover this: it says that a budget of 2 or a gap of 50 mends its first kind of device, and this run has both.

**What it did.** The swaps made the worst block 3.4 times as worn.

| Policy | Least erases | Median | Most |
|-|-|-|-|
| No swaps | 0 | 5,200 | 5,225 |
| Cooldown 500, budget 2, gap 1 | 232 | 328 | 17,485 |
| Cooldown 500, budget 2, gap 50 | 257 | 419 | 17,875 |

With either gap, 84 blocks ended above 5,300 erases.

- `plan_in_steps` does it too. Take 256 blocks, the last 16 free, and 12 files of 16 blocks in turns of 200 ticks. Each write is to a random piece of the file, and goes to the longest free block. With the last policy above, the worst block ended at 7,168, against 5,361 with no swaps.
- It depends on the pace. With turns of 1,000 ticks, the demo's device ended at 4,034 to 4,287. A budget of 4 also leveled a run like the first.
- It may share a cause with bug 2. But that was only seen where less than a tenth of the data stayed cold, and README.md only warns of data that's all rewritten evenly. So try a fix for either on both.

### Bug 4: one fresh block can stop all leveling, on any budget
**Input.** Call `plan` with erase counts [900, 2900, 2900, 2900, 2900, 2000, 2000] and ages [12, 12, 12, 12, 12, 20000, 20000], at tick 20,000, with no history and `Policy { cooldown: 0, budget: 10 }`. Block 0 is a replacement, and already holds hot data.

**The right answer.** The swaps are 5 to 1 and 6 to 2, as they are if block 0 has had 2,000 erases. README.md says that a less worn block is left out of the range once it holds hot data, which "keeps blocks that are far from the rest from holding up the others". Limits only excepts a device where about half of the blocks are far from the rest.

**What it did.** It gave no swaps, and called blocks 5 and 6 `already_worn`, though they hold the coldest data and are 900 erases behind.

That lasts. Take 64 blocks with 2,000 erases each, except block 0, which has none. A tick is an hour, and all data was written at tick 0. The data that starts on blocks 0 to 39 is rewritten in place every 24 ticks, and a plan is made 12 ticks after each rewrite. The policy is `Policy { cooldown: 48, budget: 2, min_wear_gap: 50 }`.

| Block 0 starts at | Swaps in 999 days | The other blocks end at |
|-|-|-|
| 2,000 erases | 288 | 2,607 to 2,656 |
| 0 erases | 0 | 2,000 to 2,999 |

So flash that's rated for 3,000 erases wears out before its first swap. No swaps were made with a cooldown of 0, a budget of 1,000 and the default gap either, or on 1,024 blocks with 640 of them hot. I saw it where over half of the data is hot and is of nearly one age at each plan, as when firmware plans while it's idle, or its clock is coarse. With 30 of the 64 blocks hot, the device was leveled.

NOTES.md has the owner's decision that the range stays as it is. That was made for the two kinds of device in Limits, so the owner should see this third one before the rule is changed.

### For the owner to decide
- **Should README.md's instructions say that no write may come between planning and the last step?** It's only stated as an assumption, under "What's proved". Take erase counts [10, 900], ages [500, 0] and block 1 free, which gives: copy 0 to 1, erase 0. If the firmware puts a new write on free block 1 first, that copy goes onto the new data. Firmware that runs swaps in the background could do that.
- **Should the examples' lookup be one that can catch a stale free list?** Both examples in steps return 0 for any block that's listed as free, so a caller who copies them can never get `FreeBlockHoldsData`. Even a true lookup misses a listed block that was written in this tick: the plan above is given at age 0, and refused at age 1. The same lookup searches the list for each block. On a million blocks, a quarter of them free, the plan took 28 seconds, against 0.2 with a Set.
- **What should the lookup return after the clock is reset?** NOTES.md allows for a reset in the history. But README.md's `now - written_at[block]` then goes negative, and the call panics, as it did at tick 5 for data written at 9,990. README.md says that a negative age panics, but not what to pass in its place.
