# Reviews

## 2027-01-07, at c739b3a
I used the package from a separate program. I tried the ticket's six cases, the edge of a cooldown, an empty device, the largest numbers, bad lists of free blocks, a failing lookup, and a million blocks that were tied, sorted, reversed or random. I found nothing wrong in any one plan or batch, and no batch lost data. Then I simulated long runs of plans on 16 to 4,096 blocks, with idle, skewed, shifting and even writes. Both bugs showed there.

### Bug 1: `plan_in_steps` wears out a device that's never written to
**Input.** There are 1,024 blocks, and block `b` has had `b % 10` erases. Blocks 768 and up are free, and each other block's data was written at tick `b`. The policy is `Policy { cooldown: 100, budget: 1 }`, with the default gap. From tick 1,034, plan once a tick, run the batch and record its swaps, as README.md shows. Nothing is ever written.

**The right answer.** The plans soon become empty, since the blocks are within 9 erases of each other and nothing else wears them. README.md warns of endless swapping only for a gap of 0. `plan` stops on this input after 2,238 swaps, with no block above 15 erases.

**What it did.** In a million plans it made 999,659 swaps, and was still swapping in the last. The blocks ended with 1,568 to 1,593 erases, further apart than they began.

- With a gap of 2 it did the same, and ended at 1,646 to 1,673. A gap of 5 stopped on this input.
- It doesn't need many free blocks, or a cooldown. On 4,096 blocks with `b % 5` erases, the last 16 free, a cooldown of 0 and a budget of 16, 600,000 plans took every block past 2,360 erases.
- It doesn't need a special start. A new device of 1,024 blocks, 256 of them free, took 1,000 writes a block to an eighth of its data, each to the least worn free block. It planned every 50 ticks, with a cooldown of 500 and a budget of 4, and ended at 1,073 to 1,085 erases. The writes then stopped, and a million more plans took it to 7,031 to 7,051.

Many other sizes and policies did stop, so one run that stops says little.

### Bug 2: if all of the data is rewritten evenly, swaps pile wear onto the most worn block
**Input.** In demo/main.stet, set `block_count` and `hot_count` to 256, run for 1,000,000 ticks, and use `Policy { cooldown: 0, budget: 1 }`, with the default gap. Each piece of data is then rewritten in turn, as in a circular log.

**The right answer.** The most worn block ends near the 3,907 erases that it has with no swaps, plus its share of the swaps' 4%. Leveling mustn't make an evenly worn device fail sooner. This isn't one of the two kinds of device under README.md's Limits, and those are only said not to be leveled.

**What it did.** The blocks ended with 3,906 to 40,001 erases, so the worst is ten times as worn as with no swaps. With the demo's own cooldown of 500 and budget of 2, they ended at 4,067 to 6,001.

A gap of 50 stops that case, but not this one, where each write goes to a piece that's drawn evenly at random. It has 256 blocks, one write a tick, 10,000 writes a block, and a plan every 50 ticks.

| Device | Cooldown, budget, gap | Most erases with no swaps | With swaps |
|-|-|-|-|
| Full, writes in place, `plan` | 0, 1, 50 | 10,258 | 19,344 |
| The same | 500, 2, 50 | 10,258 | 14,844 |
| 16 free, writes to the longest free block, `plan_in_steps` | 500, 2, 50 | 10,287 | 14,470 |

In the runs where a tenth or more of the data was never rewritten, the swaps helped.

### For the owner to decide
- **Should a batch that's cut off start its swaps' cooldowns?** README.md says that it doesn't, as the ticket has it. But a cut in the last erases comes after all of the data has moved, so every block of the batch can be moved again at once. Take erase counts [10, 900, 20, 800], ages [500, 5, 0, 0], blocks 2 and 3 free, and a cooldown of 100. The batch copies 1 to 2 and 0 to 1, and is cut off while it erases 0. One tick later, the next plan moves block 2's data to 3. With the swap recorded, that plan is empty. It costs wear, and loses no data.
- **Are two rounds right for a batch that has a spare?** That's NOTES.md's open question. I agree that copying everything first would lose data.
