# Notes

## Rules that must always hold
These hold for both ways of planning, and a spare is part of its swap. README.md says which swaps are useful.
1. No block is in more than one swap of a plan.
2. A block that was swapped within its cooldown is never moved, not even back to where it was, and is in no step.
3. Cold data is never sent onto a block that is less worn than the one it leaves. The owner has settled that this is what SPEC.md's rule on wear means, so the newer data that's displaced may go to a less worn block: the source, or a spare.
4. A plan never holds more swaps than the budget.
5. Every block that's left alone has a reason, and the reason is true.
6. Cold data doesn't stay parked: the coldest data on a lightly worn block goes first, onto the most worn block that can take it, and no budget is left unused while a useful swap remains, unless a plan in steps has taken every usable free block.
7. Wherever a plan's steps are cut off, whether they're run swap by swap or as a batch, all data is still whole on some block, and no step copies onto a block that isn't erased.
8. After all of a plan's steps, as many blocks are free as before.
9. A plan's batch has every step of the plan exactly once, and no other step.
10. A batch costs just the number of erases that its plan says it does.
11. With a gap of at least 1 and the clock running, a device that's never written to gets only finitely many swaps.
12. Data that's newer than the least age is never a swap's cold data.
13. A block that's more worn than the median never widens the range of wear if no median block holds data that's old enough to displace its own. That means at least twice as old, whatever the least age. The owner has settled on measuring the range in this way:
    - The median wear is that of the movable blocks whose data's age is above 0, or the lower of the middle two. A block is movable unless it's cooling down or unavailable. The median blocks are the movable ones that have just that wear.
    - A more worn block is left out of the range if its data is more than half as old as that on each median block, as a free block's never is.
    - A less worn block is left out if its data is at most half as old as the oldest on the movable blocks that are no more worn than the median, as a free block's always is. That's so even if its data is cold too, since one plan can't tell whether it will be rewritten.
    - If there's no median, no block is left out. The least age has no effect on the range.

## Other rules
- Of two blocks with equally old data, the less worn one is moved first. Of two equally worn targets, the one with newer data is used first. Any tie that's left goes to the lower block number.
- Data that's newer than the least age can still be displaced from a target.
- A block may move again once exactly `cooldown` ticks have passed. A past swap that's dated after `now` is cooling down until a full cooldown after that date, even if the cooldown is 0, since the caller's clock may have been reset.
- Repeats in the history make no difference. A block in it that has no erase count, even a spare, fails a plan before the lookup is asked anything.
- The list of free blocks can be in any order, and may repeat them. A block that isn't listed holds data, even if its age is 0. A listed block that's cooling down isn't looked up, so it can't fail a plan for holding data.
- A plan in steps has the first swaps that `plan` would give on an unlimited budget. Each takes its target if that's listed as free. Otherwise it takes a spare, where the target's data then stays: the least worn usable block that no earlier swap took, or the higher numbered on a tie.
- Each failure of the package's own names a block that's at fault.
- `batch()` doesn't change its plan, can't fail, and takes time in proportion to the number of swaps. A plan with no swaps has an empty batch.
