# Notes

## Open questions
There are none.

## Rules that must always hold
These hold for both ways of planning, and a spare is part of its swap. README.md says which swaps are useful.
1. No block is in more than one swap of a plan.
2. A block that was swapped within its cooldown is never moved, not even back to where it was, and is in no step.
3. Cold data is never sent onto a block that is less worn than the one it leaves.
4. A plan never holds more swaps than the budget.
5. Every block that's left alone has a reason, and the reason is true.
6. Cold data doesn't stay parked: the coldest data on a lightly worn block goes first, onto the most worn block that can take it, and no budget is left unused while a useful swap remains, unless a plan in steps has taken every usable free block.
7. Wherever a plan's steps are cut off, whether they're run swap by swap or as a batch, all data is still whole on some block, and no step copies onto a block that isn't erased.
8. After all of a plan's steps, as many blocks are free as before.
9. A plan's batch has every step of the plan exactly once, and no other step.
10. A batch costs just the number of erases that its plan says it does.
11. With a gap of at least 1 and the clock running, a device that's never written to gets only finitely many swaps.
12. Data that's newer than the least age is never a swap's cold data.
13. A block that's more worn than the median never widens the range of wear if no median block holds data that's old enough to displace its own. That means at least twice as old, whatever the least age.

## Other rules
- Of two blocks with equally old data, the less worn one is moved first. Of two equally worn targets, the one with newer data is used first. Any tie that's left goes to the lower block number.
- The median wear is that of the blocks that aren't cooling down or unavailable, and whose data's age is above 0. If their number is even, it's the lower of the middle two. The median blocks are those that could be moved and have just that wear.
- A block that's more worn than the median is left out of the range of wear if its data is more than half as old as that on each median block, as a free block's never is. A less worn one is left out if its data is at most half as old as the oldest on the movable blocks that are no more worn than the median, as a free block's always is. If there's no median, no block is left out. A block that's left out can still be a target.
- A plan in steps has the first swaps that `plan` would give on an unlimited budget, and each takes one usable free block. That's its target if the target is listed as free. Otherwise it's a spare: the least worn one that no earlier swap took, or the higher numbered on a tie.
- A batch ends with a round that copies each swap's cold data to its target, and then erases each source. If any swap has a spare, a round before that copies those swaps' targets to their spares, and then erases those targets. In each round, the copies are in the order of their swaps, and so are the erases.
- A listed block that's cooling down isn't looked up, so it can't fail a plan for holding data. It isn't used either.
- A past swap's spare that has no erase count fails a plan, as its other two blocks would.

### Decisions
The owner has settled these.
- **The wear rule covers the cold data.** SPEC.md says that every swap sends data onto a block that is at least as worn as the one it leaves. The newer data that it displaces may go to a less worn block: the source, or a spare.
- **Cold data only leaves a block in the lower half of the range of wear,** even if it's the coldest. Otherwise it would hop between worn blocks and take every swap.
- **A block that holds the data that suits it is left out of the range of wear,** as above, though README.md names some kinds of device that may not be leveled.
- **A less worn block is left out of the range even if its data is cold too,** so long as it's at most half as old, as above. One plan can't tell whether that data will be rewritten. The older data can then take every swap, and tests/wear.tests lets such a device end 2,200 erases apart at a gap of 1.
- **No swap is made only to wear a free block.**
- **The default wear gap is 1,** so equally worn blocks aren't swapped unless the caller sets `min_wear_gap` to 0.
- **A past swap that's dated after `now` is cooling down** until a full cooldown after that date, even if the cooldown is 0. The caller's clock may have been reset.
- **Data that's dated now or later has an age of 1,** since its true age can't be known. The caller's lookup sees to that, and a negative age that's passed in is refused.
- **A batch that has a spare is two rounds,** in the order above. There's no way to plan without spares.
- **A batch that's cut off starts no cooldown.**
