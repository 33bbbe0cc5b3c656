# Notes

## Open questions
- **Which data does the wear rule cover?** SPEC.md says that every swap sends data onto a block that is at least as worn as the one it leaves. A swap exchanges two blocks' data, so that could only hold in both directions if the two were equally worn, which would level nothing. It's read as a rule about the cold data. The newer data that it displaces goes the other way.
- **Should the coldest data move even if its block is already well worn?** Taken literally, SPEC.md says so, but that defeats its aim. In the demo's simulation, the coldest few blocks' data then hopped between worn blocks and took every swap, while some blocks were never erased. So cold data only leaves a block in the lower half of the range of wear.
- **Should a block that's far from the rest set the range of wear?** SPEC.md has no such range. If every block counted, one such block would put all the others in the same half, and break rule 6. So a block is left out once it holds the data that suits it (see Other rules). That rule was chosen by simulation, and one plan can't tell data that will never be rewritten from data that soon will. So two kinds of device may still not be leveled:
  - One whose cold data is of very different ages, with the newer of it on fewer than half of the blocks, if the budget and `min_wear_gap` are both small. The older data can then take every swap. With both at 1, on 32 blocks of which 9 hold such newer data, they ended about 2,300 erases apart, against 7,300 with no swaps. A budget of 2 or a gap of 50 brought that under 200. Should the default gap be larger?
  - One where about half of the blocks that could be moved are far from the rest at one end. The median then falls among those, and the others may wait until they've caught up.
- **Should a free block be put to use?** SPEC.md only asks for cold data to be moved, so no swap puts hot data on a free block to wear it. A device that writes in place, and never to its free blocks, leaves them unworn, though its other blocks are leveled. The alternative is a second kind of swap, from a worn block to a free one.
- **Should equally worn blocks be swapped?** SPEC.md allows it, but it costs two erases and levels nothing. By default they aren't. The caller can set `min_wear_gap`, which SPEC.md doesn't ask for, to 0 to allow it, or higher to swap less often. At 0, even a device that's never written to may be swapped forever.
- **What does a past swap that's dated after `now` mean?** The caller's clock may have been reset. The safer reading is taken: its blocks are cooling down until a full cooldown after that date, even if the cooldown is 0.

## Rules that must always hold
1. No block is in more than one swap of a plan.
2. A block that was swapped within its cooldown is never moved, not even back to where it was.
3. Cold data is never sent onto a block that is less worn than the one it leaves.
4. A plan never holds more swaps than the budget.
5. Every block that's left alone has a reason, and the reason is true.
6. Cold data doesn't stay parked: the coldest data on a lightly worn block goes first, onto the most worn block that can take it, and no budget is left unused while a useful swap remains.

## Other rules
- Of two blocks with equally old data, the less worn one is moved first. Of two equally worn targets, the one with newer data is used first. Any tie that's left goes to the lower block number.
- The median wear is that of the blocks that aren't cooling down or unavailable, and whose data's age is above 0. If their number is even, it's the lower of the middle two. The median blocks are those that could be moved and have just that wear.
- A block that's more worn than the median is left out of the range of wear if no median block holds older data. A less worn one is left out if its data is at most half as old as that on each median block, as a free block's always is. If there's no median, no block is left out.
