# Notes

## Open questions
- **Which data does the wear rule cover?** SPEC.md says that every swap sends data onto a block that is at least as worn as the one it leaves. A swap exchanges two blocks' data, so that could only hold in both directions if the two were equally worn, which would level nothing. It's read as a rule about the cold data. The newer data that it displaces goes the other way.
- **Should the coldest data move even if its block is already well worn?** Taken literally, SPEC.md says so, but that defeats its aim. In the demo's simulation, the coldest few blocks' data then hopped between worn blocks and took every swap, while some blocks were never erased. So cold data only leaves a block in the lower half of the range of wear.
- **Should a block that's far from the rest set the range of wear?** SPEC.md has no such range. With every block counted, one such block put all the others in the same half, and broke rule 6: they ended up to 10,000 erases apart in tests/wear.tests. So an outlier is left out once it holds the data that suits it (see Other rules). The limits in that rule were chosen by simulation. If more than an eighth of the blocks are far from the rest at one end, they still count, and the others may not be leveled until they've caught up.
- **Should equally worn blocks be swapped?** SPEC.md allows it, but it costs two erases and levels nothing. By default they aren't. The caller can set `min_wear_gap`, which SPEC.md doesn't ask for, to 0 to allow it, or higher to swap less often.
- **What does a past swap that's dated after `now` mean?** The caller's clock may have been reset. The safer reading is taken: its blocks are cooling down until a full cooldown after that date, even if the cooldown is 0.

## Rules that must always hold
1. No block is in more than one swap of a plan.
2. A block that was swapped within its cooldown is never moved, not even back to where it was.
3. Cold data is never sent onto a block that is less worn than the one it leaves.
4. A plan never holds more swaps than the budget.
5. Every block that's left alone has a reason, and the reason is true.
6. Cold data doesn't stay parked: the coldest data on a lightly worn block goes first, onto the most worn block that can take it, and no budget is left unused while a useful swap remains.

## Other rules
- Of two blocks with equally old data, the less worn one is moved first. Of two equally worn targets, the one with newer data is used first. Any tie that's left goes to the lower block number.
- Outliers are found among the blocks that aren't cooling down or unavailable. Set aside the least and the most worn eighth of those, rounded down. A block is an outlier if it's further from the range of the others than that range is wide, and otherwise it's usual.
- A far more worn outlier is left out of the range of wear if no usual block holds older data. A far less worn one is left out if its data is at most half as old as that on each of the least worn usual blocks, as a free block's always is.
