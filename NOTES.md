# Notes

## Rules that must always hold
1. Every interior wall belongs to exactly two cells, and every wall on the rim to one.
2. No cell is ever folded over itself, or over another cell.
3. No part of any living cell is ever outside the frame, beyond README.md's allowance. That includes the middle of a wall.
4. A split, swap, frame or planted seed that's declined or refused leaves the tissue as it was, and uses up no number. A corner whose move is declined stays where it was.
5. A division replaces one cell with exactly two, which get the data that my function gave them.
6. The cells in the mosaic are exactly those that the family tree calls living. Each traces back to exactly one starting cell, which was given at the start or planted later.
7. Seed n is cell n, and a planted seed gets the next number that no cell has had.
8. A step's report lists exactly the cells that divided or vanished in it.
9. A step only removes a cell that isn't under `vanish_area` if its target is, and that step's sweeps shrank it by under 1%.
10. Setting, replacing or removing a frame changes no cell.
11. Planting moves no corner, and changes no other cell's target, data or ancestry. A cell that it touches may gain corners.
12. A cell's outline and its seed's are within eight snaps of each other, or five allowances if it was planted.
13. `Tissue.new` opens no hole where the seeds left no gap as wide as the snap. Within README.md's limit, a tracing of a mosaic that fits has no crack that the mosaic didn't have. It's only rarely refused, and then the snap is blamed.
14. Seeds that overlap by over three snaps are refused, in any order and at any angle. They're refused as overlapping, unless one is already at fault by itself.
15. A sound outline is never said to cross itself.

## Other rules

**Seeds at the start**
- If the seeds have several faults, the first of these is named: a seed with no area or one that's no larger than the snap, a seed that crosses itself too deeply to mend, a deep overlap, and then whatever joining finds.
- Corners that are joined take the place of the earliest seed's.
- A tip or whisker that's thinner than the snap may be trimmed. The seed is refused instead if that would lose more than about five snaps of rim, or of its only border with a neighbor.
- An outline that crosses itself by no more than about the snap is untangled, and not refused, unless it's under five snaps across and has over ten crossings for each corner.
- A hole between seeds may be closed if it's under about two snaps across, or three for a triangle. One that's left counts as drawn if joining hardly moved its edge, or if a circle as wide as the snap fits between the seeds there. For a hole that's under about two snaps across, a circle about three quarters as wide as the largest in it will do.
- A seed's thickness is the width of the largest circle that fits in it. With no snap, one that's too thin is `not_simple`, unless it's refused for another reason. That may be `snap_too_large`, if joining collapses it.

**Planting**
- A seed that touches two parts of the rim that have met is joined to both, and they stay apart. It may have a tiny wall between them.
- A seed that sticks out of the frame is accepted if joining brings it back inside.

**Dividing**
- A cell's short width is the shortest straight cut through its center. Cuts are tried every five degrees, and the best is short and even, and folds neither daughter. It stays a tenth of a wall's length from any corner, by moving one end or the whole cut aside, so it may miss the center slightly.
- Daughters share their mother's target area in proportion to their own areas.

**Short walls and swaps**
- Below `swap_length` a wall's tension fades, and below half of it the wall pushes back.
- A wall between two cells isn't swapped if both of its ends are on the rim, or on a gap's edge. A triangle can't give up a wall.
- A wall that's swapped in a step starts at 1.5 times `swap_length`. One that's swapped by hand keeps its length.
- A step opens a corner of four or more walls into a new wall, if the tensions would lengthen that wall. That counts as a swap, and `tension` may be asked about cells that don't yet share a wall.
- A step drops a corner of only two walls if one of them is shorter than `swap_length`, so it thins a finely drawn seed.

**Vanishing, gaps and the rim**
- Vanishing is never declined. If closing in would fold a neighbor, or leave it under a tenth of both its area and its target, the cell leaves a gap, which may cut the sheet in two.
- Gaps between cells shrink under the rim's tension, and close once they're triangles of short walls.
- Nothing pins the rim, so the sheet may drift. Parts of the rim that meet stop there, and don't fuse.

**Frames**
- A frame may repeat a corner straight away, or end where it began, as a seed may.
- If a move by hand would put a corner outside the frame, that corner stays, and the others still go if they then fit. If only the middle of a wall would be outside, both of its ends stay.
- A swap by hand that would both fold a cell and leave the frame may give either reason. In a step, a new wall that would stick out is moved inside.
- In a step, only a cell that's under its target gains a corner to follow the frame, and a straight bend beside it may then go. A gap that's under 1% of its wall's length deep, and a quarter of `swap_length`, may be left.
- In a step, a wall between two cells slips past a corner of the frame if the forces favor that. A cell that's wrapped around a sharp dent isn't cut to free it.
- A step with no sweeps neither slips a wall, adds a corner to follow the frame, nor counts a dying cell as stuck.
