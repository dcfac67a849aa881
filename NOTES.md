# Notes

## Open questions
- **Should a straight line also be refused when a snap is given?** It may still become a very thin cell, since only the case with no snap was asked for. That leaves a way to start from a real sliver.
- **Should `plant` refuse a seed rather than leave a hairline crack?** It joins a seed to the cells as they are now, and doesn't know their seeds. So where an earlier seed's corner was moved by a few allowances, a later one can be left with a crack that wasn't drawn, as README.md says.

## Rules that must always hold
1. Every interior wall belongs to exactly two cells, and every wall on the rim to one.
2. A division replaces one cell with exactly two, which get the data that my function gave them.
3. No cell is ever folded over itself, or over another cell.
4. A swap or split that's declined leaves the tissue as it was, and a corner whose move is declined stays where it was.
5. Every living cell traces back to exactly one starting cell, which was given at the start or planted later.
6. The cells in the mosaic are exactly those that the family tree calls living.
7. Within README.md's limit, a tracing of a mosaic that fits has no crack that the mosaic didn't have. It's only rarely refused, and then the snap is blamed.
8. Seed n is cell n, and a planted seed gets the next number that no cell has had. A sound outline is never said to cross itself.
9. A step's report lists exactly the cells that divided or vanished in it.
10. A step only removes a cell that isn't under `vanish_area` if its target is, and that step's sweeps shrank it by under 1%.
11. No part of any living cell is ever outside the frame, beyond README.md's allowance. That includes the middle of a wall.
12. A frame that's refused, or a swap that it declines, leaves the tissue as it was. Setting, replacing or removing a frame changes no cell.
13. Planting moves no corner, and changes no other cell's target, data or ancestry. A cell that it touches may gain corners.
14. A seed that's refused leaves the tissue as it was, and uses up no number.
15. Seeds that overlap by over three snaps are refused, in any order and at any angle. They're refused as overlapping, unless one is already at fault by itself.
16. A cell's outline and its seed's are within eight snaps of each other, or five allowances if it was planted.
17. `Tissue.new` opens no hole where the seeds left no gap as wide as the snap.

## Other rules
- Parts of the rim that meet stop there, and don't fuse. A corner that runs into another cell's wall is declined, and doesn't trade neighbors there. A cell that's wrapped around a sharp dent of the frame stays jammed, and isn't cut.
- A cell's short width is the shortest straight cut through its center.
- Cuts are tried every five degrees through a cell's center. The best is short and even, and folds neither daughter. It stays a tenth of a wall's length from any corner, by moving one end or the whole cut aside, so it may miss the center slightly.
- A cell divides at most once in a step, by its actual area and not its target.
- Daughters share their mother's target area in proportion to their own areas.
- A swap never tears the sheet, so a wall between two cells stays if both of its ends are on the rim, or on a gap's edge. A triangle can't give up a wall.
- A wall that's swapped in a step starts at 1.5 times `swap_length`. One that's swapped by hand keeps its length.
- Below `swap_length` a wall's tension fades, and below half of it the wall pushes back.
- A step opens a corner of four or more walls into a new wall, if the tensions would lengthen that wall. That counts as a swap, and `tension` may be asked about cells that don't yet share a wall.
- A step drops a corner of only two walls if one of them is shorter than `swap_length`, so it thins a finely drawn seed.
- Gaps between cells shrink under the rim's tension, and close once they're triangles of short walls. A wide one may come to rest while it's still open, as where dozens of cells died together.
- A cell whose target is under `vanish_area` also vanishes if a step's sweeps shrink it by under 1%, as it's stuck. A step with no sweeps goes by areas alone.
- Vanishing is never declined. If closing in would fold a neighbor, take it outside the frame, or leave it under a tenth of both its area and its target, the cell leaves a gap, which may cut the sheet in two.
- Nothing pins the rim, so the sheet may drift. A frame is slippery and isn't sticky: corners that the forces push against it slide, which isn't a declined move, and may pull away again.
- A move by hand that would put any part of a cell outside the frame is declined, and doesn't slide. If a corner would itself be outside, it stays, and the others still go if they then fit. If only the middle of a wall would, both of its ends do.
- A swap by hand that would both fold a cell and leave the frame may give either reason. In a step, a new wall that would stick out is moved inside.
- A frame may repeat a corner straight away, or end where it began, as a seed may.
- In a step, the rim gains corners where it needs them to follow the frame, down to `swap_length`. Only a cell that's under its target gains one, and a straight bend beside it may then go. A gap that's under 1% of its wall's length deep, and a quarter of `swap_length`, may be left.
- In a step, a wall between two cells slips past a corner of the frame if the forces favor that. A step with no sweeps neither does this nor adds corners.
- Corners that are joined take the place of the earliest seed's. A planted seed's go to the corners and walls that are already there.
- A planted seed that touches two parts of the rim that have met is joined to both, and they stay apart. It may have a tiny wall between them.
- A planted seed that sticks out of the frame is accepted if joining brings it back inside.
- At the start, a tip or whisker that's thinner than the snap may be trimmed. The seed is refused instead if that would lose more than about five snaps of rim, or of its only border with a neighbor.
- An outline that crosses itself by no more than about the snap is untangled, and not refused, unless it's under five snaps across and has over ten crossings for each corner.
- A hole between traced seeds may be closed if it's under about two snaps across, or three for a triangle.
- A hole counts as drawn if joining hardly moved its edge, or if a circle as wide as the snap fits between the seeds there. For a hole that's under about two snaps across, a circle about three quarters as wide as the largest in it will do. Any other hole is blamed on the snap.
- A seed's thickness is the width of the largest circle that fits in it. At the start with no snap, one that's too thin is `not_simple`, for having no area, unless it's refused for another reason. That may be `snap_too_large`, if joining collapses it.
- Coordinates must be within 1e150 of 0, so that areas can't overflow.
