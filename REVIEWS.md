# Reviews

## 2027-01-08, at 50336e2

### What I tried
All of it went through a throwaway caller of the public API.
- 21,000 random mosaics on a lattice, as drawn, scaled, turned and far from the origin, against a separate model. `Tissue.new` and planting a cell at a time both gave the right areas and neighbors every time.
- 248,000 seeds that overlap those mosaics. `plant` always named the oldest cell. `Tissue.new` gave bugs 1 and 2.
- 970,000 outlines that cross or touch themselves, or have no area. None that really crosses was accepted. They gave bug 3.
- About 2,300 wounds in grown tissues, patched from `walls()`. All closed with no crack, but for two that were refused as overlapping. I drew one of those, and it had a cell inside the gap.
- Over 1,000 random runs of planting, steps, frames, swaps, removals and shaking, with odd rules, at scales from 1e-150 to 1e148. None panicked. One run, repeated at seven scales, gave the same cell count, area and last report.
- Colonies that collide, fans of up to 1,440 wedges, long stripes, tiny, thin and finely drawn seeds, and README.md's example in a new project.

I didn't try rough tracings with a large snap, beyond the seeds below.

### Bugs, worst first

**1. `Tissue.new` accepts overlapping seeds, and silently reshapes them and their neighbors.** Give it these, with no snap:
- seed 0: (1,2), (0,1), (1,1), (2,1)
- seed 1: (0,3), (0,2), (1,2)
- seed 2: (0,2), (1,1), (1,0)

It should fail with `overlapping(0, 2)`, as README.md says and as it does with `snap: 0`: a third of seed 2 is inside seed 0. It succeeds, and moves the corner (0,2) to (0,1), a million snaps away. Cell 1, whose seed overlaps nothing, goes from area 0.5 to 1, and borders cell 0, which it only met at a point.

NOTES.md has a miss like this at one particular angle, and that still happens. But it needs no turning or rounding. It happened with 9 of the 248,000 overlaps.

**2. `Tissue.new` blames the snap for a plain overlap.** Give it these, with no snap:
- seed 0: (2,2), (2,0), (3,3), (0,2)
- seed 1: (1,2), (2,0), (3,0)

It should fail with `overlapping(0, 1)`, since they share an area of 0.125, and it does with `snap: 0`. It says "the snap is too large for seed 1". README.md keeps that for seeds under five snaps wide, and says to pass a smaller snap, but 1e-12 gets the same answer. About 2% of the 248,000 overlaps were refused with a wrong reason.

**3. A straight line is planted as a cell, if its coordinates are rounded.** In the unit tissue, plant (3,0.1), (4,0.2), (5,0.3) with target 1.

It should be refused and use up no number, as (3,0), (4,0), (5,0) is in TICKET.md's case 6. The ticket says to allow for rounding, and README.md refuses a seed with no area, or a sliver that's finer than the allowance. It becomes cell 1, with an area of 1.4e-17, and vanishes in the next step. Case 6's own line, turned about the origin, was accepted at 405 of 1,000 random angles. `Tissue.new` accepts the line above too.

**4. Planting beside a cell with many corners takes minutes where `Tissue.new` takes half a second.** Start with the rectangle from (0,-10) to (2000,0). Plant the 2,000 unit squares along its top, from (i,0) to (i+1,1), in order.

README.md says that a small seed takes about 10 µs, however large the tissue is, and only warns of many-cornered cells for steps. This takes 119 s, and one more square against that cell takes 0.15 s. Rows of 500 and 1,000 take 2 s and 15 s. `Tissue.new` joins the same 2,001 seeds in 0.5 s.

### For the owner to decide
- **Should colonies that meet fuse?** NOTES.md says that rims don't, and planting a second colony makes that common. The two never become neighbors, gaps stay between them, and hundreds of moves are declined in every step. It also undoes README.md's advice on filling a frame. Put `honeycomb(1)` in the frame from (-4,-4) to (10,6), grow the targets by 1% a step to 1.5 times its area, and take 200 more steps. It covers 99.98%, with no move declined. With the square from (6,0) to (7,1) planted at the start, it covers 98.4%, and 837 moves are declined in the last step. Four colonies covered 94% to 96%.
- **Should a tiny cell shrink the allowance for its whole neighborhood?** Plant a unit square 1e-7 to the right of the unit tissue's, and they're joined. If there's also a square from (1,-0.01) to (1.01,0), they're silently left with a crack. README.md gives that rule.
- **Should an outline that retraces a side be refused?** (3,0), (5,0), (4,0), (5,0), (5,1) is accepted as the triangle that it draws, though README.md says that a seed that touches itself is `not_simple`. I saw no harm from it.
