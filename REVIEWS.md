# Reviews

Bugs 1 to 5 below have been fixed. The owner accepts bug 6, and has left each thing that was theirs to decide as it is. README.md says what holds now.

## 2027-01-08, at 50336e2

### What I tried
All of it went through a throwaway caller of the public API.
- 21,000 random mosaics on a lattice, as drawn, scaled, turned and far from the origin, against a separate model. `Tissue.new` and planting a cell at a time both gave the right areas and neighbors every time.
- 248,000 seeds that overlap those mosaics. `plant` always named the oldest cell. `Tissue.new` gave bugs 1 and 2.
- 970,000 outlines that cross or touch themselves, or have no area. None that really crosses was accepted. They gave bug 3.
- About 2,300 wounds in grown tissues, patched from `walls()`. All closed with no crack, but for two that were refused as overlapping. I drew one of those, and it had a cell inside the gap.
- Over 1,000 random runs of planting, steps, frames, swaps, removals and shaking, with odd rules, at scales from 1e-150 to 1e148. None panicked. One run, repeated at seven scales, gave the same cell count, area and last report.
- Colonies that collide, fans of up to 1,440 wedges, long stripes, tiny, thin and finely drawn seeds, and README.md's example in a new project.

I didn't try rough tracings with a large snap, beyond the seeds below.

### Bugs, worst first

**1. `Tissue.new` accepts overlapping seeds, and silently reshapes them and their neighbors.** Give it these, with no snap:
- seed 0: (1,2), (0,1), (1,1), (2,1)
- seed 1: (0,3), (0,2), (1,2)
- seed 2: (0,2), (1,1), (1,0)

It should fail with `overlapping(0, 2)`, as README.md says and as it does with `snap: 0`: a third of seed 2 is inside seed 0. It succeeds, and moves the corner (0,2) to (0,1), a million snaps away. Cell 1, whose seed overlaps nothing, goes from area 0.5 to 1, and borders cell 0, which it only met at a point.

NOTES.md has a miss like this at one particular angle, and that still happens. But it needs no turning or rounding. It happened with 9 of the 248,000 overlaps.

**2. `Tissue.new` blames the snap for a plain overlap.** Give it these, with no snap:
- seed 0: (2,2), (2,0), (3,3), (0,2)
- seed 1: (1,2), (2,0), (3,0)

It should fail with `overlapping(0, 1)`, since they share an area of 0.125, and it does with `snap: 0`. It says "the snap is too large for seed 1". README.md keeps that for seeds under five snaps wide, and says to pass a smaller snap, but 1e-12 gets the same answer. About 2% of the 248,000 overlaps were refused with a wrong reason.

**3. A straight line is planted as a cell, if its coordinates are rounded.** In the unit tissue, plant (3,0.1), (4,0.2), (5,0.3) with target 1.

It should be refused and use up no number, as (3,0), (4,0), (5,0) is in TICKET.md's case 6. The ticket says to allow for rounding, and README.md refuses a seed with no area, or a sliver that's finer than the allowance. It becomes cell 1, with an area of 1.4e-17, and vanishes in the next step. Case 6's own line, turned about the origin, was accepted at 405 of 1,000 random angles. `Tissue.new` accepts the line above too.

**4. Planting beside a cell with many corners takes minutes where `Tissue.new` takes half a second.** Start with the rectangle from (0,-10) to (2000,0). Plant the 2,000 unit squares along its top, from (i,0) to (i+1,1), in order.

README.md says that a small seed takes about 10 µs, however large the tissue is, and only warns of many-cornered cells for steps. This takes 119 s, and one more square against that cell takes 0.15 s. Rows of 500 and 1,000 take 2 s and 15 s. `Tissue.new` joins the same 2,001 seeds in 0.5 s.

### For the owner to decide
- **Should colonies that meet fuse?** NOTES.md says that rims don't, and planting a second colony makes that common. The two never become neighbors, gaps stay between them, and hundreds of moves are declined in every step. It also undoes README.md's advice on filling a frame. Put `honeycomb(1)` in the frame from (-4,-4) to (10,6), grow the targets by 1% a step to 1.5 times its area, and take 200 more steps. It covers 99.98%, with no move declined. With the square from (6,0) to (7,1) planted at the start, it covers 98.4%, and 837 moves are declined in the last step. Four colonies covered 94% to 96%.
- **Should a tiny cell shrink the allowance for its whole neighborhood?** Plant a unit square 1e-7 to the right of the unit tissue's, and they're joined. If there's also a square from (1,-0.01) to (1.01,0), they're silently left with a crack. README.md gives that rule.
- **Should an outline that retraces a side be refused?** (3,0), (5,0), (4,0), (5,0), (5,1) is accepted as the triangle that it draws, though README.md says that a seed that touches itself is `not_simple`. I saw no harm from it.

## 2027-01-08, a second review, at 5e73af9

### What I tried
I looked where the review above didn't, through a throwaway caller of the public API. No code has changed since, so its four bugs stand.
- 1,160,000 rough tracings within README.md's limit, of bricks, fans and random mosaics, coarsely and finely drawn. They gave both bugs below, which are rare.
- 483 mosaics traced from pixels in seven ways each, and 784 fans that were exact or just rounded. All were joined with no crack.
- 6,198 mosaics with a seed pushed over three snaps into another. All were refused, but 21 blamed the snap, as in bug 2 above.
- 7,800 convex and dented cells, divided by hand. None was declined. No convex cell's cut was even 4% longer than the shortest through its center.
- 200 runs in random dented frames, with deaths, swaps and pokes, against a separate check. No walls crossed or left the frame, `is_along_frame` was right, and in the end every dying cell had vanished and every large one had divided.
- Filling channels, lobes, stairs, a heart and a U. Targets millions of times a frame's area, 1 to 2,000 sweeps, rules and tensions of 0, and mirroring, shoving and killing 40,000 cells. Nothing panicked or was unduly slow.

### Bugs, worst first

**5. A tracing within the limit is accepted with a hole in it.** The true mosaic is a regular 11-gon of radius 200 about the origin, with a corner at (200,0), cut into 11 wedges. Each is over ten snaps wide, and its tip is 32.7°, so it isn't an arm. Every point below is within 4.7 of its wedge's true outline, and no outline crosses itself. Give `Tissue.new` these, with a snap of 10:
- seed 0: (3,-2), (200,0), (168,108), (2,4)
- seed 1: (0,0), (168,108), (83,182), (3,7)
- seed 2: (0,0), (83,182), (-28,198), (-1,8)
- seed 3: (0,0), (-28,198), (-131,151), (-10,12), (-5,6)
- seed 4: (0,0), (-131,151), (-192,56), (-16,0), (-8,2)
- seed 5: (0,0), (-192,56), (-192,-56), (-8,-2)
- seed 6: (0,0), (-4,-1), (-15,-5), (-192,-56), (-131,-151), (-15,-22), (-7,-15), (-5,-6)
- seed 7: (0,0), (-16,-18), (-131,-151), (-28,-198), (-1,-21), (-4,-11)
- seed 8: (4,0), (0,-7), (2,-15), (-8,-23), (-28,-198), (83,-182)
- seed 9: (0,0), (3,-7), (83,-182), (168,-108), (7,-4)
- seed 10: (0,0), (168,-108), (200,0), (14,4), (7,0)

Only the 11 outer walls should be on the rim, since README.md and rule 7 of NOTES.md promise no crack that the true mosaic didn't have. It succeeds with 17, and no warning. The other six go around a hole at (0,0), (3,-2), (-1,-21), (-15,-22), (-16,0), (-10,12), whose area is 451, or 4.5 square snaps.

Four of the tracings were left with a hole. All were fans of 11 wedges, with several points traced near each tip.

**6. A tracing of four plain rectangles is refused, though it's within the limit.** The true mosaic has two rows, each 300 by 60. The lower is cut at x = 161, and the upper at x = 148. Every point below is within 4 of its true place, and each seed is six snaps wide. Give `Tissue.new` these, with a snap of 10:
- seed 0: (0,60), (152,60), (148,120), (0,120)
- seed 1: (161,-2), (171,0), (300,0), (300,60), (158,60)
- seed 2: (148,60), (300,60), (300,120), (148,120)
- seed 3: (0,0), (151,0), (161,-2), (164,60), (0,60)

It should be accepted in any order, by the same promise. It fails with "the snap is too large for seed 1". It's refused in 5 of the 24 orders, and in this order it's accepted with a larger snap of 11 or 12, as well as with 9.

That happened to 31 of the tracings, of which 25 were fans of 7 to 11 wedges.

### For the owner to decide
- **Should a tissue still grow if only its rim has little or no tension?** Run README.md's first example with a tension of 0 when `b` is none, and 0.1 otherwise. It jams at 14 cells with an area of 11.3, though their targets add up to 50.7, and 50 more steps add nothing. With 0.1 on the rim, it has 56 cells and an area of 45.2. A rim of 0.01 stalls too, and one of 0.04 is fine. README.md warns that low tension makes cells ragged and may jam a spot, but not that all growth may stop.
- **Should a jam in a neck keep a frame from filling?** Take the frame that's two rooms, from (-4,-4) to (4,4) and from (8,-4) to (16,4), joined by a neck from y = -0.5 to 0.5. Start with `honeycomb(1)`, and raise the targets by 1% for 336 steps, to 1.5 times the frame's area. README.md says that such a channel needs about 1.4. After 3,000 more steps it covers 73%, with 80 moves declined in the last. With a neck of 2 or 3 it covers 99.9%. You accepted jams at a sharp dent, but this one leaves over a quarter of the frame empty.
