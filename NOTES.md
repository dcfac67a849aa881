# Notes

## Open questions
- The spec only forbids a cell to fold over itself. May two parts of the rim grow through each other? We assume not: they stop where they meet, and don't fuse.
- What is a cell's "short width"? We take the shortest straight cut through its center.

## Rules that must always hold
1. Every interior wall belongs to exactly two cells, and every wall on the rim to one.
2. A division replaces one cell with exactly two, which get the data that my function gave them.
3. No cell is ever folded over itself, or over another cell.
4. A swap or split that's declined leaves the tissue as it was, and a corner whose move is declined stays where it was.
5. Every living cell traces back to exactly one starting cell.
6. The cells in the mosaic are exactly those that the family tree calls living.
