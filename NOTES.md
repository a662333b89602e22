# Notes

## Open questions
SPEC.md is a short brief, so these were decided here.

- **What is a stitch?** A line between two neighboring holes, across or down. There are no diagonals.
- **What do things cost?** The brief prices pauses and cuts, but gives no numbers. A stitch of the whole bar is 1, a pause 2 and a cut 4. Stitches have a price too, or one needle for each color would do as well as finding the spacing.
- **Is the program's cost the lowest possible?** No. It's the cost of the hidden route, and a player may beat it.
- **May a needle hang over the cloth's edge?** No, not even a paused one. The frame stops the whole bar.

## Rules that must always hold
1. Every needle that isn't paused makes the same stitch, offset by its place on the bar. Nothing else marks the cloth.
2. Where stitches coincide, the latest color shows.
3. I've finished exactly when my cloth looks like the design, whichever needles and route I used.
4. I pay for my stitches, pauses and cuts, and for nothing else, at the same prices as the program.
5. Every design can be sewn, by the rules that I play by, for the cost that the program claims.
6. A step that's refused changes nothing, and undo gives back exactly the cloth and the cost that I had.
