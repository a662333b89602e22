# Notes

## Open questions
SPEC.md is a short brief, so these were decided here.

- **What is a stitch?** A line between two neighboring holes, across or down. There are no diagonals.
- **What do things cost?** The brief prices pauses and cuts, but gives no numbers. A stitch of the whole bar is 1, a pause 2 and a cut 4. Stitches have a price too, or one needle for each color would do as well as finding the spacing.
- **Is the program's cost the lowest possible?** No. It's the cost of the hidden route, and a player may beat it.
- **May a needle hang over the cloth's edge?** No, not even a paused one. The frame stops the whole bar.
- **Does a finish count toward the best cost if `R` sews on past it?** No, only a cloth that a key leaves finished counts. So `R` can record 16 where `r`, pressed for each step, records 15. Undoing back to that finish does count it. `R` could count every finish on its way instead.
- **Which needle does a kept route pause after the needles change?** The one with the same number from the left, so adding a needle on the left moves the pause to another. The pause could follow its needle instead, which needs a rule for when that one is removed.
- **Is a design kept if only its cursor or its empty bar has moved?** No. With no needles, no kept route and no best cost, they start in the middle again. Every design that's been opened could be kept instead, though each one that's kept makes every key a little slower.
- **May two numbers name the same design?** Yes. Of designs 1 to 999 at the six levels, 20 repeat an earlier one at their level. Removing the repeats would break rule 8.

## Rules that must always hold
1. Every needle that isn't paused makes the same stitch, offset by its place on the bar. Nothing else marks the cloth.
2. Where stitches coincide, the latest color shows.
3. I've finished exactly when my cloth looks like the design, whichever needles and route I used.
4. I pay for my stitches, pauses and cuts, and for nothing else, at the same prices as the program.
5. Every design can be sewn, by the rules that I play by, for the cost that the program claims.
6. A step that's refused changes nothing, and undo gives back exactly the cloth and the cost that I had.
7. The screen shows the design and the cloth that are judged, each line and needle in its thread's color.
8. A level and a number name the same design every time, in later versions too.
9. I don't lose my needles, my kept route or my best cost by looking at something else.
10. Nothing happens to my work while the help or a small terminal hides the cloth, and `q` quits whenever the screen says that it does.

## Other rules
- The cloth has 19 by 7 holes. Needles are free, no two share a place, and their places and threads are fixed for the whole route.
- Needles are numbered from the left.
- If a kept route no longer fits the needles, `R` sews it as far as it goes, says why it stopped, and keeps the rest.
- A new step discards the steps that could have been redone.
- A stitch costs 1 even if every needle is paused. A pause or a cut is paid for even if it's ended at once, unless it's undone.
- A stitch outside the design can only be undone. One in the wrong color can also be sewn over.
- Finishing doesn't lock the cloth, so a player can undo and look for a cheaper route.
- Looking at the machine's route costs nothing, and doesn't count as finishing.
- While the terminal is too small, `q` quits and the game's other keys do nothing. On the help page, `q` only closes the page.
- The machine's route stops playing while the cloth is hidden, and goes on when it's back.
- If the bill is too long to fit beside the scores, it shows only the total.
- A key with Alt counts as Esc and then that key, and pasted text is ignored if the terminal marks it as pasted.
- The first two levels never hide a stitch under another color.
- Threads are labeled with letters from the start if the terminal has no color, or NO_COLOR is set.
- Backspace also removes a needle or undoes a step, Delete also removes a needle, `,` and `.` also slide the needles, and Tab also starts sewing. Home and End also undo and redo everything. Enter also plays the machine's route, and Esc leaves it.
