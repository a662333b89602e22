# Notes

## Open questions
SPEC.md is a short brief, so these were decided here.

- **What is a stitch?** A line between two neighboring holes, across or down. There are no diagonals.
- **What do things cost?** The brief prices pauses and cuts, but gives no numbers. A stitch of the whole bar is 1, a pause 2 and a cut 4. Stitches have a price too, or one needle for each color would do as well as finding the spacing.
- **Is the program's cost the lowest possible?** No. It's the cost of the hidden route, and a player may beat it.
- **May a needle hang over the cloth's edge?** No, not even a paused one. The frame stops the whole bar.
- **Is a `last.json` that may not be read, or is a link, left alone like a design's file?** No, it's set aside as damaged. It holds no work, and leaving it would keep "not saved" on the screen for good.

## Rules that must always hold
1. Every needle that isn't paused makes the same stitch, offset by its place on the bar. Nothing else marks the cloth.
2. Where stitches coincide, the latest color shows.
3. I've finished exactly when my cloth looks like the design, whichever needles and route I used.
4. I pay for my stitches, pauses and cuts, and for nothing else, at the same prices as the program.
5. Every design can be sewn, by the rules that I play by, for the cost that the program claims.
6. A step that's refused changes nothing, and undo gives back exactly the cloth and the cost that I had.
7. The screen shows the design and the cloth that are judged, each line and needle in its thread's color.
8. A level and a number name the same design every time, in later versions too.
9. I don't lose my needles, my kept route or my best cost by looking at something else.
10. Nothing happens to my work while the help, the list or a small terminal hides the cloth, and `q` quits whenever the screen says that it does.
11. Changing the needles never loses, adds or reorders a stitch or a cut of my kept route, and a needle that stays on the bar keeps exactly its own pauses.
12. `R` leaves the same cloth, cost and best cost as pressing `r` until nothing more is sewn.
13. Quitting and starting again leaves my work on every design just as looking at another design and coming back would.
14. Whatever is on the disk, every best cost that I'm shown comes with needles and a route that finish that design at that cost.
15. No other window, crash or failed save raises or loses a saved best.
16. Merely looking at a design never overwrites its saved work.
17. Saved work that can't be understood, or breaks the game's rules, is never shown as mine and never destroyed.
18. Dropping a step never changes my needles, my cloth, my cost or my best.
19. Dropping a step never loses, adds or reorders a stitch, but for the one that I drop.
20. A game that I've suspended with Ctrl-Z never keeps another window from saving.
21. If a change of mine has been unsaved for two seconds, the screen says so wherever it shows my work.
22. Saved needles and routes that a window has never loaded or saved are never destroyed by it.

## Other rules
- The cloth has 19 by 7 holes. Needles are free, no two share a place, and their places and threads are fixed for the whole route.
- Needles are numbered from the left.
- If a kept route no longer fits the needles, `R` sews it as far as it goes, says why it stopped, and keeps the rest.
- Starting to sew settles whose pauses are whose, even if no step is then sewn. Putting a needle back after that doesn't bring back its dropped pauses.
- A slide can carry an old needle's place off the cloth, and back again. While it's off, that needle counts as gone.
- A new step discards the steps that could have been redone.
- `x` drops just one step, even of a pause or a cut, and a step can't be put back or inserted. So the rest of the route may be out of turn, such as a resume with no pause, or a stitch while the threads are still cut. `r` and `R` stop at such a step, and it can be dropped too. A move that was made with the threads cut never becomes a stitch, nor a stitch such a move.
- Steps to redo that are out of turn break no rule, so they're saved and loaded like any others. A sewn step that's out of turn, or a pause or resume of a needle that wasn't there, is damage.
- A stitch costs 1 even if every needle is paused. A pause or a cut is paid for even if it's ended at once, unless it's undone.
- A stitch outside the design can only be undone. One in the wrong color can also be sewn over.
- Finishing doesn't lock the cloth, so a player can undo and look for a cheaper route.
- `R` and End count every finish on their way toward the best cost, even if a step that doesn't fit then stops them.
- A design with no needles, no kept route and no best cost isn't kept, so its cursor and its bar start in the middle again.
- Two numbers may name the same design, and a hidden route may begin with a needless stitch. Removing either would break rule 8.
- Looking at the machine's route costs nothing, and doesn't count as finishing.
- With no best, `B` says so and leaves the screen as it is, even if that shows the machine's route.
- The list goes back to the route that it was opened over, but Enter always opens a design at my own work.
- While the terminal is too small, `q` quits and the game's other keys do nothing. On the help page, `q` only closes the page.
- The machine's route, or my best, stops playing while the cloth is hidden, and goes on when it's back.
- If the bill is too long to fit beside the scores, it shows only the total.
- A key with Alt counts as Esc and then that key, except that Alt with `[`, or with a key such as Up or Delete, does nothing. Pasted text is ignored if the terminal marks it as pasted.
- The first two levels never hide a stitch under another color.
- The frame is the color of wood, or gray on a terminal with 16 colors, where it mustn't look like a thread.
- Threads are labeled with letters from the start if the terminal has no color, or NO_COLOR is set.
- Ctrl-H counts as Backspace.
- Backspace also removes a needle or undoes a step, Delete also removes a needle or drops a step, `,` and `.` also slide the needles, and Tab also starts sewing. Home and End also undo and redo everything. Enter also plays the machine's route or my best, and Esc leaves it.
- Moving the cursor changes a design's work, if it has any. A key that's refused or has no effect doesn't.
- The design that I was last on needn't have any work. With several windows, it's that of the last one to save or quit. If it isn't known, a random one opens.
- A level with no number opens a random design of that level, even if work is saved.
- The design that I was last on isn't part of my work. If only that can't be saved, the screen says "not saved", but `q` exits with 0.
- A dearer best's route is kept in a copy like any other route, if it came from another window. The cursor, how many steps are undone and whose pauses are whose don't make work another window's.
- If the copy can't be made, the work isn't replaced, and mine is "not saved". Work that's already in a copy isn't copied again.
- If two windows' bests on a design tie, the one that was saved first stays.
- Ctrl-Z waits for a save, however slow, and then suspends the game even if the save failed.
- Once a change has waited two seconds, "not saved" stays until all my work is saved, even changes that are newer. Opening another design isn't such a change.
- While `q`, Ctrl-C, Ctrl-Z or a signal waits for a save that's overdue, the screen says only that. Keys do nothing meanwhile.
- A save fails if another window keeps the folder busy for three seconds. After a signal, it's tried again for the whole 30 seconds.
- If work is unsaved at Ctrl-C or a signal, standard error says why, and the exit code is the usual one for that.
- Trouble with saved work is shown in place of the level's advice, and of the title if it needs a second line. Word that some was set aside, was replaced or couldn't be read, stays until I open another design.
- The first design that couldn't be read is the first by level and number. One is also named whenever it's open or my changes wait for it, and no longer once it's been saved.
- A design's file that can't be read for any reason is left where it is, and isn't saved over until it can be read. A folder or a pipe in its place is set aside as damaged.
