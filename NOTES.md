# Notes

## Rules that must always hold
1. Every needle that isn't paused makes the same stitch, offset by its place on the bar. Nothing else marks the cloth.
2. Where stitches coincide, the latest color shows.
3. I've finished exactly when my cloth looks like the design, whichever needles and route I used.
4. I pay for my stitches, pauses and cuts, and for nothing else, at the same prices as the program.
5. Every design can be sewn, by the rules that I play by, for the cost that the program claims.
6. A step that's refused changes nothing, and undo gives back exactly the cloth and the cost that I had.
7. The screen shows the design and the cloth that are judged, each line and needle in its thread's color.
8. A level and a number name the same design every time, in later versions too.
9. I don't lose my needles, my kept route or my best cost by looking at something else.
10. Nothing happens to my work while the help, the list or a small terminal hides the cloth, and `q` quits whenever the screen says that it does.
11. Changing the needles never loses, adds or reorders a stitch or a cut of my kept route, and a needle that stays on the bar keeps exactly its own pauses.
12. `R` leaves the same cloth, cost and best cost as pressing `r` until nothing more is sewn.
13. Quitting and starting again leaves my work on every design just as looking at another design and coming back would.
14. Whatever is on the disk, every best cost that I'm shown comes with needles and a route that finish that design at that cost.
15. No other window, crash or failed save raises or loses a saved best.
16. Merely looking at a design never overwrites its saved work.
17. Saved work that can't be understood, or breaks the game's rules, is never shown as mine and never destroyed.
18. Dropping a step never changes my needles, my cloth, my cost or my best. It never loses, adds or reorders a stitch, but for the one that I drop.
19. A game that I've suspended with Ctrl-Z never keeps another window from saving.
20. If a change of mine has been unsaved for two seconds, the screen says so wherever it shows my work.
21. Saved needles and routes that a window has never loaded or saved are never destroyed by it.

## Other rules
These add to SPEC.md and README.md.

### Designs and sewing
- The cloth has 19 by 7 holes. The frame stops the whole bar, so not even a paused needle hangs over the edge.
- Needles are numbered from the left, no two share a place, and their places and threads are fixed for the whole route.
- A step is paid for unless it's undone, even a stitch with every needle paused, or a pause or a cut that's ended at once.
- The first two levels never hide a stitch under another color.
- Two numbers may name the same design, and a hidden route may begin with a needless stitch. Removing either would break rule 8.

### The kept route
- `r` and `R` stop at a step that doesn't fit the needles or is out of turn, say why, and keep the rest. A move that was made with the threads cut never becomes a stitch, nor a stitch such a move.
- Starting to sew settles for good whose pauses are whose, even if no step is then sewn. It compares the needles with those that I last sewed with:
  - A needle at the same place is the same needle, whatever its thread or the bar's row, even if I removed it and put it back.
  - A slide carries the old places along, unless it's refused or the bar is empty. While a place is off the cloth, its needle counts as gone.
  - The old needles that have gone are paired with the new ones in order from the left, whether or not they had pauses. Each new one takes its partner's pauses and resumes.
  - If an old needle has no partner, its pauses and resumes leave the route, and the screen says so if there were any.

### Keys and the screen
- Backspace, or Ctrl-H, also removes a needle or undoes a step. Delete also removes a needle, `,` and `.` also slide the needles, and Tab also starts sewing. Home and End also undo and redo everything.
- A key with Alt counts as Esc and then that key, except that Alt with `[`, or with a key such as Up or Delete, does nothing. Pasted text is ignored if the terminal marks it as pasted.
- While the terminal is too small, the game's keys do nothing, apart from `q`. On the help page, `q` only closes the page.
- Watching the machine's route, or my best, costs and earns nothing. Enter also plays it, and Esc leaves it. It stops playing while the cloth is hidden, and goes on when that's back.
- With no best, `B` says so and leaves the screen as it is, even if that shows the machine's route.
- The list has the designs with needles, a kept route or a best. `k` and `j` also move its selection, and Page Up and Page Down move it a screenful. `o` or Esc goes back to the route that it was opened over, but Enter always opens a design at my own work.
- If the bill is too long to fit beside the scores, it shows only the total.
- The frame is the color of wood, or gray on a terminal with 16 colors, where it mustn't look like a thread. Threads are labeled with letters from the start if the terminal has no color, or NO_COLOR is set.

### Saving
- My work on a design is the needles, the bar, the cursor, whether I'm sewing, the sewn and undone steps, whose pauses are whose, and my best try. It isn't the view, the letters or an open page. A design with no needles, no kept route and no best isn't kept, so its cursor and its bar start in the middle again.
- `last.json` names the design that the last window to save or quit was on, which needn't have any work. If only that file can't be saved, the screen says "not saved", but `q` exits with 0.
- If two bests tie, the earlier one stays. Between windows, that's the one that was saved first.
- A save fails if another window keeps the folder busy for three seconds, so `q` then exits with 1.
- `q`, Ctrl-C and Ctrl-Z wait for one last save, however slow, and go ahead even if it fails. After a signal or a closed terminal it has 30 seconds, in which a busy folder is tried again. Keys do nothing meanwhile, and once the save is overdue the screen says only that.
- If work is unsaved at Ctrl-C or a signal, standard error says why, and the exit code is the usual one for that.
- A design's file is damaged if it's a folder or a pipe, has a sewn step that's out of turn, or pauses or resumes a needle that wasn't there. Steps to redo may be out of turn. A `last.json` is also damaged if it's a link or may not be read. Damage that leaves other legal work isn't noticed.
- Another window's work is copied if a save would lose its needles, its route or its dearer best's route. The cursor, how many steps are undone and whose pauses are whose don't count. If the copy can't be made, the work isn't replaced, and mine is "not saved".
- A `.kept-N` or `.damaged-N` file takes the first free number, and the game never changes or removes it. Work that's already in a copy isn't copied again.

### Warnings
- Warnings take the place of the level's advice, and of the title if they need a second line.
- After a failed save, "not saved" stays until a later one succeeds. Once a change has waited two seconds, it stays until all my work is saved, even changes that are newer. Opening another design isn't such a change.
- Word that work was set aside, was replaced or couldn't be read stays until I open a design. "Replaced and kept" may show beside "not saved" when only the copy was made.
- Of the designs that couldn't be read, the first by level and number is named. One is also named whenever it's open or my changes wait for it, and no longer once it's been saved.
