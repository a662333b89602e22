# Reviews

## 2027-01-07, at 7ef62fc
**No bug was found.** All of this was tried on the built program, on a pseudo-terminal or in tmux.

- **Dropping.** The ticket's six cases, and dropping a pause or the end of a cut, each followed by a restart. `x` under the help, in a small terminal, and pasted.
- **Random play.** 400 runs of keys on `echo 1`, with drops, pauses, cuts and changes of needles, and a restart after each. The needles, the route, the cost and the best always matched a separate model of the rules.
- **Saved files** that were cut short, empty, doubled, deeply nested, 300 MB long, links, pipes or folders, or were spoiled or deleted during play. A save folder that was reached through links, had an odd name, or was locked by another process, and a write that failed partway.
- **Stopping.** Two windows on one design, `q` or Ctrl-C straight after a burst of keys, four signals, Ctrl-Z, and closing the terminal.
- **Size.** With a route of 100,000 steps, starting took under 0.1 s, and no key tried took more than 20 ms. 6,000 designs were opened, with numbers above a million or near the largest.

Not tried: real permission errors, a full disk, a failing read and a power cut.

### For the owner to decide
Each of these follows from README.md or NOTES.md, but can cost a player a route. None destroys a best cost or its route.

1. **A window replaces saved work that it never showed, with no warning.**
   - On `echo 1`, put one needle and quit. Open it in two windows. In one, set the needles, sew some stitches and quit. In the other, press `l`, which only moves the cursor. The first window's needles and route are gone at the next start.
   - One window is enough. Make the `needles` folder a link to another drive, save a route, and start while that drive is away. The cloth is bare, and the screen says "Work not saved", but not that any work couldn't be read. When the drive is back, that warning clears. Putting one needle then replaces the saved route.

   Should the work that's replaced be kept somewhere, or the player be told?
2. **A step can be dropped, but never put back or inserted.** On `echo 1`, set the needles as in README.md, and type `kckcljj` and then `UrrrxR`. That drops the `)` that ended the cut, and `R` stops there with three stitches left. Pressing `c` to lower the bar is a new step, so it discards them. One `x` too many thus means retyping the rest of the route. Should there be a way back?
3. **A saved file that's a link to good work is called damaged.** Move `echo-1.json` elsewhere and leave a link to it, as some tools for syncing settings do. The link is renamed to `echo-1.json.damaged-1`, and the design starts bare. The file that it points to is unharmed, and a link to the whole folder works. Should such a link be followed?
