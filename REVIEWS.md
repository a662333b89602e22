# Reviews

## 2027-01-07, at 7ef62fc
**No bug was found.** All of this was tried on the built program, on a pseudo-terminal or in tmux.

- **Dropping.** The ticket's six cases, and dropping a pause or the end of a cut, each followed by a restart. `x` under the help, in a small terminal, and pasted.
- **Random play.** 400 runs of keys on `echo 1`, with drops, pauses, cuts and changes of needles, and a restart after each. The needles, the route, the cost and the best always matched a separate model of the rules.
- **Saved files** that were cut short, empty, doubled, deeply nested, 300 MB long, links, pipes or folders, or were spoiled or deleted during play. A save folder that was reached through links, had an odd name, or was locked by another process, and a write that failed partway.
- **Stopping.** Two windows on one design, `q` or Ctrl-C straight after a burst of keys, four signals, Ctrl-Z, and closing the terminal.
- **Size.** With a route of 100,000 steps, starting took under 0.1 s, and no key tried took more than 20 ms. 6,000 designs were opened, with numbers above a million or near the largest.

Not tried: real permission errors, a full disk, a failing read and a power cut.

### For the owner to decide
Each of these follows from README.md or NOTES.md, but can cost a player a route. None destroys a best cost or its route.

1. **A window replaces saved work that it never showed, with no warning.**
   - On `echo 1`, put one needle and quit. Open it in two windows. In one, set the needles, sew some stitches and quit. In the other, press `l`, which only moves the cursor. The first window's needles and route are gone at the next start.
   - One window is enough. Make the `needles` folder a link to another drive, save a route, and start while that drive is away. The cloth is bare, and the screen says "Work not saved", but not that any work couldn't be read. When the drive is back, that warning clears. Putting one needle then replaces the saved route.

   Should the work that's replaced be kept somewhere, or the player be told?
2. **A step can be dropped, but never put back or inserted.** On `echo 1`, set the needles as in README.md, and type `kckcljj` and then `UrrrxR`. That drops the `)` that ended the cut, and `R` stops there with three stitches left. Pressing `c` to lower the bar is a new step, so it discards them. One `x` too many thus means retyping the rest of the route. Should there be a way back?
3. **A saved file that's a link to good work is called damaged.** Move `echo-1.json` elsewhere and leave a link to it, as some tools for syncing settings do. The link is renamed to `echo-1.json.damaged-1`, and the design starts bare. The file that it points to is unharmed, and a link to the whole folder works. Should such a link be followed?

## 2027-01-07, second review, at 07e7d89
**Two bugs were found. One needs a slow disk, and the other is small.** All of this was tried on the built program, on a pseudo-terminal. SET and SEW are as in TICKET.md.

- **A failing disk.** About 200 runs in which strace failed an open, read, write, sync, rename or lock, once or from then on, as a full or broken disk would. Real permission errors on the files and the folder. 40 kills of two windows that were saving. No saved best was destroyed, and `q` exited with 1 whenever work was unsaved.
- **A slow disk.** Syncs of 50 ms to 40 s, with `q`, Ctrl-C, SIGHUP, SIGTERM and Ctrl-Z. Also 1,500 unsaved designs at once.
- **The screen, on all six levels.** For 600 designs, the machine's needles and route were read from the screen and typed in, and each matched the machine. After random stitches, pauses and cuts, the lines, colors, fault marks, counts and cost agreed with a separate model. Also `B`, the list, a playing route, and resizing from 0 by 0 to 2000 by 1000.
- **Input.** About 45 key sequences from different terminals, 11 settings of the terminal, 14 odd command lines, 15 odd values of `XDG_DATA_HOME` and `HOME`, and pipes in place of a terminal.

Not tried: a power cut, and a real network drive.

### Bugs
1. **On a slow disk, Ctrl-Z suspends the game with its work unsaved, and then no other window can save.**
   - Input: in a shell with job control, run `strace -DDD -f -o /dev/null -e inject=fsync:delay_enter=500ms tmp/main echo 1`, so that each sync takes half a second, as it may on a busy disk or a memory card. Type SET, wait four seconds, type SEW and press Ctrl-Z at once. Then run `tmp/main echo 2` with no strace. Type `kkkhhrllllllllllb`, Enter and `jkjjhjhhhhjhjj`, which finishes it, wait four seconds, and press `q`.
   - Right answer: NOTES.md says "Ctrl-Z saves before it suspends the game". So echo 1's 15 stitches are on the disk, and the second game saves its best of 14 and exits with 0. That's what happens with no delay.
   - What it did: the first game was suspended after about a second, with none of its stitches saved. The second said "Work not saved", and exited with 1 and `your work is not saved: "…/needles": it's busy`. Its route and its best were lost, and nothing pointed to the suspended game. The first game's work was saved after `fg` and `q`.
   - It depends on timing. With syncs of 500 ms, it happened in three runs of three, two of them typed at a person's speed. With 100 to 400 ms, the second game was kept from saving in about a third of the runs.
2. **Backspace does nothing on a terminal that sends it as Ctrl-H.**
   - Input: with `TERM=vt100` and `stty erase ^H`, on `echo 1`, type `r` and Backspace, which is the byte 8 there. Then type Enter, `k` and Backspace. `TERM=xterm` gives the same.
   - Right answer: NOTES.md says "Backspace also removes a needle or undoes a step", as it does where the key sends the byte 127.
   - What it did: the needle and the stitch both stayed, with no message. `x` and `u` work, so nothing is lost.

### For the owner to decide
1. **A good file that may not be read is called damaged, and its best is gone from the game.** Finish `echo 1`, quit, run `chmod 0` on `echo-1.json`, and start again. As NOTES.md says, it's renamed to `echo-1.json.damaged-1`. The screen says "Damaged saved work was set aside", and names neither the design nor the reason. Mending the permissions isn't enough, since the file has to be renamed too, and README.md doesn't say so. A folder that may not be read is left alone, and its work comes back. Should a file be treated like that?
2. **A save that's slow gives no warning, and closing the terminal can then lose a best.** With syncs of 2 s, type SEW on `echo 1` with its needles set, wait two seconds, and send SIGHUP. The screen never said "not saved". The game gave up after five seconds, and the next start had no route and no best. With syncs of 1 s the work was saved, and `q` and Ctrl-C waited as long as it took. Should the screen say when a save is overdue?
3. **Two sentences promise more than the keys do.** Neither does any harm. Should the words change, or the keys?
   - README.md lists `m`, `B`, `n`, `p`, `]`, `[`, `v`, `t` and `?` under "Any time". In the list they do nothing, as the ticket for the list asked.
   - NOTES.md says that a key with Alt counts as Esc and then that key. Alt with `[` does nothing, and nor does Alt with Up or Delete as xterm sends them.
