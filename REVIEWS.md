# Reviews

## 2027-01-09, of e98d77c

### Bugs
**1. A signal saves nothing if the terminal has stopped taking output,** as it does when an SSH link dies.
- Input: on a pseudo-terminal of 80×24 with full color, play `--seed 7`, and press `x` and `q`. Start again with no options, and press `x` twice, for stage 15° and turns 3. Now stop reading the terminal's output, but keep it open, and send five more `x`, a tenth of a second apart, so that its buffer fills. Send SIGTERM, wait 7 seconds, and read the output again. Then start the game with no options.
- Right answer: it opens with at least 3 turns. README.md and NOTES.md say that the game saves when I leave, and the ticket on saving names SIGTERM. Nothing was wrong with the disk.
- What it did: it opened at stage 5° and turns 1, so the sitting was lost. It had kept running until the output was read, and then printed "the grace period after a signal ran out" and a list of stacks, without leaving the full screen.
- SIGHUP does the same. So does stopping the output by `tcflow(TCOOFF)`, with no further keys. It does save if the terminal is closed instead, or if the output is read again 2 seconds after the signal. What's lost is the play since the last save, so crystals and bests are safe.

I found no bug in `u`.

### For the owner to decide
These follow the rules as they're written, but could hurt a player. I saw each of them.
1. **The saved place is replaced without warning, for good.** Quit slice 6 of seed 7 after 41 turns. Run the options that the game prints, `--seed 7 --slice 6`, and press only `q`: the place is now at 0 turns. Likewise, closing a forgotten second window, in which no key was pressed, put the place back from slice 2 to slice 1. Should a game in which nothing was played save its place?
2. **A best can leave out hints.** With `--seed 7`, `t` three times, `r` and a way at par give "the fewest possible!", with no hints. So do three hints, SIGKILL and carrying on.
3. **An older build calls a good save damaged.** The build from before `u` says that of this one's file, and README.md's advice for a damaged file is to move it away and start over.
4. **A save that's a link out of its folder,** as a dotfile manager would make, stops the game from starting. Before the game's own line comes one for programmers, about editing package.stet. The ticket on saving asked for one line.

### What I tried
All of this ran the built program on a pseudo-terminal.
- Random play against a separate model of the rules, with every dot of the picture read back: about 3,500 bursts of keys, 260 crossings and 1,050 turns taken back. It left and carried on about 340 times, by `q`, Ctrl-C, three signals and closing the terminal. Spots, turns, hints, named minerals and bests all agreed.
- Twelve games crossing at once, 40 kills during play, a write that fails, and the folder removed or replaced during a game. Ctrl-Z followed by `fg`, `bg`, `kill`, `exit` or a closed terminal. A save from the build before `u`.
- State folders that are missing, linked or oddly named, and saves that are empty, zeros, a folder or a link. A named pipe in the save's place makes the game wait at the start, which I don't count as a bug.
- The lowest and highest seeds, going round from the highest slice, and making 1,200 slices, of which the slowest took under a second.
- Long results, the bests, the help and the notebook at 40×24, resizing from 0×0 to 400×120, and the picture with 256 colors, 16 and none.
