# Reviews

## 2027-01-09, of e98d77c

### Bugs
**1. A signal saves nothing if the terminal has stopped taking output,** as it does when an SSH link dies.
- Input: on a pseudo-terminal of 80×24 with full color, play `--seed 7`, and press `x` and `q`. Start again with no options, and press `x` twice, for stage 15° and turns 3. Now stop reading the terminal's output, but keep it open, and send five more `x`, a tenth of a second apart, so that its buffer fills. Send SIGTERM, wait 7 seconds, and read the output again. Then start the game with no options.
- Right answer: it opens with at least 3 turns. README.md and NOTES.md say that the game saves when I leave, and the ticket on saving names SIGTERM. Nothing was wrong with the disk.
- What it did: it opened at stage 5° and turns 1, so the sitting was lost. It had kept running until the output was read, and then printed "the grace period after a signal ran out" and a list of stacks, without leaving the full screen.
- SIGHUP does the same. So does stopping the output by `tcflow(TCOOFF)`, with no further keys. It does save if the terminal is closed instead, or if the output is read again 2 seconds after the signal. What's lost is the play since the last save, so crystals and bests are safe.

I found no bug in `u`.

### For the owner to decide
These follow the rules as they're written, but could hurt a player. I saw each of them.
1. **The saved place is replaced without warning, for good.** Quit slice 6 of seed 7 after 41 turns. Run the options that the game prints, `--seed 7 --slice 6`, and press only `q`: the place is now at 0 turns. Likewise, closing a forgotten second window, in which no key was pressed, put the place back from slice 2 to slice 1. Should a game in which nothing was played save its place?
2. **A best can leave out hints.** With `--seed 7`, `t` three times, `r` and a way at par give "the fewest possible!", with no hints. So do three hints, SIGKILL and carrying on.
3. **An older build calls a good save damaged.** The build from before `u` says that of this one's file, and README.md's advice for a damaged file is to move it away and start over.
4. **A save that's a link out of its folder,** as a dotfile manager would make, stops the game from starting. Before the game's own line comes one for programmers, about editing package.stet. The ticket on saving asked for one line.

### What I tried
All of this ran the built program on a pseudo-terminal.
- Random play against a separate model of the rules, with every dot of the picture read back: about 3,500 bursts of keys, 260 crossings and 1,050 turns taken back. It left and carried on about 340 times, by `q`, Ctrl-C, three signals and closing the terminal. Spots, turns, hints, named minerals and bests all agreed.
- Twelve games crossing at once, 40 kills during play, a write that fails, and the folder removed or replaced during a game. Ctrl-Z followed by `fg`, `bg`, `kill`, `exit` or a closed terminal. A save from the build before `u`.
- State folders that are missing, linked or oddly named, and saves that are empty, zeros, a folder or a link. A named pipe in the save's place makes the game wait at the start, which I don't count as a bug.
- The lowest and highest seeds, going round from the highest slice, and making 1,200 slices, of which the slowest took under a second.
- Long results, the bests, the help and the notebook at 40×24, resizing from 0×0 to 400×120, and the picture with 256 colors, 16 and none.

## 2027-01-09, a second review, of bdb4c19

### Bugs
I found no new bug. The code hasn't changed since the review above, so its bug and its four questions are still open.

### For the owner to decide
These follow the rules as they're written, but could hurt or mislead a player. I saw each of them.
1. **A save on a drive that's away looks like a first game.** Cross slice 1 of `--seed 7`, make three turns on slice 2, and quit. Move the folder `crystals` elsewhere, and leave a link in its place whose target is missing, as with a drive that isn't mounted. With no options, the game opens a new seed with no bests, and no warning. Put the folder at the link's target, and press `q`: the new seed replaces the saved place. The bests are kept. Should a link that leads nowhere count as unreadable?
2. **With neither HOME nor XDG_STATE_HOME set, the game never says that it isn't saving.** A crossing shows no "not saved", and `q` exits with 0. The only sign is that the line "Your game is saved" is left out.
3. **"A new best!" can be untrue with two windows.** With a best of 12 turns on `--seed 7`, open that slice twice. Cross in 8 turns in one, and then in 10 in the other: both say "A new best!" The file rightly keeps 8.
4. **A failure that has been put right is still printed.** Play case 8 of the ticket on saving, with a state folder that can't be written, but make it writable before `q`. The game saves and exits with 0, but after "Your game is saved" comes "Fs.mkdir failed: denied (said once an hour)". If `crystals` was there already, "A save was denied…" comes first instead.
5. **Shift or Caps Lock turns off `u`.** `Z` and `X` turn the stage, since Shift may still be held from a dash. But `x` and then `U` leaves turns at 1, with no message. `T`, `N` and `Q` do nothing either.

### What I tried
I kept to what the review above doesn't list. The game ran on a pseudo-terminal, and once in a tmux window that was split during play.
- Gauges, dashes and hints against a separate model with its own search, at seven sizes from 40×24 to 159×43: about 250 crossings, 7,700 readings of both gauges and 2,200 dashes. About 1,070 trails were read off the screen and followed, and none wasted a turn. A quarter of this was on the build from `stet release`, which made the same slices and carried on from the other build's save.
- Folders and saves that can't be written or read, some of them put right during the game, and a save that's a link within its folder.
- A crossing made while the file was locked, followed by `q`, Ctrl-C, SIGTERM, SIGHUP or closing the terminal. The best was kept whenever the lock came free in time, and otherwise the old file was left whole.
- Saves with 1,000 and 10,000 slices crossed. Even with the larger, of 17 MB, starting, saving and opening a page each took under half a second.
- Scrolling the bests by every key that README.md names, and paging through 60 of them at each height from 24 to 51. Keys pressed while a page is open, typed before the first frame, or sent straight after `q`. Pastes, function keys, Alt, other terminals' arrows and bytes that aren't UTF-8.
- Misspelled and odd options, odd values of TERM and LANG, no terminal, `nohup`, and a link as slow as 20 KB a second while the stage spins.
- Every mineral through a quarter turn with 256 colors, by xterm's palette: the lightest footing had a luma of 48, and the darkest bright spot 66. With 16 colors, no bright grain was black.
- README.md's table of pars, which seeds 0 to 999 still give exactly. In 1,200 slices, every twin had all eight stripes, in order, and no two slices were alike.
