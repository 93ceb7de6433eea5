# Notes

## Open questions
None.

## Rules that must always hold
1. I only ever stand on something dark or dim. A turn is refused if it would make my own grain too bright, and for no other reason. A refused move changes nothing but the message and the way that the second gauge looks.
2. A grain looks exactly the same after a quarter turn. A garnet is dark at every angle, and any other grain goes dark four times in a full turn.
3. Every slice has a way across, and its par is its fewest turns, which is within 2 of its rock's target. Nothing that I do, even with `u`, can lose the way or get me across in fewer turns.
4. `u` only ever puts me on a spot where I've stood in this try, with the stage angle and the count of turns that I had there.
5. The picture doesn't lie, apart from what the mote and a hint's trail cover. With 256 colors or more, whatever I can stand on is drawn darker than whatever I can't. With 16 colors or none, bright grains are filled in, I can stand only on what isn't, and the opening message and the help both say so.
6. From 40×24 up, I can read all of every gauge, hint and message.
7. My notebook has only the crystals that I've studied, and every best is a crossing that I made, on that seed and slice. No crystal is ever lost, and no best ever gets worse, whatever the options, and however many games are running.
8. The game says that I've already sketched a crystal only while I'm standing on one that I have.
9. Leaving mid-slice and carrying on changes nothing: the same keys give the same turns, notebook and result as in one sitting.
10. A save that's interrupted leaves the old file or the new, whole. A file that's damaged or can't be read is never taken for a first game, and never overwritten.
11. A game in which I haven't played never changes an existing save.
12. When a signal that can be caught ends the game, and the disk is sound, no move that I saw is lost, whatever the terminal is doing.

## Other rules
### Moving
- The mote starts with the stage at 0°, and steps in four directions, so grains that touch only at a corner aren't neighbors. It's across at the last column on the right.
- The picture stays put as the stage turns, so the arrow keys keep their meaning, and only the light changes.
- A twin's stripes alternate between two dark angles, and each pair is one notch further on than the last.
- Every notch counts as a turn, on glass and garnet too. A refused one doesn't.
- `r` and the next slice each begin a new try, with no turns and no hints. Leaving and carrying on doesn't. There's no redo after `u`.
- After the sixth rock, the rocks come round again in new slices. Slice 4,000,000,000 is the highest, and slice 1 follows it.

### The screen
- `u` says "You take back a turn.", or with none left, "There's no turn to take back."
- The second gauge looks the way of the last step that was tried, even one that was refused or taken back. It looks right in a new try, and when I carry on.
- A hint lasts until the stage turns or a turn is taken back, and says "From here" only while the mote is at the end of its trail. Every press of `t` is counted in the result.
- With 16 colors or none, the mote and a hint's trail each take a whole character, so at the smallest size they hide the other spot in it. A hint therefore says the last step before a turn in words.
- The news of a sketch or a name stays up as the mote moves on, until there's other news, a refusal or a `u`. The reminder that a crystal is already sketched replaces it, and comes only with a step from glass or another crystal. After a refusal or a `u`, neither comes back by itself.
- Below 80 columns, the title has a row of its own, each gauge takes two rows with one character to a notch, and the other words wrap. They get ten rows whatever they say. Below 20 rows, they go back to four, and are cut off.
- A result and its best that are too long for one row of 80 columns also take the row of the second gauge.
- While a page is open, the slice's keys do nothing, and no other page opens over it. Escape, `q` or the key that opened it closes it.
- "not saved" is on the picture's lower border, and on the last row of an open page.

### The notebook and the bests
- A crystal counts once, however many of its stripes are studied, and in however many sittings. Crystals of different seeds are always different.
- A crossing is compared with the bests that this game began with or has made. Another game's show at the next start.

### Leaving and saving
- `q` quits at once, with 0 unless the last save fails. Ctrl-C exits with 130 either way.
- Any signal that would end the game counts as leaving, even one that was ignored when it started, apart from SIGHUP under `nohup`. The game then exits by that signal. On a stalled terminal it saves at once, but may not exit until the terminal takes output again or is closed.
- A new crystal is saved at once even if its mineral has its name. Nothing is saved at the start, so a new game that's killed before its first save leaves my old place.
- A save waits up to 3 seconds for another game's, and then fails. A failed save is tried again at the next crystal or crossing, or when I leave.
- A file with any byte changed counts as damaged. If the file becomes damaged or unreadable during a game, its saves fail, even the one on leaving a game in which I haven't played.
- A saved place that no player could have reached starts its slice afresh, with the notebook and the bests. If only its moves are impossible, or would beat par if they were taken back, it carries on with its count of turns, and only later turns can be taken back.
- A link in the save's place has to point straight into its own folder: by a relative path, by the path that the game was given, or by the folder's real path. So does each link in a chain. One into a subfolder, or by way of some other link, counts as leading out. The folder itself can be a link.
- If the state folder or `crystals` is a file, nothing is saved there yet. The game starts, and its saves fail.
- `--new` never draws the saved seed. A variable that's empty counts as unset.
