# Notes

## Open questions
None.

## Rules that must always hold
1. I only ever stand on something dark or dim.
2. A turn is refused if it would make my own grain too bright, and for no other reason. A refused move changes nothing.
3. A grain looks exactly the same after a quarter turn.
4. Every slice has a way across, and nothing that I do can lose it. Its par is its fewest turns, and is within 2 of its rock's target.
5. The picture doesn't lie, apart from what the mote and a hint's trail cover. With 256 colors or more, whatever I can stand on is drawn darker than whatever I can't. With 16 colors or none, bright grains are filled in, I can stand only on what isn't, and the opening message and the help both say so.
6. A garnet is dark at every angle. Any other grain goes dark four times in a full turn.
7. My notebook has only the minerals that I've studied, and never forgets one.
8. From 40×24 up, I can read all of every gauge, hint and message.
9. The game says that I've already sketched a crystal only while I'm standing on one that I have.
10. No saved crystal is ever lost, and no best ever gets worse, whatever the options, and however many games are running.
11. Leaving mid-slice and carrying on changes nothing: the same keys give the same turns, notebook and result as in one sitting.
12. Every best is a crossing that I made, on that seed and slice.
13. A save that's interrupted leaves the old file or the new, whole. A file that's damaged or can't be read is never taken for a first game, and never overwritten.
14. `u` only ever puts me on a spot where I've stood in this try, with the stage angle and the count of turns that I had there.
15. However I use `u`, I can still get across, and never in fewer turns than par.
16. A game in which I haven't played never changes an existing save.
17. When a signal that can be caught ends the game, and the disk is sound, no move that I saw is lost, whatever the terminal is doing.

## Other rules
- The mote starts on the glass at the left, with the stage at 0°. It's across at the last column on the right, and then can't be moved.
- The mote steps in four directions. Grains that touch only at a corner aren't neighbors.
- The picture stays put as the stage turns, so the arrow keys keep their meaning, and only the light changes.
- A twin's stripes alternate between two dark angles, and each pair is one notch further on than the last, so you have to turn and step by turns.
- Quartz is dim for 15° on each side of dark, muscovite and calcite for 5°, and the rest for 10°.
- Every notch counts as a turn, on glass and garnet too. A refused one doesn't, and nor does one that I've taken back.
- `u` takes back my last turn and the steps since, and says "You take back a turn." Each further `u` takes back the one before, as far as the first of this try. With none left, it says "There's no turn to take back.", and changes nothing else. Once I'm across, it does nothing. There's no redo.
- `r` and the next slice each begin a new try. Leaving and carrying on doesn't, so `u` reaches back into earlier sittings.
- `u` leaves the notebook, the count of hints and the way that the second gauge looks as they were.
- A refused move still gets a message, and the second gauge looks the way of the last step that was tried, even a refused one.
- With 16 colors or none, the mote and a hint's trail each take a whole character, so at the smallest size they hide the other spot in it. A hint therefore says the last step before a turn in words.
- Starting a slice again resets its turns and hints, and keeps the notebook.
- A hint lasts until the stage turns or a turn is taken back, and says "From here" only while the mote is at the end of its trail. Every press of `t` is counted in the result, and costs nothing else.
- The news of a sketch or a name stays up as the mote moves on, until there's other news, a refusal or a `u`.
- A crystal counts as one grain in the notebook, however many of its stripes or pieces are studied, and in however many sittings. Crystals of different seeds are always different.
- A step from glass or another crystal onto any part of one that's sketched, but has no name yet, says that it's already sketched. That lasts through turns and steps until the mote leaves the crystal, a move is refused or I press `u`. It doesn't come back after a refusal or a `u`, and nor does the news that it replaced.
- After the sixth rock, the rocks come round again in new slices. Slice 4,000,000,000 is the highest, and slice 1 follows it.
- A slice depends only on the seed and its number, and not on the terminal's size.
- Below 80 columns, the title has a row of its own, each gauge takes two rows with one character to a notch, and the other words wrap. They get ten rows whatever they say, so the slice never jumps. Below 20 rows, they go back to four, and are cut off.
- `--new` never draws the saved seed. A variable that's empty counts as unset.
- "not saved" is on the picture's lower border, and on the last row of an open page.
- `q` closes an open page, and otherwise quits at once with code 0, or 1 if the last save fails. Ctrl-C exits with 130 either way.
- The game saves when I leave, when the notebook gains a crystal, even of a mineral that has its name, and when I get across. It doesn't save at the start, so a new game that's killed before any of those leaves my old place.
- Any signal that would end the game counts as leaving, even one that was ignored when it started, apart from SIGHUP under `nohup`. The game then exits by that signal. On a stalled terminal it saves at once, but may not exit until the terminal takes output again or is closed.
- A game in which I haven't played still reads the file when I leave. If that has become damaged or unreadable, it counts as a failed save.
- Carrying on has no trail, and the second gauge looks right. If I was across, it opens the next slice.
- A saved place that's bright, has no way across, or has so few turns that it would beat par starts its slice afresh. The notebook and the bests are kept.
- A save from before there was a `u` doesn't say where my turns were made. It carries on with its count of turns, and only later ones can be taken back. So does a save whose moves can't have led to its place, or would beat par if they were taken back.
- A crossing is compared with the bests that this game began with or has made. Another game's show at the next start.
- A result and its best that are too long for one row of 80 columns also take the row of the second gauge, which by then shows only the edge of the slide.
- A file with any byte changed counts as damaged. If the file becomes damaged or unreadable during a game, its saves fail.
- A link in the save's place has to point straight into its own folder: by a relative path, by the path that the game was given, or by the folder's real path. So does each link in a chain. One into a subfolder, or by way of some other link, counts as leading out. The folder itself can be a link.
- If the state folder or `crystals` is a file, nothing is saved there yet, and the game starts.
- A save waits up to 3 seconds for another game's, and then fails. A failed save is tried again at the next crystal or crossing, or when I leave.
