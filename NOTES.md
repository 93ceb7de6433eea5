# Notes

## Open questions
- Should the notebook outlive the program? The spec names no file, so nothing is saved, and the notebook lasts for one sitting.
- How do twins make "alternating stairs"? If a twin had just two dark angles, the angle that lets you step from one stripe to the next would open them all. So the stripes alternate between two angles, and each pair is also one notch further on than the last. You have to turn and step by turns.
- Should the picture spin with the stage? The mote rides on the stage, so the picture stays put, the arrow keys keep their meaning, and only the light changes.

## Rules that must always hold
1. I only ever stand on something dark or dim.
2. A turn is refused if it would make my own grain too bright, and for no other reason. A refused move changes nothing.
3. A grain looks exactly the same after a quarter turn.
4. Every slice has a way across, and nothing that I do can lose it.
5. The picture doesn't lie: whatever I can stand on is drawn darker than whatever I can't.
6. A garnet is dark at every angle. Any other grain goes dark four times in a full turn.
7. My notebook has only the minerals that I've studied, and never forgets one.
