# Reviews

Keys are written as in src/plays.tests: a number repeats the key after it, and `.` is Space. Each
game starts at Friday's noon, once the help is closed, unless it says otherwise.

## 2027-01-08, after the rugs (40d3f19)

One small bug, in the map. I found no wrong verdict and no panic.

### What I tried
- The built program on a terminal: the ticket's cases 2 to 7, the README's first job, going on,
  replaying and undoing across days, scrolling, resizing down to 1 by 1, stray keys, 360 meows and
  400 undos, bad options, and no terminal.
- 1,000 new random days, with 1,578 verdicts. They covered all three days, often started late, and
  had her linger, meow and drop sausages in doorways, in gaps, in mud and on rugs. They passed the
  project's own models of his memory, whom he clears, steadying, the forecasts and the report.
- Slips planted in a copy, to see where the proofs stop. All 88 claims were still proved when he
  counted a door as shut with no look at it after the journey, when he slept at the wrong chores,
  when some nudges and meows never reached him, and when some of her knocks were reported as the
  dog's. The program has none of those slips, but README.md called the doors, nudges, meows and
  knocks proved.

### Bugs
1. **A gap that he knows is drawn dark even when he can see it.**
   - Input: `--day saturday`, then `k 5h 5.`. It's 12:11, she's in the study beside the gap at
     (7, 1), and he's reading in the living room. Then `l`.
   - Right answer: at 12:11 the gap is lit, as it is on Friday before he knows it. README.md says
     "The lit, dotted squares are the ones that he can see", and a player picks her steps by that.
   - What it did: it drew `><` on the same dark background as the two gaps that he couldn't see.
     She stepped in, he hadn't moved, and the sidebar said "He can see you."
   - The dog's basket isn't lit either. After `h 5j 8h 3j 5l 175.` she's in it and the sidebar says
     "He can see you.", but her square has its usual color.

### For the owner to decide
Each of these plays as NOTES.md says, or isn't ruled out by it, but could hurt a player.

1. **The bedroom's rug brings back a verdict that you once reported as a bug** (NOTES.md's open
   question). Play `85. h 5j 9l 3k 4l k 2h j 3h 2j 3l 4j`, e. She's in the garden and never hid, and
   his own slam fells the trophy in front of him. It's "It was the cat", where the ticket "He blames
   a pet that he could see wasn't there" asked for an accident. The report clears the dog by sight
   and never mentions the rug, so it doesn't show why she isn't cleared too.
2. **r can't be undone.** Win Friday, and press r and then u. It's noon, and the won day is gone.
   Nothing asks first, and r is next to e.
3. **"I know that she was within reach of it" can cite a time when she wasn't beside it.** With
   `--day saturday`, play `3j 3l 60. l k 3h`, e. He says it of 12:05, 66 minutes before the crash,
   when he could see that the teacup was two steps from her. It was only pushed nearer later. He
   then says the same words of 1:26. The verdict is right, but it reads as if he saw the fall.
4. **"alibi, no route" can be lost by sitting still.** After `50. k 9h` the sidebar says that of the
   ship. Press h and e. He finds her at the wreck, searches and finds the gap, and it was the cat.
   The help warns of this, but the sidebar doesn't.
5. **A sausage hides a shut door.** After `h 5j 8h 4j 4l 2j 2h k 2h 5k 17l 100. 2k d j 2h`, one lies
   in the bedroom's doorway, drawn in place of the door. Only its color shows that the door is shut.
