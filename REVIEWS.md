# Reviews

Keys are written as in src/plays.tests: a number repeats the key after it, and `.` is Space. Each
game starts at Friday's noon, once the help is closed, unless it says otherwise.

## 2027-01-08, after the rugs (40d3f19)

One small bug, in the map. I found no wrong verdict and no panic.

### What I tried
- The built program on a terminal: the ticket's cases 2 to 7, the README's first job, going on,
  replaying and undoing across days, scrolling, resizing down to 1 by 1, stray keys, 360 meows and
  400 undos, bad options, and no terminal.
- 1,000 new random days, with 1,578 verdicts. They covered all three days, often started late, and
  had her linger, meow and drop sausages in doorways, in gaps, in mud and on rugs. They passed the
  project's own models of his memory, whom he clears, steadying, the forecasts and the report.
- Slips planted in a copy, to see where the proofs stop. All 88 claims were still proved when he
  counted a door as shut with no look at it after the journey, when he slept at the wrong chores,
  when some nudges and meows never reached him, and when some of her knocks were reported as the
  dog's. The program has none of those slips, but README.md called the doors, nudges, meows and
  knocks proved.

### Bugs
1. **A gap that he knows is drawn dark even when he can see it.**
   - Input: `--day saturday`, then `k 5h 5.`. It's 12:11, she's in the study beside the gap at
     (7, 1), and he's reading in the living room. Then `l`.
   - Right answer: at 12:11 the gap is lit, as it is on Friday before he knows it. README.md says
     "The lit, dotted squares are the ones that he can see", and a player picks her steps by that.
   - What it did: it drew `><` on the same dark background as the two gaps that he couldn't see.
     She stepped in, he hadn't moved, and the sidebar said "He can see you."
   - The dog's basket isn't lit either. After `h 5j 8h 3j 5l 175.` she's in it and the sidebar says
     "He can see you.", but her square has its usual color.

### For the owner to decide
Each of these plays as NOTES.md says, or isn't ruled out by it, but could hurt a player.

1. **The bedroom's rug brings back a verdict that you once reported as a bug** (NOTES.md's open
   question). Play `85. h 5j 9l 3k 4l k 2h j 3h 2j 3l 4j`, e. She's in the garden and never hid, and
   his own slam fells the trophy in front of him. It's "It was the cat", where the ticket "He blames
   a pet that he could see wasn't there" asked for an accident. The report clears the dog by sight
   and never mentions the rug, so it doesn't show why she isn't cleared too.
2. **r can't be undone.** Win Friday, and press r and then u. It's noon, and the won day is gone.
   Nothing asks first, and r is next to e.
3. **"I know that she was within reach of it" can cite a time when she wasn't beside it.** With
   `--day saturday`, play `3j 3l 60. l k 3h`, e. He says it of 12:05, 66 minutes before the crash,
   when he could see that the teacup was two steps from her. It was only pushed nearer later. He
   then says the same words of 1:26. The verdict is right, but it reads as if he saw the fall.
4. **"alibi, no route" can be lost by sitting still.** After `50. k 9h` the sidebar says that of the
   ship. Press h and e. He finds her at the wreck, searches and finds the gap, and it was the cat.
   The help warns of this, but the sidebar doesn't.
5. **A sausage hides a shut door.** After `h 5j 8h 4j 4l 2j 2h k 2h 5k 17l 100. 2k d j 2h`, one lies
   in the bedroom's doorway, drawn in place of the door. Only its color shows that the door is shut.

## 2027-01-08, a second look (50fe98a)

Two small bugs, both on the screen. I found no wrong verdict and no panic.

### What I tried
I looked where the review above didn't: at whether the screen tells the truth, and at the terminal.

- Every turn of 300 new random days, over all three days, drawn at 80 by 24. I set the news, "He saw
  that.", "He can see you.", "Hidden.", the teetering marks and the gaps against what really
  happened. No line was cut off, and only bug 1 turned up.
- On the same days, that he never clears the dog of what his tail felled, nor the cat of what she
  knocked off once he knows every gap.
- The built program: one slam that fells two things, a crash after six, and the report's scroll
  position after help, undo and a change of day.
- Terminals with 16 colors or none, the C locale, Ctrl and Alt keys, pasted text, Ctrl-Z and `fg`,
  signals, and closing the terminal. Two won days and then 359 meows took about a second and 19 MB.

### Bugs
1. **Her prints hide a gap, and whether he knows it, for an hour.**
   - Input: `65. h 5j 5l 5j 3l 3h`. She goes into the garden's mud and back through the gap at
     (17, 12). The news at 1:23 is "He now knows about the gap between the dining room and the
     garden."
   - Right answer: once she's out of it, the map shows that he knows that gap. README.md and the
     help say that it marks each one as `><`, and a player plans her alibis by that. Prints already
     aren't allowed to hide a shut door.
   - What it did: it drew `:.` there until 2:25. The glyph and the colors are the same as after
     `h 5j 5l 5j 3l 3h`, when he doesn't know the gap. With `--day saturday`, those keys hide the
     `><` until 1:20. The garden's side of that gap is mud, so this follows every crossing from the
     garden unless she stops there to wash.
2. **"1 turns left".**
   - Input: `359.`
   - Right answer: "5:59   1 turn left", as the report says "takes 1 turn".
   - What it did: the sidebar said "5:59   1 turns left".

### For the owner to decide
1. **With 16 colors, the map misleads about what he can see.** Start with `TERM=xterm` or
   `TERM=screen`. The dots are yellow on yellow, and a low table has the lit floor's background even
   when he can't see it, as the trophy's does at noon. With `NO_COLOR=1`, furniture, mud, gaps and
   rugs look the same lit or unlit. README.md asks only for a terminal of 80 by 24.
2. **He goes to steady a thing that he has watched her put back.** Play `78. h 5j 2h j 2h k 2h j l`.
   At 1:34 she pushes the teetering vase back to the middle of its table, and "He saw that." The
   sidebar still says "He'll steady the vase." until 1:42, when he has walked there and done nothing.
3. **She can wash while she stands in the mud.** After `h 5j 7l .` she's in it with "Clean paws.",
   and `3h` leaves no prints. The help says to wait a turn, and doesn't say where.
