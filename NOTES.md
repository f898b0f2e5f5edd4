# Notes

## Rules that must always hold
1. He knows only what he saw or heard. What I do out of his sight and hearing can't count against
   me, unless it leaves a trace that he finds.
2. He clears a pet exactly when it can't climb to the spot, or the shortest route that he knows
   would take more turns than it had, or he could see that it wasn't within reach as the thing fell.
   That last never clears the pet that knocked it off, and never rests on a square that he couldn't
   see.
3. A pet that he has cleared is never blamed or doubted.
4. Every verdict lists the observations behind it. He really made each one, and they're enough to
   reach that verdict. He says that he knows a pet was within reach only if he noticed it there on
   the turn of the crash.
5. Every crash gets one verdict, and I win only if all five things are broken by six and no
   verdict points at me.
6. Each day can be won, whichever gaps he knows at its noon, and the same keys always play out the
   same way.
7. He brings only gaps from earlier days, and nothing from play that I undid or replayed. No earlier
   day's sighting, door, nudge, print or crash counts today.
8. He never sees me while I'm under a rug, and the rugs make no route longer or shorter.
9. Every square that I could step onto is lit exactly when he can see it, whatever is on it. Walls,
   shut doors and a teetering thing's square keep their colors.

## Other rules that a player would notice
These are the ones that neither SPEC.md nor README.md gives. A square is (column, row), from the
map's top left corner.

### The day
- A turn is a minute, and a refused move takes none. The day has 360, and ends early at the fifth
  verdict. A crash just before six is still investigated, while the cat sits still. Whatever falls
  meanwhile gets a verdict too, but doesn't count as broken.
- Each noon starts with the doors shut, two sausages, no prints and the things on these squares:

  | | ship | clock | trophy | vase | teacup |
  |-|-|-|-|-|-|
  | Friday | (3, 1) | (17, 3) | (22, 4) | (7, 8) | (13, 11) |
  | Saturday | (3, 4) | (22, 4) | (17, 3) | (13, 11) | (14, 4) |
  | Sunday | (23, 4) | (7, 8) | (12, 2) | (17, 4) | (2, 4) |

- Each chore has the same square every day, and 40 minutes.
  - Friday: read, weed, tea, nap, dishes, letters, radio, dress, supper.
  - Saturday: read, dishes, letters, weed, nap, tea, dress, radio, supper.
  - Sunday: read, dress, weed, letters, tea, nap, dishes, radio, supper.

### The house
- Pets climb one level at a time and jump down any number. The dog gets onto low furniture only, and
  can't open doors or use gaps. The cat can open a door, but not shut it. Nobody blocks anybody,
  but she can't push a thing toward the square that the dog is on.
- The rugs are at (14, 5) and (21, 3). One hides her even while he's standing on it, and one in her
  reach counts even if she never hid, as in a fall from (14, 4) or (21, 4). For the dog, and for
  walking, prints, sausages, wrecks and lines of sight, a rug is plain floor.
- Muddy paws leave 12 prints, which last 60 turns. Only the cat washes, and she can do it while she
  stands in mud.
- She carries one sausage at a time. The dog eats for 5 turns, and his tail topples what's teetering
  on low furniture beside him.
- The owner slams each door behind him, unless a pet is in it. That topples what's teetering within
  4 squares.

### What he notices and does
- He sees all of his own room, and in a straight line through open doorways. Asleep he sees nothing,
  but still hears. A meow carries 10 squares, and a crash is heard everywhere. Ranges are counted
  along rows and columns.
- Crashes come before steadying what he has seen teetering, and that before his chores. He takes
  each kind in the order that he noticed them, and still goes to check a thing that she has pushed
  back from the edge. He judges a crash after three turns at the wreck, and never reopens a verdict.
- He knows his house's plan and what each pet can climb, but at Friday's noon he knows no gap. He
  learns of one by seeing or hearing the cat in it, or seeing her prints in it. If he notices her in
  a wreck's room on any turn from the crash's to the verdict's, he searches that room and finds its
  gaps. A doorway isn't in the room.

### How he reasons
- A pet is cleared by either journey: from its last sighting to the crash, or from the crash to its
  next sighting. Hearing a meow counts as a sighting. A route counts steps alone, with nothing for
  opening a door or for the knock, and may cross a room that he was watching.
- His routes go to and from the pet's reach. So a sighting elsewhere on the crash's turn clears it,
  rug or no rug, and from one within reach on any other turn his route "takes no turns". Whatever
  fells a thing, he judges each pet's reach separately, and says that he saw it empty only where
  climbing and routes don't clear that pet. For a paw or a tail, he goes by what he could see once
  both pets had moved, and before he did. For his slam, it's after his step, with the door shut.
- He counts a door as shut for a journey only if he saw it shut before and after, and never open in
  between. He doesn't go and look at a door before he judges.
- If only one pet has no alibi, he blames it. The dog's share of a day's blame sets her rank for
  that day, and nothing else.

### The weekend
- A won Friday's or Saturday's report names each room that he'll search once, in the verdicts'
  order, even if it has no gap to find. A won Sunday's counts the dog's share of the won days that
  led there.
- A gap that he has kept counts from noon, in verdicts and in the sidebar's alibis. A verdict that
  cites it lists the observation by which he first learned of it, in its usual words, at a time such
  as "Fri 1:19" or "Fri night". Those come ahead of today's, oldest first, and a night's are in the
  order that he searched the rooms.
- `--day saturday` or `--day sunday` has him search every room the night before. Any other value but
  `friday` is refused with exit code 2.

### The keys and the screen
- n does nothing but at a won day's report. The fresh Friday after a Sunday has nothing remembered
  and nothing to undo. At noon, u goes back only to a day that she played.
- The first r only changes the key line, to ask. The second starts the day with just what he knew at
  its noon, and can't be undone. Meanwhile every other key does what it usually does, and the
  question stands until she leaves the report, even if that's only for the help.
- The title line names the day. While she's under a rug, the sidebar says "Hidden." and when he last
  noticed her.
- A rug has a color of its own, and whoever or whatever is on its square is drawn in its place. A
  sausage is drawn over any door or gap. Prints are drawn in a gap that he doesn't know, but not
  over one that he does, or over a shut door. A lit rug, gap or basket has the lit floor's
  background.
- The sidebar's alibis count a shut door only if he's sure to see it again before his verdict. One
  can still be lost, but only if, by the crash, he notices her again, opens a door, comes to be in
  the thing's room or loses sight of a door from there, or the thing is moved; or if, by the
  verdict, she opens a door or he learns of a gap. So even "alibi, no route" can be lost, by his
  search at the wreck.
