# Notes

## Open questions
None.

## Rules that must always hold
1. He knows only what he saw or heard. What I do out of his sight and hearing can't count against
   me, unless it leaves a trace that he finds.
2. He clears a pet exactly when it can't climb to the spot, or the shortest route that he knows
   would take more turns than it had, or he could see that it wasn't within reach as the thing fell.
   That last never clears the pet that knocked it off, and never rests on a square that he couldn't
   see.
3. A pet that he has cleared is never blamed or doubted.
4. Every verdict lists the observations behind it. He really made each one, and they're enough to
   reach that verdict.
5. Every crash gets one verdict, and I win only if all five things are broken by six and no
   verdict points at me.
6. Each day can be won, whichever gaps he knows at its noon, and the same keys always play out the
   same way.
7. He brings only gaps from earlier days, and nothing from play that I undid or replayed. No earlier
   day's sighting, door, nudge, print or crash counts today.
8. He never sees me while I'm under a rug.
9. The rugs make no route longer or shorter.
10. Every square that I could step onto is lit exactly when he can see it, whatever is on it. Walls,
    shut doors and a teetering thing's square keep their colors.
11. He says that he knows a pet was within reach only if he noticed it there on the turn of the
    crash.

## Other rules that a player would notice
- A turn is a minute, and the day has 360. It ends early at the fifth verdict. A crash just before
  six is still investigated, while the cat sits still. Whatever falls meanwhile gets a verdict too,
  but doesn't count as broken.
- A refused move takes no turn.
- Friday, Saturday and Sunday have the same house and rules, and each noon starts with the doors
  shut, two sausages and no prints. The title line names the day. The things start on these squares,
  as (column, row) from the map's top left corner:

  | | ship | clock | trophy | vase | teacup |
  |-|-|-|-|-|-|
  | Friday | (3, 1) | (17, 3) | (22, 4) | (7, 8) | (13, 11) |
  | Saturday | (3, 4) | (22, 4) | (17, 3) | (13, 11) | (14, 4) |
  | Sunday | (23, 4) | (7, 8) | (12, 2) | (17, 4) | (2, 4) |

- Each chore has the same square every day, and 40 minutes.
  - Friday: read, weed, tea, nap, dishes, letters, radio, dress, supper.
  - Saturday: read, dishes, letters, weed, nap, tea, dress, radio, supper.
  - Sunday: read, dress, weed, letters, tea, nap, dishes, radio, supper.
- Pets climb one level at a time and jump down any number. The dog gets onto low furniture only, and
  can't open doors or use gaps. The cat can open a door, but not shut it. Nobody blocks anybody,
  but she can't push a thing toward the square that the dog is on.
- He sees all of his own room, and in a straight line through open doorways. Asleep he sees nothing,
  but still hears. A meow carries 10 squares, and a crash is heard everywhere. Ranges are counted
  along rows and columns.
- Every day there's a rug at (14, 5) in the living room, and one at (21, 3) in the bedroom. The cat
  is under one whenever she's on its square. He then sees neither her nor what she does, even if
  he's standing on it, but he hears her meow. The dog is seen there as he is anywhere. For walking,
  routes, prints, sausages, wrecks and lines of sight, a rug is plain floor.
- The map draws a rug as `%%` in a color of its own, unless someone or something is on its square.
  While she's under one, the sidebar says "Hidden." and when he last noticed her.
- In his sight, a rug, a gap and the dog's basket have the lit floor's background.
- Prints aren't drawn over a shut door, or over the `><` of a gap that he knows. They are in a gap
  that he doesn't know. A sausage is drawn over any door or gap.
- He judges a crash after three turns at the wreck, and never reopens a verdict. Crashes come before
  steadying what he has seen teetering, and that before his chores. He takes each kind in the order
  that he noticed them. He still goes to check a thing that she has pushed back from the edge.
- He knows his house's plan and what each pet can climb, but at Friday's noon he knows no gap.
- A pet's reach is the square that the thing fell from, and each square beside it from which that
  pet could step onto it. His routes go to and from those squares.
- A pet is cleared by either journey: from its last sighting to the crash, or from the crash to its
  next sighting. Hearing a meow counts as a sighting. A route counts steps alone, with nothing for
  opening a door or for the knock. If he noticed a pet within reach on any turn but the crash's, he
  says that his shortest route "takes no turns".
- Whatever fells a thing, he judges each pet's reach separately. For a paw or a tail, he goes by
  what he could see before his own move on that turn. For his slam, it's after his step, with the
  door shut. He gives that as his reason only where climbing and routes don't clear the pet.
- He can't tell an empty rug from one that she's under. So if there's a rug in her reach, watching
  the thing fall doesn't show him that she was out of reach, wherever she really is. That goes for
  a fall from (21, 4) or (14, 4), even if she never hid. Seeing her elsewhere on that turn still
  clears her, by the route. For the dog, a rug hides nothing.
- When she knocks a thing off, the dog is where that turn's step leaves him.
- Apart from that, he doesn't go by where a pet wasn't. A route may cross a room that he was
  watching.
- He counts a door as shut for a journey only if he saw it shut before and after, and never open in
  between. He doesn't go and look at a door before he judges. He slams each door behind him, unless
  a pet is in it.
- He learns of a gap by seeing or hearing the cat in it, or seeing her prints in it. If he notices
  her in a wreck's room on any turn from the crash's to the verdict's, he searches that room and
  finds its gaps. A doorway isn't in the room.
- After a won Friday or Saturday, he searches each room where he judged an accident, and finds its
  gaps. The report names each room once, in the verdicts' order, even if it has no gap to find.
- He keeps every gap that he knows all weekend, however he learned it. From noon the map marks it,
  and verdicts and the sidebar's alibis count it.
- A verdict that cites such a gap lists the observation by which he first learned of it, in its
  usual words, at a time such as "Fri 1:19" or "Fri night". Those come ahead of today's, oldest
  first, and a night's are in the order that he searched the rooms.
- At a won day's report, n starts the next day, or after Sunday a fresh Friday with nothing
  remembered and nothing to undo. Otherwise it does nothing. At noon, u goes back to the previous
  day's report if I played that day, which takes back the night's search.
- At any report, the first r only changes the key line, to ask. A second r replays that day from its
  noon, with just what he knew then, and can't be undone. Meanwhile every other key does what it
  usually does, and the question stands until I leave the report, even if that's only for the help.
- A won Sunday's report counts the dog's share of the won days that led there. A rank goes by its
  own day alone.
- Nothing is saved. `--day saturday` or `--day sunday` starts there, with him having searched every
  room the night before. Any other value but `friday` is refused with exit code 2.
- If only one pet has no alibi, he blames it. If neither has, being seen to knock the thing off
  counts most, and then prints within two squares or having been seen to nudge it. A tie is a doubt,
  and a doubt loses the day. She wins whether he blames the dog or an accident, and the dog's share
  only sets her rank.
- Muddy paws leave 12 prints, which last 60 turns. Only the cat washes, and she can do it while she
  stands in mud.
- There are two sausages, and she carries one at a time. The dog eats for 5 turns, and his tail
  topples what's teetering on low furniture beside him. A slam topples what's teetering within 4
  squares.
- The sidebar's alibis go by routes alone, as things stand now, and count a shut door only if he's
  sure to see it again before his verdict. One can still be lost, but only if, by the crash, he
  notices her again, opens a door, comes to be in the thing's room or loses sight of a door from
  there, or the thing is moved; or if, by the verdict, she opens a door or he learns of a gap. So
  even "alibi, no route" can be lost, by his search at the wreck.
