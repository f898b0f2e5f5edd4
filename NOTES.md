# Notes

## Open questions
- On the turn that she knocks a thing off, is the dog where he was before his step, or after? Here
  the pets move together, as they do for every sighting, so it's after. That can change the
  reasoning on the dog, but not the verdict: if he sees all of the dog's reach, he sees her do it.

## Rules that must always hold
1. He knows only what he saw or heard. What I do out of his sight and hearing can't count against
   me, unless it leaves a trace that he finds.
2. He clears a pet exactly when it can't climb to the spot, or the shortest route that he knows
   would take more turns than it had, or he could see that it wasn't within reach as the thing fell.
   That last never clears the pet that knocked it off, and never rests on a square that he couldn't
   see.
3. A pet that he has cleared is never blamed or doubted.
4. Every verdict lists the observations behind it. He really made each one, and they're enough to
   reach that verdict.
5. Every crash gets one verdict, and I win only if all five things are broken by six and no
   verdict points at me.
6. The day can be won, and the same keys always play out the same way.

## Other rules that a player would notice
- A turn is a minute, and the day has 360. It ends early at the fifth verdict. A crash just before
  six is still investigated, while the cat sits still. Whatever falls meanwhile gets a verdict too,
  but doesn't count as broken.
- The house and his timetable are the same every day. A refused move takes no turn.
- Pets climb one level at a time and jump down any number. The dog gets onto low furniture only, and
  can't open doors or use gaps. The cat can open a door, but not shut it. Nobody blocks anybody,
  but she can't push a thing toward the square that the dog is on.
- He sees all of his own room, and in a straight line through open doorways. Asleep he sees nothing,
  but still hears. A meow carries 10 squares, and a crash is heard everywhere. Ranges are counted
  along rows and columns.
- He judges a crash after three turns at the wreck, and never reopens a verdict. Crashes come before
  steadying what he has seen teetering, and that before his chores. He takes each kind in the order
  that he noticed them.
- He knows his house's plan and what each pet can climb, but not the gaps.
- A pet's reach is the square that the thing fell from, and each square beside it from which that
  pet could step onto it. His routes go to and from those squares.
- A pet is cleared by either journey: from its last sighting to the crash, or from the crash to its
  next sighting. Hearing a meow counts as a sighting. A route counts steps alone, with nothing for
  opening a door or for the knock.
- Whatever fells a thing, he judges each pet's reach separately. For a paw or a tail, he goes by
  what he could see before his own move on that turn. For his slam, it's after his step, with the
  door shut. He gives that as his reason only where climbing and routes don't clear the pet.
- Apart from that, he doesn't go by where a pet wasn't. A route may cross a room that he was
  watching.
- He counts a door as shut for a journey only if he saw it shut before and after, and never open in
  between. He doesn't go and look at a door before he judges. He slams each door behind him, unless
  a pet is in it.
- He learns of a gap by seeing or hearing the cat in it, or seeing her prints in it. If he notices
  her in a wreck's room on any turn from the crash's to the verdict's, he searches that room and
  finds its gaps. A doorway isn't in the room.
- If only one pet has no alibi, he blames it. If neither has, being seen to knock the thing off
  counts most, and then prints within two squares or having been seen to nudge it. A tie is a doubt,
  and a doubt loses the day. She wins whether he blames the dog or an accident, and the dog's share
  only sets her rank.
- Muddy paws leave 12 prints, which last 60 turns. Only the cat washes.
- There are two sausages, and she carries one at a time. The dog eats for 5 turns, and his tail
  topples what's teetering on low furniture beside him. A slam topples what's teetering within 4
  squares.
- The sidebar's alibis go by routes alone, as things stand now, and count a shut door only if he's
  sure to see it again before his verdict. One can still be lost, but only if, by the crash, he
  notices her again, opens a door, comes to be in the thing's room or loses sight of a door from
  there, or the thing is moved; or if, by the verdict, she opens a door or he learns of a gap.
