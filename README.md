# Blame the Dog

A stealth game for the terminal. You're a cat, and you mean to break five precious things between
noon and six. After each crash your owner thinks of where he last saw each pet, what it could climb
and whose prints are there. Build an alibi for all five, and read his reasoning at the end of the
day. Then do it again on Saturday and Sunday, when he remembers the gaps that he has found.

## Playing

    stet build
    tmp/main                  # needs a terminal of 80 by 24, with 256 colors
    tmp/main --ascii          # the same, without emoji
    tmp/main --day saturday   # or sunday: start there, with every gap known

| Key | What it does |
|-|-|
| Arrows, or h j k l | Walk, climb, open a door, nudge a thing or pick up a sausage |
| Space | Wait a turn, and wash your paws |
| d | Drop a sausage, which the dog will come for |
| m | Meow, so that he knows where you are |
| u | Undo a turn. At noon, go back to the previous day's report |
| e | End the day, and read his reasoning |
| r | At a report, press it twice to lose that day and play it again |
| n | At a won day's report, start the next day, or after Sunday a fresh Friday |
| ? | Help, with the tricks that you can use. The arrows scroll it |
| q | Quit |

Time passes only when you act. The lit squares are the ones that he can see, and bare floor is
dotted too. Walls, shut doors and a teetering thing's square keep their colors, whether or not he
can see them. With fewer than 256 colors, the map can't be trusted to show what's lit.

He also believes his own eyes. A pet's reach is the square that a thing falls from, and each square
beside it from which that pet could step onto it. If he can see all of those as it falls, and the
pet is on none, he clears that pet, whatever prints it left or nudges he saw. So if his own slam
fells a thing in front of him with nobody near, it's an accident. The sidebar's alibis leave this
out, and go by routes alone.

There's a rug, `%%`, in the living room and another in the bedroom. Step onto one and you're under
it, where he can't see you or what you do, though he still hears a meow. The dog is too big to hide.
Your owner can't tell an empty rug from one that you're under, so watching a thing fall doesn't
clear you if a rug is within your reach of it.

For a first job, wait until 12:50, when he has left the living room. Press Up once and Left ten
times, which takes you through a gap that he doesn't know about and sends the ship off its shelf.
Press Right eight times to get out again, and then e to read why it can't have been you.

## The weekend

Each day has the same house, with the things in new places and his chores in a new order. Accidents
puzzle him, so after a won Friday or Saturday he searches each room where he judged one, and finds
its gaps. He keeps every gap that he knows all weekend, however he learned it, and the map marks it
as `><`. Nothing else carries over, and nothing is saved when you quit.

## What's proved

The proofs are mostly about what he notices and how he reasons. None of them rules out a panic, or a
turn that never ends. They all leave out these, which are only tested:

- When he sleeps, and which squares he sees outside his own room. So it isn't proved that a wall or
  a shut door hides her.
- That each meow, nudge and knock is passed on to his senses, as the act of the right pet.
- Who can climb or step where, and that the rugs change no route.
- Which observations teach him a gap, and which doors he counts as shut for a journey. He should
  count one only if he saw it shut before and after, and never open in between.
- What the keys do and what the screen shows, including the sidebar and the report.

Within those limits, these are proved:

- **What he knows.** On each turn he remembers the pets, doors, nudges and knocks that are in his
  sight, any prints that he can see in a gap, every meow within ten squares, and every crash. As a
  thing falls, he notes that a pet is out of reach exactly when he sees all of its reach, and it's
  on none of it. The rugs make the only exceptions. Nothing else goes into his memory, apart from
  what he finds at a wreck, and nothing leaves it that day. Asleep, he only hears. Awake, he sees
  every square of his own room.
- **Rugs.** While she's under one, he doesn't see her, her nudges or her knocks, wherever he is. If
  there's a rug in her reach of a thing, he never notes that she was out of reach.
- **What carries over.** At the next noon he knows a gap exactly if he knew it the day before, or
  judged an accident in a room that has it. He recalls how he first learned of it, and that never
  counts as a sighting. Otherwise he knows only that the doors are shut, and what's in front of him.
  That undoing and replaying leave no trace is only tested, as are a start with `--day` and the
  order of his searches.
- **Searches.** At a wreck he finds the prints in that room that are within two squares of where the
  thing stood. He finds the room's gaps exactly when he has seen or heard her in it on the turn of
  the crash or since. That he walks there first is only tested.
- **Alibis.** He clears a pet for any of three reasons, and for no other. It can't climb to the
  spot, or he noted that it was out of reach, or no route that he knows fits in the turns that it
  had. That route is either from its last sighting to the crash, or from the crash to its next. Each
  route that he finds is a shortest one, going by the gaps that he knows and the doors that he
  counts as shut.
- **Blame.** A cleared pet is never blamed or left in doubt, and he calls it an accident exactly
  when both are cleared. If neither is, being seen to knock it off counts most, and then prints or
  a nudge that he saw. A tie is a doubt.
- **Evidence.** Every observation that a verdict lists is in his memory. That they're enough to
  reach it again is only tested, as is their order.
- **Within reach.** A sighting that he reasons from puts a pet at the crash exactly when it's on the
  turn of the crash, and within that pet's reach. That the report says "was within reach of it" just
  then is only tested.
- **One verdict for each crash.** Each broken thing has just one verdict, given or still to come,
  and no other thing has any. When the day ends at six, none is still to come.
- **The forecast** behind the sidebar's "alibi for 5". She's cleared if the thing falls from where
  it stands within those turns, on two conditions. He mustn't have noticed her again by the crash,
  and at his verdict he must still rule out every gap and door that the forecast did. NOTES.md lists
  what can spoil a forecast. It's only tested that nothing else can, and that a forecast shows an
  alibi when she has one.
- **Winning.** A day is won exactly when its verdicts have all five things falling by six, and none
  blames the cat or leaves her in doubt.
- **Light.** The map picks a lit background for a square exactly when he can see it, apart from
  walls, shut doors and a teetering thing's square. That it's drawn so, whatever is on the square,
  is only tested.

## What's only tested

These are set against plain models:

- His line of sight, from every square to every square, with any doors open.
- His whole memory on every turn, his searches and whom he clears, on 150 days of random play.
- Each verdict against what was really in his sight as the thing fell, and that this never clears
  the pet that knocked it off, on 150 days.
- Whom he blames when he can clear neither, going by what he really watched, and that he does no
  chore while a thing that he has seen teetering still is, on 150 days.
- Where both pets leave prints, and for how long, on random moves.
- Each sentence of his reasoning in the report, with its direction, turns and citations, on 80 days.
- That he says a pet was within reach just when it really was and he noticed it, on 120 days of all
  kinds.
- What he takes into the next day, against what really first told him of each gap, on 48 days.
- Undoing, replaying and going on, against playing only what still stands, on 6 random weekends.
- That r asks first, and that no other key loses more than one move, on random keys from four
  reports. That leaves out q, and n after a won Sunday, which don't ask.
- Every square's background on every turn of 12 days, and how gaps and shut doors are drawn on 12.

The forecasts of the half hour before each crash are set against its verdict, on 80 days and on the
turns around an alibi's end.

Those runs of 80 and 150 days are Fridays. All but the one on whom he blames are repeated on at
least 48 Saturdays and Sundays, with every choice of the gaps that he knows at noon. His memory,
whom he clears and the forecasts are also checked on 48 days when she keeps running for a rug.

These have examples:

- The dog, the doors, nudging, the order of his tasks, the news, the weekend's tally and the screen.
- That the shortest routes between all pairs of squares add up to what they did before the rugs.
- That each day can be won: Friday, and Saturday and Sunday with each of the eight choices of gaps
  that he could know. src/plays.tests has the winning days, which are spoilers.
