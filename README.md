# Blame the Dog

A stealth game for the terminal. You're a cat, and you mean to break five precious things between
noon and six. After each crash your owner thinks of where he last saw each pet, what it could climb
and whose prints are there. Build an alibi for all five, and read his reasoning at the end of the day.

## Playing

    stet build
    tmp/main            # needs a terminal of 80 by 24
    tmp/main --ascii    # the same, without emoji

| Key | What it does |
|-|-|
| Arrows, or h j k l | Walk, climb, open a door, nudge a thing or pick up a sausage |
| Space | Wait a turn, and wash your paws |
| d | Drop a sausage, which the dog will come for |
| m | Meow, so that he knows where you are |
| u | Undo a turn |
| e | End the day, and read his reasoning. After that, r starts again |
| ? | Help, with the tricks that you can use |
| q | Quit |

Time passes only when you act. The lit, dotted squares are the ones that he can see.

For a first job, wait until 12:50, when he has left the living room. Press Up once and Left ten
times, which takes you through a gap that he doesn't know about and sends the ship off its shelf.
Press Right eight times to get out again, and then e to read why it can't have been you.

## What's proved

- A pet is cleared exactly when it can't climb to the spot, or no route that he knows would get it
  there from its last sighting, or on to its next, in the turns that it had. This rests on a proof
  that the route he finds is a real one, and that there's none shorter.
- A cleared pet is never blamed or left in doubt, and he calls it an accident exactly when both are
  cleared.
- Every observation that a verdict lists is in the memory that he judged from.
- A set of verdicts is a win exactly when it covers all five things, and none blames the cat or
  leaves her in doubt.

## What's only tested

- What he sees and hears, and that nothing else gets into his memory.
- What the clearing rule is fed: who can step where, the squares from which a thing can be reached,
  and which gaps he knows and which doors he counts as shut. A plain model checks these on 150 days
  of random play.
- That a verdict's observations are enough to reach it again, and that every crash gets one verdict.
- How prints and witnessing decide between two pets that have no alibi.
- The dog, the doors, nudging, undo, the screen and the wording of the report.
- That the day can be won. src/plays.tests has a winning day, which is a spoiler.
