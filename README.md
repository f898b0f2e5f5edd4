# Blame the Dog

This is a stealth game for the terminal. You're a cat, and you mean to break five precious things
between noon and six without being blamed. After each crash your owner thinks of where he last saw
each pet, what it could climb and whose prints are there. He goes only by what he saw or heard, so
you win by building alibis. At the end of the day, you read his reasoning.

## Starting

The game needs a terminal of 80 columns by 24 rows, with 256 colors. With fewer colors, the map
can't be trusted to show what he can see.

    stet build
    tmp/main                  # start on Friday
    tmp/main --ascii          # the same, without emoji
    tmp/main --day saturday   # or sunday: start there, with every gap known

## A first job

1. The first screen is the help. Press Space to close it.
2. Press Space 50 more times, until the clock says 12:50. He has left the living room by then.
3. Press Up once and Left ten times. That takes you through a gap in the wall that he doesn't know
   about, and sends the ship off its shelf.
4. Press Right eight times to get out again, and then e to end the day.

The report says that you lose, since four things are still whole. But it clears you of the ship:

    The ship
     [1] 12:45  I saw the cat in the living room.
     [2] 12:45  I saw that the study door was shut.
     [3]  1:01  I heard the ship smash.
     [4]  1:03  I saw that the study door was shut.
     [5]  1:35  I found the ship below a high shelf in the study.
    The cat: I know of no route from the living room [1] to the ship, given
    [2][4]. Cleared.
    The dog: I know that he can't climb that high [5]. Cleared.
    Verdict: Neither could have done it. It must have been an accident.

## How to play

| Key | What it does |
|-|-|
| Arrows, or h j k l | Walk, climb, open a door, nudge a thing or pick up a sausage. |
| Space | Wait a turn, and wash your paws. |
| d | Drop a sausage, which the dog will come for. |
| m | Meow, so that he knows where you are. |
| u | Undo a turn. At noon, go back to the previous day's report. |
| e | End the day, and read his reasoning. |
| r | At a report, press it twice to lose that day and play it again. |
| n | At a won day's report, start the next day, or after Sunday a fresh Friday. It doesn't ask. |
| ? | Open the help, which has the tricks that you can use. The arrows scroll it. |
| q | Quit at once. Nothing is saved. |

Time passes only when you act. The lit squares are the ones that he can see, and lit floor is dotted
too. The sidebar shows how your alibi for each thing stands now, going by routes alone.

**He clears a pet** if it can't climb to the spot, or if the shortest route that he knows would take
more turns than it had. He also believes his own eyes. A pet's reach is the square that a thing
falls from, and each square beside it from which that pet could step onto it. If he can see all of
those as the thing falls, and the pet is on none, he clears that pet.

**You win the day** if he puts all five crashes down to the dog or to an accident. When he can clear
neither pet, being seen to knock the thing off counts most, and then prints within two squares or a
nudge that he saw. A tie leaves you in doubt, and a doubt loses the day.

**You can hide** under a rug, `%%`, by stepping onto it. There he can't see you or what you do,
though he still hears a meow. He can't tell an empty rug from one that you're under, so watching a
thing fall doesn't clear you if a rug is within your reach of it.

**The weekend goes on** to Saturday and Sunday, in the same house, with the things in new places and
his chores in a new order. Accidents puzzle him, so after a won Friday or Saturday he searches each
room where he judged one, and finds its gaps. He keeps every gap that he knows all weekend, however
he learned it, and the map marks it as `><`.

## What's proved

The compiler proves these for any play. The proofs don't rule out a panic or a turn that never ends,
and they take on trust the parts that the next section names.

- On each turn he learns only what he can see or hear, or finds at a wreck, and he forgets none of
  it that day. He never sees you under a rug. He takes only gaps into the next day.
- He clears a pet for the three reasons above and no other, and each route that he finds is a
  shortest one. A cleared pet is never blamed or doubted. If he clears neither, he weighs them as
  above.
- Every observation that a verdict lists is in his memory.
- Each broken thing has one verdict, given or still to come. A day is won exactly when its verdicts
  have all five things falling by six, and none blames or doubts you.
- An alibi that's forecast for the sidebar holds, so long as the thing isn't moved, he doesn't
  notice you again by the crash, and he still rules out the same gaps and doors at his verdict.
- The map picks a lit background for just the squares that he can see, apart from walls, shut doors
  and a teetering thing's square.

## What's only tested

These are checked by examples, and many also on days of random play against plain models.

- Tests check what the proofs rely on: when he sleeps, what he can see outside his own room, and who
  can climb or step where. They also check that each meow, nudge and knock reaches his senses as the
  right pet's, what teaches him a gap, and which doors he counts as shut.
- They check that a verdict's observations are enough to reach it again, that the sidebar shows an
  alibi when you have one, and that undoing or replaying leaves no trace.
- They check how the pets and the owner move, what the keys do, and what the screen really shows,
  including the map and the words of the report.
- They check that each day can be won, whichever gaps he has brought to it. The winning days are in
  src/plays.tests, and are spoilers.

`stet prove` and `stet test --scripts` run the checks. NOTES.md has the rest of the rules.
