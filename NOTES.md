# Notes

## Open questions
- The spec doesn't say what counts as a win when the owner can clear neither pet and nothing points
  to one of them. Here that leaves the cat under suspicion, so the day is lost. She wins whether he
  blames the dog or an accident, and the dog's share only sets her rank.
- "Only from things he saw or heard" is taken to leave him the plan of his own house, and what each
  pet can climb. The gaps in the walls aren't on that plan.

## Rules that must always hold
1. He knows only what he saw or heard. What I do out of his sight and hearing can't count against
   me, unless it leaves a trace that he finds.
2. He clears a pet exactly when the shortest route that he knows would take more turns than it had.
3. A pet that he has cleared is never blamed.
4. Every verdict lists the observations behind it. He really made each one, and they're enough to
   reach that verdict.
5. Every crash gets one verdict, and I win only if all five things are broken and no verdict
   points at me.
6. The day can be won, and the same keys always play out the same way.
