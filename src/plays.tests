// Games written as the keys that the player presses, for the tests of several modules.
import ./game { Game }
import ./house { Spot }
import ./memory { Lesson }
import ./scene { Action }
import ./weekday { Weekday }

// A number repeats the key after it, and `.` stands for Space. So "2h3." is "hh   ".
pub fn keys(script: Str) -> Text {
  var typed = "", count = 0
  for char in script.chars {
    if char.to_digit(10) is some(digit) {
      count = 10 * count + digit
    } else if char != ' ' {
      typed.add((if char == '.' { " " } else { "{char}" }).repeat(max(count, 1)))
      count = 0
    }
  }

  typed
}

table action(key: Char) -> Action {
  'h'  => :move(:west)
  'j'  => :move(:south)
  'k'  => :move(:north)
  'l'  => :move(:east)
  'd'  => :drop
  'm'  => :meow
  else => :wait
}

pub fn actions(script: Str) -> List<Action> { keys(script).char_list().map(key => action(key)) }

pub fn game_after(script: Str, take noon: Game = Game.new()) -> Game {
  var game = noon
  for next in actions(script) { game.play(next) }
  game
}

// This day's noon, when he has seen her in these gaps on Friday.
pub fn noon_knowing(day: Weekday, gaps: [Spot]) -> Game {
  Game.new(day, gaps.map(gap => Lesson { gap, day: :friday, time: :turn(79), clue: :saw(:cat) }))
}

// She picks up a sausage from the kitchen counter at 12:26.
pub const fetch_sausage = "h 5j 8h 4j 4l 2j 2h"

// She takes it to the west end of the hall.
pub const sausage_to_the_hall = fetch_sausage + "k 2h 5k"

// She leaves it on the living room's rug at 4:09.
pub const sausage_on_the_rug = sausage_to_the_hall + "8l 2k 4l 200. d"

// He's at tea, and watches her push the teacup to the edge just as the dog starts to eat.
pub const teacup_at_tea = fetch_sausage + "6l 3k 3l 42. d 25. j"

// She leaves the clock teetering, and waits in the living room until 2:11. His slam of the bedroom
// door fells it at 2:13.
pub const clock_trap = "50. 6l 2j 2k 3h 68."

// She leaves the trophy teetering, and stays beside it. His slam fells it at 2:12, in front of him.
// The bedroom's rug is within her reach of it.
pub const trophy_trap = "85. h 5j 9l 3k 4l k 2h"

// The same trap, with a sausage. The dog is passing the trophy when the slam fells it at 4:55.
pub const baited_trap = sausage_to_the_hall + "190. 17l . 3k 4l k 2h j 2l d 5h 2j 3l 4j"

// The same trap on Sunday, with the teacup in the study and no rug near. His slam fells it at 2:29.
pub const teacup_trap = "k 5h 3j 4h"

// She leaves that trap for the bedroom, where he shuts her in.
pub const shut_in_the_bedroom = teacup_trap + "3l 3k 4l 6j 9l 4k 110."

// On Saturday, she knocks the teacup off from under the living room's rug, in front of him.
pub const knock_from_the_rug = "3j 3l 2k"

// The dog wags the trophy off, and leaves muddy prints in the bedroom.
pub const trophy_job = sausage_to_the_hall + "17l . 3k l k 3l d 3h 3j 4h . 4j 22."

pub const best_day = trophy_job
  + "4k 5h 5k 7l 2j 4h 2j 2m 3h 2j h j 10."  // The clock is left teetering.
  + "4h"  // She breaks the vase among the dog's prints. He comes out, and his slam fells the clock.
  + "k 5h 4j 4l 2j 4h 6k 13l 3j 2h j d"  // The second sausage goes beside the teacup.
  + "2l 3k 5h 6k 2h 12m"  // She meows through the study wall as it falls.
  + "7h 5l 35."  // He has left the study and shut it, so she goes in by the gap for the ship.

// The same day, but he sees her in the garden's gap at 1:19. She still wins.
pub const seen_in_the_gap = best_day.replace("22.", "j 2l 2h k 16.")

// She's cleared of all five, but the last is still on its shelf at six.
pub const late_day = "50. k 10h 8l 33."  // The ship, by the gap.
  + "5h 2j m 26. 2k 4l 7j 5h"  // The vase, after a meow from the shut study.
  + "k 3l 6k 4h 4j 3. m 4k 4l 6j 5l 3j 2h 2j 24."  // The teacup, in the same way.
  + "3j 9h 6l 3k 5l 3k 3l . l 5k 3l 3. d"  // A sausage beside the trophy, which he shuts in.
  + "3h 4j 9h 5k 7l 2j h"  // The clock is left teetering.
  + "2j 6h 2j 9l 3. k . k 3l 10. k"  // She holds the door for the dog, and nudges the trophy.
  + "18."  // The trophy falls at 5:57. When he goes in to look, his slam fells the clock.

// These two win their days, whichever gaps he knows.
pub const best_saturday = "12. h 5j 5l 6j 13h 9k l k h 7j 5l j 4l 2k 15. 3l d k 2l 2k 13h 2k 17l 3k"
  + "4l k 2h j 4. 3h 2j 9h 6. 6k 7l 3j 7h 4j 5l 28. 13h 3j 4l 3j 4h 6k 8l 3k 3. 4l d 28."

pub const best_sunday = "27. h 5j 8h 3j 4l 3j 4h 6k 8l 4k 2l k 2. d 2h 4j 8h 3k h 2k l j 19. l 2j h"
  + "6j 5l 2j 4. 5h 12k 4l k 11l 3j 7h 4j 73. j 4h k h d 13l 3k 5l k 3h j 49."

// These two press n at each report, so they're for a screen and not for `game_after`.
pub const to_saturday = best_day + "n"
pub const to_sunday = to_saturday + best_saturday + "n"

// On Saturday, she goes in by the kitchen's gap for the vase. He sees her leave by the garden's.
pub const vase_job = "52. h 6j 8h 4j 5l j 6. 6l 3k 4l"
