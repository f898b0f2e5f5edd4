// Games written as the keys that the player presses, for the tests of several modules.
import ./game { Game }
import ./scene { Action }

// A number repeats the key after it, and `.` stands for Space. So "2h3." is "hh   ".
pub fn keys(script: Str) -> Text {
  var typed = "", count = 0
  for char in script.chars {
    if char.to_digit(10) is some(digit) {
      count = 10 * count + digit
    } else if char != ' ' {
      typed.add((if char == '.' { " " } else { "{char}" }).repeat(max(count, 1)))
      count = 0
    }
  }

  typed
}

table action(key: Char) -> Action {
  'h'  => :move(:west)
  'j'  => :move(:south)
  'k'  => :move(:north)
  'l'  => :move(:east)
  'd'  => :drop
  'm'  => :meow
  else => :wait
}

pub fn game_after(script: Str) -> Game {
  var game = Game.new()
  for key in keys(script).chars { game.play(action(key)) }
  game
}
