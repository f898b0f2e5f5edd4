// Plays days with the rugs on the screen, to see what he makes of them.
import ./app { App }
import ./fixtures { bedroom_rug }
import ./game { Game }
import ./plays
import ./screens { Sitting, screen_after }

test "she stays hidden while he comes into the bedroom, naps and leaves" {
  var sitting = Sitting.new(App.new(is_ascii: true)), has_napped = false
  for turn in 107..=177 {
    screen = sitting.type_keys(if turn == 107 { "85. h 5j 9l 5k 2l" } else { "." })
    expect sitting.app.today.game.scene.turn == turn and screen.square(bedroom_rug).glyph == "@@"
    expect screen.shows("Hidden. Noticed at 1:38.")
    if sitting.app.today.game.owner.is_asleep { has_napped = true }
  }

  expect has_napped and sitting.app.today.game.owner.at.room() != :bedroom
}

test "if she hides after a crash, he doesn't search the room" {
  to_the_rugs_edge = "180. k 5h 4j m 4k 11l 4j 2h 2j"
  hidden = screen_after(to_the_rugs_edge + "h e").prose()
  expect hidden.contains("3:11 I heard the cat in the study.")
  expect hidden.contains("3:30 I heard the clock smash.") and not hidden.contains("I searched")
  expect hidden.contains("to the clock takes 27 turns") and hidden.contains("and she had 19.")
  expect hidden.contains("It must have been an accident.")

  seen = screen_after(to_the_rugs_edge + "e").prose()
  expect seen.contains("3:43 I saw the cat in the living room.")
  expect seen.contains("I searched, and found the gap between the study and the living room.")
  expect seen.contains("to the clock takes 17 turns") and seen.contains("Verdict: It was the cat.")
}

test "he doesn't see what she does from under a rug, but he sees what teeters" {
  noon = Game.starting_on(:saturday)
  screen = screen_after("3j 3l k 3.", noon)
  expect screen.shows("12:07  The teacup teeters on the edge.") and not screen.shows("He saw that.")
  expect screen.shows("12:10  He tuts, and moves the teacup back from the edge.")

  text = screen_after("3j 3l k 63. 2k e", noon).prose()
  expect text.contains("12:05 I saw the cat in the living room.")
  expect text.count("I saw the cat") == 1 and not text.contains("nudge")
  expect text.contains("1:12 I heard the teacup smash.")
  expect text.contains("to the teacup takes 1 turn, and she had 67.")
  expect text.contains("Verdict: It was the cat.")
}

test "the dog is seen on a rug" {
  text = screen_after(plays.sausage_on_the_rug + "4h 3j h 10. 4h e").prose()
  expect text.contains("4:31 I saw the dog in the living room.")
  expect text.contains("4:31 I heard the vase smash.")
  expect text.contains("and he had no time at all. Cleared.")
}
