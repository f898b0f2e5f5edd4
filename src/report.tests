import ./plays { game_after }

fn text_after(script: Str) -> Text {
  lines(game_after(script).owner.verdicts).map(line => line.text).join("\n")
}

test "a verdict lists its observations, and the reasoning cites them" {
  expect text_after("50. k 6h 4h 3l 5l 60.") == """
    YOU LOSE. Your name is clean, but your work isn't done.
    Broken: 1 of 5.  Blamed on the dog: 0.  Held against you: 0.

    The ship
     [1] 12:45  I saw the cat in the living room.
     [2] 12:45  I saw that the study door was shut.
     [3]  1:01  I heard the ship smash.
     [4]  1:03  I saw that the study door was shut.
     [5]  1:35  I found the ship below a high shelf in the study.
    The cat: I know of no route from the living room [1] to the ship, given [2][4]. Cleared.
    The dog: I know that he can't climb that high [5]. Cleared.
    Verdict: Neither could have done it. It must have been an accident.
    """
}

test "it says when she was caught in the act" {
  text = text_after("6l 3j 10.")
  expect text.starts_with("YOU LOSE. He's on to you")
  expect text.contains("[2] 12:09  I saw the cat knock the clock.")
  expect text.contains(
    "she was within reach of it [1]. And she was seen to knock it [2]. Not cleared."
  )
}

test "it gives the turns that a route takes, and how he knows of its gap" {
  text = text_after("50. k 6h 4h 60.")
  expect text.contains("[4]  1:35  I searched, and found the gap between the study and")
  expect text.contains(
    "from the living room [1] to the ship takes 9 turns, given [4], and she had 16."
  )
}

test "every square that a pet can be on has a name" {
  expect place(Spot(7, 1)) == "the gap between the study and the living room"
  expect place(Spot(10, 6)) == "the living room doorway"
  for spot in house.spots.filter(spot => spot.tile() != :wall) {
    expect place(spot).starts_with("the ")
  }
}
