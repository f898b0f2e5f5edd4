import ./house { Spot }
import ./plays
import ./screens { screen_after }

test "the news tells her what he has noticed" {
  screen = screen_after("6l 3j 7.")
  expect screen.shows("12:07  You nudge the clock along. He saw that.")
  expect screen.shows("12:16  \"It was the cat.\"")
  expect screen_after("m").shows("he hears where you are")
  expect screen_after("60. m").shows("too far away to hear")
}

test "the news doesn't take what he noticed earlier for what he notices now" {
  screen = screen_after("m 6l j 52. j m")
  expect screen.shows("1:01  The clock teeters on the edge.")
  expect not screen.shows("edge. He saw that.")
  expect screen.shows("1:02  You meow, but he's too far away to hear.")
}

test "a gap that he has found is announced, and drawn differently" {
  screen = screen_after("k 5h")
  expect screen.shows("12:05  He now knows about the gap between the study and the living room.")
  expect screen.shows("@@><")
}

test "she can meow with a sausage in her mouth" {
  screen = screen_after(plays.sausage_to_the_hall + "5l m")
  expect screen.news()
    == ["12:26  You pick up a sausage.", "12:40  You meow, and he hears where you are."]
  expect screen.shows("Last noticed at 12:40.") and screen.shows("Clean paws. One sausage.")
}

test "she can nudge a thing with a sausage in her mouth" {
  screen = screen_after(plays.sausage_to_the_hall + "3l j 10. 2l")
  expect screen.news().has("12:50  You nudge the vase along. He saw that.")
  expect screen.shows("One sausage.")
}

test "the news of one turn comes in the order that it happened" {
  expect screen_after(plays.teacup_at_tea).news().last_items(3) == [
    "1:47  The teacup teeters on the edge. He saw that.",
    "1:47  The dog wolfs down the sausage, wagging wildly.",
    "1:47  CRASH! The dog's tail sweeps the teacup off.",
  ]
}

test "the news tells of a slam that fells a thing, and the map has its wreck" {
  screen = screen_after(plays.clock_trap + "2.")
  expect screen.news().last() == "2:13  CRASH! The slam of the door shakes the clock off."
  expect screen.square(Spot(17, 5)).glyph == "**"
}

test "the gaps that he finds at a wreck are told before his verdict" {
  screen = screen_after("33. h 5j 5l 3j 2h 2j 8.")
  expect screen.news().last_items(4) == [
    "12:51  CRASH! You send the teacup over.",
    "12:59  He now knows about the gap between the dining room and the garden.",
    "12:59  He now knows about the gap between the kitchen and the dining room.",
    "12:59  \"It could have been either, so the cat isn't in the clear.\"",
  ]
  expect screen.shows("Te teacup  x you or dog")
}
