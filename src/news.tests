import ./screens { screen_after }

test "the news tells her what he has noticed" {
  screen = screen_after("6l 3j 7.")
  expect screen.shows("12:07  You nudge the clock along. He saw that.")
  expect screen.shows("12:16  \"It was the cat.\"")
  expect screen_after("m").shows("he hears where you are")
  expect screen_after("60. m").shows("too far away to hear")
}

test "the news doesn't take what he noticed earlier for what he notices now" {
  screen = screen_after("m 6l j 52. j m")
  expect screen.shows("1:01  The clock teeters on the edge.")
  expect not screen.shows("edge. He saw that.")
  expect screen.shows("1:02  You meow, but he's too far away to hear.")
}

test "a gap that he has found is announced, and drawn differently" {
  screen = screen_after("k 5h")
  expect screen.shows("12:05  He now knows about the gap between the study and the living room.")
  expect screen.shows("@@><")
}
