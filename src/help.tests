import ./screens { down, enter, screen_after }

test "the help opens on the rules and the legend, and takes no turns" {
  expect screen_after("?").shows("Break all five") and screen_after("?").shows("in his sight")
  expect screen_after("l ? l u" + each(".", enter, "?")) == screen_after("l")
}

test "the help says that it scrolls, and the arrows bring all of the weekend into view" {
  expect screen_after("?").shows("arrows scroll")
  text = screen_after("?" + down.repeat(10), is_ascii: each(true, false)).prose()
  expect text.contains("in his sight Win Friday, and n starts Saturday and then Sunday")
  expect text.contains("each night he searches every room where he judged one")
  expect text.contains("r asks whether to lose that day, and a second r replays it.")
  expect text.contains("--day sunday starts there, with every gap known. arrows scroll")
}

test "the help says that he goes by what he saw of a fall" {
  expect screen_after("?")
    .prose()
    .contains("as the thing fell, he could see every square that the pet could reach it from")
}

test "the help's first screen has the rug, among the tricks and in the legend" {
  screen = screen_after("?", is_ascii: each(true, false))
  expect screen.shows("- Step onto a rug, and he can't see you") and screen.shows("%% rug")
}
