import ./plays
import ./screens { screen_after }

test "the sidebar shows the time, and what he'll do next" {
  screen = screen_after("45.")
  expect screen.shows("12:45   315 turns left") and screen.shows(" 1:20 tea, dining room")
  expect not screen.shows("12:00 read")
}

test "the sidebar counts down to 1 turn left" {
  expect screen_after("358.").shows("5:58   2 turns left")
  expect screen_after("359.").shows("5:59   1 turn left")
}

test "the sidebar follows a crash from the alibi to the verdict" {
  expect screen_after("").shows("He can see you.")
    and screen_after("").shows("Cl clock   alibi for 5")
  expect screen_after("50.").shows("Last noticed at 12:45.")
  expect screen_after("6l 3j").shows("He heard the clock fall!")
  expect screen_after("6l 3j 7.").shows("Cl clock   x you're blamed")
}

test "the sidebar words each forecast and each verdict that spares her" {
  screen = screen_after("50.")
  expect screen.shows("Cl clock   no alibi") and screen.shows("Sh ship    alibi, no route")
  expect screen_after("50. k 10h 8l 60.").shows("Sh ship    + an accident")
  expect screen_after(plays.trophy_job + "60.").shows("Tr trophy  + dog blamed")
}

test "the sidebar warns of muddy paws until the last print" {
  expect screen_after("h 5j 7l 11h").shows("Muddy paws!")
  expect screen_after("h 5j 7l 12h").shows("Clean paws.")
}

test "the sidebar says that she's hidden, and when he last saw or heard her" {
  (script, time, status) = each(
    ("3j 3l", "12:06", "Hidden. Noticed at 12:05."),
    ("3j 3l 10.", "12:16", "Hidden. Noticed at 12:05."),
    ("3j 3l 10. m", "12:17", "Hidden. Noticed at 12:17."),
    ("3j 3l 10. m h", "12:18", "He can see you."),
  )
  screen = screen_after(script)
  expect screen.time() == time and screen.sidebar_row(1) == status
  expect screen.shows("12:17  You meow, and he hears where you are.") == script.contains("m")
}

test "he still goes to steady a thing that she has pushed back, and finds nothing to do" {
  pushed_back = "78. h 5j 2h j 2h k 2h j l"
  screen = screen_after(pushed_back)
  expect screen.time() == "1:34" and screen.shows("He'll steady the vase.")
  expect not screen.shows("vase!")
  expect screen_after(pushed_back + "7.").shows("He'll steady the vase.")

  arrived = screen_after(pushed_back + "8.")
  expect arrived.shows("His afternoon") and not arrived.shows("He tuts")
}
