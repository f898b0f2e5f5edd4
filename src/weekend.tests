// Plays from one day into the next on the screen, to see what carries over.
import ./fixtures { garden_gap, kitchen_gap, study_gap }
import ./game { Game }
import ./house { Spot }
import ./plays { best_day, best_saturday, best_sunday, to_saturday, to_sunday, vase_job }
import ./screens { Screen, end_key, screen_after }
import ./weekday { Weekday }

// The gaps that the map marks as known.
fn marked_gaps(screen: Screen) -> List<Spot> {
  [study_gap, garden_gap, kitchen_gap].filter(gap => screen.square(gap).glyph == "><")
}

test "n goes on from a won Friday, and u goes back and takes back the night's search" {
  friday = screen_after(best_day)
  expect friday.row(4).contains("Tonight he'll search the living room and the study.")
  expect friday.shows("r play again  n next day  q quit")

  noon = screen_after(to_saturday)
  expect noon.row(0) == "BLAME THE DOG   Saturday" and noon.shows("12:00   360 turns left")
  expect marked_gaps(noon) == [study_gap] and noon.shows("Sh ship    alibi for 10")
  expect ["12:00 read", "12:40 dishes", " 1:20 letters"].all(chore => noon.shows(chore))
  expect not noon.shows("CRASH!")

  expect screen_after(to_saturday + "u") == friday
  undone = screen_after(to_saturday + "2u")
  expect undone == screen_after(best_day + "u") and marked_gaps(undone) == []
  expect undone.row(0) == "BLAME THE DOG   Friday" and undone.shows("4:32   88 turns left")
}

test "n does nothing during play" {
  script = each("", "3l", to_saturday[..], best_day + "u")
  expect screen_after(script + "n") == screen_after(script)
}

test "a lost day leads nowhere, and r replays it with just what he knew at its noon" {
  set_time_limit(120s)
  lost = to_saturday + vase_job + "e"
  text = screen_after(lost).prose()
  expect text.contains("1:32 I heard the vase smash.")
    and text.contains("takes 28 turns, and she had 8.")
  expect text.contains("It must have been an accident.") and text.contains("Broken: 1 of 5.")
  expect not text.contains("Tonight") and text.contains("r play again q quit")
  expect screen_after(lost + "u 10.")
    .shows("1:46  He now knows about the gap between the dining room and the garden.")

  expect screen_after(lost + "n") == screen_after(lost)
  expect screen_after(lost + "r r") == screen_after(to_saturday)
  expect screen_after(lost + "r r u") == screen_after(best_day)
}

test "the whole weekend can be won, and then n starts a fresh Friday" {
  set_time_limit(120s)
  expect screen_after(to_saturday + best_saturday)
    .shows("Tonight he'll search the study, the bedroom and the living room.")
  noon = screen_after(to_sunday)
  expect noon.row(0) == "BLAME THE DOG   Sunday" and marked_gaps(noon) == [study_gap, kitchen_gap]

  won = screen_after(to_sunday + best_sunday)
  expect won.row(4).contains("The weekend is yours. The dog took the blame for 7 of 15.")
  expect not won.shows("Tonight") and won.shows("n new weekend")
  expect screen_after(to_sunday + best_sunday + each("n", "n u")) == screen_after("")
}

test "a gap that he found in the night spoils the next day's alibi" {
  text = screen_after(to_saturday + "50. k 5h 3j 5h e").prose()
  expect text.contains(
    "[1] Fri night I searched, and found the gap between the study and the living room."
  )
  expect text.contains("1:04 I heard the ship smash.")
  expect text.contains(
    "from the living room [2] to the ship takes 12 turns, given [1], and she had 19."
  )
  expect text.contains("Verdict: It was the cat.")
}

test "he keeps a gap that he saw her in, and cites that sighting" {
  to_noon = plays.seen_in_the_gap + "n"
  expect marked_gaps(screen_after(to_noon)) == [study_gap, garden_gap]

  text = screen_after(to_noon + "150. h 5j 5l 5j 5l 2k m 2j 5h 4k 5h 4k 5l e").prose()
  expect text.contains(
    "[1] Fri 1:19 I saw the cat in the gap between the dining room and the garden."
  )
  expect text.contains("[3] 2:54 I heard the cat in the garden. [4] 3:19 I heard the teacup smash.")
  expect text.contains(
    "from the garden [3] to the teacup takes 23 turns, given [1], and she had 25."
  )
  expect text.contains("Verdict: It could have been either")
}

test "on a later start he has searched every room, and there's no earlier day to go back to" {
  (day, night) = each((Weekday.saturday, "Fri night"), (Weekday.sunday, "Sat night"))
  noon = Game.starting_on(day)
  expect marked_gaps(screen_after("", noon)) == [study_gap, garden_gap, kitchen_gap]
  expect screen_after(each("u", "e r r", "e r r u"), noon) == screen_after("", noon)
  expect screen_after(if day == :saturday { "k 5h 3j 5h e" } else { "k 7h 3j 3h e" }, noon)
    .prose()
    .contains("[1] {night} I searched, and found the gap between the study and the living room.")
}

test "a trick that works after Friday fails when he has searched every room" {
  (script, noon) = (vase_job + "e", Game.starting_on(:saturday))
  text = screen_after(script, noon).prose()
  expect text.contains(
    "[1] Fri night I searched, and found the gap between the kitchen and the dining room."
  )
  expect text.contains("takes 6 turns, given [1], and she had 8.")
  expect screen_after(script + end_key, noon).shows("Verdict: It was the cat.")
}

test "a shorter weekend counts just the days that were played, and is followed by a Friday" {
  set_time_limit(120s)
  (day, script, tally) = each(
    (Weekday.saturday, best_saturday + "n" + best_sunday, "4 of 10"),
    (Weekday.sunday, best_sunday, "2 of 5"),
  )
  noon = Game.starting_on(day)
  expect screen_after(script, noon)
    .shows("The weekend is yours. The dog took the blame for {tally}.")
  expect screen_after(script + "n u", noon) == screen_after("")
}
