import random
import extra/tui { Event }
import ./fixtures { bedroom_rug, garden_gap, kitchen_gap, study_gap }
import ./house { Spot }
import ./plays { best_day, best_saturday, best_sunday, vase_job }
import ./screens { Screen, Sitting, down, end_key, left, right, screen_after, up }
import ./weekday { Weekday }

test "the arrows and h, j, k and l move her" {
  expect screen_after(each("l", right)).shows("----@@")
  expect screen_after(each("h", left)).shows("@@----")
  expect screen_after(each("k 4h", up + "4h")).shows("--  @@")
  expect screen_after(each("j k", down + "k")).shows("--@@--")
}

test "a refused move says why, until the next move" {
  expect screen_after("2k").shows("That's a wall.")
  expect not screen_after("2k j").shows("That's a wall.")
}

test "e ends the day and shows his reasoning, and r twice starts again" {
  expect screen_after("6l 3j e").shows("Verdict: It was the cat.")
  expect screen_after("6l 3j e r r") == screen_after("")
}

test "u takes back a turn, or the ending of the day, and a refused move isn't a turn" {
  expect screen_after("6l 3j 2u") == screen_after("6l j")
  expect screen_after("6l j e u") == screen_after("6l j")
  expect screen_after("2k u") == screen_after("") and screen_after("2u") == screen_after("")
}

test "any keys can be pressed on a screen of any size" (columns: u8, rows: u8, choices: List<u8>) {
  var sitting = Sitting.new(App {}, (Int(columns), Int(rows)))
  _ = sitting.screen()
  for choice in choices.first_items(30) {
    events = sitting.session.active_events()
    _ = sitting.send(events[choice % events.size])
  }
}

test "a winning day ends in a report that scrolls to the last verdict" {
  expect screen_after(best_day).shows("YOU WIN. Rank: Criminal Mastermind.")
  expect screen_after(best_day + end_key).shows("I heard the ship smash.")
}

test "the title line names the day" { expect screen_after("").row(0) == "BLAME THE DOG   Friday" }

// The gaps that the map marks as known.
fn marked_gaps(screen: Screen) -> List<Spot> {
  [study_gap, garden_gap, kitchen_gap].filter(gap => screen.square(gap).glyph == "><")
}

const to_saturday = best_day + "n"
const to_sunday = to_saturday + best_saturday + "n"

test "n goes on from a won Friday, and u goes back and takes back the night's search" {
  friday = screen_after(best_day)
  expect friday.row(4).contains("Tonight he'll search the living room and the study.")
  expect friday.shows("r play again  n next day  q quit")

  noon = screen_after(to_saturday)
  expect noon.row(0) == "BLAME THE DOG   Saturday" and noon.shows("12:00   360 turns left")
  expect marked_gaps(noon) == [study_gap] and noon.shows("Sh ship    alibi for 10")
  expect ["12:00 read", "12:40 dishes", " 1:20 letters"].all(chore => noon.shows(chore))
  expect not noon.shows("CRASH!")

  expect screen_after(to_saturday + "u") == friday
  undone = screen_after(to_saturday + "2u")
  expect undone == screen_after(best_day + "u") and marked_gaps(undone) == []
  expect undone.row(0) == "BLAME THE DOG   Friday" and undone.shows("4:32   88 turns left")
}

test "a gap that he found in the night spoils the next day's alibi" {
  text = screen_after(to_saturday + "50. k 5h 3j 5h e").prose()
  expect text.contains(
    "[1] Fri night I searched, and found the gap between the study and the living room."
  )
  expect text.contains("1:04 I heard the ship smash.")
  expect text.contains(
    "from the living room [2] to the ship takes 12 turns, given [1], and she had 19."
  )
  expect text.contains("Verdict: It was the cat.")
}

test "a lost day leads nowhere, and r replays it with just what he knew at its noon" {
  set_time_limit(120s)
  lost = to_saturday + vase_job + "e"
  text = screen_after(lost).prose()
  expect text.contains("1:32 I heard the vase smash.")
    and text.contains("takes 28 turns, and she had 8.")
  expect text.contains("It must have been an accident.") and text.contains("Broken: 1 of 5.")
  expect not text.contains("Tonight") and text.contains("r play again q quit")
  expect screen_after(lost + "u 10.")
    .shows("1:46  He now knows about the gap between the dining room and the garden.")

  expect screen_after(lost + "n") == screen_after(lost)
  expect screen_after(lost + "r r") == screen_after(to_saturday)
  expect screen_after(lost + "r r u") == screen_after(best_day)
}

test "n does nothing during play" {
  script = each("", "3l", to_saturday[..], best_day + "u")
  expect screen_after(script + "n") == screen_after(script)
}

test "he keeps a gap that he saw her in, and cites that sighting" {
  to_noon = plays.seen_in_the_gap + "n"
  expect marked_gaps(screen_after(to_noon)) == [study_gap, garden_gap]

  text = screen_after(to_noon + "150. h 5j 5l 5j 5l 2k m 2j 5h 4k 5h 4k 5l e").prose()
  expect text.contains(
    "[1] Fri 1:19 I saw the cat in the gap between the dining room and the garden."
  )
  expect text.contains("[3] 2:54 I heard the cat in the garden. [4] 3:19 I heard the teacup smash.")
  expect text.contains(
    "from the garden [3] to the teacup takes 23 turns, given [1], and she had 25."
  )
  expect text.contains("Verdict: It could have been either")
}

test "the whole weekend can be won, and then n starts a fresh Friday" {
  set_time_limit(120s)
  expect screen_after(to_saturday + best_saturday)
    .shows("Tonight he'll search the study, the bedroom and the living room.")
  noon = screen_after(to_sunday)
  expect noon.row(0) == "BLAME THE DOG   Sunday" and marked_gaps(noon) == [study_gap, kitchen_gap]

  won = screen_after(to_sunday + best_sunday)
  expect won.row(4).contains("The weekend is yours. The dog took the blame for 7 of 15.")
  expect not won.shows("Tonight") and won.shows("n new weekend")
  expect screen_after(to_sunday + best_sunday + each("n", "n u")) == screen_after("")
}

test "on a later start he has searched every room, and there's no earlier day to go back to" {
  (day, night) = each((Weekday.saturday, "Fri night"), (Weekday.sunday, "Sat night"))
  noon = Game.starting_on(day)
  expect marked_gaps(screen_after("", noon)) == [study_gap, garden_gap, kitchen_gap]
  expect screen_after(each("u", "e r r", "e r r u"), noon) == screen_after("", noon)
  expect screen_after(if day == :saturday { "k 5h 3j 5h e" } else { "k 7h 3j 3h e" }, noon)
    .prose()
    .contains("[1] {night} I searched, and found the gap between the study and the living room.")
}

test "a trick that works after Friday fails when he has searched every room" {
  (script, noon) = (vase_job + "e", Game.starting_on(:saturday))
  text = screen_after(script, noon).prose()
  expect text.contains(
    "[1] Fri night I searched, and found the gap between the kitchen and the dining room."
  )
  expect text.contains("takes 6 turns, given [1], and she had 8.")
  expect screen_after(script + end_key, noon).shows("Verdict: It was the cat.")
}

test "a shorter weekend counts just the days that were played, and is followed by a Friday" {
  set_time_limit(120s)
  (day, script, tally) = each(
    (Weekday.saturday, best_saturday + "n" + best_sunday, "4 of 10"),
    (Weekday.sunday, best_sunday, "2 of 5"),
  )
  noon = Game.starting_on(day)
  expect screen_after(script, noon)
    .shows("The weekend is yours. The dog took the blame for {tally}.")
  expect screen_after(script + "n u", noon) == screen_after("")
}

test "she stays hidden while he comes into the bedroom, naps and leaves" {
  var sitting = Sitting.new(App { is_ascii: true }), has_napped = false
  for turn in 107..=177 {
    screen = sitting.type_keys(if turn == 107 { "85. h 5j 9l 5k 2l" } else { "." })
    expect sitting.app.game.scene.turn == turn and screen.square(bedroom_rug).glyph == "@@"
    expect screen.shows("Hidden. Noticed at 1:38.")
    if sitting.app.game.owner.is_asleep { has_napped = true }
  }

  expect has_napped and sitting.app.game.owner.at.room() != :bedroom
}

test "if she hides after a crash, he doesn't search the room" {
  to_the_rugs_edge = "180. k 5h 4j m 4k 11l 4j 2h 2j"
  hidden = screen_after(to_the_rugs_edge + "h e").prose()
  expect hidden.contains("3:11 I heard the cat in the study.")
  expect hidden.contains("3:30 I heard the clock smash.") and not hidden.contains("I searched")
  expect hidden.contains("to the clock takes 27 turns") and hidden.contains("and she had 19.")
  expect hidden.contains("It must have been an accident.")

  seen = screen_after(to_the_rugs_edge + "e").prose()
  expect seen.contains("3:43 I saw the cat in the living room.")
  expect seen.contains("I searched, and found the gap between the study and the living room.")
  expect seen.contains("to the clock takes 17 turns") and seen.contains("Verdict: It was the cat.")
}

test "he doesn't see what she does from under a rug, but he sees what teeters" {
  noon = Game.starting_on(:saturday)
  screen = screen_after("3j 3l k 3.", noon)
  expect screen.shows("12:07  The teacup teeters on the edge.") and not screen.shows("He saw that.")
  expect screen.shows("12:10  He tuts, and moves the teacup back from the edge.")

  text = screen_after("3j 3l k 63. 2k e", noon).prose()
  expect text.contains("12:05 I saw the cat in the living room.")
  expect text.count("I saw the cat") == 1 and not text.contains("nudge")
  expect text.contains("1:12 I heard the teacup smash.")
  expect text.contains("to the teacup takes 1 turn, and she had 67.")
  expect text.contains("Verdict: It was the cat.")
}

test "the dog is seen on a rug" {
  text = screen_after(plays.sausage_on_the_rug + "4h 3j h 10. 4h e").prose()
  expect text.contains("4:31 I saw the dog in the living room.")
  expect text.contains("4:31 I heard the vase smash.")
  expect text.contains("and he had no time at all. Cleared.")
}

const question = "r again to lose this day and start at noon  u undo  q quit"
const ship_report = "50. k 10h 8l e"

// The screen is the report that it's over, with the question as its key line.
fn expect_question(screen: Screen, over: Screen) {
  expect screen.text == over.text.replace(over.key_line(), question)
}

test "the first r only asks, and the second replays the day" {
  report = screen_after(ship_report)
  expect report.key_line() == "arrows scroll  u undo  r play again  q quit"
  expect_question(screen_after(ship_report + "r"), over: report)

  undone = screen_after(ship_report + "r u")
  expect undone.shows("1:09   291 turns left") and undone.shows("Sh ship    CRASH!")
  expect screen_after(ship_report + "r u e") == report
  expect screen_after(ship_report + "r u e r ?") == screen_after("?")
  expect screen_after(ship_report + "r u e r ? ?") == report
  expect_question(screen_after(ship_report + "r u e r ? ? r"), over: report)
  expect screen_after(ship_report + "r u e r ? ? r r") == screen_after("")
}

test "r only asks at a won day's report too, and n still goes on" {
  set_time_limit(120s)
  (won, noon) = (screen_after(best_day), screen_after(to_saturday))
  expect_question(screen_after(best_day + "r"), over: won)
  expect screen_after(best_day + "r n") == noon
  expect screen_after(best_day + "r n u") == won
  expect screen_after(best_day + "r n u n e r r") == noon
  expect screen_after(best_day + "r n u n e r r u") == won
}

test "r only asks without moving the report, and the arrows still scroll it" {
  scrolled = screen_after(best_day + down + down)
  expect not scrolled.shows("YOU WIN.")
  expect_question(screen_after(best_day + down + "r" + down), over: scrolled)
}

// How many of the weekend's moves still stand.
fn moves_kept(app: App) -> Int { app.past.size + app.won_days.sum(day => day.past.size) }

// A won Sunday isn't among these reports, since its n is meant to start afresh.
test "no key loses more than one move, but an r that answers the question" {
  set_time_limit(120s)
  var at_report = Sitting.new(App {})
  _ = at_report.type_keys(each(ship_report, "360.", best_day[..], to_saturday + "3l e"))

  var replays = 0
  for seed in 0..100 {
    var rng = random.new(u64(seed)), sitting = Sitting.new(at_report.app)
    var screen = sitting.screen()
    for _ in 0..10 {
      // Most keys are from these few, and the rest are any that the screen listens for.
      likely = "rrune?x".char_list().map(key => Event.key(:char(key), :plain))
      events = if rng.below(4) > 0 { likely } else { sitting.session.active_events() }
      event = events[rng.below(events.size)]
      if event is :key(:char('q'), _) { continue }

      (before, kept) = (copy screen, moves_kept(sitting.app))
      screen = sitting.send(event)

      (is_r, was_asked) = (event is :key(:char('r'), _), before.key_line() == question)
      if is_r and was_asked {
        expect screen.shows("12:00   360 turns left")
        replays += 1
      } else {
        expect moves_kept(sitting.app) >= kept - 1
      }

      // The question stands from the first r until she leaves the report.
      has_stayed = before.shows("His reasoning") and screen.shows("His reasoning")
      expect (screen.key_line() == question) == (has_stayed and (is_r or was_asked))
    }
  }

  expect replays >= 10
}

test "q quits while the report is asking" {
  var sitting = Sitting.new(App {})
  _ = sitting.type_keys("e r q")
  expect sitting.session.has_quit()
}
