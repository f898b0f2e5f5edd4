// What the keys do, and which page they lead to. Each part of the screen is tested beside its own
// module, and longer stories are in src/weekend.tests and src/hiding.tests.
import random
import extra/tui { Event }
import ./plays { best_day, to_saturday }
import ./screens { Screen, Sitting, down, end_key, left, right, screen_after, up }

test "the title line names the day" { expect screen_after("").row(0) == "BLAME THE DOG   Friday" }

test "the arrows and h, j, k and l move her" {
  expect screen_after(each("l", right)).shows("----@@")
  expect screen_after(each("h", left)).shows("@@----")
  expect screen_after(each("k 4h", up + "4h")).shows("--  @@")
  expect screen_after(each("j k", down + "k")).shows("--@@--")
}

test "a refused move says why, until the next move" {
  expect screen_after("2k").shows("That's a wall.")
  expect not screen_after("2k j").shows("That's a wall.")
}

test "each refusal has its own words, and takes no turn" {
  (script, key, time, words) = each(
    ("", "d", "12:00", "You have nothing to drop. Try the kitchen counter."),
    ("j 5l", "l", "12:06", "Too high. Climb something low first."),
    ("h 5j 3h", "j", "12:09", "It won't go that way. Try from another side."),
  )
  (before, after) = (screen_after(script), screen_after(script + key))
  expect before.time() == time and not before.shows(words)
  expect after.time() == time and after.shows(words)
}

test "a refusal outlasts the help, and an undo with nothing to take back" {
  expect screen_after("d" + each("? ?", "u")) == screen_after("d")
}

test "u takes back a turn, or the ending of the day, and a refused move isn't a turn" {
  expect screen_after("6l 3j 2u") == screen_after("6l j")
  expect screen_after("6l j e u") == screen_after("6l j")
  expect screen_after("2k u") == screen_after("") and screen_after("2u") == screen_after("")
}

test "any keys can be pressed on a screen of any size" (columns: u8, rows: u8, choices: List<u8>) {
  var sitting = Sitting.new(App.new(), (Int(columns), Int(rows)))
  _ = sitting.screen()
  for choice in choices.first_items(30) {
    events = sitting.session.active_events()
    _ = sitting.send(events[choice % events.size])
  }
}

test "e ends the day and shows his reasoning, and r twice starts again" {
  expect screen_after("6l 3j e").shows("Verdict: It was the cat.")
  expect screen_after("6l 3j e r r") == screen_after("")
}

test "a winning day ends in a report that scrolls to the last verdict" {
  expect screen_after(best_day).shows("YOU WIN. Rank: Criminal Mastermind.")
  expect screen_after(best_day + end_key).shows("I heard the ship smash.")
}

// The rest of this file is about the question that r asks at a report.

const question = "r again to lose this day and start at noon  u undo  q quit"
const ship_report = "50. k 10h 8l e"

// The screen is the report that it's over, with the question as its key line.
fn expect_question(screen: Screen, over: Screen) {
  expect screen.text == over.text.replace(over.key_line(), question)
}

test "the first r only asks, and the second replays the day" {
  report = screen_after(ship_report)
  expect report.key_line() == "arrows scroll  u undo  r play again  q quit"
  expect_question(screen_after(ship_report + "r"), over: report)

  undone = screen_after(ship_report + "r u")
  expect undone.shows("1:09   291 turns left") and undone.shows("Sh ship    CRASH!")
  expect screen_after(ship_report + "r u e") == report
  expect screen_after(ship_report + "r u e r ?") == screen_after("?")
  expect screen_after(ship_report + "r u e r ? ?") == report
  expect_question(screen_after(ship_report + "r u e r ? ? r"), over: report)
  expect screen_after(ship_report + "r u e r ? ? r r") == screen_after("")
}

test "r only asks at a won day's report too, and n still goes on" {
  set_time_limit(120s)
  (won, noon) = (screen_after(best_day), screen_after(to_saturday))
  expect_question(screen_after(best_day + "r"), over: won)
  expect screen_after(best_day + "r n") == noon
  expect screen_after(best_day + "r n u") == won
  expect screen_after(best_day + "r n u n e r r") == noon
  expect screen_after(best_day + "r n u n e r r u") == won
}

test "r only asks without moving the report, and the arrows still scroll it" {
  scrolled = screen_after(best_day + down + down)
  expect not scrolled.shows("YOU WIN.")
  expect_question(screen_after(best_day + down + "r" + down), over: scrolled)
}

test "q quits while the report is asking" {
  var sitting = Sitting.new(App.new())
  _ = sitting.type_keys("e r q")
  expect sitting.session.has_quit()
}

// How many of the weekend's moves still stand.
fn moves_kept(app: App) -> Int { app.today.past.size + app.won_days.sum(day => day.past.size) }

// A won Sunday isn't among these reports, since its n is meant to start afresh.
test "no key loses more than one move, but an r that answers the question" {
  set_time_limit(120s)
  var at_report = Sitting.new(App.new())
  _ = at_report.type_keys(each(ship_report, "360.", best_day[..], to_saturday + "3l e"))

  var replays = 0
  for seed in 0..100 {
    var rng = random.new(u64(seed)), sitting = Sitting.new(at_report.app)
    var screen = sitting.screen()
    for _ in 0..10 {
      // Most keys are from these few, and the rest are any that the screen listens for.
      likely = "rrune?x".char_list().map(key => Event.key(:char(key), :plain))
      events = if rng.below(4) > 0 { likely } else { sitting.session.active_events() }
      event = events[rng.below(events.size)]
      if event is :key(:char('q'), _) { continue }

      (before, kept) = (copy screen, moves_kept(sitting.app))
      screen = sitting.send(event)

      (is_r, was_asked) = (event is :key(:char('r'), _), before.key_line() == question)
      if is_r and was_asked {
        expect screen.shows("12:00   360 turns left")
        replays += 1
      } else {
        expect moves_kept(sitting.app) >= kept - 1
      }

      // The question stands from the first r until she leaves the report.
      has_stayed = before.shows("His reasoning") and screen.shows("His reasoning")
      expect (screen.key_line() == question) == (has_stayed and (is_r or was_asked))
    }
  }

  expect replays >= 10
}
