// A Session runs the view with no terminal.

import random
import extra/tui { Event, Frame }
import ./fixtures { dog_basket, garden_gap, kitchen_gap, study_gap }
import ./house { Spot }
import ./plays { best_day, best_saturday, best_sunday, vase_job }
import ./squares { Square, dark_basket, dark_gap, lit_floor }
import ./weekday { Weekday }

// Returns an 80 by 24 screen after these keys are typed.
fn frame_after(keys: Str, is_ascii: Bool = true, noon: Game = Game.new()) -> Frame {
  var app = App { is_ascii, game: noon }, session = ui.Session.new((80, 24))
  session.send_keys(keys)
  session.render((edit provider) => with ui.View = edit provider { show(edit app) })
}

fn screen_after(keys: Str, is_ascii: Bool = true, noon: Game = Game.new()) -> Text {
  frame_after(keys, is_ascii, noon).text()
}

test "the cat starts on the sofa, in emoji or in ASCII" {
  expect screen_after("").contains("--@@--")
  expect screen_after("", is_ascii: false).contains("--🐈--")
}

test "the arrows and h, j, k and l move her" {
  expect screen_after(each("l", "\x1b[C")).contains("----@@")
  expect screen_after(each("h", "\x1b[D")).contains("@@----")
  expect screen_after(each("khhhh", "\x1b[Ahhhh")).contains("--  @@")
  expect screen_after(each("jk", "\x1b[Bk")).contains("--@@--")
}

test "a refused move says why, until the next move" {
  expect screen_after("kk").contains("That's a wall.")
  expect not screen_after("kkj").contains("That's a wall.")
}

test "a thing that's knocked off leaves a wreck" {
  to_the_edge = "hjjjjjhj  hhh"  // She waits for the dog to get out of the way.
  expect screen_after(to_the_edge).contains("Va vase!")
  expect screen_after(to_the_edge + "h").contains("**--@@--")
  expect screen_after(to_the_edge + "h").contains("Va vase    CRASH!")
}

test "the sidebar shows the time, and what he'll do next" {
  screen = screen_after(" ".repeat(45))
  expect screen.contains("12:45   315 turns left") and screen.contains(" 1:20 tea, dining room")
  expect not screen.contains("12:00 read")
}

test "the sidebar counts down to 1 turn left" {
  expect screen_of("358.").contains("5:58   2 turns left")
  expect screen_of("359.").contains("5:59   1 turn left")
}

test "dots mark the floor that he can see" {
  expect screen_after("").contains("##            ## . . . . . .%% . . .##            ##")
}

test "e ends the day and shows his reasoning, and r twice starts again" {
  expect screen_after("lllllljjje").contains("Verdict: It was the cat.")
  expect screen_after("lllllljjjerr") == screen_after("")
}

test "the sidebar follows a crash from the alibi to the verdict" {
  expect screen_after("").contains("He can see you.")
    and screen_after("").contains("Cl clock   alibi for 5")
  expect screen_after(" ".repeat(50)).contains("Last noticed at 12:45.")
  expect screen_after("lllllljjj").contains("He heard the clock fall!")
  expect screen_after("lllllljjj       ").contains("Cl clock   x you're blamed")
}

test "the news tells her what he has noticed" {
  screen = screen_after("lllllljjj       ")
  expect screen.contains("12:07  You nudge the clock along. He saw that.")
  expect screen.contains("12:16  \"It was the cat.\"")
  expect screen_after("m").contains("he hears where you are")
  expect screen_after(" ".repeat(60) + "m").contains("too far away to hear")
}

test "a gap that he has found is announced, and drawn differently" {
  screen = screen_after("khhhhh")
  expect screen.contains("12:05  He now knows about the gap between the study and the living room.")
  expect screen.contains("@@><")
}

test "u takes back a turn, or the ending of the day, and a refused move isn't a turn" {
  expect screen_after("lllllljjjuu") == screen_after("llllllj")
  expect screen_after("llllllje" + "u") == screen_after("llllllj")
  expect screen_after("kku") == screen_after("") and screen_after("uu") == screen_after("")
}

test "the help opens on the rules and the legend, and takes no turns" {
  expect screen_after("?").contains("Break all five") and screen_after("?").contains("in his sight")
  expect screen_after("l?lu" + each(" ", "\r", "?")) == screen_after("l")
}

test "the help says that it scrolls, and the arrows bring all of the weekend into view" {
  expect screen_after("?").contains("arrows scroll")
  text = prose(screen_after("?" + "\x1b[B".repeat(10), is_ascii: each(true, false)))
  expect text.contains("in his sight Win Friday, and n starts Saturday and then Sunday")
  expect text.contains("each night he searches every room where he judged one")
  expect text.contains("r asks whether to lose that day, and a second r replays it.")
  expect text.contains("--day sunday starts there, with every gap known. arrows scroll")
}

test "the help says that he goes by what he saw of a fall" {
  expect prose(screen_after("?"))
    .contains("as the thing fell, he could see every square that the pet could reach it from")
}

test "the help's first screen has the rug, among the tricks and in the legend" {
  screen = screen_after("?", is_ascii: each(true, false))
  expect screen.contains("- Step onto a rug, and he can't see you") and screen.contains("%% rug")
}

test "any keys can be pressed on a screen of any size" (columns: u8, rows: u8, choices: List<u8>) {
  var app = App {}, session = ui.Session.new((Int(columns), Int(rows)))
  for choice in choices.first_items(30) {
    _ = session.render((edit provider) => with ui.View = edit provider { show(edit app) })
    events = session.active_events()
    session.send_event(events[choice % events.size])
  }
}

test "a door that's shut over prints still looks shut" {
  expect screen_after(plays.keys(plays.trophy_job + "15.")).contains("hall ######[]###")
}

test "a winning day ends in a report that scrolls to the last verdict" {
  winning_keys = plays.keys(best_day)
  expect screen_after(winning_keys).contains("YOU WIN. Rank: Criminal Mastermind.")
  expect screen_after(winning_keys + "\x1b[F").contains("I heard the ship smash.")
}

test "the sidebar words each forecast and each verdict that spares her" {
  screen = screen_after(plays.keys("50."))
  expect screen.contains("Cl clock   no alibi") and screen.contains("Sh ship    alibi, no route")
  expect screen_after(plays.keys("50. k 10h 8l 60.")).contains("Sh ship    + an accident")
  expect screen_after(plays.keys(plays.trophy_job + "60.")).contains("Tr trophy  + dog blamed")
}

test "the sidebar warns of muddy paws until the last print" {
  expect screen_after(plays.keys("h 5j 7l 11h")).contains("Muddy paws!")
  expect screen_after(plays.keys("h 5j 7l 12h")).contains("Clean paws.")
}

test "the news doesn't take what he noticed earlier for what he notices now" {
  screen = screen_after(plays.keys("m 6l j 52. j m"))
  expect screen.contains("1:01  The clock teeters on the edge.")
  expect not screen.contains("edge. He saw that.")
  expect screen.contains("1:02  You meow, but he's too far away to hear.")
}

test "the title line names the day" {
  expect screen_after("").lines()[0].trim() == "BLAME THE DOG   Friday"
}

fn screen_of(script: Str, noon: Game = Game.new()) -> Text {
  screen_after(plays.keys(script), noon: noon)
}

// The screen's words, however they're wrapped and framed.
fn prose(screen: Str) -> Text {
  screen.replace("│", " ").replace("┃", " ").words().list().join(" ")
}

// The gaps that the map marks as known. Its rows start under the title.
fn marked_gaps(screen: Str) -> List<Text> {
  gaps: List<(Text, Size, Size)> = [("study", 7, 1), ("garden", 17, 12), ("kitchen", 9, 13)]
  marked = gaps.filter(((_, x, y)) => screen.lines()[y + 1][2 * x..].starts_with("><"))
  marked.map(((name, _, _)) => name)
}

const to_saturday = best_day + "n"
const to_sunday = to_saturday + best_saturday + "n"

test "n goes on from a won Friday, and u goes back and takes back the night's search" {
  friday = screen_of(best_day)
  expect friday.lines()[4].contains("Tonight he'll search the living room and the study.")
  expect friday.contains("r play again  n next day  q quit")

  noon = screen_of(to_saturday)
  expect noon.starts_with("BLAME THE DOG   Saturday") and noon.contains("12:00   360 turns left")
  expect marked_gaps(noon) == ["study"] and noon.contains("Sh ship    alibi for 10")
  expect ["12:00 read", "12:40 dishes", " 1:20 letters"].all(chore => noon.contains(chore))
  expect not noon.contains("CRASH!")

  expect screen_of(to_saturday + "u") == friday
  undone = screen_of(to_saturday + "2u")
  expect undone == screen_of(best_day + "u") and marked_gaps(undone) == []
  expect undone.starts_with("BLAME THE DOG   Friday") and undone.contains("4:32   88 turns left")
}

test "a gap that he found in the night spoils the next day's alibi" {
  text = prose(screen_of(to_saturday + "50. k 5h 3j 5h e"))
  expect text.contains(
    "[1] Fri night I searched, and found the gap between the study and the living room."
  )
  expect text.contains("1:04 I heard the ship smash.")
  expect text.contains(
    "from the living room [2] to the ship takes 12 turns, given [1], and she had 19."
  )
  expect text.contains("Verdict: It was the cat.")
}

test "a lost day leads nowhere, and r replays it with just what he knew at its noon" {
  set_time_limit(120s)
  lost = to_saturday + vase_job + "e"
  text = prose(screen_of(lost))
  expect text.contains("1:32 I heard the vase smash.")
    and text.contains("takes 28 turns, and she had 8.")
  expect text.contains("It must have been an accident.") and text.contains("Broken: 1 of 5.")
  expect not text.contains("Tonight") and text.contains("r play again q quit")
  expect screen_of(lost + "u 10.")
    .contains("1:46  He now knows about the gap between the dining room and the garden.")

  expect screen_of(lost + "n") == screen_of(lost)
  expect screen_of(lost + "r r") == screen_of(to_saturday)
  expect screen_of(lost + "r r u") == screen_of(best_day)
}

test "n does nothing during play" {
  script = each("", "3l", to_saturday[..], best_day + "u")
  expect screen_of(script + "n") == screen_of(script)
}

test "he keeps a gap that he saw her in, and cites that sighting" {
  to_noon = plays.seen_in_the_gap + "n"
  expect marked_gaps(screen_of(to_noon)) == ["study", "garden"]

  text = prose(screen_of(to_noon + "150. h 5j 5l 5j 5l 2k m 2j 5h 4k 5h 4k 5l e"))
  expect text.contains(
    "[1] Fri 1:19 I saw the cat in the gap between the dining room and the garden."
  )
  expect text.contains("[3] 2:54 I heard the cat in the garden. [4] 3:19 I heard the teacup smash.")
  expect text.contains(
    "from the garden [3] to the teacup takes 23 turns, given [1], and she had 25."
  )
  expect text.contains("Verdict: It could have been either")
}

test "the whole weekend can be won, and then n starts a fresh Friday" {
  set_time_limit(120s)
  expect screen_of(to_saturday + best_saturday)
    .contains("Tonight he'll search the study, the bedroom and the living room.")
  noon = screen_of(to_sunday)
  expect noon.starts_with("BLAME THE DOG   Sunday") and marked_gaps(noon) == ["study", "kitchen"]

  won = screen_of(to_sunday + best_sunday)
  expect won.lines()[4].contains("The weekend is yours. The dog took the blame for 7 of 15.")
  expect not won.contains("Tonight") and won.contains("n new weekend")
  expect screen_of(to_sunday + best_sunday + each("n", "n u")) == screen_of("")
}

test "on a later start he has searched every room, and there's no earlier day to go back to" {
  (day, night) = each((Weekday.saturday, "Fri night"), (Weekday.sunday, "Sat night"))
  noon = Game.starting_on(day)
  expect marked_gaps(screen_of("", noon)) == ["study", "garden", "kitchen"]
  expect screen_of(each("u", "e r r", "e r r u"), noon) == screen_of("", noon)
  expect prose(screen_of(if day == :saturday { "k 5h 3j 5h e" } else { "k 7h 3j 3h e" }, noon))
    .contains("[1] {night} I searched, and found the gap between the study and the living room.")
}

test "a trick that works after Friday fails when he has searched every room" {
  (typed, noon) = (plays.keys(vase_job + "e"), Game.starting_on(:saturday))
  text = prose(screen_after(typed, noon: noon))
  expect text.contains(
    "[1] Fri night I searched, and found the gap between the kitchen and the dining room."
  )
  expect text.contains("takes 6 turns, given [1], and she had 8.")
  expect screen_after(typed + "\x1b[F", noon: noon).contains("Verdict: It was the cat.")
}

test "a shorter weekend counts just the days that were played, and is followed by a Friday" {
  set_time_limit(120s)
  (day, script, tally) = each(
    (Weekday.saturday, best_saturday + "n" + best_sunday, "4 of 10"),
    (Weekday.sunday, best_sunday, "2 of 5"),
  )
  noon = Game.starting_on(day)
  expect screen_of(script, noon)
    .contains("The weekend is yours. The dog took the blame for {tally}.")
  expect screen_of(script + "n u", noon) == screen_of("")
}

// What the map has on the living room's rug, and on the bedroom's.
fn on_rugs(screen: Str) -> List<Text> {
  rugs: List<(Size, Size)> = [(14, 5), (21, 3)]
  rugs.map(((x, y)) => screen.lines()[y + 1][2 * x..2 * x + 2])
}

test "both rugs are on the map every day, in a color of their own" {
  noon = Game.starting_on(each(Weekday.all))
  expect on_rugs(screen_of("", noon)) == ["%%", "%%"]

  runs = frame_after("", each(true, false), noon).runs().flat_map(row => row)
  [in_his_sight, elsewhere] = runs.filter(run => run.text == "%%").reversed() else panic("two rugs")
  expect runs.filter(run => run.style.color == elsewhere.style.color) == [elsewhere, in_his_sight]
  expect in_his_sight.style.background == board.lit_look(:floor).run().style.background
  expect elsewhere.style.background == board.look(:floor).run().style.background
}

// She fetches a sausage, and leaves it on the living room's rug at 4:09.
const sausage_on_the_rug = plays.sausage_to_the_hall + "8l 2k 4l 200. d"

test "whoever or whatever is on a rug's square is drawn instead" {
  (script, day, drawn): (Text, Weekday, List<Text>) = each(
    ("3j 3l", :friday, ["@@", "%%"]),
    ("3j 3l h", :friday, ["%%", "%%"]),
    (sausage_on_the_rug + "h", :friday, ["c>", "%%"]),
    (sausage_on_the_rug + "4h 3j h 10. 4h", :friday, ["dd", "%%"]),
    ("85. h 5j 9l 5k 2l h", :friday, ["%%", ":."]),
    ("60. 3l j 2j", :saturday, ["**", "%%"]),
  )
  expect on_rugs(screen_of(script, Game.new(day))) == drawn
}

test "the sidebar says that she's hidden, and when he last saw or heard her" {
  (script, time, status) = each(
    ("3j 3l", "12:06", "Hidden. Noticed at 12:05."),
    ("3j 3l 10.", "12:16", "Hidden. Noticed at 12:05."),
    ("3j 3l 10. m", "12:17", "Hidden. Noticed at 12:17."),
    ("3j 3l 10. m h", "12:18", "He can see you."),
  )
  screen = screen_of(script)
  expect screen.lines()[1].contains(time) and screen.lines()[2][53..].trim() == status
  expect screen.contains("12:17  You meow, and he hears where you are.") == script.contains("m")
}

test "she stays hidden while he comes into the bedroom, naps and leaves" {
  var app = App { is_ascii: true }, session = ui.Session.new((80, 24))
  var has_napped = false
  for turn in 107..=177 {
    session.send_keys(plays.keys(if turn == 107 { "85. h 5j 9l 5k 2l" } else { "." }))
    frame = session.render((edit provider) => with ui.View = edit provider { show(edit app) })
    expect app.game.scene.turn == turn and on_rugs(frame.text())[1] == "@@"
    expect frame.text().contains("Hidden. Noticed at 1:38.")
    if app.game.owner.is_asleep { has_napped = true }
  }

  expect has_napped and app.game.owner.at.room() != :bedroom
}

test "if she hides after a crash, he doesn't search the room" {
  to_the_rugs_edge = "180. k 5h 4j m 4k 11l 4j 2h 2j"
  hidden = prose(screen_of(to_the_rugs_edge + "h e"))
  expect hidden.contains("3:11 I heard the cat in the study.")
  expect hidden.contains("3:30 I heard the clock smash.") and not hidden.contains("I searched")
  expect hidden.contains("to the clock takes 27 turns") and hidden.contains("and she had 19.")
  expect hidden.contains("It must have been an accident.")

  seen = prose(screen_of(to_the_rugs_edge + "e"))
  expect seen.contains("3:43 I saw the cat in the living room.")
  expect seen.contains("I searched, and found the gap between the study and the living room.")
  expect seen.contains("to the clock takes 17 turns") and seen.contains("Verdict: It was the cat.")
}

test "he doesn't see what she does from under a rug, but he sees what teeters" {
  noon = Game.starting_on(:saturday)
  screen = screen_of("3j 3l k 3.", noon)
  expect screen.contains("12:07  The teacup teeters on the edge.")
    and not screen.contains("He saw that.")
  expect screen.contains("12:10  He tuts, and moves the teacup back from the edge.")

  text = prose(screen_of("3j 3l k 63. 2k e", noon))
  expect text.contains("12:05 I saw the cat in the living room.")
  expect text.count("I saw the cat") == 1 and not text.contains("nudge")
  expect text.contains("1:12 I heard the teacup smash.")
  expect text.contains("to the teacup takes 1 turn, and she had 67.")
  expect text.contains("Verdict: It was the cat.")
}

test "the dog is seen on a rug" {
  text = prose(screen_of(sausage_on_the_rug + "4h 3j h 10. 4h e"))
  expect text.contains("4:31 I saw the dog in the living room.")
  expect text.contains("4:31 I heard the vase smash.")
  expect text.contains("and he had no time at all. Cleared.")
}

// The map after these keys, which have to lead to this time.
fn map_at(time: Str, script: Str, noon: Game = Game.new()) -> Map<Spot, Square> {
  frame = frame_after(plays.keys(script), noon: noon)
  expect frame.text().lines()[1].contains(" {time} ")
  squares.of(frame, top: 1)
}

test "a gap that he knows is lit while he can see it, even with her in it" {
  noon = Game.starting_on(:saturday)
  beside = map_at("12:11", "k 5h 5.", noon)
  expect beside.get(study_gap) == Square { glyph: "><", background: lit_floor }
  expect beside.get(kitchen_gap) == Square { glyph: "><", background: dark_gap }
  expect beside.get(garden_gap) == Square { glyph: "><", background: dark_gap }

  expect map_at("12:12", "k 5h 5. l", noon).get(study_gap)
    == Square { glyph: "@@", background: lit_floor }
  expect screen_of("k 5h 5. l", noon).contains("He can see you.")
}

test "the dog's basket is lit while he can see it" {
  (script, time, background) =
    each(("h 5j 8h 3j 5l", "12:22", dark_basket), ("h 5j 8h 3j 5l 175.", "3:17", lit_floor))
  expect map_at(time, script).get(dog_basket) == Square { glyph: "@@", background }
  expect screen_of(script).contains("He can see you.") == (background == lit_floor)
}

const question = "r again to lose this day and start at noon  u undo  q quit"
const ship_report = "50. k 10h 8l e"

fn key_line_of(screen: Str) -> Text { screen.lines()[23].trim() }

fn with_question(screen: Str) -> Text { screen.replace(key_line_of(screen), question) }

test "the first r only asks, and the second replays the day" {
  report = screen_of(ship_report)
  expect key_line_of(report) == "arrows scroll  u undo  r play again  q quit"
  expect screen_of(ship_report + "r") == with_question(report)

  undone = screen_of(ship_report + "r u")
  expect undone.contains("1:09   291 turns left") and undone.contains("Sh ship    CRASH!")
  expect screen_of(ship_report + "r u e") == report
  expect screen_of(ship_report + "r u e r ?") == screen_of("?")
  expect screen_of(ship_report + "r u e r ? ?") == report
  expect screen_of(ship_report + "r u e r ? ? r") == with_question(report)
  expect screen_of(ship_report + "r u e r ? ? r r") == screen_of("")
}

test "r only asks at a won day's report too, and n still goes on" {
  set_time_limit(120s)
  (won, noon) = (screen_of(best_day), screen_of(to_saturday))
  expect screen_of(best_day + "r") == with_question(won)
  expect screen_of(best_day + "r n") == noon
  expect screen_of(best_day + "r n u") == won
  expect screen_of(best_day + "r n u n e r r") == noon
  expect screen_of(best_day + "r n u n e r r u") == won
}

test "r only asks without moving the report, and the arrows still scroll it" {
  (typed, down) = (plays.keys(best_day), "\x1b[B")
  scrolled = screen_after(typed + down + down)
  expect not scrolled.contains("YOU WIN.")
  expect screen_after(typed + down + "r" + down) == with_question(scrolled)
}

fn render(edit session: ui.Session, edit app: App) -> Text {
  session.render((edit provider) => with ui.View = edit provider { show(edit app) }).text()
}

// How many of the weekend's moves still stand.
fn moves_kept(app: App) -> Int { app.past.size + app.won_days.sum(day => day.past.size) }

// A won Sunday isn't among these reports, since its n is meant to start afresh.
test "no key loses more than one move, but an r that answers the question" {
  set_time_limit(120s)
  var at_report = App {}, first_session = ui.Session.new((80, 24))
  first_session.send_keys(plays.keys(each(ship_report, "360.", best_day[..], to_saturday + "3l e")))
  _ = render(edit first_session, edit at_report)

  var replays = 0
  for seed in 0..100 {
    var rng = random.new(u64(seed)), app = copy at_report, session = ui.Session.new((80, 24))
    var screen = render(edit session, edit app)
    for _ in 0..10 {
      // Most keys are from these few, and the rest are any that the screen listens for.
      likely = "rrune?x".char_list().map(key => Event.key(:char(key), :plain))
      events = if rng.below(4) > 0 { likely } else { session.active_events() }
      event = events[rng.below(events.size)]
      if event is :key(:char('q'), _) { continue }

      (before, kept) = (copy screen, moves_kept(app))
      session.send_event(event)
      screen = render(edit session, edit app)

      (is_r, was_asked) = (event is :key(:char('r'), _), key_line_of(before) == question)
      if is_r and was_asked {
        expect screen.contains("12:00   360 turns left")
        replays += 1
      } else {
        expect moves_kept(app) >= kept - 1
      }

      // The question stands from the first r until she leaves the report.
      has_stayed = before.contains("His reasoning") and screen.contains("His reasoning")
      expect (key_line_of(screen) == question) == (has_stayed and (is_r or was_asked))
    }
  }

  expect replays >= 10
}

test "q quits while the report is asking" {
  var app = App {}, session = ui.Session.new((80, 24))
  session.send_keys("erq")
  _ = render(edit session, edit app)
  expect session.has_quit()
}

test "her prints show in a gap only until he knows it" {
  through_the_mud = "h 5j 5l 5j 3l 3h"
  (script, time, glyph, background) = each(
    ("65." + through_the_mud, "1:27", "><", dark_gap),
    (through_the_mud + "24.", "12:46", ":.", dark_gap),
    (through_the_mud + "25.", "12:47", "><", lit_floor),
  )
  expect map_at(time, script).get(garden_gap) == Square { glyph, background }
  expect screen_of(script).contains("He now knows about the gap") == (glyph == "><")
}

test "a sausage is drawn over a gap that he knows" {
  map = map_at("12:33", "h 5j 8h 3j 4l 3j 2h 5l d l", Game.starting_on(:saturday))
  expect map.get(kitchen_gap)?.glyph == "c>"
}
