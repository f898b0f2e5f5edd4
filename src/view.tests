// A Session runs the view with no terminal.

import ./plays

// Returns the text on an 80 by 24 screen after these keys are typed.
fn screen_after(keys: Str, is_ascii: Bool = true) -> Text {
  var app = App { is_ascii }, session = ui.Session.new((80, 24))
  session.send_keys(keys)
  frame = session.render((edit provider) => with ui.View = edit provider { show(edit app) })
  frame.text()
}

test "the cat starts on the sofa, in emoji or in ASCII" {
  expect screen_after("").contains("--@@--")
  expect screen_after("", is_ascii: false).contains("--🐈--")
}

test "the arrows and h, j, k and l move her" {
  expect screen_after(each("l", "\x1b[C")).contains("----@@")
  expect screen_after(each("h", "\x1b[D")).contains("@@----")
  expect screen_after(each("khhhh", "\x1b[Ahhhh")).contains("--  @@")
  expect screen_after(each("jk", "\x1b[Bk")).contains("--@@--")
}

test "a refused move says why, until the next move" {
  expect screen_after("kk").contains("That's a wall.")
  expect not screen_after("kkj").contains("That's a wall.")
}

test "a thing that's knocked off leaves a wreck" {
  to_the_edge = "hjjjjjhj  hhh"  // She waits for the dog to get out of the way.
  expect screen_after(to_the_edge).contains("Va vase!")
  expect screen_after(to_the_edge + "h").contains("**--@@--")
  expect screen_after(to_the_edge + "h").contains("Va vase    CRASH!")
}

test "the sidebar shows the time, and what he'll do next" {
  screen = screen_after(" ".repeat(45))
  expect screen.contains("12:45   315 turns left") and screen.contains(" 1:20 tea, dining room")
  expect not screen.contains("12:00 read")
}

test "dots mark the floor that he can see" {
  expect screen_after("").contains("##            ## . . . . . . . . . .##            ##")
}

test "e ends the day and shows his reasoning, and r starts again" {
  expect screen_after("lllllljjje").contains("Verdict: It was the cat.")
  expect screen_after("lllllljjjer") == screen_after("")
}

test "the sidebar follows a crash from the alibi to the verdict" {
  expect screen_after("").contains("He can see you.")
    and screen_after("").contains("Cl clock   alibi for 5")
  expect screen_after(" ".repeat(50)).contains("Last noticed at 12:45.")
  expect screen_after("lllllljjj").contains("He heard the clock fall!")
  expect screen_after("lllllljjj       ").contains("Cl clock   x you're blamed")
}

test "the news tells her what he has noticed" {
  screen = screen_after("lllllljjj       ")
  expect screen.contains("12:07  You nudge the clock along. He saw that.")
  expect screen.contains("12:16  \"It was the cat.\"")
  expect screen_after("m").contains("he hears where you are")
  expect screen_after(" ".repeat(60) + "m").contains("too far away to hear")
}

test "a gap that he has found is announced, and drawn differently" {
  screen = screen_after("khhhhh")
  expect screen.contains("12:05  He now knows about the gap between the study and the living room.")
  expect screen.contains("@@><")
}

test "u takes back a turn, or the ending of the day, and a refused move isn't a turn" {
  expect screen_after("lllllljjjuu") == screen_after("llllllj")
  expect screen_after("llllllje" + "u") == screen_after("llllllj")
  expect screen_after("kku") == screen_after("") and screen_after("uu") == screen_after("")
}

test "the help fits on one screen, and takes no turns" {
  expect screen_after("?").contains("Break all five") and screen_after("?").contains("in his sight")
  expect screen_after("l?lu" + each(" ", "\r", "?")) == screen_after("l")
}

test "the help says that he goes by what he saw of a fall" {
  expect screen_after("?")
    .words()
    .list()
    .join(" ")
    .contains("as the thing fell, he could see every square that the pet could reach it from")
}

test "any keys can be pressed on a screen of any size" (columns: u8, rows: u8, choices: List<u8>) {
  var app = App {}, session = ui.Session.new((Int(columns), Int(rows)))
  for choice in choices.first_items(30) {
    _ = session.render((edit provider) => with ui.View = edit provider { show(edit app) })
    events = session.active_events()
    session.send_event(events[choice % events.size])
  }
}

test "a door that's shut over prints still looks shut" {
  expect screen_after(plays.keys(plays.trophy_job + "15.")).contains("hall ######[]###")
}

test "a winning day ends in a report that scrolls to the last verdict" {
  winning_keys = plays.keys(plays.best_day)
  expect screen_after(winning_keys).contains("YOU WIN. Rank: Criminal Mastermind.")
  expect screen_after(winning_keys + "\x1b[F").contains("I heard the ship smash.")
}

test "the sidebar words each forecast and each verdict that spares her" {
  screen = screen_after(plays.keys("50."))
  expect screen.contains("Cl clock   no alibi") and screen.contains("Sh ship    alibi, no route")
  expect screen_after(plays.keys("50. k 10h 8l 60.")).contains("Sh ship    + an accident")
  expect screen_after(plays.keys(plays.trophy_job + "60.")).contains("Tr trophy  + dog blamed")
}

test "the sidebar warns of muddy paws until the last print" {
  expect screen_after(plays.keys("h 5j 7l 11h")).contains("Muddy paws!")
  expect screen_after(plays.keys("h 5j 7l 12h")).contains("Clean paws.")
}

test "the news doesn't take what he noticed earlier for what he notices now" {
  screen = screen_after(plays.keys("m 6l j 52. j m"))
  expect screen.contains("1:01  The clock teeters on the edge.")
  expect not screen.contains("edge. He saw that.")
  expect screen.contains("1:02  You meow, but he's too far away to hear.")
}

test "the title line names the day" {
  expect screen_after("").lines()[0].trim() == "BLAME THE DOG   Friday"
}
