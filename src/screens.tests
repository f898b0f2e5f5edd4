// Types keys into the game and reads its screen back, with no terminal, for the tests of several
// modules. Most need only `screen_after`. One that looks between keys can keep a Sitting.
import extra/term_ui as ui
import extra/tui { Event, Run }
import ./app { App }
import ./game { Game }
import ./house { Spot }
import ./plays
import ./squares { Square }
import ./view

// These keys can go in a script, beside the letters.
pub const up = "\x1b[A"
pub const down = "\x1b[B"
pub const right = "\x1b[C"
pub const left = "\x1b[D"
pub const end_key = "\x1b[F"
pub const enter = "\r"

// Two screens are equal only if their colors are too.
pub data Screen { text: Text, runs: List<List<Run>> }

// The 80 by 24 screen after the keys of this script, which is written as `plays.keys` reads it.
pub fn screen_after(script: Str, noon: Game = Game.new(), is_ascii: Bool = true) -> Screen {
  var sitting = Sitting.new(App.new(noon, is_ascii))
  sitting.type_keys(script)
}

pub fn Screen.shows(self, words: Str) -> Bool { @text.contains(words) }

pub fn Screen.row(self, index: Size) -> Text { @text.lines()[index].trim_end() }

pub fn Screen.key_line(self) -> Text { @row(23) }

// This counts bytes to get past the map, so it needs a screen in ASCII.
pub fn Screen.sidebar_row(self, index: Size) -> Text { @row(1 + index)[2 * house.width..].trim() }

pub fn Screen.time(self) -> Text { @sidebar_row(0).cut(' ').0 }

// The lines of news under the map. This needs a screen with no refusal on it.
pub fn Screen.news(self) -> List<Text> {
  rows = @text.lines()[1 + house.height..23]
  rows.filter(row => not row.is_blank()).map(row => "{row.trim()}")
}

// The screen's words, however they're wrapped and framed.
pub fn Screen.prose(self) -> Text {
  @text.replace("│", " ").replace("┃", " ").words().list().join(" ")
}

// What's drawn on a square of the map, which starts under the title.
pub fn Screen.square(self, spot: Spot) -> Square {
  squares.of(@runs[1..]).get(spot) else panic("the map is on the screen")
}

// The game as someone sits playing it.
pub type Sitting { pub readonly app: App, pub readonly session: ui.Session }

pub fn Sitting.new(take app: App, size: (Int, Int) = (80, 24)) -> Sitting {
  Sitting { app, session: ui.Session.new(size) }
}

pub fn Sitting.screen(edit self) -> Screen {
  frame = @session.render((edit provider) => with ui.View = edit provider { view.show(edit @app) })
  Screen { text: frame.text(), runs: frame.runs() }
}

pub fn Sitting.type_keys(edit self, script: Str) -> Screen {
  @session.send_keys(plays.keys(script))
  @screen()
}

// For a key that's drawn at random from the session's `active_events`.
pub fn Sitting.send(edit self, event: Event) -> Screen {
  @session.send_event(event)
  @screen()
}
