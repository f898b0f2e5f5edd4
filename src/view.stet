// What the screen shows, and what each key does.
import extra/term_ui as ui
import extra/tui { Key, Style }
import ./app { App }
import ./board
import ./game { Game }
import ./help
import ./house { Direction }
import ./sidebar
import ./wording { Tone }

const news_rows = 5

table keys(direction: Direction) -> [Key; 2] {
  :north => [:up, :char('k')]
  :east  => [:right, :char('l')]
  :south => [:down, :char('j')]
  :west  => [:left, :char('h')]
}

// This runs again after every key, so change the state only inside a handler.
pub fn show(edit app: App) {
  ui.label("BLAME THE DOG   {app.today.game.scene.day.title}", style: Style { bold: true })
  if app.overlay == :help {
    help_page(edit app)
  } else {
    if app.today.game.is_over() { end_of_day(edit app) } else { afternoon(edit app) }
    if ui.is_pressed(:char('u')) { app.undo() }
    if ui.is_pressed(:char('?')) { app.open_help() }
  }

  if ui.is_pressed(:char('q')) { ui.quit() }
}

fn key_line(text: Str) { ui.label(text, style: Style { dim: true }) }

fn help_page(edit app: App) {
  help.show(app.is_ascii)
  key_line("arrows scroll for more  space play  q quit")
  for key in [Key.char(' '), :enter, :escape, :char('?')] {
    if ui.is_pressed(key) { app.close_help() }
  }
}

table style_of(tone: Tone) -> Style {
  :heading   => Style { bold: true, underline: true }
  :evidence  => Style { color: :cyan }
  :reasoning => Style { italic: true }
  :good_news => Style { color: :green, bold: true }
  :bad_news  => Style { color: :red, bold: true }
  :plain     => Style {}
}

fn end_of_day(edit app: App) {
  ui.panel("His reasoning", height: :fill, padding: (1, 0), () => ui.scroll("report", () => {
    for line in app.report() { ui.text(line.text, style: style_of(line.tone)) }
  }))

  if app.overlay == :replay_question {
    key_line("r again to lose this day and start at noon  u undo  q quit")
    if ui.is_pressed(:char('r')) { app.replay_day() }
  } else {
    key_line("arrows scroll  u undo  r play again  {offer_of_next_day(app.today.game)}q quit")
    if ui.is_pressed(:char('r')) { app.ask_to_replay() }
  }

  if ui.is_pressed(:char('n')) { app.start_next_day() }
}

fn offer_of_next_day(game: Game) -> Str {
  if not game.is_won() { return "" }
  if game.scene.day.is_last() { "n new weekend  " } else { "n next day  " }
}

fn afternoon(edit app: App) {
  ui.row(height: :fixed(house.height), gap: 1, () => {
    ui.canvas(
      :fixed(board.columns),
      draw: (edit frame) => board.draw(edit frame, app.today.game, app.is_ascii),
    )
    ui.column(width: :fill, () => sidebar.show(app.today.game, app.is_ascii))
  })

  ui.spacer()
  for line in app.today.news.last_items(news_rows) {
    ui.label(line.text, style: style_of(line.tone))
  }

  ui.label(app.notice, style: Style { color: :yellow })
  key_line("arrows move  space wait  d drop  m meow  u undo  e end the day  ? help  q quit")

  for direction in Direction.all {
    for key in keys(direction) {
      if ui.is_pressed(key) { app.play(:move(direction)) }
    }
  }

  if ui.is_pressed(:char(' ')) { app.play(:wait) }
  if ui.is_pressed(:char('d')) { app.play(:drop) }
  if ui.is_pressed(:char('m')) { app.play(:meow) }
  if ui.is_pressed(:char('e')) { app.end_day() }
}
