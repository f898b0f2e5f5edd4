// What the screen shows, and what each key does.
import extra/term_ui as ui
import extra/tui { Key, Style }
import ./app { App }
import ./board
import ./house { Direction, Thing }
import ./report { Tone }
import ./timetable { Chore }

table keys(direction: Direction) -> [Key; 2] {
  :north => [:up, :char('k')]
  :east  => [:right, :char('l')]
  :south => [:down, :char('j')]
  :west  => [:left, :char('h')]
}

// This runs again after every key, so change the state only inside a handler.
pub fn show(edit app: App) {
  ui.label("BLAME THE DOG", style: Style { bold: true })
  if app.game.is_over() { end_of_day(edit app) } else { afternoon(edit app) }
  if ui.is_pressed(:char('q')) { ui.quit() }
}

table style_of(tone: Tone) -> Style {
  :heading   => Style { bold: true, underline: true }
  :evidence  => Style { color: :cyan }
  :reasoning => Style { italic: true }
  :good_news => Style { color: :green, bold: true }
  :bad_news  => Style { color: :red, bold: true }
  :plain     => Style {}
}

fn end_of_day(edit app: App) {
  ui.panel("His reasoning", height: :fill, padding: (1, 0), () => ui.scroll("report", () => {
    for line in report.lines(app.game.owner.verdicts) {
      ui.text(line.text, style: style_of(line.tone))
    }
  }))

  ui.label("arrows scroll  r play again  q quit", style: Style { dim: true })
  if ui.is_pressed(:char('r')) { app.restart() }
}

fn afternoon(edit app: App) {
  ui.row(height: :fixed(house.height), gap: 1, () => {
    ui.canvas(
      :fixed(board.columns),
      draw: (edit frame) => board.draw(edit frame, app.game, app.is_ascii),
    )
    ui.column(width: :fill, () => sidebar(app))
  })

  ui.text(app.notice)
  ui.spacer()
  ui.label("arrows move  space wait  d drop  m meow  e end the day  q quit", style: Style {
    dim: true,
  })

  for direction in Direction.all {
    for key in keys(direction) {
      if ui.is_pressed(key) { app.play(:move(direction)) }
    }
  }

  if ui.is_pressed(:char(' ')) { app.play(:wait) }
  if ui.is_pressed(:char('d')) { app.play(:drop) }
  if ui.is_pressed(:char('m')) { app.play(:meow) }
  if ui.is_pressed(:char('e')) { app.end_day() }
}

fn sidebar(app: App) {
  turn = app.game.scene.turn
  ui.label("{timetable.clock(turn)}   {timetable.last_turn - turn} turns left", style: Style {
    bold: true,
  })

  ui.label("")
  thing_list(app)
  ui.label("")
  chore_list(turn)
}

fn chore_list(turn: Size) {
  current = timetable.chore_at(turn)
  ui.label("His afternoon", style: Style { bold: true })
  for chore in Chore.all[Int(current)..].first_items(3) {
    ui.label("{timetable.clock(chore.start).pad_start(5)} {chore.title}", style: Style {
      dim: chore != current,
    })
  }
}

fn thing_list(app: App) {
  for thing in Thing.all {
    status = match app.game.scene.placement(thing).condition {
      :standing => ""
      :teetering(_) => "teetering"
      :broken(_) => "broken"
    }

    ui.label("{board.sprite_of(thing).glyph(app.is_ascii)} {thing.name.pad_end(7)}{status}")
  }
}
