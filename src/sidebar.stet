// What's shown beside the map: the time, how each alibi stands, and what the owner will do next.
import extra/term_ui as ui
import extra/tui { Color, Style }
import ./board
import ./game { Game }
import ./house { Pet, Thing }
import ./timetable { clock }
import ./verdict { Conclusion }

const heading = Style { bold: true }

pub fn show(game: Game, is_ascii: Bool) {
  turn = game.scene.turn
  turns_left = timetable.last_turn - turn
  ui.label("{clock(turn)}   {turns_left.with_noun("turn")} left", style: heading)
  cat_status(game)
  ui.label("")
  ui.label("If it fell next turn", style: heading)
  for thing in Thing.all {
    (text, color) = thing_status(game, thing)
    name = "{thing.name}{if game.scene.is_teetering(thing) { "!" } else { "" }}".pad_end(8)
    ui.label("{board.sprite_of(thing).glyph(is_ascii)} {name}{text}", style: Style { color })
  }

  ui.label("")
  owner_plans(game)
}

fn cat_status(game: Game) {
  scene = game.scene
  if game.owner.senses().would_see(scene, :cat, scene.cat.at) {
    ui.label("He can see you.", style: Style { color: :yellow, bold: true })
  } else {
    last = game.owner.memory.last_where(seen => seen.whereabouts(:cat) is not none)
      else panic("he sees her at noon")
    is_hidden = Pet.cat.is_hidden_at(scene.cat.at)
    ui.label("{if is_hidden { "Hidden. Noticed" } else { "Last noticed" }} at {clock(last.turn)}.")
  }

  paws = if scene.cat.muddy_steps > 0 { "Muddy paws!" } else { "Clean paws." }
  ui.label("{paws}{if scene.has_sausage { " One sausage." } else { "" }}")
}

table verdict_status(conclusion: Conclusion) -> (Str, Color) {
  :blames(:dog) => ("+ dog blamed", :green)
  :accident     => ("+ an accident", :green)
  :blames(:cat) => ("x you're blamed", :red)
  :undecided    => ("x you or dog", :red)
}

fn thing_status(game: Game, thing: Thing) -> (Text, Color) {
  if game.owner.verdicts.first_where(verdict => verdict.thing == thing) is some(verdict) {
    (text, color) = verdict_status(verdict.conclusion)
    return (text, color)
  }

  if game.owner.unexplained.has(thing) { return ("CRASH!", :magenta) }
  match game.forecast(thing) {
    :no_alibi => ("no alibi", :usual)
    :alibi_for(turns) => ("alibi for {turns}", :cyan)
    :no_route => ("alibi, no route", :cyan)
  }
}

fn owner_plans(game: Game) {
  (day, turn) = (game.scene.day, game.scene.turn)
  task = game.owner.task(day, turn)
  match task {
    :investigate(thing) =>
      ui.label("He heard the {thing.name} fall!", style: Style { color: :magenta, bold: true })
    :steady(thing) =>
      ui.label("He'll steady the {thing.name}.", style: Style { color: :yellow, bold: true })
    :chore(_) => ui.label("His afternoon", style: heading)
  }

  current = timetable.chore_at(day, turn)
  remaining = timetable.chores(day).filter(chore => chore.start(day) >= current.start(day))
  for chore in remaining.first_items(3) {
    ui.label("{clock(chore.start(day)).pad_start(5)} {chore.title}", style: Style {
      dim: task != :chore(chore),
    })
  }
}
