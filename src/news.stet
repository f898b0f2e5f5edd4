// What the player is told as the afternoon goes on.
import ./game { Game }
import ./house { Thing }
import ./memory { knows_gap }
import ./scene { Event }
import ./timetable
import ./wording { Line }

// The news of the turn that led from one game to the other.
pub fn between(before: Game, after: Game) -> List<Line> {
  var lines = after.events.map(event => tell(event, after))
  for gap in house.gaps {
    if knows_gap(after.owner.memory, gap) and not knows_gap(before.owner.memory, gap) {
      lines.push(Line { tone: :bad_news, text: "He now knows about {wording.place(gap)}." })
    }
  }

  for verdict in after.owner.verdicts[before.owner.verdicts.size..] {
    lines.push(Line {
      tone: wording.tone_of(verdict),
      text: "\"{wording.pronounce(verdict.conclusion)}\"",
    })
  }

  time = timetable.clock(after.scene.turn).pad_start(5)
  lines.map(line => Line { ..line, text: "{time}  {line.text}" })
}

fn tell(event: Event, game: Game) -> Line {
  text = describe(event, game)
  if event.toucher() is some((:cat, _)) and is_caught(game) {
    return Line { tone: :bad_news, text: "{text} He saw that." }
  }

  Line { tone: :plain, text }
}

fn describe(event: Event, game: Game) -> Text {
  match event {
    :nudged(thing) if has_slid(thing, game) => "You nudge the {thing.name} along."
    :nudged(thing) => "The {thing.name} teeters on the edge."
    :fell(thing, :paw) => "CRASH! You send the {thing.name} over."
    :fell(thing, :tail) => "CRASH! The dog's tail sweeps the {thing.name} off."
    :fell(thing, :slam) => "CRASH! The slam of the door shakes the {thing.name} off."
    :steadied(thing) => "He tuts, and moves the {thing.name} back from the edge."
    :took_sausage => "You pick up a sausage."
    :dog_eats => "The dog wolfs down the sausage, wagging wildly."
    :meowed if is_heard(game) => "You meow, and he hears where you are."
    :meowed => "You meow, but he's too far away to hear."
  }
}

// The game is as the turn left it. A thing that she nudged to the edge is standing too, if he
// steadied it on the same turn.
fn has_slid(thing: Thing, game: Game) -> Bool {
  game.scene.placement(thing).condition == :standing and not game.events.has(:steadied(thing))
}

fn is_caught(game: Game) -> Bool {
  last =
    game.owner.memory.last_where(seen => seen.fact is :saw_nudge(:cat, _) | :saw_knock_off(:cat, _))
  last?.turn == game.scene.turn
}

fn is_heard(game: Game) -> Bool {
  game.owner.memory.last_where(seen => seen.fact is :heard(_, _))?.turn == game.scene.turn
}
