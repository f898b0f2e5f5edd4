// One afternoon, a turn at a time.
import ./house { Thing }
import ./owner { Owner }
import ./scene { Action, Event, Scene }
import ./timetable
import ./verdict { Verdict }

pub type Game {
  pub readonly scene: Scene,
  pub readonly owner: Owner,
  // What happened on the last turn.
  pub readonly events: List<Event> = [],
}

pub type Outcome = won | suspected | unfinished

pub fn Game.new() -> Game {
  scene = Scene.new()
  Game { owner: Owner.new(scene), scene }
}

// Fails with a Refusal if the cat can't do that, and then no time passes.
pub fn Game.play(edit self, action: Action) {
  require not @is_over()

  @pass_turn(action)

  // At six o'clock she has to stop, but he still looks into any crash that he has heard.
  while @scene.turn >= timetable.last_turn and not @owner.unexplained.is_empty() {
    @pass_turn(:wait)
  }
}

fn Game.pass_turn(edit self, action: Action) {
  @scene.play(action)
  @events = @owner.take_turn(edit @scene)
}

pub fn Game.is_over(self) -> Bool {
  @scene.turn >= timetable.last_turn or @owner.verdicts.size == Thing.all.size
}

pub fn outcome(verdicts: [Verdict]) -> Outcome {
  if not verdicts.all(verdict => verdict.spares_cat()) { return :suspected }
  if Thing.all.all(thing => verdicts.any(verdict => verdict.thing == thing)) {
    :won
  } else {
    :unfinished
  }
}
