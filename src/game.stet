// One afternoon, a turn at a time.
import ./alibi
import ./house { Thing }
import ./memory { Observation }
import ./owner { Owner }
import ./scene { Action, Event, Scene }
import ./timetable
import ./verdict { Verdict }

pub type Game {
  pub readonly scene: Scene,
  pub readonly owner: Owner,
  // What happened on the last turn.
  pub readonly events: List<Event> = [],
}

pub type Outcome = won | suspected | unfinished

pub fn Game.new() -> Game {
  scene = Scene.new()
  Game { owner: Owner.new(scene), scene }
}

// Fails with a Refusal if the cat can't do that, and then no time passes.
pub fn Game.play(edit self, action: Action) {
  require not @is_over()

  @pass_turn(action)

  // At six o'clock she has to stop, but he still looks into any crash that he has heard.
  while @scene.turn >= timetable.last_turn and not @owner.unexplained.is_empty() {
    @pass_turn(:wait)
  }
}

fn Game.pass_turn(edit self, action: Action) {
  @scene.play(action)
  @events = @owner.take_turn(edit @scene)
}

pub fn Game.is_over(self) -> Bool {
  @scene.turn >= timetable.last_turn or @owner.verdicts.size == Thing.all.size
}

pub type Forecast = no_alibi | alibi_for(turns: Int) | no_route

// For how many of the coming turns this thing could fall with the cat cleared, if he learned
// nothing more of her. It supposes that each door he's sure to look at will be as it is now.
pub fn Game.forecast(self, thing: Thing) -> Forecast {
  (turn, perch) = (@scene.turn + 1, @scene.placement(thing).at)
  doors = house.doors.filter(door => @owner.is_sure_to_see(door, perch, @scene))
  looks = doors.map(door => Observation { turn, fact: :saw_door(door, not @scene.is_shut(door)) })
  cat_alibi = alibi.of(@owner.memory + looks, :cat, perch, turn)
  :journey(some(leg), _) = cat_alibi else panic("she can climb anything, and he sees her at noon")
  needed = leg.turns_needed else return :no_route
  if leg.is_impossible() { :alibi_for(needed - leg.turns_had) } else { :no_alibi }
}

pub fn outcome(verdicts: [Verdict]) -> Outcome {
  claim (result == :won)
    == ((every thing: Thing {
      any verdict in verdicts { verdict.thing == thing }
    })
      and every verdict in verdicts {
        verdict.conclusion != :blames(:cat) and verdict.conclusion != :undecided
      })

  if not verdicts.all(verdict => verdict.spares_cat()) { return :suspected }
  if Thing.all.all(thing => verdicts.any(verdict => verdict.thing == thing)) {
    :won
  } else {
    :unfinished
  }
}
