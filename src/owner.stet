// What the owner does with his turn, and what he remembers of it.
import ./house { Spot }
import ./memory { Fact, Observation }
import ./routes { Ways }
import ./scene { Event, Scene }
import ./senses { Senses }
import ./timetable { Chore }

pub type Owner {
  pub readonly at: Spot = Chore.reading.spot,
  pub readonly is_asleep: Bool = false,
  pub readonly memory: List<Observation> = [],
}

// He has just been around the house, and shut all the doors himself.
pub fn Owner.new(scene: Scene) -> Owner {
  var owner = Owner {
    memory: house.doors.map(door => Observation { turn: 0, fact: :saw_door(door, false) }),
  }

  owner.notice(scene, [])
  owner
}

pub fn Owner.senses(self) -> Senses { Senses { at: @at, is_asleep: @is_asleep } }

// He looks both before and after he moves, so whatever is in his sight on the screen has been seen.
// Returns all of this turn's events.
pub fn Owner.take_turn(edit self, edit scene: Scene) -> List<Event> {
  earlier = scene.take_events()
  @notice(scene, earlier)
  @act(edit scene)
  later = scene.take_events()
  @notice(scene, later)
  earlier + later
}

fn Owner.notice(edit self, scene: Scene, events: [Event]) {
  @remember(scene.turn, @senses().perceive(scene, events))
}

fn Owner.remember(edit self, turn: Size, facts: [Fact]) {
  this_turn = @memory.partition_point(observation => observation.turn < turn)
  for fact in facts {
    observation = Observation { turn, fact }
    if not @memory[this_turn..].has(observation) { @memory.push(observation) }
  }
}

fn Owner.act(edit self, edit scene: Scene) {
  chore = timetable.chore_at(scene.turn)
  has_arrived = @walk_to([chore.spot], edit scene)
  @is_asleep = has_arrived and chore == :nap
}

// Takes one step, or returns true if he's already there. Opening a door takes him a turn, and he
// slams each one behind him.
fn Owner.walk_to(edit self, goals: [Spot], edit scene: Scene) -> Bool {
  if goals.has(@at) { return true }

  route = Ways { walker: :owner }.shortest([@at], goals) else panic("he can reach all of the floor")
  next = route[1]
  if scene.is_shut(next) {
    scene.open_door(next)
  } else {
    behind = replace(edit @at, next)
    if behind.tile() == :door { scene.slam_door(behind) }
  }

  false
}
