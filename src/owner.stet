// What the owner does with his turn.
import ./house { Spot }
import ./routes { Ways }
import ./scene { Scene }
import ./timetable { Chore }

pub type Owner { pub readonly at: Spot = Chore.reading.spot }

pub fn Owner.new() -> Owner { Owner {} }

pub fn Owner.act(edit self, edit scene: Scene) {
  _ = @walk_to([timetable.chore_at(scene.turn).spot], edit scene)
}

// Takes one step, or returns true if he's already there. Opening a door takes him a turn, and he
// slams each one behind him.
fn Owner.walk_to(edit self, goals: [Spot], edit scene: Scene) -> Bool {
  if goals.has(@at) { return true }

  route = Ways { walker: :owner }.shortest([@at], goals) else panic("he can reach all of the floor")
  next = route[1]
  if scene.is_shut(next) {
    scene.open_door(next)
  } else {
    behind = replace(edit @at, next)
    if behind.tile() == :door { scene.slam_door(behind) }
  }

  false
}
