// What's really going on in the house, whatever the owner believes.
import ./house { Direction, Spot, Walker }

// Why the cat can't do something. A refused action changes nothing, and takes no turn.
pub table Refusal | message: Str {
  wall            | "That's a wall."
  too_high        | "Too high. Climb something low first."
}

pub type Scene { pub readonly cat: Spot = Spot(11, 2), pub readonly open_doors: Set<Spot> = Set() }

pub fn Scene.new() -> Scene { Scene {} }

pub fn Scene.is_shut(self, spot: Spot) -> Bool {
  spot.tile() == :door and not @open_doors.has(spot)
}

// Moves the cat one square, or has her open the door that's there.
pub fn Scene.move_cat(edit self, direction: Direction) {
  target = @cat.next(direction)
  if not Walker.cat.can_stand(target) { fail Refusal.wall }
  if not Walker.cat.can_step(@cat, target) { fail Refusal.too_high }

  if @is_shut(target) { @open_doors.add(target) } else { @cat = target }
}
