// What's really going on in the house, whatever the owner believes.
import ./house { Direction, Spot, Thing, Walker }

// Why the cat can't do something. A refused action changes nothing, and takes no turn.
pub table Refusal | message: Str {
  wall            | "That's a wall."
  too_high        | "Too high. Climb something low first."
  stuck           | "It won't go that way. Try from another side."
}

// A broken thing's `at` is where it fell from.
pub data Placement { at: Spot, condition: Condition = :standing }
pub type Condition = standing | teetering(over: Spot) | broken(wreck: Spot)

pub type Cause = paw

// Something that happened this turn, which the player is told of and the owner may notice.
pub type Event = nudged(Thing) | fell(Thing, Cause)

pub type Scene {
  pub readonly cat: Spot = Spot(11, 2),
  pub readonly open_doors: Set<Spot> = Set(),
  placements: List<Placement> = Thing.all.map(thing => Placement { at: thing.home }),
  pub readonly events: List<Event> = [],
}

pub fn Scene.new() -> Scene { Scene {} }

pub fn Scene.is_shut(self, spot: Spot) -> Bool {
  spot.tile() == :door and not @open_doors.has(spot)
}

pub fn Scene.placement(self, thing: Thing) -> Placement { @placements[Int(thing)] }

// Finds only a thing that's still in one piece.
pub fn Scene.thing_at(self, spot: Spot) -> Thing? {
  for thing in Thing.all {
    placement = @placement(thing)
    if placement.at == spot and placement.condition is not :broken(_) { return thing }
  }

  none
}

pub fn Scene.has_wreck_at(self, spot: Spot) -> Bool {
  @placements.any(placement => placement.condition == :broken(spot))
}

// Moves the cat one square, or has her open the door or nudge the thing that's there.
pub fn Scene.move_cat(edit self, direction: Direction) {
  target = @cat.next(direction)
  if not Walker.cat.can_stand(target) { fail Refusal.wall }
  if not Walker.cat.can_step(@cat, target) { fail Refusal.too_high }

  if @is_shut(target) {
    @open_doors.add(target)
  } else if @thing_at(target) is some(thing) {
    @nudge(thing, direction)
  } else {
    @cat = target
  }
}

// A thing slides along its furniture. At an edge, one nudge leaves it teetering and the next
// knocks it off.
fn Scene.nudge(edit self, thing: Thing, direction: Direction) {
  Placement { at, condition } = @placement(thing)
  beyond = at.next(direction)
  if not Walker.cat.can_stand(beyond) or beyond.tile().level > at.tile().level {
    fail Refusal.stuck
  }

  if beyond.tile().level == at.tile().level {
    @placements[Int(thing)] = Placement { at: beyond }
    @cat = at
    @events.push(:nudged(thing))
  } else if condition is :teetering(_) {
    @topple(thing, beyond, :paw)
  } else {
    @placements[Int(thing)].condition = :teetering(beyond)
    @events.push(:nudged(thing))
  }
}

fn Scene.topple(edit self, thing: Thing, onto: Spot, cause: Cause) {
  @placements[Int(thing)].condition = :broken(onto)
  @events.push(:fell(thing, cause))
}
