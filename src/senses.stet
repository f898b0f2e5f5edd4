// What the owner can see and hear. This is the only way from the scene into his memory.
import ./house { Pet, Spot, Thing }
import ./memory { Fact }
import ./scene { Event, Scene }

// A meow carries this many squares, even through walls. A crash is heard everywhere.
const earshot = 10

pub data Senses { at: Spot, is_asleep: Bool = false }

// He sees all of the room that he's in, and in a straight line through open doorways.
pub fn Senses.sees(self, scene: Scene, spot: Spot) -> Bool {
  if @is_asleep { return false }
  (@at.room() is some(room) and room.touches(spot)) or is_clear_between(scene, @at, spot)
}

fn is_clear_between(scene: Scene, from: Spot, to: Spot) -> Bool {
  (dx, dy) = (to.x - from.x, to.y - from.y)
  steps = max(dx.abs(), dy.abs())
  for step in 1..steps {
    spot = Spot(from.x + rounded(dx * step, steps), from.y + rounded(dy * step, steps))
    if spot.tile() is :wall | :gap or scene.is_shut(spot) { return false }
  }

  true
}

fn rounded(dividend: Int, divisor: Int) -> Int { (2 * dividend + divisor).floor_div(2 * divisor) }

pub fn Senses.hears_meow(self, spot: Spot) -> Bool { @at.distance(spot) <= earshot }

// What he takes in of the scene, and of the events that have just happened in it.
pub fn Senses.perceive(self, scene: Scene, events: [Event]) -> List<Fact> {
  var facts = List<Fact>()
  for pet in Pet.all {
    spot = scene.spot_of(pet)
    if @sees(scene, spot) { facts.push(:saw(pet, spot)) }
  }

  for door in house.doors {
    if @sees(scene, door) { facts.push(:saw_door(door, not scene.is_shut(door))) }
  }

  // He's used to prints on the floor, but not to ones that lead into a wall.
  for (pet, spot), _ in scene.prints {
    if spot.tile() == :gap and @sees(scene, spot) { facts.push(:saw_prints(pet, spot)) }
  }

  for event in events {
    if event is :meowed and @hears_meow(scene.cat.at) { facts.push(:heard(:cat, scene.cat.at)) }
    if event is :fell(thing, _) { facts.push(:heard_crash(thing)) }
    if event.toucher() is some((pet, thing))
        and @sees(scene, scene.spot_of(pet))
        and @sees(scene, scene.placement(thing).at) {
      facts.push(:saw_touch(pet, thing))
    }
  }

  facts
}

// What he finds when he stands over a wreck. If he also searches the room, he finds its gaps.
pub fn examine(scene: Scene, thing: Thing, searches_room: Bool) -> List<Fact> {
  perch = scene.placement(thing).at
  var facts: List<Fact> = [:saw_wreck(thing, perch)]
  for (pet, spot), _ in scene.prints {
    if spot.is_at_scene(perch) { facts.push(:saw_prints(pet, spot)) }
  }

  if searches_room and perch.room() is some(room) {
    for gap in house.gaps.filter(spot => room.touches(spot)) { facts.push(:saw_gap(gap)) }
  }

  facts
}
