// A plain model of what he can see and hear, for the tests of several modules. It's written from
// the rules in README.md and NOTES.md, and calls nothing in senses.stet.
import ./days { Day, Glance }
import ./fixtures { bedroom_rug, garden_gap, kitchen_gap, living_room_rug, study_gap }
import ./house { Pet, Room, Spot, Thing }
import ./memory { Fact, Observation }
import ./model
import ./verdict { Verdict }

// A room's walls are the squares beside its floor, corners included.
fn is_in_his_room(eye: Spot, spot: Spot) -> Bool {
  room = eye.room() else return false
  (spot.x - spot.x.clamp(room.left, room.right)).abs() <= 1
    and (spot.y - spot.y.clamp(room.top, room.bottom)).abs() <= 1
}

// The nearest row or column, `step` steps of the way from one to another.
fn part_way(from: Int, to: Int, step: Int, steps: Int) -> Int {
  exact = F64(from) + F64((to - from) * step) / F64(steps)
  (exact + 0.5).floor().to_int() else panic("it's on the plan")
}

pub fn is_in_sight(glance: Glance, spot: Spot) -> Bool {
  eye = glance.senses.at
  if glance.senses.is_asleep { return false }
  if is_in_his_room(eye, spot) { return true }

  steps = max((spot.x - eye.x).abs(), (spot.y - eye.y).abs())
  for step in 1..steps {
    between = Spot(part_way(eye.x, spot.x, step, steps), part_way(eye.y, spot.y, step, steps))
    is_clear = match between.tile() {
      :floor | :mud | :low | :high => true
      :door => glance.scene.open_doors.has(between)
      :wall | :gap => false
    }

    if not is_clear { return false }
  }

  true
}

pub const rugs = [living_room_rug, bedroom_rug]

pub fn is_under_a_rug(glance: Glance) -> Bool { rugs.has(glance.scene.cat.at) }

// For all that he can see, the cat might be under a rug on one of these squares.
fn has_cover(pet: Pet, squares: [Spot]) -> Bool {
  pet == :cat and rugs.any(rug => squares.has(rug))
}

// What he can see of a pet's reach.
pub type Reach = hidden | partly_hidden | has_cover | occupied | empty

pub fn view_of_reach(glance: Glance, pet: Pet, thing: Thing) -> Reach {
  squares = model.reach_of(pet, glance.scene.placement(thing).at)
  in_sight = squares.count(spot => is_in_sight(glance, spot))
  if in_sight == 0 { return :hidden }
  if in_sight < squares.size { return :partly_hidden }
  if has_cover(pet, squares) { return :has_cover }
  if squares.has(glance.scene.spot_of(pet)) { :occupied } else { :empty }
}

pub fn noticed(glance: Glance) -> Set<Fact> {
  Glance { senses, scene, events } = glance

  // Each thing that's so, with the squares that he has to see to know it.
  var truths: List<(Fact, List<Spot>)> = [
    (:saw(:cat, scene.cat.at), [scene.cat.at]),
    (:saw(:dog, scene.dog.at), [scene.dog.at]),
  ]
  for door in house.doors {
    truths.push((:saw_door(door, scene.open_doors.has(door)), [door]))
  }

  for gap in house.gaps {
    if scene.prints.has((:cat, gap)) { truths.push((:saw_prints(:cat, gap), [gap])) }
  }

  for thing in Thing.all {
    perch = scene.placement(thing).at
    if events.has(:nudged(thing)) {
      truths.push((:saw_nudge(:cat, thing), [scene.cat.at, perch]))
    }

    if events.has(:fell(thing, :paw)) {
      truths.push((:saw_knock_off(:cat, thing), [scene.cat.at, perch]))
    }

    if events.has(:fell(thing, :tail)) {
      truths.push((:saw_knock_off(:dog, thing), [scene.dog.at, perch]))
    }

    if events.any(event => event is :fell(fallen, _) and fallen == thing) {
      truths.push((:heard_crash(thing), []))
      for pet in Pet.all {
        reach = model.reach_of(pet, perch)
        if not reach.has(scene.spot_of(pet)) and not has_cover(pet, reach) {
          truths.push((:saw_out_of_reach(pet, thing), reach))
        }
      }
    }
  }

  (ear, cat) = (senses.at, scene.cat.at)
  if events.has(:meowed) and (ear.x - cat.x).abs() + (ear.y - cat.y).abs() <= 10 {
    truths.push((:heard(:cat, cat), []))
  }

  if is_under_a_rug(glance) {
    truths.retain(
      ((fact, _)) => fact is not (:saw(:cat, _) | :saw_nudge(:cat, _) | :saw_knock_off(:cat, _))
    )
  }

  known = truths.filter(((_, squares)) => squares.all(spot => is_in_sight(glance, spot)))
  Set.of(known.map(((fact, _)) => fact))
}

pub fn found_at_wreck(glance: Glance, thing: Thing) -> List<Fact> {
  perch = glance.scene.placement(thing).at
  expect glance.scene.placement(thing).condition is :broken(_) and is_in_sight(glance, perch)

  var facts: List<Fact> = [:saw_wreck(thing, perch)]
  for spot in house.spots {
    if (spot.x - perch.x).abs() + (spot.y - perch.y).abs() <= 2 and spot.room() == perch.room() {
      expect is_in_sight(glance, spot)
      for pet in Pet.all {
        if glance.scene.prints.has((pet, spot)) { facts.push(:saw_prints(pet, spot)) }
      }
    }
  }

  facts
}

// Each time that he could see or hear her in the wreck's room, from the crash to the verdict.
pub fn sightings_at_scene(day: Day, given: Verdict) -> List<Observation> {
  room = day.game.scene.placement(given.thing).at.room()
  var sightings = List<Observation>()
  for turn in day.turns[given.crash.turn..=given.wreck.turn] {
    scene = turn.last.scene
    if scene.cat.at.room() != room { continue }
    for fact in noticed(turn.first).union(noticed(turn.last)) {
      if fact is :saw(:cat, _) | :heard(:cat, _) {
        sightings.push(Observation { turn: scene.turn, fact })
      }
    }
  }

  sightings
}

pub table gaps_in(room: Room) -> List<Spot> {
  :study or :living_room => [study_gap]
  :dining_room           => [garden_gap, kitchen_gap]
  :kitchen               => [kitchen_gap]
  :garden                => [garden_gap]
  :bedroom or :hall      => []
}

// What he knew at noon from earlier days. src/game.tests checks that.
pub fn recalled(day: Day) -> List<Fact> {
  day.shown[0].owner.memory.map(seen => seen.fact).filter(fact => fact is :recalled(_))
}

// All that he should have learned on this turn.
pub fn learned(day: Day, turn: Size) -> Set<Fact> {
  glances = day.turns[turn]
  var facts = noticed(glances.first).union(noticed(glances.last))
  if turn == 0 {
    facts.extend(house.doors.map(door => Fact.saw_door(door, false)))
    if day.game.scene.day != :friday { facts.extend(recalled(day)) }
  }

  for given in day.game.owner.verdicts {
    if given.wreck.turn != turn { continue }
    facts.extend(found_at_wreck(glances.last, given.thing))
    if not sightings_at_scene(day, given).is_empty() {
      facts.extend(gaps_in(day.room_of(given.thing)).map(gap => Fact.saw_gap(gap)))
    }
  }

  facts
}
