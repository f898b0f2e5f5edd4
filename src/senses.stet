// What the owner can see and hear. This is the only way from the scene into his memory.
import ./house { Pet, Spot, Thing, Walker, within_reach }
import ./memory { Fact, times_heard }
import ./scene { Event, Scene, falls }

// A meow carries this many squares, even through walls. A crash is heard everywhere.
const earshot = 10

pub data Senses { at: Spot, is_asleep: Bool = false }

// He sees all of the room that he's in, and in a straight line through open doorways.
pub fn Senses.sees(self, scene: Scene, spot: Spot) -> Bool {
  claim if @is_asleep { not result }
  claim if not @is_asleep and spot.room() is some(room) and @at.room() == room { result }

  if @is_asleep { return false }
  (@at.room() is some(room) and room.touches(spot)) or is_clear_between(scene, @at, spot)
}

fn is_clear_between(scene: Scene, from: Spot, to: Spot) -> Bool {
  (dx, dy) = (to.x - from.x, to.y - from.y)
  steps = max(dx.abs(), dy.abs())
  for step in 1..steps {
    spot = Spot(from.x + rounded(dx * step, steps), from.y + rounded(dy * step, steps))
    if spot.tile() is :wall | :gap or scene.is_shut(spot) { return false }
  }

  true
}

fn rounded(dividend: Int, divisor: Int) -> Int { (2 * dividend + divisor).floor_div(2 * divisor) }

// Whether he'd see the pet if it were on this square.
pub fn Senses.would_see(self, scene: Scene, pet: Pet, spot: Spot) -> Bool {
  claim result == @is_exposed(scene, pet, spot)

  @sees(scene, spot) and not pet.is_hidden_at(spot)
}

pub fn Senses.hears_meow(self, spot: Spot) -> Bool { @at.distance(spot) <= earshot }

// The fact is true, and he's placed to see or hear it.
pub spec fn Senses.can_perceive(self, scene: Scene, events: [Event], fact: Fact) -> Bool {
  @is_on_view(scene, fact) or any event in events { @can_tell(scene, event, fact) }
}

// The square is in his sight, and if the pet is the cat, it has no rug.
spec fn Senses.is_exposed(self, scene: Scene, pet: Pet, spot: Spot) -> Bool {
  @sees(scene, spot) and (pet == :dog or (spot != Spot(14, 5) and spot != Spot(21, 3)))
}

spec fn Senses.is_on_view(self, scene: Scene, fact: Fact) -> Bool {
  match fact {
    :saw(pet, spot) => spot == scene.spot_of(pet) and @is_exposed(scene, pet, spot)
    :saw_door(door, is_open) =>
      house.doors.has(door) and is_open != scene.is_shut(door) and @sees(scene, door)
    :saw_prints(pet, spot) =>
      scene.prints.has((pet, spot)) and spot.tile() == :gap and @sees(scene, spot)
    else => false
  }
}

spec fn Senses.can_tell(self, scene: Scene, event: Event, fact: Fact) -> Bool {
  match fact {
    :heard(:cat, spot) => event == :meowed and spot == scene.cat.at and @at.distance(spot) <= 10
    :heard_crash(thing) => event is :fell(fallen, _) and fallen == thing
    :saw_nudge(:cat, thing) => event == :nudged(thing) and @sees_both(scene, :cat, thing)
    :saw_knock_off(:cat, thing) => event == :fell(thing, :paw) and @sees_both(scene, :cat, thing)
    :saw_knock_off(:dog, thing) => event == :fell(thing, :tail) and @sees_both(scene, :dog, thing)
    :saw_out_of_reach(pet, thing) =>
      event is :fell(fallen, _) and fallen == thing and @can_rule_out(scene, pet, thing)
    else => false
  }
}

spec fn Senses.sees_both(self, scene: Scene, pet: Pet, thing: Thing) -> Bool {
  @is_exposed(scene, pet, scene.spot_of(pet)) and @sees(scene, scene.placement(thing).at)
}

// He'd see the pet on every square of its reach, and it's on none of them.
spec fn Senses.can_rule_out(self, scene: Scene, pet: Pet, thing: Thing) -> Bool {
  claim if result { @sees(scene, scene.placement(thing).at) }

  perch = scene.placement(thing).at
  every spot: Spot {
    if spot == perch or (spot.distance(perch) == 1 and pet.walker.can_step(spot, perch)) {
      @is_exposed(scene, pet, spot) and spot != scene.spot_of(pet)
    }
  }
}

// What he takes in of the scene, and of the events that have just happened in it.
pub fn Senses.perceive(self, scene: Scene, events: [Event]) -> List<Fact> {
  claim every fact: Fact { result.has(fact) == @can_perceive(scene, events, fact) }
  claim every thing: Thing { times_heard(result, thing) == falls(events, thing) }

  // A cat who keeps quiet and out of his sight is neither placed nor caught in the act.
  claim if not @sees(scene, scene.cat.at) and not events.has(:meowed) {
    every fact in result {
      fact is not (:saw(:cat, _) | :heard(:cat, _) | :saw_nudge(:cat, _) | :saw_knock_off(:cat, _))
    }
  }

  // Nor is she seen or caught under a rug, wherever he is. He can only hear her.
  claim if house.rugs.has(scene.cat.at) {
    every fact in result {
      fact is not (:saw(:cat, _) | :saw_nudge(:cat, _) | :saw_knock_off(:cat, _))
    }
  }

  // He never takes a rug that's within her reach to be empty, wherever she really is.
  claim every thing: Thing {
    if result.has(:saw_out_of_reach(:cat, thing)) and scene.placement(thing) returns placed {
      every rug in house.rugs {
        not (rug.distance(placed.at) == 1 and Walker.cat.can_step(rug, placed.at))
      }
    }
  }

  claim if @is_asleep {
    every fact in result { fact is :heard(_, _) | :heard_crash(_) }
  }

  in_view = @look_around(scene)
  prove every thing: Thing { times_heard(in_view, thing) == 0 }
  in_view + @witness_all(scene, events)
}

fn Senses.look_around(self, scene: Scene) -> List<Fact> {
  claim every fact: Fact { result.has(fact) == @is_on_view(scene, fact) }

  pets = Pet.all.filter(pet => @would_see(scene, pet, scene.spot_of(pet)))
  doors = house.doors.filter(door => @sees(scene, door))

  // He's used to prints on the floor, but not to ones that lead into a wall.
  prints = scene.prints.keys().filter(((_, spot)) => spot.tile() == :gap and @sees(scene, spot))
  pets.map(pet => Fact.saw(pet, scene.spot_of(pet)))
    + doors.map(door => Fact.saw_door(door, not scene.is_shut(door)))
    + as_facts(prints)
}

fn as_facts(prints: [(Pet, Spot)]) -> List<Fact> {
  claim every fact: Fact {
    result.has(fact) == (fact is :saw_prints(pet, spot) and prints.has((pet, spot)))
  }

  prints.map(((pet, spot)) => Fact.saw_prints(pet, spot))
}

fn Senses.witness_all(self, scene: Scene, events: [Event]) -> List<Fact> {
  claim every fact: Fact {
    result.has(fact) == any event in events { @can_tell(scene, event, fact) }
  }

  claim every thing: Thing { times_heard(result, thing) == falls(events, thing) }

  var facts = List<Fact>()
  for index, event in events {
    invariant every thing: Thing { times_heard(facts, thing) == falls(events[..index], thing) }
    invariant every fact: Fact {
      facts.has(fact) == any done in events[..index] { @can_tell(scene, done, fact) }
    }

    facts.append(@witness(scene, event))
  }

  facts
}

fn Senses.witness(self, scene: Scene, event: Event) -> List<Fact> {
  claim every thing: Thing { times_heard(result, thing) == falls([event], thing) }
  claim every fact: Fact { result.has(fact) == @can_tell(scene, event, fact) }

  var facts = List<Fact>()
  if event is :meowed and @hears_meow(scene.cat.at) { facts.push(:heard(:cat, scene.cat.at)) }
  if event is :fell(thing, _) {
    facts.push(:heard_crash(thing))
    facts.append(@watch_fall(scene, thing))
  }

  if event.toucher() is some((pet, thing))
      and @would_see(scene, pet, scene.spot_of(pet))
      and @sees(scene, scene.placement(thing).at) {
    facts.push(
      if event is :nudged(_) { :saw_nudge(pet, thing) } else { :saw_knock_off(pet, thing) }
    )
  }

  facts
}

fn Senses.watch_fall(self, scene: Scene, thing: Thing) -> List<Fact> {
  claim every fact: Fact {
    result.has(fact)
      == (fact is :saw_out_of_reach(pet, fallen)
        and fallen == thing
        and @can_rule_out(scene, pet, thing))
  }

  absent = Pet.all.filter(pet => @sees_out_of_reach(scene, pet, thing))
  absent.map(pet => Fact.saw_out_of_reach(pet, thing))
}

fn Senses.sees_out_of_reach(self, scene: Scene, pet: Pet, thing: Thing) -> Bool {
  claim result == @can_rule_out(scene, pet, thing)

  // He can't tell an empty rug from one that she's under.
  reach = within_reach(pet, scene.placement(thing).at)
  reach.all(spot => @would_see(scene, pet, spot)) and not reach.has(scene.spot_of(pet))
}

// The fact is there to be found at the wreck of this thing.
pub spec fn can_find(scene: Scene, thing: Thing, searches_room: Bool, fact: Fact) -> Bool {
  perch = scene.placement(thing).at
  match fact {
    :saw_wreck(broken, fell_from) => broken == thing and fell_from == perch
    :saw_prints(pet, spot) =>
      scene.prints.has((pet, spot)) and spot.distance(perch) <= 2 and spot.room() == perch.room()
    :saw_gap(gap) =>
      searches_room and house.gaps.has(gap) and perch.room() is some(room) and room.touches(gap)
    else => false
  }
}

// What he finds when he stands over a wreck. If he also searches the room, he finds its gaps.
pub fn examine(scene: Scene, thing: Thing, searches_room: Bool) -> List<Fact> {
  claim every fact: Fact {
    result.has(fact) == can_find(scene, thing, searches_room, fact)
  }

  perch = scene.placement(thing).at
  var facts: List<Fact> = [:saw_wreck(thing, perch)]
  facts.append(as_facts(scene.prints.keys().filter(((_, spot)) => spot.is_at_scene(perch))))
  if searches_room and perch.room() is some(room) {
    for gap in house.gaps.filter(spot => room.touches(spot)) { facts.push(:saw_gap(gap)) }
  }

  facts
}
