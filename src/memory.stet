// What the owner has seen and heard. His memory is a list of observations, oldest first.
import ./house { Pet, Spot, Thing }

pub type Fact =
  | saw(Pet, Spot)
  | heard(Pet, Spot)
  | saw_door(Spot, is_open: Bool)
  | saw_nudge(Pet, Thing)
  | saw_knock_off(Pet, Thing)
  | saw_out_of_reach(Pet, Thing)  // As it fell, he could see that the pet wasn't within reach.
  | saw_prints(Pet, Spot)
  | saw_gap(Spot)
  | saw_wreck(Thing, fell_from: Spot)
  | heard_crash(Thing)  // He knows each thing by its sound.

pub data Observation { turn: Size, fact: Fact }

// Where he saw or heard the pet, if that's what this observation is.
pub fn Observation.whereabouts(self, pet: Pet) -> Spot? {
  match @fact {
    :saw(who, spot) | :heard(who, spot) if who == pet => spot
    else => none
  }
}

// He learns of a gap by finding it, or by finding that a pet has been in it.
pub fn Observation.reveals(self, gap: Spot) -> Bool {
  match @fact {
    :saw(_, spot) | :heard(_, spot) | :saw_prints(_, spot) | :saw_gap(spot) => spot == gap
    else => false
  }
}

pub fn knows_gap(memory: [Observation], gap: Spot) -> Bool { memory.any(seen => seen.reveals(gap)) }

pub spec fn is_in_order(memory: [Observation]) -> Bool {
  every later in 0..memory.size {
    every earlier in 0..later { memory[earlier].turn <= memory[later].turn }
  }
}

pub spec fn times_heard(facts: [Fact], thing: Thing) -> Int {
  facts.count(fact => fact == :heard_crash(thing))
}
