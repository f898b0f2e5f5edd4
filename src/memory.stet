// What the owner has seen and heard. His memory is a list of observations, oldest first.
import ./house { Pet, Spot, Thing }
import ./weekday { Weekday }

pub type Fact =
  | saw(Pet, Spot)
  | heard(Pet, Spot)
  | saw_door(Spot, is_open: Bool)
  | saw_nudge(Pet, Thing)
  | saw_knock_off(Pet, Thing)
  | saw_out_of_reach(Pet, Thing)  // As it fell, he could see that the pet wasn't within reach.
  | saw_prints(Pet, Spot)
  | saw_gap(Spot)
  | saw_wreck(Thing, fell_from: Spot)
  | heard_crash(Thing)  // He knows each thing by its sound.
  | recalled(Lesson)    // At noon, he knew of this gap from an earlier day.

pub data Observation { turn: Size, fact: Fact }

// How he first learned of a gap, on an earlier day. That observation doesn't go into today's memory
// as it was, or having seen the cat in the gap would count as a sighting today.
pub data Lesson { gap: Spot, day: Weekday, time: Time, clue: Clue }

// At night he searches one room after another, and `search` counts them from 0.
pub type Time = turn(Size) | night(search: Size)
pub type Clue = saw(Pet) | heard(Pet) | saw_prints(Pet) | saw_gap

// What he observed at the time.
pub fn Lesson.fact(self) -> Fact {
  match @clue {
    :saw(pet) => :saw(pet, @gap)
    :heard(pet) => :heard(pet, @gap)
    :saw_prints(pet) => :saw_prints(pet, @gap)
    :saw_gap => :saw_gap(@gap)
  }
}

// Sorts observations oldest first, going by when he first made each one that he has recalled.
pub fn Observation.age_order(self) -> (Int, Bool, Size) {
  :recalled(lesson) = @fact else return (Weekday.all.size, false, @turn)
  match lesson.time {
    :turn(turn) => (Int(lesson.day), false, turn)
    :night(search) => (Int(lesson.day), true, search)
  }
}

// Where he saw or heard the pet, if that's what this observation is.
pub fn Observation.whereabouts(self, pet: Pet) -> Spot? {
  // No earlier day's sighting counts today.
  claim if @fact is :recalled(_) { result is none }

  match @fact {
    :saw(who, spot) | :heard(who, spot) if who == pet => spot
    else => none
  }
}

// He learns of a gap by finding it, or by finding that a pet has been in it.
pub fn Observation.reveals(self, gap: Spot) -> Bool {
  match @fact {
    :saw(_, spot) | :heard(_, spot) | :saw_prints(_, spot) | :saw_gap(spot) => spot == gap
    :recalled(lesson) => lesson.gap == gap
    else => false
  }
}

pub fn knows_gap(memory: [Observation], gap: Spot) -> Bool { memory.any(seen => seen.reveals(gap)) }

pub spec fn is_in_order(memory: [Observation]) -> Bool {
  every later in 0..memory.size {
    every earlier in 0..later { memory[earlier].turn <= memory[later].turn }
  }
}

pub spec fn times_heard(facts: [Fact], thing: Thing) -> Int {
  facts.count(fact => fact == :heard_crash(thing))
}
