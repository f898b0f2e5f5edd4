// Whether a pet could have been at a crash, going by the owner's memory and the plan of the house.
// This module never sees the scene.
import ./house { Pet, Spot, within_reach }
import ./memory { Observation, is_in_order, knows_gap }
import ./routes { Ways }

// A journey that the pet would have had to make: to the crash from where he last knew it to be, or
// from the crash to where it next turned up.
pub data Leg {
  sighting: Observation,
  turns_had: Int,
  // The turns that the shortest route he knows would take, or none if he knows of no route.
  turns_needed: Int?,
  // How he knows of the gaps on that route, and that the doors it had to avoid were shut.
  route_evidence: List<Observation>,
}

pub fn Leg.is_impossible(self) -> Bool {
  not (@turns_needed is some(needed) and needed <= @turns_had)
}

// Whether its sighting shows that the pet was within reach as the thing fell.
pub fn Leg.puts_pet_at_crash(self) -> Bool { @turns_needed == 0 and @turns_had == 0 }

// A leg is none if he has no sighting on that side of the crash, or needs none.
pub type Alibi = cannot_climb | journey(before: Leg?, after: Leg?) | out_of_reach(Observation)

pub fn Alibi.clears(self) -> Bool {
  :journey(before, after) = self else return true
  (before is some(there) and there.is_impossible())
    or (after is some(back) and back.is_impossible())
}

fn Alibi.legs(self) -> List<Leg> {
  :journey(before, after) = self else return []
  [before, after].filter_map(leg => leg)
}

// One impossible leg is enough to clear a pet. Otherwise he has to have considered them all.
pub fn Alibi.deciding_legs(self) -> List<Leg> {
  legs = @legs()
  if legs.first_where(leg => leg.is_impossible()) is some(leg) { [leg] } else { legs }
}

// The pet can climb there, and had time both to get there and to get to where it turned up next.
pub spec fn had_the_chance(memory: [Observation], pet: Pet, perch: Spot, crash_turn: Size) -> Bool {
  crash = Stop { turn: crash_turn, spots: within_reach(pet, perch) }
  last = memory.last_where(seen => seen.turn <= crash_turn and seen.whereabouts(pet) is not none)
  next = memory.first_where(seen => seen.turn >= crash_turn and seen.whereabouts(pet) is not none)
  pet.walker.can_stand(perch)
    and (if last is some(seen) { could_travel(memory, pet, stop_at(seen, pet), crash) })
    and (if last?.turn != crash_turn and next is some(seen) {
      could_travel(memory, pet, crash, stop_at(seen, pet))
    })
}

spec fn last_sighting(memory: [Observation], pet: Pet, turn: Size) -> Observation? {
  memory.last_where(seen => seen.turn <= turn and seen.whereabouts(pet) is not none)
}

// With the `later` memory and a crash on `later_turn`, he starts from the same sighting as he would
// with `memory` and a crash on `turn`, and counts on no gap or door that he wouldn't have.
pub spec fn knows_no_better(
  memory: [Observation],
  turn: Size,
  later: [Observation],
  later_turn: Size,
  pet: Pet,
) -> Bool {
  last_sighting(memory, pet, turn) is some(seen)
    and last_sighting(later, pet, later_turn) == seen
    and every spot in known_ways(memory, pet, seen.turn, turn).blocked {
      known_ways(later, pet, seen.turn, later_turn).blocked.has(spot)
    }
}

pub spec fn Alibi.rests_on(self, memory: [Observation]) -> Bool {
  if self is :out_of_reach(view) { return memory.has(view) }
  every leg in @legs() {
    memory.has(leg.sighting) and every seen in leg.route_evidence { memory.has(seen) }
  }
}

// The pet's alibi for something that fell from `perch` on `crash_turn`, by climbing and routes.
pub fn of(memory: [Observation], pet: Pet, perch: Spot, crash_turn: Size) -> Alibi {
  claim result.clears() == not had_the_chance(memory, pet, perch, crash_turn)
  claim result.rests_on(memory)
  claim if result is :journey(some(there), _) {
    there.turns_had == crash_turn - there.sighting.turn
      and last_sighting(memory, pet, crash_turn) == there.sighting
      and is_fewest(
        there.turns_needed,
        known_ways(memory, pet, there.sighting.turn, crash_turn),
        stop_at(there.sighting, pet).spots,
        within_reach(pet, perch),
      )
  }

  // A sighting puts the pet at the crash exactly if it's on that turn, and within reach.
  claim every leg in result.legs() {
    leg.puts_pet_at_crash()
      == (leg.sighting.turn == crash_turn
        and leg.sighting.whereabouts(pet) is some(spot)
        and within_reach(pet, perch).has(spot))
  }

  if not pet.walker.can_stand(perch) { return :cannot_climb }

  crash = Stop { turn: crash_turn, spots: within_reach(pet, perch) }
  last = memory.last_where(seen => seen.turn <= crash_turn and seen.whereabouts(pet) is not none)
  next = memory.first_where(seen => seen.turn >= crash_turn and seen.whereabouts(pet) is not none)
  before = last.map(seen => leg(memory, pet, seen, stop_at(seen, pet), crash))

  // If he had the pet in view as the thing fell, that one sighting settles it.
  if last?.turn == crash_turn { return :journey(before, none) }
  :journey(before, next.map(seen => leg(memory, pet, seen, crash, stop_at(seen, pet))))
}

// One end of a leg: the pet had to be on one of these squares on this turn.
data Stop { turn: Size, spots: List<Spot> }

fn stop_at(sighting: Observation, pet: Pet) -> Stop {
  spot = sighting.whereabouts(pet) else panic("a sighting says where the pet was")
  Stop { turn: sighting.turn, spots: [spot] }
}

// The ways through the house that he believes were open to the pet between two turns.
fn known_ways(memory: [Observation], pet: Pet, from_turn: Size, to_turn: Size) -> Ways {
  unknown_gaps = house.gaps.filter(gap => not knows_gap(memory, gap))
  shut_doors =
    house.doors.filter(door => shut_throughout(memory, door, from_turn, to_turn) is not none)
  Ways { walker: pet.walker, blocked: unknown_gaps + shut_doors }
}

// Whether any route that he knows of fits in the turns between two stops.
spec fn could_travel(memory: [Observation], pet: Pet, from: Stop, to: Stop) -> Bool {
  any route: List<Spot> {
    known_ways(memory, pet, from.turn, to.turn).is_route(from.spots, to.spots, route)
      and route.size - 1 <= to.turn - from.turn
  }
}

// Some route takes this many turns, and none takes fewer. With no number, there's no route.
spec fn is_fewest(turns: Int?, ways: Ways, starts: [Spot], goals: [Spot]) -> Bool {
  (if turns is some(needed) {
    any route: List<Spot> {
      ways.is_route(starts, goals, route) and route.size - 1 == needed
    }
  })
    and every route: List<Spot> {
      if ways.is_route(starts, goals, route) { turns is some(needed) and needed <= route.size - 1 }
    }
}

fn leg(memory: [Observation], pet: Pet, sighting: Observation, from: Stop, to: Stop) -> Leg {
  claim result.turns_had == to.turn - from.turn
  claim is_fewest(
    result.turns_needed,
    known_ways(memory, pet, from.turn, to.turn),
    from.spots,
    to.spots,
  )
  claim result.is_impossible() == not could_travel(memory, pet, from, to)
  claim result.sighting == sighting and every seen in result.route_evidence { memory.has(seen) }

  ways = known_ways(memory, pet, from.turn, to.turn)
  route = ways.shortest(from.spots, to.spots)

  var route_evidence = List<Observation>()
  for gap in house.gaps {
    if route is some(squares)
        and squares.has(gap)
        and memory.first_where(seen => seen.reveals(gap)) is some(seen) {
      route_evidence.push(seen)
    }
  }

  for door in doors_that_matter(ways, from.spots, to.spots) {
    (first, last) =
      shut_throughout(memory, door, from.turn, to.turn) else panic("only a shut door is blocked")
    route_evidence.push(first)
    route_evidence.push_unique(last)  // One look serves for a journey within a single turn.
  }

  Leg {
    sighting,
    turns_had: to.turn - from.turn,
    turns_needed: route.map(squares => squares.size - 1),
    route_evidence,
  }
}

// He counts a door as shut only if he saw it so both before and after, and never open in between.
// Returns those two looks at it.
fn shut_throughout(
  memory: [Observation],
  door: Spot,
  from_turn: Size,
  to_turn: Size,
) -> (Observation, Observation)? {
  claim if result is some((first, last)) {
    first.fact == :saw_door(door, false)
      and last.fact == :saw_door(door, false)
      and memory.has(first)
      and memory.has(last)
      and first.turn <= from_turn
      and to_turn <= last.turn
  }

  // No alibi rests on a door that he saw standing open during the journey.
  claim if result is not none and is_in_order(memory) {
    every seen in memory {
      if from_turn < seen.turn < to_turn { seen.fact != :saw_door(door, true) }
    }
  }

  looks = memory.filter(seen => seen.fact is :saw_door(spot, _) and spot == door)
  before = try looks.find_last_where(look => look.turn <= from_turn)
  after = try looks.find_where(look => look.turn >= to_turn)
  if looks[min(before, after)..=max(before, after)].any(look => look.fact is :saw_door(_, true)) {
    return none
  }

  (looks[before], looks[after])
}

// Leaves out each blocked door that wouldn't shorten the route, so that a verdict doesn't list it.
fn doors_that_matter(ways: Ways, starts: [Spot], goals: [Spot]) -> List<Spot> {
  length = ways.shortest(starts, goals)?.size
  var blocked = ways.blocked
  for door in house.doors.filter(door => ways.blocked.has(door)) {
    without = Ways { walker: ways.walker, blocked: blocked.filter(spot => spot != door) }
    if without.shortest(starts, goals)?.size == length { blocked = without.blocked }
  }

  blocked.filter(spot => spot.tile() == :door)
}
