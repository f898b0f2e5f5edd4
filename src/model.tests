// A plain model of the clearing rule. It shares no route-finding or reasoning with the game, and
// spreads out the squares that the pet could be on, one turn at a time.
import ./house { Pet, Spot }
import ./memory { Fact, Observation }

fn level(spot: Spot) -> Int {
  match spot.tile() {
    :high => 2
    :low => 1
    else => 0
  }
}

fn could_step(pet: Pet, from: Spot, to: Spot) -> Bool {
  fits = [from, to].all(
    spot => spot.tile() != :wall and (pet == :cat or spot.tile() is not (:gap | :high))
  )
  fits and (from.x - to.x).abs() + (from.y - to.y).abs() == 1 and level(to) - level(from) <= 1
}

fn believes_closed(memory: [Observation], spot: Spot, start: Int, end: Int) -> Bool {
  if spot.tile() == :gap {
    return not memory.any(
      seen => [
        Fact.saw(:cat, spot),
        :heard(:cat, spot),
        :saw_prints(:cat, spot),
        :saw_gap(spot),
      ].has(seen.fact) or (seen.fact is :recalled(lesson) and lesson.gap == spot)
    )
  }

  // He looks twice a turn, and both looks bear on a journey that lies within that turn.
  if start == end and memory.any(seen => seen.turn == end and seen.fact == :saw_door(spot, true)) {
    return false
  }

  var is_shut = false
  for seen in memory {
    :saw_door(door, is_open) = seen.fact else continue
    if door != spot { continue }
    is_shut = not is_open and (is_shut or seen.turn <= start)
    if seen.turn >= end { return is_shut }
  }

  false
}

pub type Heading = to_crash | from_crash

pub data Journey {
  pet: Pet,
  heading: Heading,
  sighting: Observation,
  from: List<Spot>,
  start: Int,
  to: List<Spot>,
  end: Int,
}

// Returns none if this memory leaves no route.
pub fn Journey.turns_needed(self, memory: [Observation]) -> Int? {
  closed = house.spots.filter(
    spot => spot.tile() is :gap | :door and believes_closed(memory, spot, @start, @end)
  )
  var possible = Set.of(@from), turns = 0
  while not @to.any(spot => possible.has(spot)) {
    so_far = possible.keys()
    for here in so_far {
      for there in here.neighbors() {
        if could_step(@pet, here, there) and not closed.has(there) { possible.add(there) }
      }
    }

    if possible.size == so_far.size { return none }
    turns += 1
  }

  turns
}

pub fn Journey.is_possible(self, memory: [Observation]) -> Bool {
  @turns_needed(memory) is some(needed) and needed <= @end - @start
}

// The square that a thing fell from, and each from which the pet could step onto it.
pub fn reach_of(pet: Pet, perch: Spot) -> List<Spot> {
  house.spots.filter(spot => spot == perch or could_step(pet, spot, perch))
}

pub fn journeys(memory: [Observation], pet: Pet, perch: Spot, crash: Int) -> List<Journey> {
  reach = reach_of(pet, perch)
  var before: (Observation, Spot)? = none, after: (Observation, Spot)? = none
  for seen in memory {
    (:saw(who, spot) | :heard(who, spot)) = seen.fact else continue
    if who == pet and seen.turn <= crash { before = (seen, spot) }
    if who == pet and seen.turn >= crash and after is none { after = (seen, spot) }
  }

  var found = List<Journey>()
  if before is some((sighting, spot)) {
    found.push(Journey {
      pet,
      heading: :to_crash,
      sighting,
      from: [spot],
      start: sighting.turn,
      to: reach,
      end: crash,
    })
  }

  if after is some((sighting, spot)) {
    found.push(Journey {
      pet,
      heading: :from_crash,
      sighting,
      from: reach,
      start: crash,
      to: [spot],
      end: sighting.turn,
    })
  }

  found
}

// Whether climbing or a route clears the pet.
pub fn clears(memory: [Observation], pet: Pet, perch: Spot, crash: Int) -> Bool {
  if pet == :dog and perch.tile() == :high { return true }
  journeys(memory, pet, perch, crash).any(journey => not journey.is_possible(memory))
}
