import ./fixtures { at, study_gap }
import ./memory { Clue, Fact, Lesson }

// The ship's shelf is in the study. It's reached from the shelf itself, at (2, 1) or (4, 1). From
// the sofa, (4, 1) is 7 steps away by the gap, and 25 by the door.
const shelf = Spot(3, 1)
const sofa = Spot(11, 1)
const door = Spot(2, 6)

fn is_cleared(memory: [Observation], crash_turn: Size) -> Bool {
  of(memory, :cat, shelf, crash_turn).clears()
}

test "a pet is cleared if it's one turn short, and not if it had just enough" {
  memory = [at(10, each(Fact.saw(:cat, sofa), Fact.heard(:cat, sofa)))]
  expect of(memory, :cat, shelf, 20).legs().map(leg => (leg.turns_needed, leg.turns_had))
    == [(25, 10)]
  expect is_cleared(memory, 34) and not is_cleared(memory, 35)
}

test "the way back counts too, and is quicker because she can jump down" {
  expect is_cleared([at(0, :saw(:cat, sofa)), at(120, :saw(:cat, sofa))], 100)
  expect not is_cleared([at(0, :saw(:cat, sofa)), at(121, :saw(:cat, sofa))], 100)
}

test "only the pet's own sightings nearest to the crash count" {
  memory = [at(10, :saw(:cat, sofa)), at(11, :saw(:cat, Spot(5, 1))), at(12, :saw(:dog, sofa))]
  expect not is_cleared(memory, 12)
}

test "a pet that he has never seen has no alibi, unless it couldn't climb there" {
  expect not is_cleared([], 5) and not of([], :dog, Spot(7, 8), 5).clears()
  expect of([], :dog, shelf, 5) == :cannot_climb and of([], :dog, shelf, 5).clears()
}

test "a gap spoils the alibi once he knows of it, and he says how he knows" {
  clue = at(
    2,
    each(
      Fact.saw(:cat, study_gap),
      Fact.heard(:cat, study_gap),
      Fact.saw_prints(:cat, study_gap),
      Fact.saw_gap(study_gap),
    ),
  )
  memory = [clue, at(10, :saw(:cat, sofa))]
  expect is_cleared(memory, 16) and not is_cleared(memory, 17)
  expect of(memory, :cat, shelf, 17).legs()[0].route_evidence == [clue]
}

test "a door that he saw shut before and after leaves no route" {
  other_door = Spot(19, 6)
  (before, after) = (at(0, :saw_door(door, false)), at(110, :saw_door(door, false)))
  memory = [
    before,
    at(0, :saw_door(other_door, false)),
    at(1, :saw(:cat, sofa)),
    after,
    at(111, :saw_door(other_door, false)),
  ]
  expect of(memory, :cat, shelf, 100).legs() == [
    Leg { sighting: memory[2], turns_had: 99, turns_needed: none, route_evidence: [before, after] },
  ]
  expect is_cleared(memory, 100)
}

test "a door doesn't count as shut if he saw it open, or hasn't looked since" {
  (shut, seen) = (at(0, :saw_door(door, false)), at(1, :saw(:cat, sofa)))
  expect not is_cleared([shut, seen], 100)
  expect not is_cleared([shut, seen, at(110, :saw_door(door, true))], 100)
  expect not is_cleared(
    [shut, seen, at(50, :saw_door(door, true)), at(110, :saw_door(door, false))],
    100,
  )
}

test "a pet that he saw at the crash isn't cleared by where it turns up next" {
  expect not is_cleared([at(10, :saw(:cat, Spot(4, 1))), at(17, :saw(:cat, sofa))], 10)
}

test "an earlier day's sighting in a gap tells him of the gap, and not of where she is today" {
  lesson = Lesson {
    gap: study_gap,
    day: :friday,
    time: :turn(15),
    clue: each(Clue.saw(:cat), :heard(:cat)),
  }

  recalled = at(0, :recalled(lesson))
  expect of([recalled], :cat, shelf, 1) == :journey(none, none)

  memory = [recalled, at(10, :saw(:cat, sofa))]
  expect is_cleared(memory, 16) and not is_cleared(memory, 17)
  expect of(memory, :cat, shelf, 17).legs()[0].route_evidence == [recalled]
}
