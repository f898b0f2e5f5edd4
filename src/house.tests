import ./fixtures { study_gap }

test "the plan is a rectangle with a wall all around it" {
  expect plan.size == height and plan.all(row => row.size == width)
  for spot in spots {
    if spot.x is 0 | 25 or spot.y is 0 | 14 { expect spot.tile() == :wall }
  }
}

test "furniture and mud are in rooms, and walls, gaps and doors are between them" {
  for spot in spots {
    if spot.tile() is :wall | :gap | :door { expect spot.room() is none }
    if spot.tile() is :low | :high | :mud { expect spot.room() is not none }
  }
}

test "the cat climbs to a counter by a stool, and jumps straight down" {
  (floor, stool, counter) = (Spot(5, 12), Spot(6, 13), Spot(5, 13))
  expect not Walker.cat.can_step(floor, counter)
  expect Walker.cat.can_step(stool, counter) and Walker.cat.can_step(counter, floor)
}

test "the dog gets no higher than a stool, and the owner stays on the floor" {
  (floor, stool, counter) = (Spot(7, 13), Spot(6, 13), Spot(5, 13))
  expect Walker.dog.can_step(floor, stool) and not Walker.dog.can_step(stool, counter)
  expect not Walker.owner.can_step(floor, stool)
}

test "only the cat fits through a gap" {
  walker = each(Walker.all)
  expect walker.can_step(Spot(8, 1), study_gap) == (walker == :cat)
}

// The forecast relies on this.
test "every way between rooms that the owner can take is on the hall" {
  for spot in spots.filter(spot => spot.room() is none and Walker.owner.can_stand(spot)) {
    expect Room.hall.touches(spot)
  }
}
