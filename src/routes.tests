import ./fixtures { study_gap }

fn turns(ways: Ways, from: Spot, to: Spot) -> Int? { (try ways.shortest([from], [to])).size - 1 }

test "a route lists its squares, with both ends" {
  ways = Ways { walker: :owner }
  expect ways.shortest([Spot(1, 7)], [Spot(3, 7)]) == [Spot(1, 7), Spot(2, 7), Spot(3, 7)]
  expect ways.shortest([Spot(1, 7)], [Spot(1, 7)]) == [Spot(1, 7)]
}

test "it joins the nearest start to the nearest goal" {
  ways = Ways { walker: :dog }
  expect ways.shortest([Spot(1, 7), Spot(9, 7)], [Spot(20, 7), Spot(8, 7)])
    == [Spot(9, 7), Spot(8, 7)]
  expect ways.shortest([], [Spot(1, 7)]) is none and ways.shortest([Spot(1, 7)], []) is none
}

test "a gap is a short cut for the cat alone" {
  (living_room, study, door) = (Spot(8, 1), Spot(6, 1), Spot(2, 6))
  expect turns(Ways { walker: :cat }, living_room, study) == 2
  expect turns(Ways { walker: :dog }, living_room, study) == 26
  expect turns(Ways { walker: :cat, blocked: [study_gap] }, living_room, study) == 26
  expect turns(Ways { walker: :cat, blocked: [study_gap, door] }, living_room, study) is none
}

test "the way up a counter is longer than the way down" {
  (floor, counter) = (Spot(2, 12), Spot(2, 13))
  expect turns(Ways { walker: :cat }, floor, counter) == 9
  expect turns(Ways { walker: :cat }, counter, floor) == 1
  expect turns(Ways { walker: :dog }, floor, counter) is none
}

test "everyone can reach every square that they can stand on" {
  walker = each(Walker.all)
  routes = Ways { walker }.routes_from([Spot(1, 7)])
  for spot in house.spots { expect routes.has(spot) == walker.can_stand(spot) }
}

test "the rugs make no route longer or shorter" {
  // Each total is of the shortest routes between all pairs of squares, from before there were rugs.
  (walker, total) = each((Walker.cat, 1_029_986), (Walker.dog, 1_032_920), (Walker.owner, 841_172))
  ways = Ways { walker }
  starts = house.spots.filter(spot => walker.can_stand(spot))
  expect starts.sum(start => ways.routes_from([start]).values().sum(route => route.size - 1))
    == total

  for rug in house.rugs {
    expect rug.tile() == :floor and turns(ways, rug.next(:west), rug.next(:east)) == 2
  }
}
