import ./fixtures { garden_gap, study_gap }

test "every square that a pet can be on has a name" {
  expect place(study_gap) == "the gap between the study and the living room"
  expect place(Spot(10, 6)) == "the living room doorway"
  for spot in house.spots.filter(spot => spot.tile() != :wall) {
    expect place(spot).starts_with("the ")
  }
}

test place {
  Spot(2, 6)  => "the study doorway"
  Spot(19, 6) => "the bedroom doorway"
  Spot(2, 9)  => "the kitchen doorway"
  Spot(15, 9) => "the dining room doorway"
  Spot(22, 9) => "the garden doorway"
  garden_gap  => "the gap between the dining room and the garden"
}
