test "a wall and a high shelf stop the cat" {
  var scene = Scene { cat: Spot(1, 1) }
  expect scene.move_cat(:north) fails Refusal.wall
  expect scene.move_cat(:east) fails Refusal.too_high
  expect scene.cat == Spot(1, 1)
}

test "the cat opens a door with one move, and enters it with the next" {
  var scene = Scene { cat: Spot(2, 7) }
  scene.move_cat(:north)
  expect scene.cat == Spot(2, 7) and not scene.is_shut(Spot(2, 6))
  scene.move_cat(:north)
  expect scene.cat == Spot(2, 6)
}
