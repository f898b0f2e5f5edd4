test "a wall and a high shelf stop the cat" {
  var scene = Scene { cat: Spot(1, 1) }
  expect scene.move_cat(:north) fails Refusal.wall
  expect scene.move_cat(:east) fails Refusal.too_high
  expect scene.cat == Spot(1, 1)
}

test "the cat opens a door with one move, and enters it with the next" {
  var scene = Scene { cat: Spot(2, 7) }
  scene.move_cat(:north)
  expect scene.cat == Spot(2, 7) and not scene.is_shut(Spot(2, 6))
  scene.move_cat(:north)
  expect scene.cat == Spot(2, 6)
}

test "a thing slides to the edge, teeters and falls" {
  var scene = Scene { cat: Spot(6, 8) }
  scene.move_cat(:east)
  expect scene.placement(:vase) == Placement { at: Spot(8, 8) } and scene.cat == Spot(7, 8)
  scene.move_cat(:east)
  expect scene.placement(:vase).condition == :teetering(Spot(9, 8)) and scene.cat == Spot(7, 8)
  scene.move_cat(:east)
  expect scene.has_wreck_at(Spot(9, 8)) and scene.thing_at(Spot(8, 8)) is none
  expect scene.events == [:nudged(:vase), :nudged(:vase), :fell(:vase, :paw)]
}

test "a thing can't be pushed into a wall, or reached from two levels down" {
  var scene = Scene { cat: Spot(7, 7) }
  expect scene.move_cat(:south) fails Refusal.stuck
  scene.cat = Spot(3, 2)
  expect scene.move_cat(:north) fails Refusal.too_high
  expect scene.events.is_empty()
}

test "a teetering thing that's pushed back along its table stands again" {
  var scene = Scene { cat: Spot(13, 10) }
  scene.move_cat(:south)
  expect scene.placement(:teacup).condition is :teetering(_)
  scene.cat = Spot(12, 11)
  scene.move_cat(:east)
  expect scene.placement(:teacup) == Placement { at: Spot(14, 11) }
}

test "wherever a thing is pushed, there's an edge beyond it" {
  var at = each(Thing.all).home
  direction = each(Direction.all)
  if at.next(direction).tile() == :wall { return }

  while at.next(direction).tile() == at.tile() { at = at.next(direction) }
  beyond = at.next(direction)
  expect Walker.cat.can_stand(beyond) and beyond.tile().level < at.tile().level
}
