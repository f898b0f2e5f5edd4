test "a wall and a high shelf stop the cat" {
  var scene = Scene { cat: Animal { at: Spot(1, 1) } }
  expect scene.move_cat(:north) fails Refusal.wall
  expect scene.move_cat(:east) fails Refusal.too_high
  expect scene.cat.at == Spot(1, 1)
}

test "the cat opens a door with one move, and enters it with the next" {
  var scene = Scene { cat: Animal { at: Spot(2, 7) } }
  scene.move_cat(:north)
  expect scene.cat.at == Spot(2, 7) and not scene.is_shut(Spot(2, 6))
  scene.move_cat(:north)
  expect scene.cat.at == Spot(2, 6)
}

test "a thing slides to the edge, teeters and falls" {
  var scene = Scene { cat: Animal { at: Spot(6, 8) } }
  scene.move_cat(:east)
  expect scene.placement(:vase) == Placement { at: Spot(8, 8) } and scene.cat.at == Spot(7, 8)
  scene.move_cat(:east)
  expect scene.placement(:vase).condition == :teetering(Spot(9, 8)) and scene.cat.at == Spot(7, 8)
  scene.move_cat(:east)
  expect scene.has_wreck_at(Spot(9, 8)) and scene.thing_at(Spot(8, 8)) is none
  expect scene.events == [:nudged(:vase), :nudged(:vase), :fell(:vase, :paw)]
}

test "a thing can't be pushed into a wall, or reached from two levels down" {
  var scene = Scene { cat: Animal { at: Spot(7, 7) } }
  expect scene.move_cat(:south) fails Refusal.stuck
  scene.cat.at = Spot(3, 2)
  expect scene.move_cat(:north) fails Refusal.too_high
  expect scene.events.is_empty()
}

test "a teetering thing that's pushed back along its table stands again" {
  var scene = Scene { cat: Animal { at: Spot(13, 10) } }
  scene.move_cat(:south)
  expect scene.placement(:teacup).condition is :teetering(_)
  scene.cat.at = Spot(12, 11)
  scene.move_cat(:east)
  expect scene.placement(:teacup) == Placement { at: Spot(14, 11) }
}

test "wherever a thing is pushed, there's an edge beyond it" {
  var at = each(Thing.all).home(each(Weekday.all))
  direction = each(Direction.all)
  if at.next(direction).tile() == :wall { return }

  while at.next(direction).tile() == at.tile() { at = at.next(direction) }
  beyond = at.next(direction)
  expect Walker.cat.can_stand(beyond) and beyond.tile().level < at.tile().level
}

fn Scene.wait(edit self, turns: Int) {
  for _ in 0..turns { @play(:wait) }
}

test "the cat carries one sausage at a time" {
  var scene = Scene { cat: Animal { at: Spot(5, 13) } }
  expect scene.play(:drop) fails Refusal.no_sausage
  for _ in 0..3 { scene.play(:move(:west)) }
  expect scene.has_sausage and scene.sausages == [Spot(2, 13)]
  scene.play(:move(:north))
  scene.play(:drop)
  expect not scene.has_sausage and scene.sausages == [Spot(2, 13), Spot(2, 12)]
}

test "the dog goes to his basket while the sausages are out of reach" {
  var scene = Scene.new()
  scene.wait(30)
  expect scene.dog.at == house.dog_basket and scene.sausages.size == 2
}

test "a shut door keeps the dog from a sausage until the cat opens it" {
  var scene = Scene {
    cat: Animal { at: Spot(2, 5) },
    dog: Animal { at: house.dog_basket },
    sausages: [Spot(1, 5)],
  }

  scene.wait(3)
  expect scene.dog.at == house.dog_basket
  scene.play(:move(:south))
  scene.wait(11)
  expect scene.dog.at == Spot(1, 5) and scene.take_events() == [:dog_eats]
  scene.wait(turns_to_eat - 1 + 11)
  expect scene.dog.at == house.dog_basket and scene.sausages.is_empty()
}

test "the dog's tail topples only what's teetering, low down and right beside him" {
  (thing, at, meal, falls) = each(
    (Thing.vase, Spot(8, 8), Spot(8, 7), true),
    (Thing.vase, Spot(8, 8), Spot(9, 7), false),
    (Thing.clock, Spot(17, 4), Spot(16, 4), false),
  )
  is_teetering = each(true, false)
  var scene = Scene { dog: Animal { at: meal }, sausages: [meal] }
  condition: Condition = if is_teetering { :teetering(at.next(:west)) } else { :standing }
  scene.placements[Int(thing)] = Placement { at, condition }
  scene.wait(1)
  expect scene.events.has(:fell(thing, :tail)) == (falls and is_teetering)
}

test "a thing can't be pushed onto the dog" {
  var scene = Scene { cat: Animal { at: Spot(6, 8) }, dog: Animal { at: Spot(8, 8) } }
  expect scene.play(:move(:east)) fails Refusal.stuck
}

test "muddy paws leave twelve prints, which fade in an hour" {
  var scene = Scene { cat: Animal { at: Spot(18, 7) }, dog: Animal { at: house.dog_basket } }
  for _ in 0..15 { scene.play(:move(:west)) }
  expect scene.prints.keys() == List.filled_by(12, i => (Pet.cat, Spot(16 - i, 7)))
  scene.wait(46)
  expect scene.prints.size == 12
  scene.wait(12)
  expect scene.prints.is_empty()
}

test "a print is there on the turn that it's made and the 59 after it" {
  var scene = Scene { cat: Animal { at: Spot(18, 7) } }
  for _ in 0..2 { scene.play(:move(:west)) }
  scene.wait(59)
  expect scene.prints.keys() == [(:cat, Spot(16, 7))]
  scene.wait(1)
  expect scene.prints.is_empty()
}

test "the prints are just those of the last 60 turns' muddy steps" (actions: List<Action>) {
  // Both pets start in the hall's mud, and there's time at the end for every print to fade.
  muddy = Animal { at: Spot(17, 7), muddy_steps: 12 }
  var scene = Scene { cat: muddy, dog: muddy }
  var steps_left = [12, 12], made = List<(Pet, Spot, Int)>()
  for action in actions.first_items(40) + List.filled(80, Action.meow) {
    before = Pet.all.map(pet => scene.spot_of(pet))
    scene.play(action) catch _ { continue }
    if action == :wait { steps_left[Int(Pet.cat)] = 0 }
    for index, pet in Pet.all {
      at = scene.spot_of(pet)
      if at == before[index] { continue }

      steps_left[index] = if at.tile() == :mud { 12 } else { steps_left[index] - 1 }
      if at.tile() != :mud and steps_left[index] >= 0 { made.push((pet, at, scene.turn)) }
    }

    fresh = made.filter(((_, _, turn)) => scene.turn - turn < 60)
    expect Set.of(scene.prints.keys()) == Set.of(fresh.map(((pet, spot, _)) => (pet, spot)))
  }
}

test "waiting washes the cat's paws" {
  var scene = Scene { cat: Animal { at: Spot(18, 7) } }
  for action in [Action.move(:west), :wait, :move(:west)] { scene.play(action) }
  expect scene.prints.is_empty()
}

test "the dog leaves prints of his own" {
  var scene = Scene { dog: Animal { at: Spot(18, 7) } }
  scene.wait(20)
  expect scene.prints.size == 12 and scene.prints.all(((pet, _), _) => pet == :dog)
}

test "a slammed door shakes off what's teetering nearby" {
  var scene = Scene { cat: Animal { at: Spot(17, 2) } }
  for _ in 0..2 { scene.play(:move(:south)) }
  scene.slam_door(Spot(22, 9))
  expect scene.placement(:clock).condition is :teetering(_)
  scene.slam_door(Spot(19, 6))
  expect scene.events.last() == :fell(:clock, :slam)
    and scene.placement(:trophy).condition == :standing
}

test "a door isn't shut on a pet" {
  door = Spot(2, 6)
  var scene = each(Scene { cat: Animal { at: door } }, Scene { dog: Animal { at: door } })
  scene.open_door(door)
  scene.slam_door(door)
  expect not scene.is_shut(door)
}

test "a slam reaches four squares and no further" {
  (at, falls_off) = each((Spot(21, 4), true), (Spot(22, 4), false))
  var scene = Scene.new()
  scene.placements[Int(Thing.trophy)] = Placement { at, condition: :teetering(at.next(:south)) }
  scene.slam_door(Spot(19, 6))
  expect scene.events.has(:fell(:trophy, :slam)) == falls_off
}

test "the dog walks around a thing" {
  var scene = Scene { dog: Animal { at: Spot(6, 8) }, sausages: [Spot(8, 8)] }
  for spot in [Spot(6, 7), Spot(7, 7), Spot(8, 7), Spot(8, 8)] {
    scene.wait(1)
    expect scene.dog.at == spot
  }
}

test "a meow doesn't wash her paws" {
  var scene = Scene { cat: Animal { at: Spot(18, 7) } }
  for action in [Action.move(:west), :meow, :move(:west)] { scene.play(action) }
  expect scene.prints.keys() == [(:cat, Spot(16, 7))]
}

test "each noon is like Friday's, but for where the things are" {
  (day, homes): (Weekday, List<Spot>) = each(
    (:friday, [Spot(3, 1), Spot(17, 3), Spot(22, 4), Spot(7, 8), Spot(13, 11)]),
    (:saturday, [Spot(3, 4), Spot(22, 4), Spot(17, 3), Spot(13, 11), Spot(14, 4)]),
    (:sunday, [Spot(23, 4), Spot(7, 8), Spot(12, 2), Spot(17, 4), Spot(2, 4)]),
  )
  expect Scene.new(day) == Scene { day, placements: homes.map(at => Placement { at }) }
}

test "no thing can be pushed into another" {
  scene = Scene.new(each(Weekday.all))
  direction = each(Direction.all)
  var at = scene.placement(each(Thing.all)).at
  while at.tile() is :low | :high {
    at = at.next(direction)
    expect scene.thing_at(at) is none
  }
}
