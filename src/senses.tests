import ./fixtures { living_room_rug }
import ./plays
import ./scene { Action }

fn scene_after(actions: [Action]) -> Scene {
  var scene = Scene.new()
  for action in actions { scene.play(action) }
  scene
}

fn perceived(senses: Senses, actions: [Action]) -> List<Fact> {
  var scene = scene_after(actions)
  events = scene.take_events()
  senses.perceive(scene, events)
}

test "he sees his whole room, and a little way through its doorway" {
  senses = Senses { at: Spot(10, 3) }
  for spot in house.spots {
    if spot.room() == :living_room { expect senses.sees(Scene.new(), spot) }
  }

  expect senses.sees(Scene.new(), Spot(10, 8)) and not senses.sees(Scene.new(), Spot(13, 8))
}

test "he can't see into a shut room from anywhere outside it, even by a gap" {
  scene = Scene.new()
  for inside in house.spots.filter(spot => spot.room() is some(:study | :bedroom | :garden)) {
    for at in house.spots {
      if at.tile() is :floor | :mud and at.room() != inside.room() {
        expect not Senses { at }.sees(scene, inside)
      }
    }
  }
}

test "an open door lets him see in" {
  var scene = Scene.new()
  scene.open_door(Spot(2, 6))
  expect Senses { at: Spot(2, 8) }.sees(scene, Spot(2, 3))
}

test "asleep, he sees nothing but still hears" {
  expect perceived(Senses { at: Spot(12, 4), is_asleep: true }, [:meow])
    == [:heard(:cat, Spot(11, 2))]
}

test "a meow carries ten squares, through walls" {
  expect perceived(Senses { at: Spot(1, 2) }, [:meow]).has(:heard(:cat, Spot(11, 2)))
  expect not perceived(Senses { at: Spot(1, 3) }, [:meow]).has(:heard(:cat, Spot(11, 2)))
}

test "he hears a crash from anywhere, but knows who did it only if he's looking" {
  actions = List.filled(6, Action.move(:east)) + List.filled(3, Action.move(:south))
  near = perceived(Senses { at: Spot(12, 4) }, actions)
  expect near.has(:heard_crash(:clock)) and near.has(:saw_knock_off(:cat, :clock))
  expect perceived(Senses { at: Spot(8, 13) }, actions) == [:heard_crash(:clock)]
}

test "he doesn't see her under a rug even if he's standing on it, but he hears her meow" {
  (senses, to_the_rug) = (Senses { at: living_room_rug }, plays.actions("3j 3l"))
  expect perceived(senses, to_the_rug[..5]).has(:saw(:cat, Spot(13, 5)))
  expect not perceived(senses, to_the_rug).any(fact => fact is :saw(:cat, _))
  expect perceived(senses, to_the_rug + [:meow])
      .filter(fact => fact is :saw(:cat, _) | :heard(_, _))
    == [:heard(:cat, living_room_rug)]
}
