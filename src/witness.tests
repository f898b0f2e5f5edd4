// He knows only what he saw or heard, and he knows all of that. These tests set his senses and his
// memory against the plain model in src/perception.tests.
import ./days { Day, Glance, check_each, fridays, hiding_days, later_days, scripted_day }
import ./game { Game }
import ./house { Spot, Thing, Walker }
import ./memory { Fact }
import ./perception { is_in_sight, is_under_a_rug, learned, noticed, rugs, sightings_at_scene }
import ./plays
import ./scene { Event, Scene }
import ./senses { Senses }

// On each turn he remembers all that he should have learned, and no more. Returns each broken
// thing, and whether he searched its room.
fn check_what_he_learned(day: Day) -> List<(Thing, Bool)> {
  memory = day.game.owner.memory
  expect memory.map(seen => seen.turn).is_sorted() and Set.of(memory).size == memory.size

  var remembered = List.filled(day.turns.size, Set<Fact>())
  for seen in memory { remembered[seen.turn].add(seen.fact) }
  for turn, facts in remembered { expect (turn, facts) == (turn, learned(day, turn)) }
  day.game.owner.verdicts.map(given => (given.thing, not sightings_at_scene(day, given).is_empty()))
}

const floor: List<Spot> = house.spots.filter(spot => Walker.owner.can_stand(spot))

test "he sees just what's in sight, from every square and with any doors open" {
  var scene = Scene.new()
  for door in house.doors {
    if each(true, false) { scene.open_door(door) }
  }

  for at in floor {
    glance = Glance { senses: Senses { at }, scene, events: [] }
    for spot in house.spots {
      expect glance.senses.sees(scene, spot) == is_in_sight(glance, spot)
    }
  }
}

// His timetable seldom leaves him with half a view, so this tries him everywhere.
test "wherever he stood when something happened, he'd notice all that he could and no more" {
  set_time_limit(120s)
  for recipe in fridays(12) {
    for turn in recipe.play().turns.filter(turn => not turn.first.events.is_empty()) {
      var glance = copy turn.first
      for at in floor {
        for is_asleep in [false, true] {
          glance.senses = Senses { at, is_asleep }
          expect Set.of(glance.senses.perceive(glance.scene, glance.events)) == noticed(glance)
        }
      }
    }
  }
}

test "on every turn of a day, he remembers all that he could perceive and no more" {
  set_time_limit(120s)
  searches = check_each(fridays(150) + [scripted_day(plays.best_day)], check_what_he_learned)

  // Each thing's room was searched on some days, and not on others.
  expect searches.size == 10
}

test "on later days too, he remembers all that he could perceive and no more" {
  set_time_limit(120s)
  _ = check_each(later_days(48), check_what_he_learned)
}

// Returns her rug and what had just happened, for each turn when she hid in his sight.
fn check_she_is_hidden(day: Day) -> List<(Spot, List<Event>)> {
  for seen in day.game.owner.memory {
    if seen.fact is :saw(:cat, _) | :saw_nudge(:cat, _) | :saw_knock_off(:cat, _) {
      expect not is_under_a_rug(day.turns[seen.turn].first)
    }
  }

  day.turns
    .map(turn => turn.first)
    .filter(glance => is_under_a_rug(glance) and is_in_sight(glance, glance.scene.cat.at))
    .map(glance => (glance.scene.cat.at, glance.events))
}

test "on days when she keeps hiding, he never sees her under a rug, and misses nothing else" {
  set_time_limit(120s)

  // Chance seldom has her push a thing from under a rug in front of him.
  recipes = hiding_days(48) + [scripted_day(plays.knock_from_the_rug, Game.new(:saturday))]
  _ = check_each(recipes, check_what_he_learned)
  hidden = check_each(recipes, check_she_is_hidden).keys()

  // With the rug in his sight, she hid under each, and meowed, nudged and knocked things off.
  unseen = hidden.flat_map(((_, events)) => events)
  expect Set.of(hidden.map(((rug, _)) => rug)) == Set.of(rugs) and unseen.has(:meowed)
  expect unseen.any(event => event is :nudged(_)) and unseen.any(event => event is :fell(_, :paw))
}

fn is_searched(script: Str) -> Bool {
  day = scripted_day(script).play()
  _ = check_what_he_learned(day)
  expect day.game.owner.verdicts.size == 1
  day.game.owner.memory.any(seen => seen.fact is :saw_gap(_))
}

test "a meow from the room brings a search if it's on the turn of the crash or later" {
  expect not is_searched(plays.clock_trap + "m 8h")
  expect is_searched(plays.clock_trap + ". m 8h")
  expect is_searched(plays.clock_trap + "2. m 8h")
}

test "noticing her next door, or in the doorway, doesn't bring a search" {
  expect not is_searched(plays.clock_trap + "8h 30m")
  expect not is_searched(plays.clock_trap + "4h 5j")
  expect is_searched(plays.clock_trap + "4h 4j")
}
