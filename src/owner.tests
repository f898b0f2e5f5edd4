import ./days { Day, check_each, fridays, later_days }
import ./perception { is_in_sight }
import ./plays { game_after }

fn clock_teetering() -> Scene { game_after("50. 6l 2j").scene }

test "he means to steady a thing only if he's awake and has it in sight" {
  (at, is_asleep, sees_it) =
    each((Spot(12, 4), false, true), (Spot(12, 4), true, false), (Spot(19, 4), false, false))
  var owner = Owner { at, is_asleep }
  owner.notice(clock_teetering(), [])
  expect owner.task(:friday, 0) == if sees_it { :steady(:clock) } else { :chore(:reading) }
}

test "crashes come before steadying, oldest first, and he doesn't go back to steady a wreck" {
  var owner = Owner {}
  owner.notice(clock_teetering(), [:fell(:vase, :tail)])
  expect owner.task(:friday, 0) == :investigate(:vase) and owner.to_steady == [:clock]
  owner.notice(game_after("50. 6l 3j").scene, [:fell(:clock, :paw)])
  expect owner.task(:friday, 0) == :investigate(:vase) and owner.to_steady.is_empty()
}

test "from inside the wreck's room, he's sure to see only its own door and those in sight" {
  (study, bedroom, garden) = (Spot(2, 6), Spot(19, 6), Spot(22, 9))
  (owner, doors): (Owner, List<Spot>) = each(
    (Owner { at: Spot(22, 3) }, [bedroom]),
    (Owner { at: Spot(22, 3), is_asleep: true }, [bedroom]),
    (Owner { at: bedroom }, [bedroom, garden]),
    (Owner { at: Spot(22, 3), unexplained: [:teacup] }, [study, bedroom, garden]),
    (Owner { at: Spot(12, 4) }, [study, bedroom, garden]),
  )
  expect house.doors.filter(
    door => owner.is_sure_to_see(door, Thing.trophy.home(:friday), Scene.new())
  ) == doors
}

// Checks his task on each turn, and returns how many things he had to steady on each.
fn check_steadying(day: Day) -> List<Int> {
  var ever_seen = Set<Thing>(), still_teetering = Set<Thing>(), counts = List<Int>()
  for turn, game in day.shown {
    for glance in [day.turns[turn].first, day.turns[turn].last] {
      for thing in Thing.all {
        placement = glance.scene.placement(thing)
        if placement.condition is not :teetering(_) {
          _ = still_teetering.swap_remove(thing)
        } else if is_in_sight(glance, placement.at) {
          ever_seen.add(thing)
          still_teetering.add(thing)
        }
      }
    }

    counts.push(still_teetering.size)
    match game.owner.task(game.scene.day, turn) {
      :chore(_) => expect still_teetering.keys() == []
      :steady(thing) =>
        expect ever_seen.has(thing) and game.scene.placement(thing).condition is not :broken(_)
      :investigate(_) => {}
    }
  }

  counts
}

test "he does no chore while anything that he has seen teetering still is" {
  set_time_limit(120s)
  counts = check_each(fridays(150), check_steadying)
  expect counts.any(count => count >= 2)
}

test "he steadies things before his chores on later days too" {
  set_time_limit(120s)
  _ = check_each(later_days(48), check_steadying)
}
