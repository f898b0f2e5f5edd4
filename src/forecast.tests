// Sets the sidebar's forecasts against the verdicts that follow them.
import ./alibi { Alibi }
import ./days { Day, check_each, fridays, hiding_days, later_days, scripted_day }
import ./game { Forecast, Game }
import ./house { Room }
import ./memory { knows_gap }
import ./plays
import ./verdict { Verdict }

// Someone opened a door between this turn and the crash, or she did before the verdict.
fn was_door_opened(day: Day, given: Verdict, since: Size) -> Bool {
  for turn in since + 1..=given.wreck.turn {
    (before, glances) = (day.turns[turn - 1].last, day.turns[turn])
    by_her = not before.scene.open_doors.has_all(glances.first.scene.open_doors)
    by_him = not glances.first.scene.open_doors.has_all(glances.last.scene.open_doors)
    if by_her or (by_him and turn < given.crash.turn) { return true }
  }

  false
}

// Whether anything that NOTES.md says can spoil a forecast came after the one on this turn.
fn is_overtaken(day: Day, given: Verdict, turn: Size) -> Bool {
  (then, eve) = (day.shown[turn], day.shown[given.crash.turn - 1])
  (memory, room) = (day.memory_at(given), day.room_of(given.thing))
  memory.any(seen => turn < seen.turn <= given.crash.turn and seen.whereabouts(:cat) is not none)
    or house.gaps.any(gap => knows_gap(memory, gap) and not knows_gap(then.owner.memory, gap))
    or then.scene.placement(given.thing).at != day.game.scene.placement(given.thing).at
    or was_door_opened(day, given, turn)
    or (room.touches(eve.owner.at) and turn < eve.scene.turn and not is_settled_in(room, day, turn))
}

fn is_settled_in(room: Room, day: Day, turn: Size) -> Bool {
  room.touches(day.shown[turn].owner.at) and day.shown[turn].owner.unexplained.is_empty()
}

// He was in the thing's room, and yet got to see a door elsewhere. No forecast counts on that.
fn had_a_lucky_look(day: Day, given: Verdict, turn: Size) -> Bool {
  room = day.room_of(given.thing)
  room.touches(day.shown[turn].owner.at) and day.memory_at(given).any(seen => {
    seen.turn >= given.crash.turn and seen.fact is :saw_door(door, false) and not room.touches(door)
  })
}

// How the crash was timed against a forecast.
table Timing | is_promised: Bool {
  no_route   | true
  in_time    | true
  last_turn  | true
  just_late  | false
  late       | false
  no_alibi   | false
}

fn timing(forecast: Forecast, delay: Int) -> Timing {
  match forecast {
    :no_route => :no_route
    :alibi_for(turns) if delay < turns => :in_time
    :alibi_for(turns) if delay == turns => :last_turn
    :alibi_for(turns) if delay == turns + 1 => :just_late
    :alibi_for(_) => :late
    :no_alibi => :no_alibi
  }
}

// A forecast goes by routes alone, which a verdict leaves out if he saw that she was out of reach.
fn alibi_by_routes(day: Day, given: Verdict) -> Alibi {
  if given.cat.alibi is not :out_of_reach(_) { return given.cat.alibi }
  alibi.of(day.memory_at(given), :cat, day.game.scene.placement(given.thing).at, given.crash.turn)
}

// Checks the forecasts of the half hour before each crash, and returns their timings.
fn check_forecasts(day: Day) -> List<Timing> {
  var timings = List<Timing>()
  for given in day.game.owner.verdicts.filter(given => given.crash.turn <= day.shown.size) {
    :journey(some(way_there), _) = alibi_by_routes(day, given) else panic("he sees her at noon")
    for turn in max(given.crash.turn - 30, 0)..given.crash.turn {
      if is_overtaken(day, given, turn) { continue }

      timed = timing(day.shown[turn].forecast(given.thing), given.crash.turn - turn)
      timings.push(timed)
      if timed.is_promised {
        expect way_there.is_impossible() and given.spares_cat()
      } else {
        expect not way_there.is_impossible() or had_a_lucky_look(day, given, turn)
      }
    }
  }

  timings
}

test "a forecast that nothing overtakes comes true" {
  set_time_limit(120s)
  timings = check_each(fridays(80) + [scripted_day(plays.best_day)], check_forecasts)

  // Chance seldom lands on the turn when an alibi runs out, so the next test does that.
  expect timings.has_all(Set.of([Timing.no_route, :in_time, :late, :no_alibi]))
}

test "a forecast comes true on a Saturday or a Sunday, whichever gaps he has brought" {
  set_time_limit(120s)

  // Chance seldom has her break something in a shut room, by a gap that he doesn't know.
  by_the_gap = scripted_day("145. k 5h 3j 5h 3l 3k 5l", Game.new(:saturday))
  won_days = [
    scripted_day(plays.best_saturday, Game.new(:saturday)),
    scripted_day(plays.best_sunday, Game.starting_on(:sunday)),
  ]
  timings = check_each(later_days(48) + [by_the_gap] + won_days, check_forecasts)
  expect timings.has_all(Set.of([Timing.no_route, :in_time, :late, :no_alibi]))
}

test "a forecast comes true on days when she keeps hiding" {
  set_time_limit(120s)
  timings = check_each(hiding_days(48), check_forecasts)
  expect timings.has_all(Set.of([Timing.in_time, :no_alibi]))
}

test "an alibi lasts for just as many turns as the sidebar says" {
  // She has opened the study door, let him see her, and gone in by the gap. The ship is teetering.
  ready = "h 5j 8h k 8l 6k 2h 18. 6h"
  :alibi_for(turns) = plays.game_after(ready).forecast(:ship) else panic("she has an alibi")
  for delay in 1..=turns + 2 {
    day = scripted_day(ready + ".".repeat(delay - 1) + "h 14l").play()
    expect check_forecasts(day).has(timing(:alibi_for(turns), delay))
    expect day.game.owner.verdicts[0].spares_cat() == (delay <= turns)
  }
}

test "a forecast doesn't count on a shut door that he won't look at again" {
  // She leaves the teacup teetering, and has him shut her in the bedroom. When he goes to write, he
  // slams the study door behind him, and judges the crash without going back to the hall.
  day = scripted_day(plays.shut_in_the_bedroom, Game.new(:sunday)).play()
  given = day.game.owner.verdicts[0]
  expect not alibi_by_routes(day, given).clears() and given.cat.alibi is :out_of_reach(_)
  expect check_forecasts(day) == [:no_alibi]
  expect day.shown[given.crash.turn - 2].forecast(:teacup) == :no_route
}
