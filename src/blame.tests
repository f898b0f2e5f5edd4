// Sets whom he blames against what he really watched, going by src/perception.tests.
import ./days {
  Day, Glance, Turn, check_each, fridays, hiding_days, later_days, random_day, scripted_day,
}
import ./game { Game }
import ./house { Pet, Thing }
import ./model
import ./perception { Reach, found_at_wreck, is_in_sight, is_under_a_rug, view_of_reach }
import ./plays
import ./scene { Cause, Event }
import ./verdict { Verdict }

// The event really happened on this turn, with both the pet and the thing in his sight.
fn is_watched(turn: Turn, event: Event, pet: Pet, thing: Thing) -> Bool {
  Glance { scene, events, .. } = turn.first
  events.has(event)
    and not (pet == :cat and is_under_a_rug(turn.first))
    and is_in_sight(turn.first, scene.spot_of(pet))
    and is_in_sight(turn.first, scene.placement(thing).at)
}

// From the weakest to the strongest.
type Sign = nothing | nudge_or_prints | knocked_off

// What points to the pet. This goes by what really happened, and not by how his memory words it.
fn strongest_sign(day: Day, given: Verdict, pet: Pet) -> Sign {
  thing = given.thing
  fall = Event.fell(thing, if pet == :cat { :paw } else { :tail })
  if day.turns.any(turn => is_watched(turn, fall, pet, thing)) { return :knocked_off }

  has_nudged = pet == :cat and day.turns.any(turn => is_watched(turn, :nudged(thing), pet, thing))
  found = found_at_wreck(day.turns[given.wreck.turn].last, thing)
  left_prints = found.any(fact => fact is :saw_prints(who, _) and who == pet)
  if has_nudged or left_prints { :nudge_or_prints } else { :nothing }
}

// Returns the cat's sign and the dog's, for each verdict that clears neither.
fn check_blame(day: Day) -> List<(Sign, Sign)> {
  var signs = List<(Sign, Sign)>()
  for given in day.game.owner.verdicts {
    if given.cat.alibi.clears() or given.dog.alibi.clears() { continue }

    (cat, dog) = (strongest_sign(day, given, :cat), strongest_sign(day, given, :dog))
    signs.push((cat, dog))
    expect (given.conclusion == :blames(:cat)) == (Int(cat) > Int(dog))
    expect (given.conclusion == :blames(:dog)) == (Int(dog) > Int(cat))
  }

  signs
}

test "when he can clear neither, he blames the one that more really points to" {
  set_time_limit(120s)

  // Chance seldom has him watch one pet break the vase without clearing the other: her among the
  // dog's prints, or the dog with her beside it.
  watched = [
    scripted_day(plays.trophy_job + "4k 5h 5k 7l 2j 4h 2j 2m 3h 2j h j 37. 4h"),
    scripted_day(plays.sausage_to_the_hall + "30. j 6l 5. d 14."),
  ]
  signs = check_each(fridays(150) + watched, check_blame)

  // Every pair of signs came up, except that only one pet can knock a thing off.
  expect signs.size == 8
}

// What felled the thing, and how matters stood just then. Only a slam comes after his own move.
fn moment_of_fall(day: Day, given: Verdict) -> (Cause, Glance) {
  turn = day.turns[given.crash.turn]
  cause = Cause.all.first_where(cause => turn.events().has(:fell(given.thing, cause)))
    else panic("it fell on the turn of its crash")
  (cause, if cause == :slam { turn.last } else { turn.first })
}

// Sets a verdict on one pet against what was really in front of him, and returns what that was.
fn check_finding(day: Day, given: Verdict, pet: Pet) -> (Cause, Pet, Reach) {
  (cause, glance) = moment_of_fall(day, given)
  reach = view_of_reach(glance, pet, given.thing)
  if reach == :empty {
    expect given.conclusion != :blames(pet) and given.conclusion != :undecided
    expect given.finding(pet).marks.is_empty()
  }

  // Where climbing and routes leave the pet a chance, just that view clears it, and it's never the
  // one that did it.
  perch = glance.scene.placement(given.thing).at
  if not model.clears(day.memory_at(given), pet, perch, given.crash.turn) {
    is_cleared = given.finding(pet).alibi.clears()
    expect is_cleared == (reach == :empty)
    if (cause, pet) is (:paw, :cat) | (:tail, :dog) { expect not is_cleared }
  }

  (cause, pet, reach)
}

fn check_against_his_eyes(day: Day) -> List<(Cause, Pet, Reach)> {
  day.game.owner.verdicts.flat_map(given => Pet.all.map(pet => check_finding(day, given, pet)))
}

test "he never blames or doubts a pet that he could see wasn't within reach" {
  set_time_limit(120s)

  // Chance seldom leaves a thing teetering until he slams a door, so 30 more Fridays start so.
  traps: List<Text> = [plays.trophy_trap, plays.trophy_trap + "25.", plays.baited_trap + "25."]
  trapped = List.filled_by(30, index => random_day(120 + index, opening: traps[index % traps.size]))

  // Those are all beside a rug, so here's a trap that isn't. Then she knocks a thing off from under
  // a rug.
  scripted = [
    scripted_day(plays.teacup_trap + "140.", Game.new(:sunday)),
    scripted_day(plays.shut_in_the_bedroom, Game.new(:sunday)),
    scripted_day(plays.knock_from_the_rug, Game.new(:saturday)),
  ]
  kinds = check_each(fridays(120) + trapped + scripted, check_against_his_eyes)

  // Away from the rugs, every kind came up but four: a pet can't knock a thing off from out of
  // reach, and a slam leaves him no half view of either pet's.
  expect kinds.count(((_, _, reach)) => reach != :has_cover) == 20

  // She had a rug to hide under as things fell by her paw and by his slam.
  expect kinds.has((:paw, :cat, :has_cover)) and kinds.has((:slam, :cat, :has_cover))
}

test "he believes his eyes on later days too, and on days when she keeps hiding" {
  set_time_limit(120s)
  _ = check_each(later_days(48) + hiding_days(48), check_against_his_eyes)
}
