// He knows only what he saw or heard, and he knows all of that. These tests set his senses and his
// memory against a plain model, which is written from NOTES.md and calls nothing in senses.stet.
import ./days {
  Day, Glance, Turn, check_each, fridays, hiding_days, later_days, random_day, scripted_day,
}
import ./fixtures { bedroom_rug, garden_gap, kitchen_gap, living_room_rug, study_gap }
import ./game { Game }
import ./house { Pet, Room, Spot, Thing, Walker }
import ./memory { Clue, Fact, Observation, Time }
import ./model
import ./night
import ./plays
import ./scene { Cause, Event, Scene }
import ./senses { Senses }
import ./verdict { Verdict }

// A room's walls are the squares beside its floor, corners included.
fn is_in_his_room(eye: Spot, spot: Spot) -> Bool {
  room = eye.room() else return false
  (spot.x - spot.x.clamp(room.left, room.right)).abs() <= 1
    and (spot.y - spot.y.clamp(room.top, room.bottom)).abs() <= 1
}

// The nearest row or column, `step` steps of the way from one to another.
fn part_way(from: Int, to: Int, step: Int, steps: Int) -> Int {
  exact = F64(from) + F64((to - from) * step) / F64(steps)
  (exact + 0.5).floor().to_int() else panic("it's on the plan")
}

fn is_in_sight(glance: Glance, spot: Spot) -> Bool {
  eye = glance.senses.at
  if glance.senses.is_asleep { return false }
  if is_in_his_room(eye, spot) { return true }

  steps = max((spot.x - eye.x).abs(), (spot.y - eye.y).abs())
  for step in 1..steps {
    between = Spot(part_way(eye.x, spot.x, step, steps), part_way(eye.y, spot.y, step, steps))
    is_clear = match between.tile() {
      :floor | :mud | :low | :high => true
      :door => glance.scene.open_doors.has(between)
      :wall | :gap => false
    }

    if not is_clear { return false }
  }

  true
}

const rugs = [living_room_rug, bedroom_rug]

fn is_under_a_rug(glance: Glance) -> Bool { rugs.has(glance.scene.cat.at) }

// For all that he can see, the cat might be under a rug on one of these squares.
fn has_cover(pet: Pet, squares: [Spot]) -> Bool {
  pet == :cat and rugs.any(rug => squares.has(rug))
}

// What he can see of a pet's reach.
type Reach = hidden | partly_hidden | has_cover | occupied | empty

fn view_of_reach(glance: Glance, pet: Pet, thing: Thing) -> Reach {
  squares = model.reach_of(pet, glance.scene.placement(thing).at)
  in_sight = squares.count(spot => is_in_sight(glance, spot))
  if in_sight == 0 { return :hidden }
  if in_sight < squares.size { return :partly_hidden }
  if has_cover(pet, squares) { return :has_cover }
  if squares.has(glance.scene.spot_of(pet)) { :occupied } else { :empty }
}

fn noticed(glance: Glance) -> Set<Fact> {
  Glance { senses, scene, events } = glance

  // Each thing that's so, with the squares that he has to see to know it.
  var truths: List<(Fact, List<Spot>)> = [
    (:saw(:cat, scene.cat.at), [scene.cat.at]),
    (:saw(:dog, scene.dog.at), [scene.dog.at]),
  ]
  for door in house.doors {
    truths.push((:saw_door(door, scene.open_doors.has(door)), [door]))
  }

  for gap in house.gaps {
    if scene.prints.has((:cat, gap)) { truths.push((:saw_prints(:cat, gap), [gap])) }
  }

  for thing in Thing.all {
    perch = scene.placement(thing).at
    if events.has(:nudged(thing)) {
      truths.push((:saw_nudge(:cat, thing), [scene.cat.at, perch]))
    }

    if events.has(:fell(thing, :paw)) {
      truths.push((:saw_knock_off(:cat, thing), [scene.cat.at, perch]))
    }

    if events.has(:fell(thing, :tail)) {
      truths.push((:saw_knock_off(:dog, thing), [scene.dog.at, perch]))
    }

    if events.any(event => event is :fell(fallen, _) and fallen == thing) {
      truths.push((:heard_crash(thing), []))
      for pet in Pet.all {
        reach = model.reach_of(pet, perch)
        if not reach.has(scene.spot_of(pet)) and not has_cover(pet, reach) {
          truths.push((:saw_out_of_reach(pet, thing), reach))
        }
      }
    }
  }

  (ear, cat) = (senses.at, scene.cat.at)
  if events.has(:meowed) and (ear.x - cat.x).abs() + (ear.y - cat.y).abs() <= 10 {
    truths.push((:heard(:cat, cat), []))
  }

  if is_under_a_rug(glance) {
    truths.retain(
      ((fact, _)) => fact is not (:saw(:cat, _) | :saw_nudge(:cat, _) | :saw_knock_off(:cat, _))
    )
  }

  known = truths.filter(((_, squares)) => squares.all(spot => is_in_sight(glance, spot)))
  Set.of(known.map(((fact, _)) => fact))
}

fn found_at_wreck(glance: Glance, thing: Thing) -> List<Fact> {
  perch = glance.scene.placement(thing).at
  expect glance.scene.placement(thing).condition is :broken(_) and is_in_sight(glance, perch)

  var facts: List<Fact> = [:saw_wreck(thing, perch)]
  for spot in house.spots {
    if (spot.x - perch.x).abs() + (spot.y - perch.y).abs() <= 2 and spot.room() == perch.room() {
      expect is_in_sight(glance, spot)
      for pet in Pet.all {
        if glance.scene.prints.has((pet, spot)) { facts.push(:saw_prints(pet, spot)) }
      }
    }
  }

  facts
}

// Each time that he could see or hear her in the wreck's room, from the crash to the verdict.
fn sightings_at_scene(day: Day, given: Verdict) -> List<Observation> {
  room = day.game.scene.placement(given.thing).at.room()
  var sightings = List<Observation>()
  for turn in day.turns[given.crash.turn..=given.wreck.turn] {
    scene = turn.last.scene
    if scene.cat.at.room() != room { continue }
    for fact in noticed(turn.first).union(noticed(turn.last)) {
      if fact is :saw(:cat, _) | :heard(:cat, _) {
        sightings.push(Observation { turn: scene.turn, fact })
      }
    }
  }

  sightings
}

table gaps_in(room: Room) -> List<Spot> {
  :study or :living_room => [study_gap]
  :dining_room           => [garden_gap, kitchen_gap]
  :kitchen               => [kitchen_gap]
  :garden                => [garden_gap]
  :bedroom or :hall      => []
}

// What he knew at noon from earlier days. src/game.tests checks that.
fn recalled(day: Day) -> List<Fact> {
  day.shown[0].owner.memory.map(seen => seen.fact).filter(fact => fact is :recalled(_))
}

// All that he should have learned on this turn.
fn learned(day: Day, turn: Size) -> Set<Fact> {
  glances = day.turns[turn]
  var facts = noticed(glances.first).union(noticed(glances.last))
  if turn == 0 {
    facts.extend(house.doors.map(door => Fact.saw_door(door, false)))
    if day.game.scene.day != :friday { facts.extend(recalled(day)) }
  }

  for given in day.game.owner.verdicts {
    if given.wreck.turn != turn { continue }
    facts.extend(found_at_wreck(glances.last, given.thing))
    if not sightings_at_scene(day, given).is_empty() {
      facts.extend(gaps_in(day.room_of(given.thing)).map(gap => Fact.saw_gap(gap)))
    }
  }

  facts
}

// On each turn he remembers all that he should have learned, and no more. Returns each broken
// thing, and whether he searched its room.
fn check_what_he_learned(day: Day) -> List<(Thing, Bool)> {
  memory = day.game.owner.memory
  expect memory.map(seen => seen.turn).is_sorted() and Set.of(memory).size == memory.size

  var remembered = List.filled(day.turns.size, Set<Fact>())
  for seen in memory { remembered[seen.turn].add(seen.fact) }
  for turn, facts in remembered { expect (turn, facts) == (turn, learned(day, turn)) }
  day.game.owner.verdicts.map(given => (given.thing, not sightings_at_scene(day, given).is_empty()))
}

const floor: List<Spot> = house.spots.filter(spot => Walker.owner.can_stand(spot))

test "he sees just what's in sight, from every square and with any doors open" {
  var scene = Scene.new()
  for door in house.doors {
    if each(true, false) { scene.open_door(door) }
  }

  for at in floor {
    glance = Glance { senses: Senses { at }, scene, events: [] }
    for spot in house.spots {
      expect glance.senses.sees(scene, spot) == is_in_sight(glance, spot)
    }
  }
}

// His timetable seldom leaves him with half a view, so this tries him everywhere.
test "wherever he stood when something happened, he'd notice all that he could and no more" {
  set_time_limit(120s)
  for recipe in fridays(12) {
    for turn in recipe.play().turns.filter(turn => not turn.first.events.is_empty()) {
      var glance = copy turn.first
      for at in floor {
        for is_asleep in [false, true] {
          glance.senses = Senses { at, is_asleep }
          expect Set.of(glance.senses.perceive(glance.scene, glance.events)) == noticed(glance)
        }
      }
    }
  }
}

test "on every turn of a day, he remembers all that he could perceive and no more" {
  set_time_limit(120s)
  searches = check_each(fridays(150) + [scripted_day(plays.best_day)], check_what_he_learned)

  // Each thing's room was searched on some days, and not on others.
  expect searches.size == 10
}

test "on later days too, he remembers all that he could perceive and no more" {
  set_time_limit(120s)
  _ = check_each(later_days(48), check_what_he_learned)
}

// Returns her rug and what had just happened, for each turn when she hid in his sight.
fn check_she_is_hidden(day: Day) -> List<(Spot, List<Event>)> {
  for seen in day.game.owner.memory {
    if seen.fact is :saw(:cat, _) | :saw_nudge(:cat, _) | :saw_knock_off(:cat, _) {
      expect not is_under_a_rug(day.turns[seen.turn].first)
    }
  }

  day.turns
    .map(turn => turn.first)
    .filter(glance => is_under_a_rug(glance) and is_in_sight(glance, glance.scene.cat.at))
    .map(glance => (glance.scene.cat.at, glance.events))
}

test "on days when she keeps hiding, he never sees her under a rug, and misses nothing else" {
  set_time_limit(120s)

  // Chance seldom has her push a thing from under a rug in front of him.
  recipes = hiding_days(48) + [scripted_day(plays.knock_from_the_rug, Game.new(:saturday))]
  _ = check_each(recipes, check_what_he_learned)
  hidden = check_each(recipes, check_she_is_hidden).keys()

  // With the rug in his sight, she hid under each, and meowed, nudged and knocked things off.
  unseen = hidden.flat_map(((_, events)) => events)
  expect Set.of(hidden.map(((rug, _)) => rug)) == Set.of(rugs) and unseen.has(:meowed)
  expect unseen.any(event => event is :nudged(_)) and unseen.any(event => event is :fell(_, :paw))
}

// The time and the fact of the first thing that really told him of this gap, by day or by night.
fn first_learned(day: Day, gap: Spot) -> (Time, Fact)? {
  signs = [Fact.saw(:cat, gap), :heard(:cat, gap), :saw_prints(:cat, gap), :saw_gap(gap)]
  for turn in 0..day.turns.size {
    facts = learned(day, turn)
    if signs.first_where(sign => facts.has(sign)) is some(sign) { return (:turn(turn), sign) }
  }

  accidents = day.game.owner.verdicts.filter(given => given.conclusion == :accident)
  for search, room in Set.of(accidents.map(given => day.room_of(given.thing))).keys() {
    if gaps_in(room).has(gap) { return (:night(search), :saw_gap(gap)) }
  }

  none
}

// Chance doesn't win a day, so this has him end each one as if she had. Returns the clue to each
// gap that he learned, and whether he found it at night.
fn check_lessons(day: Day) -> List<(Clue, Bool)> {
  (today, owner) = (day.game.scene.day, day.game.owner)
  all = night.lessons(today, owner.memory, night.rooms_to_search(owner.verdicts))
  var kinds = List<(Clue, Bool)>()
  for gap in house.gaps {
    kept = all.filter(lesson => lesson.gap == gap)
    brought = recalled(day).filter(fact => fact is :recalled(lesson) and lesson.gap == gap)
    if not brought.is_empty() {
      expect kept.map(lesson => Fact.recalled(lesson)) == brought
    } else if first_learned(day, gap) is some((time, fact)) {
      expect kept.map(lesson => (lesson.day, lesson.time, lesson.fact())) == [(today, time, fact)]
      kinds.push((kept[0].clue, time is :night(_)))
    } else {
      expect kept == []
    }
  }

  kinds
}

test "what he takes into the next day is what really first told him of each gap" {
  set_time_limit(120s)
  kinds = check_each(fridays(48) + later_days(48), check_lessons)

  // He learned by seeing her, by prints, and by searching both at a wreck and at night.
  expect kinds.has((:saw(:cat), false)) and kinds.has((:saw_prints(:cat), false))
  expect kinds.has((:saw_gap, false)) and kinds.has((:saw_gap, true))
}

// The event really happened on this turn, with both the pet and the thing in his sight.
fn is_watched(turn: Turn, event: Event, pet: Pet, thing: Thing) -> Bool {
  Glance { scene, events, .. } = turn.first
  events.has(event)
    and not (pet == :cat and is_under_a_rug(turn.first))
    and is_in_sight(turn.first, scene.spot_of(pet))
    and is_in_sight(turn.first, scene.placement(thing).at)
}

// From the weakest to the strongest.
type Sign = nothing | nudge_or_prints | knocked_off

// What points to the pet. This goes by what really happened, and not by how his memory words it.
fn strongest_sign(day: Day, given: Verdict, pet: Pet) -> Sign {
  thing = given.thing
  fall = Event.fell(thing, if pet == :cat { :paw } else { :tail })
  if day.turns.any(turn => is_watched(turn, fall, pet, thing)) { return :knocked_off }

  has_nudged = pet == :cat and day.turns.any(turn => is_watched(turn, :nudged(thing), pet, thing))
  found = found_at_wreck(day.turns[given.wreck.turn].last, thing)
  left_prints = found.any(fact => fact is :saw_prints(who, _) and who == pet)
  if has_nudged or left_prints { :nudge_or_prints } else { :nothing }
}

// Returns the cat's sign and the dog's, for each verdict that clears neither.
fn check_blame(day: Day) -> List<(Sign, Sign)> {
  var signs = List<(Sign, Sign)>()
  for given in day.game.owner.verdicts {
    if given.cat.alibi.clears() or given.dog.alibi.clears() { continue }

    (cat, dog) = (strongest_sign(day, given, :cat), strongest_sign(day, given, :dog))
    signs.push((cat, dog))
    expect (given.conclusion == :blames(:cat)) == (Int(cat) > Int(dog))
    expect (given.conclusion == :blames(:dog)) == (Int(dog) > Int(cat))
  }

  signs
}

test "when he can clear neither, he blames the one that more really points to" {
  set_time_limit(120s)

  // Chance seldom has him watch one pet break the vase without clearing the other: her among the
  // dog's prints, or the dog with her beside it.
  watched = [
    scripted_day(plays.trophy_job + "4k 5h 5k 7l 2j 4h 2j 2m 3h 2j h j 37. 4h"),
    scripted_day(plays.sausage_to_the_hall + "30. j 6l 5. d 14."),
  ]
  signs = check_each(fridays(150) + watched, check_blame)

  // Every pair of signs came up, except that only one pet can knock a thing off.
  expect signs.size == 8
}

// What felled the thing, and how matters stood just then. Only a slam comes after his own move.
fn moment_of_fall(day: Day, given: Verdict) -> (Cause, Glance) {
  turn = day.turns[given.crash.turn]
  cause = Cause.all.first_where(cause => turn.events().has(:fell(given.thing, cause)))
    else panic("it fell on the turn of its crash")
  (cause, if cause == :slam { turn.last } else { turn.first })
}

// Sets a verdict on one pet against what was really in front of him, and returns what that was.
fn check_finding(day: Day, given: Verdict, pet: Pet) -> (Cause, Pet, Reach) {
  (cause, glance) = moment_of_fall(day, given)
  reach = view_of_reach(glance, pet, given.thing)
  if reach == :empty {
    expect given.conclusion != :blames(pet) and given.conclusion != :undecided
    expect given.finding(pet).marks.is_empty()
  }

  // Where climbing and routes leave the pet a chance, just that view clears it, and it's never the
  // one that did it.
  perch = glance.scene.placement(given.thing).at
  if not model.clears(day.memory_at(given), pet, perch, given.crash.turn) {
    is_cleared = given.finding(pet).alibi.clears()
    expect is_cleared == (reach == :empty)
    if (cause, pet) is (:paw, :cat) | (:tail, :dog) { expect not is_cleared }
  }

  (cause, pet, reach)
}

fn check_against_his_eyes(day: Day) -> List<(Cause, Pet, Reach)> {
  day.game.owner.verdicts.flat_map(given => Pet.all.map(pet => check_finding(day, given, pet)))
}

test "he never blames or doubts a pet that he could see wasn't within reach" {
  set_time_limit(120s)

  // Chance seldom leaves a thing teetering until he slams a door, so 30 more Fridays start so.
  traps: List<Text> = [plays.trophy_trap, plays.trophy_trap + "25.", plays.baited_trap + "25."]
  trapped = List.filled_by(30, index => random_day(120 + index, opening: traps[index % traps.size]))

  // Those are all beside a rug, so here's a trap that isn't. Then she knocks a thing off from under
  // a rug.
  scripted = [
    scripted_day(plays.teacup_trap + "140.", Game.new(:sunday)),
    scripted_day(plays.shut_in_the_bedroom, Game.new(:sunday)),
    scripted_day(plays.knock_from_the_rug, Game.new(:saturday)),
  ]
  kinds = check_each(fridays(120) + trapped + scripted, check_against_his_eyes)

  // Away from the rugs, every kind came up but four: a pet can't knock a thing off from out of
  // reach, and a slam leaves him no half view of either pet's.
  expect kinds.count(((_, _, reach)) => reach != :has_cover) == 20

  // She had a rug to hide under as things fell by her paw and by his slam.
  expect kinds.has((:paw, :cat, :has_cover)) and kinds.has((:slam, :cat, :has_cover))
}

test "he believes his eyes on later days too, and on days when she keeps hiding" {
  set_time_limit(120s)
  _ = check_each(later_days(48) + hiding_days(48), check_against_his_eyes)
}

// Checks his task on each turn, and returns how many things he had to steady on each.
fn check_steadying(day: Day) -> List<Int> {
  var ever_seen = Set<Thing>(), still_teetering = Set<Thing>(), counts = List<Int>()
  for turn, game in day.shown {
    for glance in [day.turns[turn].first, day.turns[turn].last] {
      for thing in Thing.all {
        placement = glance.scene.placement(thing)
        if placement.condition is not :teetering(_) {
          _ = still_teetering.swap_remove(thing)
        } else if is_in_sight(glance, placement.at) {
          ever_seen.add(thing)
          still_teetering.add(thing)
        }
      }
    }

    counts.push(still_teetering.size)
    match game.owner.task(game.scene.day, turn) {
      :chore(_) => expect still_teetering.keys() == []
      :steady(thing) =>
        expect ever_seen.has(thing) and game.scene.placement(thing).condition is not :broken(_)
      :investigate(_) => {}
    }
  }

  counts
}

test "he does no chore while anything that he has seen teetering still is" {
  set_time_limit(120s)
  counts = check_each(fridays(150), check_steadying)
  expect counts.any(count => count >= 2)
}

test "he steadies things before his chores on later days too" {
  set_time_limit(120s)
  _ = check_each(later_days(48), check_steadying)
}

fn is_searched(script: Str) -> Bool {
  day = scripted_day(script).play()
  _ = check_what_he_learned(day)
  expect day.game.owner.verdicts.size == 1
  day.game.owner.memory.any(seen => seen.fact is :saw_gap(_))
}

test "a meow from the room brings a search if it's on the turn of the crash or later" {
  expect not is_searched(plays.clock_trap + "m 8h")
  expect is_searched(plays.clock_trap + ". m 8h")
  expect is_searched(plays.clock_trap + "2. m 8h")
}

test "noticing her next door, or in the doorway, doesn't bring a search" {
  expect not is_searched(plays.clock_trap + "8h 30m")
  expect not is_searched(plays.clock_trap + "4h 5j")
  expect is_searched(plays.clock_trap + "4h 4j")
}
