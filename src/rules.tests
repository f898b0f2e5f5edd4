// Plays days of random mischief, and checks the rules in NOTES.md against what really happened.
import ./days { Day, random_day }
import ./house { Direction, Pet, Spot, Thing }
import ./memory { Fact, Observation, knows_gap }
import ./plays
import ./report
import ./verdict { Conclusion, Verdict }

// A plain model of the clearing rule. It shares no route-finding or reasoning with the game, and
// spreads out the squares that the pet could be on, one turn at a time.

fn level(spot: Spot) -> Int {
  match spot.tile() {
    :high => 2
    :low => 1
    else => 0
  }
}

fn could_step(pet: Pet, from: Spot, to: Spot) -> Bool {
  fits = [from, to].all(
    spot => spot.tile() != :wall and (pet == :cat or spot.tile() is not (:gap | :high))
  )
  fits and (from.x - to.x).abs() + (from.y - to.y).abs() == 1 and level(to) - level(from) <= 1
}

fn believes_closed(memory: [Observation], spot: Spot, start: Int, end: Int) -> Bool {
  if spot.tile() == :gap {
    return not memory.any(
      seen => [
        Fact.saw(:cat, spot),
        :heard(:cat, spot),
        :saw_prints(:cat, spot),
        :saw_gap(spot),
      ].has(seen.fact)
    )
  }

  var is_shut = false
  for seen in memory {
    :saw_door(door, is_open) = seen.fact else continue
    if door != spot { continue }
    is_shut = not is_open and (is_shut or seen.turn <= start)
    if seen.turn >= end { return is_shut }
  }

  false
}

fn could_travel(
  memory: [Observation],
  pet: Pet,
  from: [Spot],
  start: Int,
  to: [Spot],
  end: Int,
) -> Bool {
  closed = house.spots.filter(
    spot => spot.tile() is :gap | :door and believes_closed(memory, spot, start, end)
  )
  var possible = Set.of(from)
  for _ in start..end {
    if to.any(spot => possible.has(spot)) { break }
    for here in possible.keys() {
      for there in here.neighbors() {
        if could_step(pet, here, there) and not closed.has(there) { possible.add(there) }
      }
    }
  }

  to.any(spot => possible.has(spot))
}

fn model_clears(memory: [Observation], pet: Pet, perch: Spot, crash: Int) -> Bool {
  if pet == :dog and perch.tile() == :high { return true }

  reach = house.spots.filter(spot => spot == perch or could_step(pet, spot, perch))
  var before: (Int, Spot)? = none, after: (Int, Spot)? = none
  for seen in memory {
    (:saw(who, spot) | :heard(who, spot)) = seen.fact else continue
    if who == pet and seen.turn <= crash { before = (seen.turn, spot) }
    if who == pet and seen.turn >= crash and after is none { after = (seen.turn, spot) }
  }

  (before is some((turn, spot)) and not could_travel(memory, pet, [spot], turn, reach, crash))
    or (after is some((turn, spot)) and not could_travel(memory, pet, reach, crash, [spot], turn))
}

fn check_memory(day: Day) {
  for seen in day.game.owner.memory {
    truth = day.turns[seen.turn]
    match seen.fact {
      :saw(pet, spot) => expect spot == truth.last.scene.spot_of(pet)
      :heard(_, spot) => expect spot == truth.last.scene.cat.at and truth.events().has(:meowed)
      :heard_crash(thing) =>
        expect truth.events().any(event => event is :fell(fallen, _) and fallen == thing)
      :saw_touch(:cat, thing) =>
        expect truth.events().has(:nudged(thing)) or truth.events().has(:fell(thing, :paw))
      :saw_touch(:dog, thing) => expect truth.events().has(:fell(thing, :tail))
      :saw_prints(pet, spot) =>
        expect day.turns[..=seen.turn].any(past => spot == past.last.scene.spot_of(pet))
      :saw_wreck(thing, perch) => expect day.game.scene.placement(thing).at == perch
      :saw_gap(spot) => expect spot.tile() == :gap
      :saw_door(spot, _) => expect spot.tile() == :door
    }
  }
}

fn check_verdict(day: Day, given: Verdict) {
  memory = day.memory_at(given)
  perch = day.game.scene.placement(given.thing).at
  for pet in Pet.all {
    expect given.finding(pet).alibi.clears() == model_clears(memory, pet, perch, given.crash.turn)
  }

  // What a verdict lists is enough to reach it again.
  evidence = given.evidence()
  expect evidence.all(seen => memory.has(seen))
  again =
    verdict.judge(evidence, given.thing) else panic("the evidence lacks the crash or the wreck")
  expect again.conclusion == given.conclusion
  expect Pet.all.all(pet => again.finding(pet).alibi.clears() == given.finding(pet).alibi.clears())

  // He's never fooled, unless it's by a gap.
  truth = day.turns[given.crash.turn]
  if truth.events().has(:fell(given.thing, :tail)) { expect not given.dog.alibi.clears() }
  if truth.events().has(:fell(given.thing, :paw)) and given.cat.alibi.clears() {
    expect day.turns.any(
      past => past.last.scene.cat.at.tile() == :gap
        and not knows_gap(memory, past.last.scene.cat.at)
    )
  }
}

fn check(day: Day) {
  check_memory(day)
  verdicts = day.game.owner.verdicts
  for given in verdicts { check_verdict(day, given) }
  for thing in Thing.all {
    is_broken = day.game.scene.placement(thing).condition is :broken(_)
    expect verdicts.count(given => given.thing == thing) == if is_broken { 1 } else { 0 }
  }

  expect report.lines(verdicts).count(line => line.text.starts_with("Verdict:")) == verdicts.size
}

test "the rules hold on days that reach every kind of verdict" {
  set_time_limit(120s)
  var conclusions = Set<Conclusion>()
  for seed in 0..150 {
    day = random_day(u64(seed))
    check(day)
    conclusions.extend(day.game.owner.verdicts.map(given => given.conclusion))
  }

  expect conclusions.size == 4
}

test "what she does out of his sight and hearing leaves no mark on his memory" (
  moves: List<Direction>,
) {
  // He's shut in the garden from 1:02 until 1:20.
  var idle = plays.game_after("62."), busy = copy idle
  for direction in moves.first_items(8) {
    busy.play(:move(direction)) catch _ { continue }
    idle.play(:wait)
  }

  expect busy.owner.memory == idle.owner.memory
}
