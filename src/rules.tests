// Plays days of random mischief, and checks the rules in NOTES.md against what really happened.
import ./days { Day, check_each, fridays, hiding_days, later_days, scripted_day }
import ./game { Game }
import ./house { Direction, Pet, Spot, Thing }
import ./memory { knows_gap }
import ./model
import ./plays
import ./report
import ./verdict { Conclusion, Verdict }

// All that he remembers really happened.
fn check_memory_is_true(day: Day) {
  for seen in day.game.owner.memory {
    truth = day.turns[seen.turn]
    match seen.fact {
      :saw(pet, spot) => expect spot == truth.last.scene.spot_of(pet)
      :heard(_, spot) => expect spot == truth.last.scene.cat.at and truth.events().has(:meowed)
      :heard_crash(thing) =>
        expect truth.events().any(event => event is :fell(fallen, _) and fallen == thing)
      :saw_nudge(pet, thing) => expect pet == :cat and truth.events().has(:nudged(thing))
      :saw_knock_off(:cat, thing) => expect truth.events().has(:fell(thing, :paw))
      :saw_knock_off(:dog, thing) => expect truth.events().has(:fell(thing, :tail))
      :saw_out_of_reach(pet, thing) => {
        scene = truth.last.scene
        expect truth.events().any(event => event is :fell(fallen, _) and fallen == thing)
        expect not truth.events().has(:fell(thing, if pet == :cat { :paw } else { :tail }))
        expect not model.reach_of(pet, scene.placement(thing).at).has(scene.spot_of(pet))
      }
      :saw_prints(pet, spot) =>
        expect day.turns[..=seen.turn].any(past => spot == past.last.scene.spot_of(pet))
      :saw_wreck(thing, perch) => expect day.game.scene.placement(thing).at == perch
      :saw_gap(spot) => expect spot.tile() == :gap
      :saw_door(spot, _) => expect spot.tile() == :door
      :recalled(lesson) => expect seen.turn == 0
        and lesson.gap.tile() == :gap
        and Int(lesson.day) < Int(day.game.scene.day)
    }
  }
}

fn check_verdict(day: Day, given: Verdict) {
  memory = day.memory_at(given)
  perch = day.game.scene.placement(given.thing).at
  for pet in Pet.all {
    expect given.finding(pet).alibi.clears()
      == (model.clears(memory, pet, perch, given.crash.turn)
        or memory.any(seen => seen.fact == :saw_out_of_reach(pet, given.thing)))
  }

  // What a verdict lists is enough to reach it again.
  evidence = given.evidence()
  expect evidence.all(seen => memory.has(seen))
  again =
    verdict.judge(evidence, given.thing) else panic("the evidence lacks the crash or the wreck")
  expect again.conclusion == given.conclusion
  expect Pet.all.all(pet => again.finding(pet).alibi.clears() == given.finding(pet).alibi.clears())

  // He's never fooled, unless it's by a gap on the very journey that clears her.
  truth = day.turns[given.crash.turn]
  if truth.events().has(:fell(given.thing, :tail)) { expect not given.dog.alibi.clears() }
  if truth.events().has(:fell(given.thing, :paw)) and given.cat.alibi.clears() {
    ends = [given.cat.alibi.deciding_legs()[0].sighting.turn, given.crash.turn].sorted()
    way = day.turns[ends[0]..=ends[1]].map(turn => turn.last.scene.cat.at)
    expect way.any(spot => spot.tile() == :gap and not knows_gap(memory, spot))
  }
}

// Returns the day's verdicts.
fn check_rules(day: Day) -> List<Verdict> {
  check_memory_is_true(day)
  verdicts = day.game.owner.verdicts
  for given in verdicts { check_verdict(day, given) }
  for thing in Thing.all {
    is_broken = day.game.scene.placement(thing).condition is :broken(_)
    expect verdicts.count(given => given.thing == thing) == if is_broken { 1 } else { 0 }
  }

  expect report.lines(day.game.scene.day, verdicts).count(line => line.text.starts_with("Verdict:"))
    == verdicts.size
  verdicts
}

fn conclusions(verdicts: Set<Verdict>) -> Set<Conclusion> {
  Set.of(verdicts.map(given => given.conclusion))
}

test "the rules hold on days that reach every kind of verdict" {
  set_time_limit(120s)
  verdicts = check_each(fridays(150), check_rules)
  expect conclusions(verdicts).size == 4
}

test "the rules hold on Saturdays and Sundays, whichever gaps he has brought" {
  set_time_limit(120s)

  // Chance seldom puts the kitchen's gap on a shortest route.
  by_the_kitchen = scripted_day(plays.vase_job, Game.starting_on(:saturday))
  verdicts = check_each(later_days(64) + [by_the_kitchen], check_rules)

  var cited = Set<Spot>()
  for seen in verdicts.keys().flat_map(given => given.evidence()) {
    if seen.fact is :recalled(lesson) { cited.add(lesson.gap) }
  }

  expect conclusions(verdicts).size == 4 and cited.size == 3
}

test "the rules hold on days when she keeps hiding" {
  set_time_limit(120s)
  _ = check_each(hiding_days(48), check_rules)
}

test "what she does out of his sight and hearing leaves no mark on his memory" (
  moves: List<Direction>,
) {
  // He's shut in the garden from 1:02 until 1:20.
  var idle = plays.game_after("62."), busy = copy idle
  for direction in moves.first_items(8) {
    busy.play(:move(direction)) catch _ { continue }
    idle.play(:wait)
  }

  expect busy.owner.memory == idle.owner.memory
}
