import ./fixtures { garden_gap, kitchen_gap, study_gap }
import ./house { Spot }
import ./memory { knows_gap }
import ./plays { game_after }
import ./timetable { Chore }
import ./verdict { Conclusion }

fn Game.wait_until(edit self, turn: Int) {
  while @scene.turn < turn { @play(:wait) }
}

test "he gets to each chore with time to spare, and leaves every door shut" {
  (day, order): (Weekday, Str) = each(
    (:friday, "read weed tea nap dishes letters radio dress supper"),
    (:saturday, "read dishes letters weed nap tea dress radio supper"),
    (:sunday, "read dress weed letters tea nap dishes radio supper"),
  )
  var game = Game.new(day)
  for index, word in order.words().list() {
    chore = Chore.all.first_where(chore => chore.title.starts_with(word)) else panic("a chore")
    game.wait_until(40 * index)
    expect game.owner.task(day, game.scene.turn) == :chore(chore)
    game.wait_until(40 * index + 33)
    expect game.owner.is_asleep == (chore == :nap)
    expect game.owner.at == chore.spot
    expect house.doors.all(door => game.scene.is_shut(door))
  }
}

fn Game.last_seen(self) -> Int? {
  @owner.memory.last_where(observation => observation.whereabouts(:cat) is not none)?.turn
}

test "he remembers the cat until he leaves the room, and again when she meows near him" {
  var game = Game.new()
  expect game.last_seen() == 0
  game.wait_until(60)
  expect game.last_seen() is some(turn) and 40 <= turn < 50
  game.play(:meow)
  expect game.last_seen() != 61
  game.wait_until(133)
  expect game.owner.at.room() == :bedroom
  for _ in 0..5 { game.play(:move(:east)) }
  game.play(:meow)
  expect game.last_seen() == 139
}

fn conclusions(script: Str) -> List<Conclusion> {
  game_after(script).owner.verdicts.map(verdict => verdict.conclusion)
}

test "she's blamed for what she breaks in front of him" {
  expect conclusions("6l 3j 10.") == [:blames(:cat)]
}

test "he steadies what he sees teetering, and goes back to his chore" {
  expect game_after("6l 2j").scene.placement(:clock).condition is :teetering(_)
  game = game_after("6l 2j 20.")
  expect game.scene.placement(:clock).condition == :standing and game.owner.at == Chore.reading.spot
}

test "he steadies a second thing that he sees on his way to the first" {
  // After his nap he sees the vase from the hall, and then the teacup as he passes its doorway.
  both_teetering = "120. h 5j 5l 3j 2h j 2l 3k 5h j 4h"
  passing = game_after(both_teetering + "17.")
  expect passing.owner.task(:friday, passing.scene.turn) == :steady(:vase)
  expect passing.scene.placement(:teacup).condition is :teetering(_)
  expect passing.owner.senses().sees(passing.scene, passing.scene.placement(:teacup).at)

  scene = game_after(both_teetering + "45.").scene
  expect scene.placement(:vase).condition == :standing
  expect scene.placement(:teacup).condition == :standing
}

test "a shut room clears her, if she came and went by a gap that he doesn't know" {
  expect conclusions("50. k 6h 4h 3l 5l 60.") == [:accident]
}

test "it doesn't if he watched her use the gap" {
  expect conclusions("k 6h 4h 3l 5l 60.") == [:blames(:cat)]
}

test "if he finds her at the scene, he searches the room and finds the gap" {
  expect conclusions("50. k 6h 4h 60.") == [:blames(:cat)]
}

test "a crash wakes him" {
  expect game_after("140. 6l 2j").owner.is_asleep
  expect not game_after("140. 6l 3j").owner.is_asleep
}

test "a crash on the last turn is in time, and still gets its verdict" {
  game = game_after("351. 6l 3j")
  expect game.is_over() and game.owner.verdicts.size == 1
  expect fell_in_time(game.owner.verdicts[0])
}

test "a day with nothing broken is unfinished, and one with her blamed is lost" {
  expect not game_after("359.").is_over() and game_after("360.").is_over()
  expect outcome(game_after("360.").owner.verdicts) == :unfinished
  expect outcome(game_after("6l 3j 10.").owner.verdicts) == :suspected
}

test "the forecast counts down while she's out of his sight" {
  expect game_after("45.").forecast(:clock) == :alibi_for(5)
  expect game_after("49.").forecast(:clock) == :alibi_for(1)
  expect game_after("50.").forecast(:clock) == :no_alibi
}

test "the forecast knows that opening a door ends a shut room's alibi" {
  to_the_study_door = "60. h 5j 8h"
  expect game_after(to_the_study_door).forecast(:ship) == :no_route
  expect game_after(to_the_study_door + "k").forecast(:ship) == :no_alibi
}

test "the day can be won, with the dog blamed for all that he can reach" {
  game = game_after(plays.best_day)
  expect game.is_over() and outcome(game.owner.verdicts) == :won
  expect timetable.clock(game.scene.turn) == "4:33"
  expect game.owner.verdicts.map(verdict => (verdict.thing, verdict.conclusion)) == [
    (:trophy, :blames(:dog)),
    (:vase, :blames(:dog)),
    (:clock, :accident),
    (:teacup, :blames(:dog)),
    (:ship, :accident),
  ]
  expect game == game_after(plays.best_day)
}

test "four things aren't enough, and nor is a verdict that leaves her in doubt" {
  var verdicts = game_after(plays.best_day).owner.verdicts
  expect outcome(verdicts[..4]) == :unfinished
  verdicts[each(0..5)].conclusion = :undecided
  expect outcome(verdicts) == :suspected
}

test "a thing that falls after six is too late to win the day" {
  game = game_after(plays.late_day)
  verdicts = game.owner.verdicts
  expect verdicts.map(verdict => timetable.clock(verdict.crash.turn)).last_items(2)
    == ["5:57", "6:09"]
  expect verdicts.size == 5 and verdicts.all(verdict => verdict.spares_cat())
  expect outcome(verdicts) == :unfinished
}

test "muddy prints give a gap away, unless she washes before she goes through" {
  onto_the_garden_mud = "h 5j 5l 5j 3l"
  expect knows_gap(game_after(onto_the_garden_mud + "2h 50.").owner.memory, garden_gap)
  expect not knows_gap(game_after(onto_the_garden_mud + ". 2h 50.").owner.memory, garden_gap)
}

test "a gap is a short cut that he can't account for, even with the door open" {
  // She opens the study door, and comes back to the living room to be seen before he leaves it.
  game = game_after("h 5j 8h k 8l 6k 2h 18. 7h 5l 40.")
  leg = game.owner.verdicts[0].cat.alibi.deciding_legs()[0]
  expect leg.turns_needed is some(needed) and needed > leg.turns_had
  expect game.owner.verdicts[0].conclusion == :accident
}

test "a nudge on the turn when the dog sweeps it off is still only a nudge" {
  game = game_after(plays.teacup_at_tea)
  expect game.events == [:nudged(:teacup), :dog_eats, :fell(:teacup, :tail)]
  expect conclusions(plays.teacup_at_tea + "4.") == [:blames(:dog)]
}

test "on the turn that she knocks a thing off, the dog is where his own step takes him" {
  // He's coming down the hall, and the dog is making for a sausage beside the teetering vase.
  (delay, dog_at, is_cleared) = each((9, Spot(6, 8), true), (10, Spot(7, 8), false))
  script = plays.sausage_to_the_hall + "30. j 6l 5. d {delay}. l"
  expect game_after(script).events == [:fell(:vase, :paw)]
  expect game_after(script).scene.dog.at == dog_at

  owner = game_after(script + "20.").owner
  expect owner.memory.any(seen => seen.fact == :saw_out_of_reach(:dog, :vase)) == is_cleared
  expect owner.verdicts[0].dog.alibi.clears() == is_cleared
  expect owner.verdicts[0].conclusion == :blames(:cat)
}

test "Saturday and Sunday can be won, whichever gaps he knows at noon" {
  (day, script, ends, on_dog): (Weekday, Str, Str, List<Thing>) = each(
    (:saturday, plays.best_saturday, "5:04", [:vase, :teacup]),
    (:sunday, plays.best_sunday, "5:44", [:trophy, :clock]),
  )
  var known = List<Spot>()
  for gap in house.gaps {
    if each(true, false) { known.push(gap) }
  }

  game = game_after(script, plays.noon_knowing(day, known))
  expect outcome(game.owner.verdicts) == :won and timetable.clock(game.scene.turn) == ends
  expect game.owner.verdicts
      .filter(given => given.conclusion == :blames(:dog))
      .map(given => given.thing)
    == on_dog
}

test "from noon, the forecast counts a gap that he has brought with him" {
  expect Game.new(:saturday).forecast(:ship) == :no_route
  expect plays.noon_knowing(:saturday, [study_gap]).forecast(:ship) == :alibi_for(10)
}

fn Game.tomorrow(self) -> Game { @next_day() else panic("the weekend goes on") }

fn Game.known_gaps(self) -> List<Spot> { house.gaps.filter(gap => knows_gap(@owner.memory, gap)) }

test "each noon he knows the gaps that he has found, and nothing else carries over" {
  saturday = game_after(plays.best_day).tomorrow()
  sunday = game_after(plays.best_saturday, saturday).tomorrow()
  expect saturday.known_gaps() == [study_gap] and sunday.known_gaps() == [study_gap, kitchen_gap]
  for (noon, day) in [(saturday, Weekday.saturday), (sunday, Weekday.sunday)] {
    expect noon.scene == Scene.new(day) and noon.owner.verdicts.is_empty()
    expect noon.owner.memory.filter(seen => seen.fact is not :recalled(_))
      == Game.new(day).owner.memory
  }

  expect game_after(plays.best_sunday, sunday).next_day() is none
}
