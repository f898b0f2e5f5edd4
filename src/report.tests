import ./days { Day, check_each, fridays, hiding_days, later_days, scripted_day }
import ./fixtures { dog_basket, garden_gap, kitchen_gap, study_gap }
import ./game { Game }
import ./memory { Lesson, Time }
import ./model { Heading, Journey }
import ./plays { game_after }
import ./verdict { Conclusion }
import ./wording { Tone }

fn text_after(script: Str) -> Text {
  lines(:friday, game_after(script).owner.verdicts).map(line => line.text).join("\n")
}

test "a verdict lists its observations, and the reasoning cites them" {
  expect text_after("50. k 6h 4h 3l 5l 60.") == """
    YOU LOSE. Your name is clean, but your work isn't done.
    Broken: 1 of 5.  Blamed on the dog: 0.  Held against you: 0.

    The ship
     [1] 12:45  I saw the cat in the living room.
     [2] 12:45  I saw that the study door was shut.
     [3]  1:01  I heard the ship smash.
     [4]  1:03  I saw that the study door was shut.
     [5]  1:35  I found the ship below a high shelf in the study.
    The cat: I know of no route from the living room [1] to the ship, given [2][4]. Cleared.
    The dog: I know that he can't climb that high [5]. Cleared.
    Verdict: Neither could have done it. It must have been an accident.
    """
}

test "it says when she was caught in the act" {
  text = text_after("6l 3j 10.")
  expect text.starts_with("YOU LOSE. He's on to you")
  expect text.contains("[2] 12:09  I saw the cat knock the clock off.")
  expect text.contains(
    "The cat: I know that she was within reach of it [1]. And she was seen to knock it off [2]. Not cleared."
  )
}

test "it gives the turns that a route takes, and how he knows of its gap" {
  text = text_after("50. k 6h 4h 60.")
  expect text.contains("[4]  1:35  I searched, and found the gap between the study and")
  expect text.contains(
    "from the living room [1] to the ship takes 9 turns, given [4], and she had 16."
  )
}

test "one look at a door is cited once, even if it serves for both ends of a journey" {
  // She's shut in the study with him when the dog fells the teacup.
  text = text_after(plays.fetch_sausage + "6l 3k 3l 170. j d 2l 3k 5h 6k 4h 3j 3h 30.")
  expect text.contains("[4]  3:56  I saw that the study door was shut.")
  expect text.contains("takes 26 turns, given [2][4], and she had no time at all.")
}

test "it says when a thing fell too late, and leaves that out of the tally" {
  text = text_after(plays.late_day)
  expect text.starts_with(
    "YOU LOSE. Your name is clean, but your work isn't done.\nBroken: 4 of 5."
  )
  expect text.contains("\nThe trophy\n")
    and text.contains("\nThe clock, which fell too late to count\n")
}

// The day's one verdict, if she sits still after these keys.
fn verdict_after(script: Str, noon: Game = Game.new()) -> Text {
  var played = game_after(script, noon)
  while not played.is_over() { played.play(:wait) }
  expect played.owner.verdicts.size == 1
  explain(played.owner.verdicts[0]).map(line => line.text).join("\n")
}

test "it's an accident if he watches it fall in an empty room" {
  expect verdict_after(plays.teacup_trap + "3l 3k 11l", Game.new(:sunday)) == """
    The teacup
     [1]  2:29  I heard the teacup smash.
     [2]  2:29  I saw the teacup fall, and the cat wasn't within reach.
     [3]  2:29  I saw the teacup fall, and the dog wasn't within reach.
     [4]  2:32  I found the teacup below a low table in the study.
    The cat: I could see that she wasn't within reach of it [2]. Cleared.
    The dog: I could see that he wasn't within reach of it [3]. Cleared.
    Verdict: Neither could have done it. It must have been an accident.
    """
}

test "watching it fall clears her, when a door that he doesn't go and look at can't" {
  expect verdict_after(plays.shut_in_the_bedroom, Game.new(:sunday)) == """
    The teacup
     [1]  2:29  I heard the teacup smash.
     [2]  2:29  I saw the teacup fall, and the cat wasn't within reach.
     [3]  2:29  I saw the teacup fall, and the dog wasn't within reach.
     [4]  2:32  I found the teacup below a low table in the study.
    The cat: I could see that she wasn't within reach of it [2]. Cleared.
    The dog: I could see that he wasn't within reach of it [3]. Cleared.
    Verdict: Neither could have done it. It must have been an accident.
    """
}

test "watching it fall beside a rug doesn't clear her, whether she's under it or far away" {
  expect verdict_after(plays.trophy_trap + each("k h", "j 3h 2j 3l 4j")) == """
    The trophy
     [1]  1:38  I saw the cat in the hall.
     [2]  2:12  I heard the trophy smash.
     [3]  2:12  I saw the trophy fall, and the dog wasn't within reach.
     [4]  2:17  I found the cat's prints in the bedroom.
     [5]  2:17  I found the trophy below a low table in the bedroom.
    The cat: My shortest route from the hall [1] to the trophy takes 6 turns, and she had 34. And she left prints there [4]. Not cleared.
    The dog: I could see that he wasn't within reach of it [3]. Cleared.
    Verdict: It was the cat.
    """
}

test "seeing her elsewhere as it falls beside a rug clears her" {
  text = verdict_after(plays.trophy_trap + "2l")
  expect text.contains("to the trophy takes 2 turns, and she had no time at all. Cleared.")
  expect text.ends_with("It must have been an accident.")
}

test "if she knocks it off from under a rug in front of him, she's neither caught nor cleared" {
  expect verdict_after(plays.knock_from_the_rug, Game.new(:saturday)) == """
    The teacup
     [1] 12:05  I saw the cat in the living room.
     [2] 12:07  I saw the dog in the hall.
     [3] 12:08  I heard the teacup smash.
     [4] 12:12  I found the teacup below a low table in the living room.
    The cat: My shortest route from the living room [1] to the teacup takes 1 turn, and she had 3. Not cleared.
    The dog: My shortest route from the hall [2] to the teacup takes 9 turns, and he had 1. Cleared.
    Verdict: It was the cat.
    """
}

test "if a route clears a pet anyway, he gives only the route" {
  expect verdict_after(plays.trophy_trap + "j 3h 2j 9h 3k") == """
    The trophy
     [1]  2:06  I saw the cat in the living room doorway.
     [2]  2:12  I heard the trophy smash.
     [3]  2:12  I saw the trophy fall, and the dog wasn't within reach.
     [4]  2:17  I found the trophy below a low table in the bedroom.
    The cat: My shortest route from the living room doorway [1] to the trophy takes 14 turns, and she had 6. Cleared.
    The dog: I could see that he wasn't within reach of it [3]. Cleared.
    Verdict: Neither could have done it. It must have been an accident.
    """
}

test "she's blamed for his slam if she's right beside the thing" {
  expect verdict_after(plays.trophy_trap) == """
    The trophy
     [1]  2:12  I saw the cat in the bedroom.
     [2]  2:12  I heard the trophy smash.
     [3]  2:12  I saw the trophy fall, and the dog wasn't within reach.
     [4]  2:17  I found the cat's prints in the bedroom.
     [5]  2:17  I found the trophy below a low table in the bedroom.
    The cat: I know that she was within reach of it [1]. And she left prints there [4]. Not cleared.
    The dog: I could see that he wasn't within reach of it [3]. Cleared.
    Verdict: It was the cat.
    """
}

test "the dog is blamed for his slam if he's passing right beside the thing" {
  expect verdict_after(plays.baited_trap) == """
    The trophy
     [1]  4:04  I saw the cat in the bedroom doorway.
     [2]  4:55  I saw the dog in the bedroom.
     [3]  4:55  I heard the trophy smash.
     [4]  5:00  I found the dog's prints in the bedroom.
     [5]  5:00  I found the trophy below a low table in the bedroom.
    The cat: My shortest route from the bedroom doorway [1] to the trophy takes 3 turns, and she had 51. Not cleared.
    The dog: I know that he was within reach of it [2]. And he left prints there [4]. Not cleared.
    Verdict: It was the dog. Bad dog!
    """
}

test "seeing the thing fall clears nobody if a square beside it is hidden" {
  expect verdict_after("33. h 5j 5l 3j 2h 2j") == """
    The teacup
     [1] 12:05  I saw the dog in the hall.
     [2] 12:46  I saw the cat in the dining room doorway.
     [3] 12:51  I heard the teacup smash.
     [4] 12:53  I saw the cat in the dining room.
     [5] 12:59  I found the teacup below a low table in the dining room.
    The cat: My shortest route from the dining room doorway [2] to the teacup takes 3 turns, and she had 5. My shortest route from the teacup to the dining room [4] takes no turns, and she had 2. Not cleared.
    The dog: My shortest route from the hall [1] to the teacup takes 11 turns, and he had 46. Not cleared.
    Verdict: It could have been either, so the cat isn't in the clear.
    """
}

test "nor does walking in later on the turn when it fell" {
  expect verdict_after("73. h 5j 2h j 3h") == """
    The vase
     [1] 12:05  I saw the dog in the hall.
     [2]  1:25  I saw the cat in the hall.
     [3]  1:25  I heard the vase smash.
     [4]  1:45  I found the vase below a low table in the hall.
    The cat: I know that she was within reach of it [2]. Not cleared.
    The dog: My shortest route from the hall [1] to the vase takes 3 turns, and he had 80. Not cleared.
    Verdict: It could have been either, so the cat isn't in the clear.
    """
}

test "a sighting within reach on another turn is a route that takes no turns" {
  expect verdict_after("3j 3l 60. l k 3h", Game.starting_on(:saturday)) == """
    The teacup
     [1] 12:05  I saw the cat in the living room.
     [2]  1:11  I saw the dog in the kitchen.
     [3]  1:11  I heard the teacup smash.
     [4]  1:26  I saw the cat in the living room.
     [5]  1:32  I found the teacup below a low table in the living room.
    The cat: My shortest route from the living room [1] to the teacup takes no turns, and she had 66. My shortest route from the teacup to the living room [4] takes no turns, and she had 15. Not cleared.
    The dog: My shortest route from the kitchen [2] to the teacup takes 21 turns, and he had no time at all. Cleared.
    Verdict: It was the cat.
    """
}

test "a gap from an earlier day is listed by how he first learned of it, ahead of today's" {
  noon = plays.noon_knowing(:saturday, [garden_gap])
  expect verdict_after("150. h 5j 5l 5j 5l 2k m 2j 5h 4k 5h 4k 5l", noon) == """
    The teacup
     [1] Fri 1:19  I saw the cat in the gap between the dining room and the garden.
     [2]  1:23  I saw the dog in the kitchen.
     [3]  2:54  I heard the cat in the garden.
     [4]  3:19  I heard the teacup smash.
     [5]  3:36  I saw the cat in the living room.
     [6]  3:44  I found the teacup below a low table in the living room.
    The cat: My shortest route from the garden [3] to the teacup takes 23 turns, given [1], and she had 25. My shortest route from the teacup to the living room [5] takes no turns, and she had 17. Not cleared.
    The dog: My shortest route from the kitchen [2] to the teacup takes 22 turns, and he had 116. Not cleared.
    Verdict: It could have been either, so the cat isn't in the clear.
    """
}

test "gaps from earlier days are listed oldest first" {
  // With the study shut, the way from the garden to Sunday's teacup is through two gaps.
  (older, newer, times): ((Weekday, Time), (Weekday, Time), [Str; 2]) = each(
    ((:friday, :turn(59)), (:friday, :turn(60)), ["Fri 12:59", "Fri 1:00"]),
    ((:friday, :turn(370)), (:friday, :night(0)), ["Fri 6:10", "Fri night"]),
    ((:friday, :night(0)), (:friday, :night(1)), ["Fri night", "Fri night"]),
    ((:friday, :night(2)), (:saturday, :turn(1)), ["Fri night", "Sat 12:01"]),
    ((:friday, :turn(300)), (:saturday, :night(0)), ["Fri 5:00", "Sat night"]),
  )
  gaps = each([study_gap, garden_gap], [garden_gap, study_gap])
  lessons = [
    Lesson { gap: gaps[1], day: newer.0, time: newer.1, clue: :saw_gap },
    Lesson { gap: gaps[0], day: older.0, time: older.1, clue: :saw_gap },
  ]
  memory = lessons.map(lesson => Observation { turn: 0, fact: :recalled(lesson) }) + [
    Observation { turn: 0, fact: :saw_door(Spot(2, 6), false) },
    Observation { turn: 0, fact: :heard(:cat, Spot(18, 12)) },
    Observation { turn: 50, fact: :heard_crash(:teacup) },
    Observation { turn: 60, fact: :saw_door(Spot(2, 6), false) },
    Observation { turn: 70, fact: :saw_wreck(:teacup, Spot(2, 4)) },
  ]
  told = explain(verdict.judge(memory, :teacup) else panic("he has examined it"))
  for index, gap in gaps {
    expect told[index + 1].text
      == " [{index + 1}] {times[index]}  I searched, and found {place(gap)}."
  }

  expect told[3].text.starts_with(" [3] 12:00")
}

test describe {
  :saw(:dog, dog_basket)         => "I saw the dog in the kitchen."
  :heard(:cat, Spot(1, 1))       => "I heard the cat in the study."
  :saw_door(Spot(19, 6), true)   => "I saw that the bedroom door was open."
  :saw_door(Spot(22, 9), false)  => "I saw that the garden door was shut."
  :saw_nudge(:cat, :ship)        => "I saw the cat nudge the ship."
  :saw_knock_off(:dog, :vase)    => "I saw the dog knock the vase off."
  :saw_prints(:dog, Spot(9, 7))  => "I found the dog's prints in the hall."
  :saw_prints(:cat, Spot(20, 4)) => "I found the cat's prints in the bedroom."
  :saw_gap(kitchen_gap)          => "I searched, and found the gap between the kitchen and the dining room."
  :saw_wreck(:vase, Spot(8, 8))  => "I found the vase below a low table in the hall."
  :heard_crash(:teacup)          => "I heard the teacup smash."
}

test "the summary counts each kind of verdict, and ranks a win by the dog's share" {
  var verdicts = game_after(plays.best_day).owner.verdicts
  (conclusions, headline, on_dog, on_cat) = each(
    ([Conclusion.accident, :accident, :accident], "YOU WIN. Rank: Poltergeist.", 0, 0),
    ([Conclusion.accident, :blames(:dog), :accident], "YOU WIN. Rank: Innocent Bystander.", 1, 0),
    ([Conclusion.accident, :blames(:dog), :blames(:dog)], "YOU WIN. Rank: Perfect Angel.", 2, 0),
    ([Conclusion.undecided, :blames(:dog), :blames(:cat)], "YOU LOSE. He's on to you", 1, 2),
  )
  for index, edit given in verdicts { given.conclusion = conclusions.get(index) else :accident }

  told = lines(:friday, verdicts)
  expect told[0].text.starts_with(headline)
  expect told[1].text
    == "Broken: 5 of 5.  Blamed on the dog: {on_dog}.  Held against you: {on_cat}."
}

// What a report says between its tally and its first verdict.
fn under_tally(day: Weekday, verdicts: [Verdict], earlier: [Verdict] = []) -> List<Text> {
  told = lines(day, verdicts, earlier).map(line => line.text)
  told[2..(told.find("") else panic("a blank line comes before each verdict"))]
}

test "a won Friday or Saturday names each room that he'll search once, in the verdicts' order" {
  var verdicts = game_after(plays.best_saturday, Game.new(:saturday)).owner.verdicts
  (accidents, told): (List<Thing>, List<Text>) = each(
    ([], []),
    ([:clock], ["Tonight he'll search the bedroom."]),
    ([:trophy, :teacup], ["Tonight he'll search the living room."]),
    ([:ship, :vase], ["Tonight he'll search the study and the dining room."]),
    (
      [:ship, :clock, :trophy, :teacup],
      ["Tonight he'll search the study, the bedroom and the living room."],
    ),
  )
  for edit given in verdicts {
    given.conclusion = if accidents.has(given.thing) { :accident } else { :blames(:dog) }
  }

  expect under_tally(each(:friday, :saturday), verdicts) == told
}

test "a won Sunday counts the dog's share of the days that led there, and names no search" {
  friday = game_after(plays.best_day).owner.verdicts
  sunday = game_after(plays.best_sunday, Game.new(:sunday)).owner.verdicts
  expect under_tally(:sunday, sunday)
    == ["The weekend is yours. The dog took the blame for 2 of 5."]
  expect under_tally(:sunday, sunday, friday)
    == ["The weekend is yours. The dog took the blame for 5 of 10."]
}

test "a lost day names no search and wins no weekend, whatever accidents it had" {
  var verdicts = game_after(plays.best_day).owner.verdicts
  day = each(Weekday.all)
  expect under_tally(day, verdicts[..4]) == []
  expect under_tally(day, game_after(plays.late_day).owner.verdicts) == []
  verdicts[0].conclusion = each(:undecided, :blames(:cat))
  expect under_tally(day, verdicts) == []
}

// The rest of this file reads reports as a player would, and sets each sentence against what the
// plain model makes of his memory.

// The part of a line that's still to be read, and the numbered list that its citations point into.
type Reader { rest: Text, listed: List<Observation> }

fn Reader.skip(edit self, words: Str) -> Bool {
  rest: Text = @rest.strip_prefix(words) else return false
  @rest = rest
  true
}

fn Reader.expect_words(edit self, words: Str) {
  expect @rest.first_bytes(words.size) == words
  _ = @skip(words)
}

fn Reader.citations(edit self) -> List<Observation> {
  var cited = List<Observation>()
  while @skip("[") {
    number = @rest.cut(']').0.to_int() else panic("a citation is a number")
    cited.push(@listed[number - 1])
    @expect_words("{number}]")
  }

  cited
}

fn Reader.expect_sighting(edit self, spot: Spot, sighting: Observation) {
  @expect_words("{place(spot)} ")
  expect @citations() == [sighting]
}

fn Reader.expect_journey(edit self, journey: Journey, thing: Thing, memory: [Observation]) {
  who = if journey.pet == :cat { "she" } else { "he" }
  needed = journey.turns_needed(memory)
  if needed == 0 and journey.start == journey.end {
    @expect_words("I know that {who} was within reach of it ")
    expect @citations() == [journey.sighting]
    return @expect_words(". ")
  }

  @expect_words(if needed is none { "I know of no route from " } else { "My shortest route from " })
  if journey.heading == :to_crash {
    @expect_sighting(journey.from[0], journey.sighting)
    @expect_words(" to the {thing.name}")
  } else {
    @expect_words("the {thing.name} to ")
    @expect_sighting(journey.to[0], journey.sighting)
  }

  if needed is some(turns) {
    @expect_words(match turns {
      0 => " takes no turns"
      1 => " takes 1 turn"
      else => " takes {turns} turns"
    })
  }

  // The gaps and doors that he cites are enough to get the same route.
  given: List<Observation> = if @skip(", given ") { @citations() } else { [] }
  expect journey.turns_needed(given.sorted_by(seen => seen.turn)) == needed

  had = if journey.end == journey.start {
    "no time at all"
  } else {
    "{journey.end - journey.start}"
  }

  @expect_words(if needed is none { ". " } else { ", and {who} had {had}. " })
}

// Returns the journeys that the line tells of.
fn check_reasoning(line: Line, pet: Pet, given: Verdict, memory: [Observation]) -> List<Journey> {
  :saw_wreck(_, perch) = given.wreck.fact else panic("a verdict has a wreck")
  var reader = Reader { rest: line.text, listed: given.evidence() }
  reader.expect_words("The {pet.name}: ")
  if pet == :dog and perch.tile() == :high {
    reader.expect_words("I know that he can't climb that high ")
    expect reader.citations() == [given.wreck]
    expect reader.rest == ". Cleared."
    return []
  }

  // He gives the first journey that clears the pet, or else that he saw it was out of reach, or
  // else every journey that he had to consider.
  all = model.journeys(memory, pet, perch, given.crash.turn)
    .filter(journey => journey.heading == :to_crash or journey.end > journey.start)
  impossible = all.filter(journey => not journey.is_possible(memory))
  view = Observation { turn: given.crash.turn, fact: :saw_out_of_reach(pet, given.thing) }
  if impossible.is_empty() and memory.has(view) {
    who = if pet == :cat { "she" } else { "he" }
    reader.expect_words("I could see that {who} wasn't within reach of it ")
    expect reader.citations() == [view]
    expect reader.rest == ". Cleared."
    return []
  }

  told = if impossible.is_empty() { all[..] } else { impossible[..1] }
  for journey in told { reader.expect_journey(journey, given.thing, memory) }

  for mark in given.finding(pet).marks {
    reader.expect_words(if pet == :cat { "And she " } else { "And he " })
    reader.expect_words(
      if mark.fact == :saw_knock_off(pet, given.thing) {
        "was seen to knock it off "
      } else if mark.fact == :saw_nudge(pet, given.thing) {
        "was seen to nudge it "
      } else {
        "left prints there "
      }
    )
    expect reader.citations() == [mark]
    reader.expect_words(". ")
  }

  expect reader.rest == if impossible.is_empty() { "Not cleared." } else { "Cleared." }
  told
}

table last_line(conclusion: Conclusion) -> (Tone, Str) {
  :blames(:cat) => (:bad_news, "Verdict: It was the cat.")
  :blames(:dog) => (:good_news, "Verdict: It was the dog.")
  :accident     => (:good_news, "Verdict: Neither could have done it.")
  :undecided    => (:bad_news, "Verdict: It could have been either,")
}

fn check_explanation(given: Verdict, memory: [Observation]) -> List<Journey> {
  (told, listed) = (explain(given), given.evidence())
  lateness = if given.crash.turn > 360 { ", which fell too late to count" } else { "" }
  expect told.size == listed.size + 4 and told[0].text == "The {given.thing.name}{lateness}"
  for index, seen in listed {
    // On these days, all that he recalls is having seen her in a gap on Friday.
    words = if seen.fact is :recalled(lesson) {
      "Fri 1:19 I saw the cat in {place(lesson.gap)}."
    } else {
      "{timetable.clock(seen.turn)} {describe(seen.fact)}"
    }

    expect told[index + 1].text.words().list().join(" ") == "[{index + 1}] {words}"
  }

  [of_cat, of_dog, last] = told.last_items(3) else panic("its size was checked")
  (tone, words) = last_line(given.conclusion)
  expect last.tone == tone and last.text.starts_with(words)
  check_reasoning(of_cat, :cat, given, memory) + check_reasoning(of_dog, :dog, given, memory)
}

// Returns each journey's pet and heading, and whether it was possible.
fn check_report(day: Day) -> List<(Pet, Heading, Bool)> {
  day.game.owner.verdicts.flat_map(given => {
    // The gaps that he brought come first, and then today's observations in order.
    expect given.evidence().map(seen => (seen.fact is not :recalled(_), seen.turn)).is_sorted()

    memory = day.memory_at(given)
    journeys = check_explanation(given, memory)
    journeys.map(journey => (journey.pet, journey.heading, journey.is_possible(memory)))
  })
}

test "every sentence of his reasoning agrees with the plain model" {
  set_time_limit(120s)
  kinds = check_each(fridays(80) + [scripted_day(plays.best_day)], check_report)

  // Each pet had journeys both ways that were possible, and others that weren't.
  expect kinds.size == 8
}

test "his reasoning agrees with the model on later days, and lists the gaps that he brought first" {
  set_time_limit(120s)
  _ = check_each(later_days(48), check_report)
}

type Remark = was_within_reach | takes_no_turns

// Returns what he said of each pet. This goes by where the pet really was, and not by any route.
fn check_remarks_on_reach(day: Day) -> List<(Pet, Remark)> {
  var remarks = List<(Pet, Remark)>()
  for given in day.game.owner.verdicts {
    turn = given.crash.turn
    scene = day.turns[turn].last.scene
    for pet in Pet.all {
      at = scene.spot_of(pet)
      was_there = model.reach_of(pet, scene.placement(given.thing).at).has(at)
      was_noticed = [Fact.saw(pet, at), :heard(pet, at)].any(
        fact => day.game.owner.memory.has(Observation { turn, fact })
      )

      told = reasoning(given, pet, given.evidence())
      expect told.count("was within reach") == if was_there and was_noticed { 1 } else { 0 }
      if was_there and was_noticed { remarks.push((pet, :was_within_reach)) }
      if told.contains("takes no turns") { remarks.push((pet, :takes_no_turns)) }
    }
  }

  remarks
}

test "he knows that a pet was within reach just if he noticed it there on the turn of the crash" {
  set_time_limit(120s)
  remarks = check_each(fridays(40) + later_days(40) + hiding_days(40), check_remarks_on_reach)

  // He made both remarks of each pet.
  expect remarks.size == 4
}
