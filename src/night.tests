import ./days { Day, check_each, fridays, later_days }
import ./fixtures { at, garden_gap, kitchen_gap, study_gap }
import ./memory { Fact, Time }
import ./perception { gaps_in, learned, recalled }

test "he keeps a gap however he learned of it, with the first observation of it" {
  first = each(
    Fact.saw(:cat, garden_gap),
    Fact.heard(:cat, garden_gap),
    Fact.saw_prints(:cat, garden_gap),
    Fact.saw_gap(garden_gap),
  )
  memory = [at(3, :saw(:cat, Spot(18, 12))), at(79, first), at(90, :saw(:cat, garden_gap))]
  expect lessons(:friday, memory, [:garden]).map(lesson => (lesson.day, lesson.time, lesson.fact()))
    == [(:friday, :turn(79), first)]
}

test "a night's search finds the gaps in the rooms that he searches, and no others" {
  (searched, found): (List<Room>, List<Spot>) = each(
    ([], []),
    ([:bedroom, :hall], []),
    ([:living_room, :study], [study_gap]),
    ([:dining_room], [garden_gap, kitchen_gap]),
    ([:kitchen], [kitchen_gap]),
  )
  expect lessons(:friday, [], searched).map(lesson => lesson.fact())
    == found.map(gap => Fact.saw_gap(gap))
}

test "what he learned on Friday is still Friday's on Sunday, though he has found it again" {
  friday = Lesson { gap: study_gap, day: :friday, time: :night(0), clue: :saw_gap }
  memory = [at(0, :recalled(friday)), at(5, :saw(:cat, study_gap))]
  expect lessons(:saturday, memory, [:study]) == [friday]
}

// The time and the fact of the first thing that really told him of this gap, by day or by night.
fn first_learned(day: Day, gap: Spot) -> (Time, Fact)? {
  signs = [Fact.saw(:cat, gap), :heard(:cat, gap), :saw_prints(:cat, gap), :saw_gap(gap)]
  for turn in 0..day.turns.size {
    facts = learned(day, turn)
    if signs.first_where(sign => facts.has(sign)) is some(sign) { return (:turn(turn), sign) }
  }

  accidents = day.game.owner.verdicts.filter(given => given.conclusion == :accident)
  for search, room in Set.of(accidents.map(given => day.room_of(given.thing))).keys() {
    if gaps_in(room).has(gap) { return (:night(search), :saw_gap(gap)) }
  }

  none
}

// Chance doesn't win a day, so this has him end each one as if she had. Returns the clue to each
// gap that he learned, and whether he found it at night.
fn check_lessons(day: Day) -> List<(Clue, Bool)> {
  (today, owner) = (day.game.scene.day, day.game.owner)
  all = lessons(today, owner.memory, rooms_to_search(owner.verdicts))
  var kinds = List<(Clue, Bool)>()
  for gap in house.gaps {
    kept = all.filter(lesson => lesson.gap == gap)
    brought = recalled(day).filter(fact => fact is :recalled(lesson) and lesson.gap == gap)
    if not brought.is_empty() {
      expect kept.map(lesson => Fact.recalled(lesson)) == brought
    } else if first_learned(day, gap) is some((time, fact)) {
      expect kept.map(lesson => (lesson.day, lesson.time, lesson.fact())) == [(today, time, fact)]
      kinds.push((kept[0].clue, time is :night(_)))
    } else {
      expect kept == []
    }
  }

  kinds
}

test "what he takes into the next day is what really first told him of each gap" {
  set_time_limit(120s)
  kinds = check_each(fridays(48) + later_days(48), check_lessons)

  // He learned by seeing her, by prints, and by searching both at a wreck and at night.
  expect kinds.has((:saw(:cat), false)) and kinds.has((:saw_prints(:cat), false))
  expect kinds.has((:saw_gap, false)) and kinds.has((:saw_gap, true))
}
