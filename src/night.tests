import ./fixtures { at, garden_gap, kitchen_gap, study_gap }
import ./memory { Fact }

test "he keeps a gap however he learned of it, with the first observation of it" {
  first = each(
    Fact.saw(:cat, garden_gap),
    Fact.heard(:cat, garden_gap),
    Fact.saw_prints(:cat, garden_gap),
    Fact.saw_gap(garden_gap),
  )
  memory = [at(3, :saw(:cat, Spot(18, 12))), at(79, first), at(90, :saw(:cat, garden_gap))]
  expect lessons(:friday, memory, [:garden]).map(lesson => (lesson.day, lesson.time, lesson.fact()))
    == [(:friday, :turn(79), first)]
}

test "a night's search finds the gaps in the rooms that he searches, and no others" {
  (searched, found): (List<Room>, List<Spot>) = each(
    ([], []),
    ([:bedroom, :hall], []),
    ([:living_room, :study], [study_gap]),
    ([:dining_room], [garden_gap, kitchen_gap]),
    ([:kitchen], [kitchen_gap]),
  )
  expect lessons(:friday, [], searched).map(lesson => lesson.fact())
    == found.map(gap => Fact.saw_gap(gap))
}

test "what he learned on Friday is still Friday's on Sunday, though he has found it again" {
  friday = Lesson { gap: study_gap, day: :friday, time: :night(0), clue: :saw_gap }
  memory = [at(0, :recalled(friday)), at(5, :saw(:cat, study_gap))]
  expect lessons(:saturday, memory, [:study]) == [friday]
}
