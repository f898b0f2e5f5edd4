// What the owner takes from one day into the next, which is the gaps that he knows and no more.
// This module never sees the scene.
import ./house { Room, Spot }
import ./memory { Clue, Lesson, Observation, knows_gap }
import ./verdict { Verdict }
import ./weekday { Weekday }

// Accidents puzzle him. Returns each room where he judged one, once and in the verdicts' order.
pub fn rooms_to_search(verdicts: [Verdict]) -> List<Room> {
  claim every room: Room {
    result.count(listed => listed == room) == if has_accident_in(room, verdicts) { 1 } else { 0 }
  }

  var rooms = List<Room>()
  for given in verdicts {
    if given.conclusion == :accident { rooms.push_unique(room_of(given)) }
  }

  rooms
}

pub spec fn has_accident_in(room: Room, verdicts: [Verdict]) -> Bool {
  any given in verdicts {
    given.conclusion == :accident
      and given.wreck.fact is :saw_wreck(_, perch)
      and perch.room() == room
  }
}

fn room_of(given: Verdict) -> Room {
  :saw_wreck(_, perch) = given.wreck.fact else panic("a verdict has a wreck")
  perch.room() else panic("furniture is in a room")
}

// A lesson for each gap that he knows once `day` is over and he has searched these rooms, in order.
pub fn lessons(day: Weekday, memory: [Observation], searched: [Room]) -> List<Lesson> {
  claim every gap in house.gaps {
    result.any(lesson => lesson.gap == gap)
      == (knows_gap(memory, gap) or searched.any(room => room.touches(gap)))
  }

  // He makes nothing up.
  claim every lesson in result { is_true_to(lesson, day, memory, searched) }

  house.gaps.filter_map(gap => first_lesson(gap, day, memory, searched))
}

// The lesson is the first observation of its gap in this memory, with its own time and words. If
// there's none, it's the night's search of a room that has the gap.
pub spec fn is_true_to(
  lesson: Lesson,
  day: Weekday,
  memory: [Observation],
  searched: [Room],
) -> Bool {
  if memory.first_where(seen => seen.reveals(lesson.gap)) is some(first) {
    first.fact == :recalled(lesson)
      or (lesson.day == day and lesson.time == :turn(first.turn) and lesson.fact() == first.fact)
  } else {
    lesson.day == day
      and lesson.fact() == :saw_gap(lesson.gap)
      and lesson.time is :night(search)
      and searched.get(search) is some(room)
      and room.touches(lesson.gap)
  }
}

fn first_lesson(gap: Spot, day: Weekday, memory: [Observation], searched: [Room]) -> Lesson? {
  claim (result is not none) == (knows_gap(memory, gap) or searched.any(room => room.touches(gap)))
  claim if result is some(lesson) {
    lesson.gap == gap and is_true_to(lesson, day, memory, searched)
  }

  if memory.first_where(seen => seen.reveals(gap)) is some(seen) {
    if seen.fact is :recalled(lesson) { return lesson }
    return Lesson { gap, day, time: :turn(seen.turn), clue: clue_in(seen) }
  }

  search = try searched.find_where(room => room.touches(gap))
  Lesson { gap, day, time: :night(search), clue: :saw_gap }
}

fn clue_in(seen: Observation) -> Clue {
  match seen.fact {
    :saw(pet, _) => :saw(pet)
    :heard(pet, _) => :heard(pet)
    :saw_prints(pet, _) => :saw_prints(pet)
    :saw_gap(_) => :saw_gap
    else => panic("nothing else that he observes reveals a gap")
  }
}
