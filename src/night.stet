// What the owner takes from one day into the next, which is the gaps that he knows and no more.
// This module never sees the scene.
import ./house { Room, Spot }
import ./memory { Clue, Lesson, Observation }
import ./verdict { Verdict }
import ./weekday { Weekday }

// Accidents puzzle him. Returns each room where he judged one, once and in the verdicts' order.
pub fn rooms_to_search(verdicts: [Verdict]) -> List<Room> {
  var rooms = List<Room>()
  for given in verdicts {
    if given.conclusion == :accident { rooms.push_unique(room_of(given)) }
  }

  rooms
}

fn room_of(given: Verdict) -> Room {
  :saw_wreck(_, perch) = given.wreck.fact else panic("a verdict has a wreck")
  perch.room() else panic("furniture is in a room")
}

// A lesson for each gap that he knows once `day` is over and he has searched these rooms, in order.
pub fn lessons(day: Weekday, memory: [Observation], searched: [Room]) -> List<Lesson> {
  house.gaps.filter_map(gap => first_lesson(gap, day, memory, searched))
}

fn first_lesson(gap: Spot, day: Weekday, memory: [Observation], searched: [Room]) -> Lesson? {
  if memory.first_where(seen => seen.reveals(gap)) is some(seen) {
    if seen.fact is :recalled(lesson) { return lesson }
    return Lesson { gap, day, time: :turn(seen.turn), clue: clue_in(seen) }
  }

  search = try searched.find_where(room => room.touches(gap))
  Lesson { gap, day, time: :night(search), clue: :saw_gap }
}

fn clue_in(seen: Observation) -> Clue {
  match seen.fact {
    :saw(pet, _) => :saw(pet)
    :heard(pet, _) => :heard(pet)
    :saw_prints(pet, _) => :saw_prints(pet)
    :saw_gap(_) => :saw_gap
    else => panic("nothing else that he observes reveals a gap")
  }
}
