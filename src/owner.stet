// What the owner does with his turn, and what he remembers of it.
import ./house { Room, Spot, Thing, Walker }
import ./memory { Fact, Lesson, Observation, is_in_order, times_heard }
import ./routes { Ways }
import ./scene { Event, Scene, falls }
import ./senses { Senses }
import ./timetable { Chore }
import ./verdict { Verdict }
import ./weekday { Weekday }

const turns_to_examine = 3

// A crash comes first, then anything that he has seen teetering, and then his chores.
pub type Task = investigate(Thing) | steady(Thing) | chore(Chore)

pub type Owner {
  pub readonly at: Spot = Chore.reading.spot,
  pub readonly is_asleep: Bool = false,
  pub readonly memory: List<Observation> = [],
  pub readonly verdicts: List<Verdict> = [],
  // The crashes that he has heard and not yet judged, oldest first.
  pub readonly unexplained: List<Thing> = [],
  turns_examining: Size = 0,
  // What he has seen teetering and not yet put right, oldest first.
  to_steady: List<Thing> = [],
}

// He has just been around the house, and shut all the doors himself.
pub fn Owner.new(scene: Scene, lessons: [Lesson]) -> Owner {
  require scene.turn == 0

  // He knows these lessons, that the doors are shut and what's in front of him, and nothing else.
  claim every seen: Observation {
    result.memory.has(seen)
      == (seen.turn == 0
        and ((seen.fact is :recalled(lesson) and lessons.has(lesson))
          or (seen.fact is :saw_door(door, false) and house.doors.has(door))
          or result.senses().can_perceive(scene, [], seen.fact)))
  }

  facts = lessons.map(lesson => Fact.recalled(lesson))
    + house.doors.map(door => Fact.saw_door(door, false))
  var owner = Owner { memory: facts.map(fact => Observation { turn: 0, fact }) }
  owner.notice(scene, [])
  owner
}

pub fn Owner.senses(self) -> Senses { Senses { at: @at, is_asleep: @is_asleep } }

// How many verdicts he has given on this thing, or has still to give.
pub spec fn Owner.cases(self, thing: Thing) -> Int {
  @verdicts.count(given => given.thing == thing) + @unexplained.count(heard => heard == thing)
}

// His memory is oldest first, and has nothing from after this turn.
pub spec fn Owner.is_in_order_to(self, turn: Size) -> Bool {
  is_in_order(@memory) and every seen in @memory { seen.turn <= turn }
}

// He looks both before and after he moves, so whatever is in his sight on the screen has been seen.
// Returns all of this turn's events.
pub fn Owner.take_turn(edit self, edit scene: Scene) -> List<Event> {
  spec first_senses = old @senses()
  spec first_scene = (old scene).without_events()
  spec first_events = (old scene).events

  // He forgets nothing, and remembers all that either look could tell him.
  claim every seen in old @memory { @memory.has(seen) }
  claim every fact: Fact {
    if first_senses.can_perceive(first_scene, first_events, fact)
        or @senses().can_perceive(scene, result[first_events.size..], fact) {
      @memory.has(Observation { turn: scene.turn, fact })
    }
  }

  // He learns nothing else, apart from what's at a wreck that he has just judged.
  claim every seen in @memory {
    if not (old @memory).has(seen) {
      seen.turn == scene.turn
        and (first_senses.can_perceive(first_scene, first_events, seen.fact)
          or @senses().can_perceive(scene, result[first_events.size..], seen.fact)
          or @could_have_found(old @verdicts.size, scene, seen.fact))
    }
  }

  claim if (old self).is_in_order_to(scene.turn) { @is_in_order_to(scene.turn) }
  claim scene.turn == old scene.turn and scene.events.is_empty()
  claim every thing: Thing {
    @cases(thing) - (old self).cases(thing)
      == scene.crashes_taken(thing) - (old scene).crashes_taken(thing)
  }

  earlier = scene.take_events()
  @notice(scene, earlier)
  @act(edit scene)
  later = scene.take_events()
  @notice(scene, later)
  earlier + later
}

// He has given a verdict after the first `judged`, and the fact is there to be found at its wreck.
spec fn Owner.could_have_found(self, judged: Size, scene: Scene, fact: Fact) -> Bool {
  @verdicts.get(judged) is some(given) and senses.can_find(scene, given.thing, true, fact)
}

fn Owner.notice(edit self, scene: Scene, events: [Event]) {
  claim every seen: Observation {
    @memory.has(seen)
      == ((old @memory).has(seen)
        or (seen.turn == scene.turn and @senses().can_perceive(scene, events, seen.fact)))
  }

  claim if (old self).is_in_order_to(scene.turn) { @is_in_order_to(scene.turn) }
  claim every thing: Thing {
    @cases(thing) == (old self).cases(thing) + falls(events, thing)
  }

  facts = @senses().perceive(scene, events)
  @remember(scene.turn, facts)
  for index, fact in facts {
    invariant every thing: Thing {
      @cases(thing) == (old self).cases(thing) + times_heard(facts[..index], thing)
    }

    if fact is :heard_crash(thing) { @unexplained.push(thing) }
  }

  for thing in Thing.all {
    if scene.is_teetering(thing) and @senses().sees(scene, scene.placement(thing).at) {
      @to_steady.push_unique(thing)
    }
  }

  @to_steady.retain(thing => not facts.has(:heard_crash(thing)))
}

fn Owner.remember(edit self, turn: Size, facts: [Fact]) {
  claim every seen: Observation {
    @memory.has(seen) == ((old @memory).has(seen) or (seen.turn == turn and facts.has(seen.fact)))
  }

  claim if (old self).is_in_order_to(turn) { @is_in_order_to(turn) }

  this_turn = @memory.partition_point(observation => observation.turn < turn)
  for fact in facts {
    observation = Observation { turn, fact }
    if not @memory[this_turn..].has(observation) { @memory.push(observation) }
  }
}

pub fn Owner.task(self, day: Weekday, turn: Size) -> Task {
  if @unexplained.first() is some(thing) { return :investigate(thing) }
  if @to_steady.first() is some(thing) { return :steady(thing) }
  :chore(timetable.chore_at(day, turn))
}

// Whether he'd see this door between a fall from `perch` on the next turn and his verdict on it.
// Every door is on the hall, which he has to cross if any wreck is in another room.
pub fn Owner.is_sure_to_see(self, door: Spot, perch: Spot, scene: Scene) -> Bool {
  wrecks = @unexplained.map(thing => scene.placement(thing).at) + [perch]
  rooms = wrecks.filter_map(wreck => wreck.room())
  @senses().sees(scene, door) or rooms.any(room => room.touches(door) or not room.touches(@at))
}

fn Owner.act(edit self, edit scene: Scene) {
  claim scene.turn == old scene.turn and every seen in old @memory { @memory.has(seen) }
  claim every seen in @memory {
    (old @memory).has(seen)
      or (seen.turn == scene.turn and @could_have_found(old @verdicts.size, scene, seen.fact))
  }

  claim if (old self).is_in_order_to(scene.turn) { @is_in_order_to(scene.turn) }
  claim scene.reports_crashes_since(old scene)
  claim every thing: Thing { @cases(thing) == (old self).cases(thing) }

  @is_asleep = false
  match @task(scene.day, scene.turn) {
    :investigate(thing) => if @walk_to(floor_beside(scene.placement(thing).at), edit scene) {
      @examine(thing, scene)
    }
    :steady(thing) => if @walk_to(floor_beside(scene.placement(thing).at), edit scene) {
      scene.steady(thing)
      _ = @to_steady.remove(0)
    }
    :chore(chore) => if @walk_to([chore.spot], edit scene) { @is_asleep = chore == :nap }
  }
}

fn floor_beside(perch: Spot) -> List<Spot> {
  perch.neighbors().filter(spot => Walker.owner.can_stand(spot))
}

fn Owner.examine(edit self, thing: Thing, scene: Scene) {
  // On his third turn there he adds one verdict, which goes by his memory alone.
  claim if old @turns_examining < 2 {
    @verdicts == old @verdicts and @memory == old @memory
  } else {
    verdict.judge(@memory, thing) is some(given) and @verdicts == old @verdicts + [given]
  }

  // By then he has found all that's there, and the room's gaps exactly if a search was due.
  claim if old @turns_examining >= 2 {
    every seen: Observation {
      @memory.has(seen)
        == ((old @memory).has(seen)
          or (seen.turn == scene.turn
            and senses.can_find(scene, thing, is_search_due(old @memory, thing, scene), seen.fact)))
    }
  }

  @turns_examining += 1
  if @turns_examining < turns_to_examine { return }

  @turns_examining = 0
  searches_room = @has_noticed_cat_in(scene.placement(thing).at.room(), since: thing)
  @remember(scene.turn, senses.examine(scene, thing, searches_room))
  @verdicts.push(verdict.judge(@memory, thing) else panic("he has heard it and examined it"))
  _ = @unexplained.remove(0)
}

// He has seen or heard her in the wreck's room, on the turn of the crash or since.
spec fn is_search_due(memory: [Observation], thing: Thing, scene: Scene) -> Bool {
  memory.first_where(seen => seen.fact == :heard_crash(thing)) is some(crash)
    and any seen in memory {
      seen.turn >= crash.turn
        and seen.fact is :saw(:cat, spot) | :heard(:cat, spot)
        and spot.room() == scene.placement(thing).at.room()
    }
}

// Finding her at the scene makes him wonder how she got in. Without this, she could sit beside a
// wreck in a shut room and be cleared.
fn Owner.has_noticed_cat_in(self, room: Room?, since: Thing) -> Bool {
  crash =
    @memory.first_where(seen => seen.fact == :heard_crash(since)) else panic("he heard the crash")

  // This goes by turns, since a sighting on the crash's own turn may be listed before the crash.
  @memory.any(seen => {
    seen.turn >= crash.turn and seen.whereabouts(:cat) is some(spot) and spot.room() == room
  })
}

// Takes one step, or returns true if he's already there. Opening a door takes him a turn, and he
// slams each one behind him.
fn Owner.walk_to(edit self, goals: [Spot], edit scene: Scene) -> Bool {
  if goals.has(@at) { return true }

  route = Ways { walker: :owner }.shortest([@at], goals) else panic("he can reach all of the floor")
  next = route[1]
  if scene.is_shut(next) {
    scene.open_door(next)
  } else {
    behind = replace(edit @at, next)
    if behind.tile() == :door { scene.slam_door(behind) }
  }

  false
}
