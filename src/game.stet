// One afternoon, a turn at a time.
import ./alibi
import ./house { Room, Spot, Thing }
import ./memory { Lesson, Observation }
import ./night
import ./owner { Owner }
import ./scene { Action, Event, Scene }
import ./timetable
import ./verdict { Verdict }
import ./weekday { Weekday }

pub type Game {
  pub readonly scene: Scene,
  pub readonly owner: Owner,
  // What happened on the last turn.
  pub readonly events: List<Event> = [],
}
  // His reasoning relies on this order.
  claim @owner.is_in_order_to(@scene.turn)

  // He has never seen her under a rug.
  claim every seen in @owner.memory {
    if seen.fact is :saw(:cat, spot) { not house.rugs.has(spot) }
  }

  // Each broken thing has one verdict, given or to come, and nothing else has any.
  claim @scene.events.is_empty()
  claim every thing: Thing { @owner.cases(thing) == @scene.crashes_taken(thing) }

pub type Outcome = won | suspected | unfinished

pub fn Game.new(day: Weekday = :friday, lessons: [Lesson] = []) -> Game {
  claim result.scene.day == day and result.scene.turn == 0
  claim every gap in house.gaps {
    memory.knows_gap(result.owner.memory, gap) == lessons.any(lesson => lesson.gap == gap)
  }

  scene = Scene.new(day)
  Game { owner: Owner.new(scene, lessons), scene }
}

// A weekend that's joined on this day. If it's under way, he searched every room the night before.
pub fn Game.starting_on(day: Weekday) -> Game {
  eve = day.previous() else return Game.new(day)
  Game.new(day, night.lessons(eve, [], Room.all))
}

// Fails with a Refusal if the cat can't do that, and then no time passes.
pub fn Game.play(edit self, action: Action) {
  require not @is_over()
  claim if succeeds and @scene.turn >= timetable.last_turn { @owner.unexplained.is_empty() }

  @pass_turn(action)

  // At six o'clock she has to stop, but he still looks into any crash that he has heard.
  while @scene.turn >= timetable.last_turn and not @owner.unexplained.is_empty() {
    @pass_turn(:wait)
  }
}

fn Game.pass_turn(edit self, action: Action) {
  @scene.play(action)
  @events = @owner.take_turn(edit @scene)
}

pub fn Game.is_over(self) -> Bool {
  @scene.turn >= timetable.last_turn or @owner.verdicts.size == Thing.all.size
}

pub fn Game.is_won(self) -> Bool { outcome(@owner.verdicts) == :won }

// The next noon, after the night's search. There's none after a Sunday.
pub fn Game.next_day(self) -> Game? {
  require @is_won()
  claim (result is none) == (@scene.day == :sunday)
  claim if result is some(noon) {
    noon.scene.turn == 0 and Int(noon.scene.day) == Int(@scene.day) + 1
  }

  // He knows a gap tomorrow exactly if he does today, or judged an accident in a room that has it.
  claim if result is some(noon) {
    every gap in house.gaps {
      memory.knows_gap(noon.owner.memory, gap)
        == (memory.knows_gap(@owner.memory, gap) or any room: Room {
          room.touches(gap) and night.has_accident_in(room, @owner.verdicts)
        })
    }
  }

  // What he recalls of each is how he really first learned of it.
  claim if result is some(noon) {
    every seen in noon.owner.memory {
      if seen.fact is :recalled(lesson) {
        night.is_true_to(lesson, @scene.day, @owner.memory, night.rooms_to_search(@owner.verdicts))
      }
    }
  }

  // No sighting, door, nudge, print or crash carries over.
  claim if result is some(noon) {
    every seen in noon.owner.memory {
      seen.turn == 0
        and (seen.fact is :recalled(_) | :saw_door(_, false)
          or noon.owner.senses().can_perceive(noon.scene, [], seen.fact))
    }
  }

  tomorrow = try @scene.day.next()
  searched = night.rooms_to_search(@owner.verdicts)
  Game.new(tomorrow, night.lessons(@scene.day, @owner.memory, searched))
}

pub type Forecast = no_alibi | alibi_for(turns: Int) | no_route

// Whether it promises an alibi for a crash this many turns from now.
spec fn Forecast.covers(self, delay: Int) -> Bool {
  self == :no_route or (self is :alibi_for(turns) and delay <= turns)
}

// His memory, once he has found each door that he's sure to look at as it is now.
fn Game.expected_memory(self, perch: Spot) -> List<Observation> {
  doors = house.doors.filter(door => @owner.is_sure_to_see(door, perch, @scene))
  turn = @scene.turn + 1
  @owner.memory
    + doors.map(door => Observation { turn, fact: :saw_door(door, not @scene.is_shut(door)) })
}

// For how many of the coming turns this thing could fall with the cat cleared, if he learned
// nothing more of her.
pub fn Game.forecast(self, thing: Thing) -> Forecast {
  // The promise is kept, whatever else he has come to know by his verdict.
  spec at = @scene.placement(thing).at
  claim every later: List<Observation> {
    every crash_turn: Size {
      if result.covers(crash_turn - @scene.turn)
          and alibi.knows_no_better(
            @expected_memory(at),
            @scene.turn + 1,
            later,
            crash_turn,
            :cat,
          ) {
        not alibi.had_the_chance(later, :cat, at, crash_turn)
      }
    }
  }

  perch = @scene.placement(thing).at
  cat_alibi = alibi.of(@expected_memory(perch), :cat, perch, @scene.turn + 1)
  :journey(some(leg), _) = cat_alibi else panic("she can climb anything, and he sees her at noon")
  needed = leg.turns_needed else return :no_route
  if leg.is_impossible() { :alibi_for(needed - leg.turns_had) } else { :no_alibi }
}

// A slam or the dog's tail can fell a thing after six, while he's looking into an earlier crash.
pub fn fell_in_time(verdict: Verdict) -> Bool { verdict.crash.turn <= timetable.last_turn }

pub fn outcome(verdicts: [Verdict]) -> Outcome {
  // She wins exactly if each thing fell within six hours of noon, and nothing is held against her.
  claim (result == :won)
    == ((every thing: Thing {
      any verdict in verdicts { verdict.thing == thing and verdict.crash.turn <= 6 * 60 }
    })
      and every verdict in verdicts {
        verdict.conclusion != :blames(:cat) and verdict.conclusion != :undecided
      })

  if not verdicts.all(verdict => verdict.spares_cat()) { return :suspected }
  if Thing.all.all(
    thing => verdicts.any(verdict => verdict.thing == thing and fell_in_time(verdict))
  ) {
    :won
  } else {
    :unfinished
  }
}
