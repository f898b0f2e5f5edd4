// Whom the owner blames for a crash, going by his memory alone. This module never sees the scene.
import ./alibi { Alibi }
import ./house { Pet, Spot, Thing }
import ./memory { Observation }

pub type Conclusion = blames(Pet) | accident | undecided

// What he makes of one pet.
pub data Finding {
  alibi: Alibi,
  // What points to the pet, if its alibi doesn't clear it.
  marks: List<Observation>,
}

pub data Verdict {
  thing: Thing,
  crash: Observation,
  wreck: Observation,
  cat: Finding,
  dog: Finding,
  conclusion: Conclusion,
}

// Returns none until he has both heard the crash and examined the wreck.
pub fn judge(memory: [Observation], thing: Thing) -> Verdict? {
  claim (result is not none)
    == (memory.any(seen => seen.fact == :heard_crash(thing))
      and memory.any(seen => seen.fact is :saw_wreck(broken, _) and broken == thing))
  claim if result is some(verdict) {
    verdict.thing == thing
      and verdict.crash.fact == :heard_crash(thing)
      and verdict.wreck.fact is :saw_wreck(_, perch)
      and every pet: Pet {
        verdict.finding(pet).alibi.clears()
          == (not alibi.had_the_chance(memory, pet, perch, verdict.crash.turn)
            or memory.any(seen => seen.fact == :saw_out_of_reach(pet, thing)))
      }
  }

  // He never blames or doubts a pet against his own eyes.
  claim every pet: Pet {
    if result is some(verdict) and memory.any(seen => seen.fact == :saw_out_of_reach(pet, thing)) {
      verdict.conclusion != :blames(pet) and verdict.conclusion != :undecided
    }
  }

  // A pet that's cleared is never blamed, and never left under suspicion.
  claim if result is some(verdict) and verdict.cat.alibi.clears() { verdict.spares_cat() }
  claim if result is some(verdict) and verdict.dog.alibi.clears() {
    verdict.conclusion is :blames(:cat) | :accident
  }

  // It's an accident only if neither could have done it.
  claim if result is some(verdict) {
    (verdict.conclusion == :accident) == (verdict.cat.alibi.clears() and verdict.dog.alibi.clears())
  }

  // If neither is cleared, he blames the one that more points to, and a tie is a doubt.
  claim if result is some(verdict)
      and not verdict.cat.alibi.clears()
      and not verdict.dog.alibi.clears() {
    (verdict.conclusion == :blames(:cat))
        == (weight(memory, :cat, verdict) > weight(memory, :dog, verdict))
      and (verdict.conclusion == :blames(:dog))
        == (weight(memory, :dog, verdict) > weight(memory, :cat, verdict))
  }

  // He makes nothing up.
  claim if result is some(verdict) {
    every seen in verdict.evidence() { memory.has(seen) }
  }

  crash = try memory.first_where(seen => seen.fact == :heard_crash(thing))
  wreck = try memory.first_where(seen => seen.fact is :saw_wreck(broken, _) and broken == thing)
  :saw_wreck(_, perch) = wreck.fact else panic("it was chosen for being a wreck")

  incident = Incident { thing, perch, crash_turn: crash.turn, examined_turn: wreck.turn }
  (cat, dog) = (finding(memory, :cat, incident), finding(memory, :dog, incident))
  conclusion = conclude(suspicion(cat), suspicion(dog))
  Verdict { thing, crash, wreck, cat, dog, conclusion }
}

// Being seen to knock it off counts most, and then prints at the scene or a nudge.
spec fn weight(memory: [Observation], pet: Pet, verdict: Verdict) -> Int {
  :saw_wreck(thing, perch) = verdict.wreck.fact else return 0
  if memory.any(seen => seen.fact == :saw_knock_off(pet, thing)) { return 2 }

  has_nudged = memory.any(seen => seen.fact == :saw_nudge(pet, thing))
  left_prints = any seen in memory {
    seen.turn == verdict.wreck.turn
      and seen.fact is :saw_prints(who, spot)
      and who == pet
      and spot.distance(perch) <= 2
      and spot.room() == perch.room()
  }

  if has_nudged or left_prints { 1 } else { 0 }
}

spec fn Finding.rests_on(self, memory: [Observation]) -> Bool {
  @alibi.rests_on(memory) and every mark in @marks { memory.has(mark) }
}

data Incident { thing: Thing, perch: Spot, crash_turn: Size, examined_turn: Size }

fn finding(memory: [Observation], pet: Pet, incident: Incident) -> Finding {
  claim result.rests_on(memory)

  Incident { thing, perch, crash_turn, examined_turn } = incident
  pet_alibi = alibi.of(memory, pet, perch, crash_turn)
  if pet_alibi.clears() { return Finding { alibi: pet_alibi, marks: [] } }
  if memory.first_where(seen => seen.fact == :saw_out_of_reach(pet, thing)) is some(view) {
    return Finding { alibi: :out_of_reach(view), marks: [] }
  }

  touch = memory.last_where(seen => seen.fact == :saw_knock_off(pet, thing))
    else memory.last_where(seen => seen.fact == :saw_nudge(pet, thing))
  prints = memory.first_where(seen => {
    seen.turn == examined_turn
      and seen.fact is :saw_prints(who, spot)
      and who == pet
      and spot.is_at_scene(perch)
  })

  var marks = List<Observation>()
  if touch is some(seen) { marks.push(seen) }
  if prints is some(seen) { marks.push(seen) }
  Finding { alibi: pet_alibi, marks }
}

// From the weakest to the strongest.
type Suspicion = cleared | possible | marked | witnessed

fn suspicion(found: Finding) -> Suspicion {
  if found.alibi.clears() { return :cleared }
  if found.marks.any(mark => mark.fact is :saw_knock_off(_, _)) { return :witnessed }
  if found.marks.is_empty() { :possible } else { :marked }
}

fn conclude(cat: Suspicion, dog: Suspicion) -> Conclusion {
  if Int(cat) > Int(dog) { return :blames(:cat) }
  if Int(dog) > Int(cat) { return :blames(:dog) }
  if cat == :cleared { :accident } else { :undecided }
}

pub fn Verdict.finding(self, pet: Pet) -> Finding {
  if pet == :cat { @cat } else { @dog }
}

pub fn Verdict.spares_cat(self) -> Bool { @conclusion is :blames(:dog) | :accident }

// The observations that his finding on this pet rests on, apart from the crash and the wreck.
pub fn Finding.evidence(self) -> List<Observation> {
  claim every memory: List<Observation> {
    if @rests_on(memory) {
      every seen in result { memory.has(seen) }
    }
  }

  var evidence = List<Observation>()
  if @alibi is :out_of_reach(view) { evidence.push(view) }
  for leg in @alibi.deciding_legs() { evidence.extend([leg.sighting] + leg.route_evidence) }
  evidence + @marks
}

// Every observation that supports the verdict, once each and oldest first. Who was out of reach
// comes just after the crash.
pub fn Verdict.evidence(self) -> List<Observation> {
  claim every seen: Observation {
    result.has(seen)
      == (seen == @crash
        or seen == @wreck
        or @cat.evidence().has(seen)
        or @dog.evidence().has(seen))
  }

  cited = @cat.evidence() + @dog.evidence() + [@crash, @wreck]
  Set.of(cited).keys().sorted_by(seen => (seen.age_order(), seen.fact is :saw_out_of_reach(_, _)))
}
