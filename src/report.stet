// Puts the owner's verdicts into words, for the end of the day.
import ./alibi { Leg }
import ./game
import ./house { Pet, Spot, Thing }
import ./memory { Fact, Observation }
import ./night
import ./timetable
import ./verdict { Verdict }
import ./weekday { Weekday }
import ./wording { Line, place, pronounce, room_off_hall, tone_of }

// `earlier` has the verdicts of the won days that led to this one.
pub fn lines(day: Weekday, verdicts: [Verdict], earlier: [Verdict] = []) -> List<Line> {
  var all = summary(verdicts)
  if game.outcome(verdicts) == :won {
    all.extend(if day.is_last() { weekend_tally(earlier + verdicts) } else { tonight(verdicts) })
  }

  for verdict in verdicts {
    all.extend([Line { tone: :plain, text: "" }] + explain(verdict))
  }

  all
}

fn summary(verdicts: [Verdict]) -> List<Line> {
  broken = verdicts.count(verdict => game.fell_in_time(verdict))
  on_dog = dogs_share(verdicts)
  on_cat = verdicts.count(verdict => not verdict.spares_cat())
  headline = match game.outcome(verdicts) {
    :won => Line { tone: :good_news, text: "YOU WIN. {reward(on_dog)}" }
    :suspected => Line {
      tone: :bad_news,
      text: "YOU LOSE. He's on to you, and you sleep in the shed.",
    }
    :unfinished => Line {
      tone: :bad_news,
      text: "YOU LOSE. Your name is clean, but your work isn't done.",
    }
  }

  tally = "Broken: {broken} of {Thing.all.size}.  Blamed on the dog: {on_dog}.  Held against you: {on_cat}."
  [headline, Line { tone: :plain, text: tally }]
}

fn weekend_tally(verdicts: [Verdict]) -> List<Line> {
  on_dog = dogs_share(verdicts)
  text = "The weekend is yours. The dog took the blame for {on_dog} of {verdicts.size}."
  [Line { tone: :good_news, text }]
}

fn dogs_share(verdicts: [Verdict]) -> Int {
  verdicts.count(verdict => verdict.conclusion == :blames(:dog))
}

fn tonight(verdicts: [Verdict]) -> List<Line> {
  var rooms = night.rooms_to_search(verdicts).map(room => "the {room.title}")
  last = rooms.pop() else return []
  others = if rooms.is_empty() { "" } else { "{rooms.join(", ")} and " }
  [Line { tone: :plain, text: "Tonight he'll search {others}{last}." }]
}

// The ranks are the same every day. Saturday and Sunday have four things that are low enough for
// the dog, but Friday has only three, so three earns the highest.
table reward(blamed_on_dog: Int) -> Str {
  0    => "Rank: Poltergeist. He's telephoning a priest."
  1    => "Rank: Innocent Bystander. You get the warm chair."
  2    => "Rank: Perfect Angel. There's salmon for supper."
  else => "Rank: Criminal Mastermind. The dog's basket is yours."
}

// Lists a verdict's observations by number, and then the reasoning that cites them.
fn explain(verdict: Verdict) -> List<Line> {
  evidence = verdict.evidence()
  lateness = if game.fell_in_time(verdict) { "" } else { ", which fell too late to count" }
  var all: List<Line> = [Line { tone: :heading, text: "The {verdict.thing.name}{lateness}" }]
  for index, seen in evidence {
    text = "{"[{index + 1}]".pad_start(4)} {time_of(seen).pad_start(5)}  {describe(seen.fact)}"
    all.push(Line { tone: :evidence, text })
  }

  for pet in Pet.all {
    all.push(Line { tone: :reasoning, text: reasoning(verdict, pet, evidence) })
  }

  all + [Line { tone: tone_of(verdict), text: "Verdict: {pronounce(verdict.conclusion)}" }]
}

fn time_of(seen: Observation) -> Text {
  :recalled(lesson) = seen.fact else return timetable.clock(seen.turn)
  match lesson.time {
    :turn(turn) => "{lesson.day.short_title} {timetable.clock(turn)}"
    :night(_) => "{lesson.day.short_title} night"
  }
}

table pronoun(pet: Pet) -> Str {
  :cat => "she"
  :dog => "he"
}

fn reasoning(verdict: Verdict, pet: Pet, evidence: [Observation]) -> Text {
  (finding, who) = (verdict.finding(pet), pronoun(pet))
  arguments: List<Text> = match finding.alibi {
    :cannot_climb => ["I know that {who} can't climb that high {cite([verdict.wreck], evidence)}."]
    :out_of_reach(view) => [
      "I could see that {who} wasn't within reach of it {cite([view], evidence)}.",
    ]
    :journey(_, _) => finding.alibi.deciding_legs().map(leg => argue(leg, pet, verdict, evidence))
  }

  marks = finding.marks.map(mark => "And {who} {accusation(mark.fact)} {cite([mark], evidence)}.")
  ending = if finding.alibi.clears() { "Cleared." } else { "Not cleared." }
  "The {pet.name}: {(arguments + marks).join(" ")} {ending}"
}

fn accusation(mark: Fact) -> Str {
  match mark {
    :saw_knock_off(_, _) => "was seen to knock it off"
    :saw_nudge(_, _) => "was seen to nudge it"
    :saw_prints(_, _) => "left prints there"
    else => panic("nothing else points to a pet")
  }
}

fn argue(leg: Leg, pet: Pet, verdict: Verdict, evidence: [Observation]) -> Text {
  if leg.puts_pet_at_crash() {
    return "I know that {pronoun(pet)} was within reach of it {cite([leg.sighting], evidence)}."
  }

  (ends, given) = (route_ends(leg, pet, verdict, evidence), route_grounds(leg, evidence))
  needed = leg.turns_needed else return "I know of no route {ends}{given}."

  turns = if needed == 0 { "no turns" } else { needed.with_noun("turn", "turns") }
  had = if leg.turns_had == 0 { "no time at all" } else { "{leg.turns_had}" }
  "My shortest route {ends} takes {turns}{given}, and {pronoun(pet)} had {had}."
}

// For example, "from the hall [1] to the vase".
fn route_ends(leg: Leg, pet: Pet, verdict: Verdict, evidence: [Observation]) -> Text {
  spot = leg.sighting.whereabouts(pet) else panic("a sighting says where the pet was")
  sighting = "{place(spot)} {cite([leg.sighting], evidence)}"
  if leg.sighting.turn <= verdict.crash.turn {
    "from {sighting} to the {verdict.thing.name}"
  } else {
    "from the {verdict.thing.name} to {sighting}"
  }
}

// For example, ", given [2][4]". It's empty if no gap or door bears on the route.
fn route_grounds(leg: Leg, evidence: [Observation]) -> Text {
  if leg.route_evidence.is_empty() { "" } else { ", given {cite(leg.route_evidence, evidence)}" }
}

fn cite(cited: [Observation], evidence: [Observation]) -> Text {
  numbers =
    cited.map(seen => 1 + (evidence.find(seen) else panic("a verdict lists all that it cites")))
  numbers.map(number => "[{number}]").join("")
}

fn describe(fact: Fact) -> Text {
  match fact {
    :saw(pet, spot) => "I saw the {pet.name} in {place(spot)}."
    :heard(pet, spot) => "I heard the {pet.name} in {place(spot)}."
    :saw_door(spot, is_open) =>
      "I saw that the {room_off_hall(spot).title} door was {if is_open { "open" } else { "shut" }}."
    :saw_nudge(pet, thing) => "I saw the {pet.name} nudge the {thing.name}."
    :saw_knock_off(pet, thing) => "I saw the {pet.name} knock the {thing.name} off."
    :saw_out_of_reach(pet, thing) =>
      "I saw the {thing.name} fall, and the {pet.name} wasn't within reach."
    :saw_prints(pet, spot) => "I found the {pet.name}'s prints in {place(spot)}."
    :saw_gap(spot) => "I searched, and found {place(spot)}."
    :saw_wreck(thing, perch) =>
      "I found the {thing.name} below {furniture(perch)} in {place(perch)}."
    :heard_crash(thing) => "I heard the {thing.name} smash."
    :recalled(lesson) => describe(lesson.fact())
  }
}

fn furniture(perch: Spot) -> Str {
  if perch.tile() == :high { "a high shelf" } else { "a low table" }
}
