// Plays whole days and records what really happened, for the tests of several modules.
import random
import ./game { Game }
import ./house { Direction, Room, Spot, Thing }
import ./memory { Observation }
import ./owner { Owner }
import ./plays
import ./routes { Ways }
import ./scene { Action, Event, Scene }
import ./senses { Senses }
import ./verdict { Verdict }
import ./weekday { Weekday }

// One of the owner's chances to notice something, with what has happened since the last.
pub data Glance { senses: Senses, scene: Scene, events: List<Event> }

// He looks once when the pets have moved, and again when he has.
pub data Turn { first: Glance, last: Glance }

pub fn Turn.events(self) -> List<Event> { @first.events + @last.events }

// Both lists are indexed by the turn's number, and start with noon. `shown` has each game that was
// on the screen when she acted.
pub data Day { game: Game, turns: List<Turn>, shown: List<Game> = [] }

// What he remembered when he gave this verdict.
pub fn Day.memory_at(self, given: Verdict) -> List<Observation> {
  @game.owner.memory.filter(seen => seen.turn <= given.wreck.turn)
}

pub fn Day.room_of(self, thing: Thing) -> Room {
  @game.scene.placement(thing).at.room() else panic("furniture is in a room")
}

// Says which day to play. A played Day is large, so a test lists these and plays one at a time.
pub type Recipe { noon: Game, opening: Text = "", rest: RestOfDay }

// What she does after the opening's keys.
type RestOfDay = await_verdicts | make_mischief(seed: Size) | keep_hiding(seed: Size)

// She presses these keys, and then waits for any verdict that's due.
pub fn scripted_day(script: Str, noon: Game = Game.new()) -> Recipe {
  Recipe { noon, opening: script, rest: :await_verdicts }
}

// She presses the keys of `opening`, and then makes random mischief until the day is over.
pub fn random_day(seed: Size, opening: Str = "", noon: Game = Game.new()) -> Recipe {
  Recipe { noon, opening, rest: :make_mischief(seed) }
}

// Every 16 seeds go through Saturday and Sunday, with each choice of the gaps that he knows at
// noon.
pub fn later_day(seed: Size) -> Recipe {
  var known = List<Spot>()
  for index, gap in house.gaps {
    if (seed >> (index + 1)) % 2 == 1 { known.push(gap) }
  }

  random_day(seed, noon: plays.noon_knowing(if seed % 2 == 0 { :saturday } else { :sunday }, known))
}

// Any day of the weekend, on which she runs for the nearest rug after each bit of mischief.
pub fn hiding_day(seed: Size) -> Recipe {
  Recipe { noon: Game.new(Weekday.all[seed % 3]), rest: :keep_hiding(seed) }
}

pub fn fridays(count: Size) -> List<Recipe> { List.filled_by(count, seed => random_day(seed)) }

pub fn later_days(count: Size) -> List<Recipe> { List.filled_by(count, seed => later_day(seed)) }

pub fn hiding_days(count: Size) -> List<Recipe> { List.filled_by(count, seed => hiding_day(seed)) }

// Runs a check on each of these days. A check returns the cases that it met, and this returns them
// all, so that a test can expect its days to have reached the ones that matter.
pub fn check_each<Case: Key + Copy + Owned>(
  recipes: [Recipe],
  check: fn(Day) -> List<Case>,
) -> Set<Case> {
  Set.of(recipes.flat_map(recipe => check(recipe.play())))
}

pub fn Recipe.play(self) -> Day {
  var day = Day.new(@noon)
  for action in plays.actions(@opening) { day.play(action) }
  match @rest {
    :await_verdicts => while not day.game.owner.unexplained.is_empty() { day.play(:wait) }
    :make_mischief(seed) => day.make_mischief(seed)
    :keep_hiding(seed) => day.keep_hiding(seed)
  }

  day
}

fn Day.new(take game: Game) -> Day {
  noon = Glance { senses: game.owner.senses(), scene: game.scene, events: [] }
  Day { game, turns: [Turn { first: noon, last: noon }] }
}

fn Day.play(edit self, action: Action) {
  if @game.is_over() { return }

  before = copy @game
  @game.play(action) catch _ {
    expect @game == before
    return
  }

  // A Game doesn't show the middle of a turn, or the turns after six, so play them again.
  var scene = copy before.scene, owner = copy before.owner
  @turns.push(watch_turn(edit scene, edit owner, action))
  while scene.turn < @game.scene.turn { @turns.push(watch_turn(edit scene, edit owner, :wait)) }
  expect scene == @game.scene and owner == @game.owner
  @shown.push(before)
}

fn watch_turn(edit scene: Scene, edit owner: Owner, action: Action) -> Turn {
  scene.play(action) catch _ { panic("the game has allowed it") }

  var middle = copy scene
  earlier = middle.take_events()
  first = Glance { senses: owner.senses(), scene: middle, events: earlier }
  events = owner.take_turn(edit scene)
  Turn { first, last: Glance { senses: owner.senses(), scene, events: events[earlier.size..] } }
}

// Walks toward the goal, nudging whatever is in the way.
fn Day.walk_to(edit self, goal: Spot) {
  for _ in 0..60 {
    at = @game.scene.cat.at
    some([_, next, ..]) = Ways { walker: :cat }.shortest([at], [goal]) else return
    @play(
      :move(Direction.all.first_where(direction => at.next(direction) == next) else panic("a step"))
    )
    if @game.scene.thing_at(next) is some(thing)
        and @game.scene.placement(thing).condition is :teetering(_) {
      return
    }
  }
}

// Fetches a sausage, drops it beside the thing, and nudges that at about the time the dog comes.
fn Day.lure_dog_to(edit self, thing: Thing, edit rng: random.Rng) {
  if not @game.scene.has_sausage and @game.scene.sausages.first() is some(sausage) {
    @walk_to(sausage)
  }

  perch = @game.scene.placement(thing).at
  sides = perch.neighbors().filter(spot => spot.tile() != :wall)
  @walk_to(sides[rng.below(sides.size)])
  @play(:drop)

  distance = rng.below(4)
  for _ in 0..40 {
    if @game.scene.dog.at.distance(@game.scene.cat.at) > distance { @play(:wait) }
  }

  @walk_to(perch)
}

fn Day.make_mischief(edit self, seed: Size) {
  var rng = random.new(u64(seed))
  squares = house.spots.filter(spot => spot.tile() != :wall)
  low_things = Thing.all.filter(thing => thing.home(@game.scene.day).tile() == :low)
  while not @game.is_over() {
    match rng.below(10) {
      0..=2 => @walk_to(@game.scene.placement(Thing.all[rng.below(5)]).at)
      3 => @walk_to(squares[rng.below(squares.size)])
      4 => if @game.scene.sausages.first() is some(sausage) { @walk_to(sausage) }
      5 => @play(:drop)
      6 => @play(:meow)
      7 => @play(:move(Direction.all[rng.below(4)]))
      8 => @lure_dog_to(low_things[rng.below(low_things.size)], edit rng)
      else => for _ in 0..rng.below(20) { @play(:wait) }
    }
  }
}

fn Day.keep_hiding(edit self, seed: Size) {
  var rng = random.new(u64(seed))
  while not @game.is_over() {
    match rng.below(6) {
      0..=1 => @walk_to(@game.scene.placement(Thing.all[rng.below(5)]).at)
      2 => @lure_dog_to(Thing.all[rng.below(5)], edit rng)
      3 => @play(:meow)
      4 => for _ in 0..=rng.below(3) { @play(:move(Direction.all[rng.below(4)])) }
      else => {
        // Each rug has a table just north or south of it.
        push = Action.move(if rng.below(2) == 0 { :north } else { :south })
        for _ in 0..=rng.below(2) { @play(push) }
      }
    }

    @walk_to(house.rugs.min_by(rug => rug.distance(@game.scene.cat.at)) else panic("a rug"))
    for _ in 0..=rng.below(20) { @play(:wait) }
  }
}
