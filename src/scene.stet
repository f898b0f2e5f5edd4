// What's really going on in the house, whatever the owner believes.
import ./house { Direction, Pet, Spot, Thing, Walker }
import ./routes { Ways }
import ./weekday { Weekday }

const turns_to_eat = 5
const steps_to_dry = 12
const turns_to_fade = 60
const slam_range = 4

pub type Action = move(Direction) | wait | drop | meow

// Why the cat can't do something. A refused action changes nothing, and takes no turn.
pub table Refusal | message: Str {
  wall            | "That's a wall."
  too_high        | "Too high. Climb something low first."
  stuck           | "It won't go that way. Try from another side."
  no_sausage      | "You have nothing to drop. Try the kitchen counter."
}

// A broken thing's `at` is where it fell from.
pub data Placement { at: Spot, condition: Condition = :standing }
pub type Condition = standing | teetering(over: Spot) | broken(wreck: Spot)

// `muddy_steps` is how many more steps will leave prints.
pub data Animal { at: Spot, muddy_steps: Size = 0 }

pub type Cause = paw | tail | slam

// Something that happened this turn, which the player is told of and the owner may notice.
pub type Event =
  | nudged(Thing)
  | fell(Thing, Cause)
  | steadied(Thing)
  | took_sausage
  | dog_eats
  | meowed

// Which pet touched which thing, if that's what happened.
pub fn Event.toucher(self) -> (Pet, Thing)? {
  match self {
    :nudged(thing) | :fell(thing, :paw) => (:cat, thing)
    :fell(thing, :tail) => (:dog, thing)
    else => none
  }
}

pub type Scene {
  pub readonly day: Weekday = :friday,
  pub readonly turn: Size = 0,
  pub readonly cat: Animal = Animal { at: Spot(11, 2) },
  pub readonly has_sausage: Bool = false,
  pub readonly dog: Animal = Animal { at: Spot(9, 4) },
  // How many more turns the dog will spend eating.
  meal_left: Size = 0,
  pub readonly sausages: List<Spot> = [Spot(2, 13), Spot(4, 13)],
  pub readonly open_doors: Set<Spot> = Set(),
  placements: List<Placement> = placements_at_noon(:friday),
  // Each print, and the turn on which it will have faded.
  pub readonly prints: Map<(Pet, Spot), Int> = Map(),
  pub readonly events: List<Event> = [],
}

pub fn Scene.new(day: Weekday = :friday) -> Scene {
  Scene { day, placements: placements_at_noon(day) }
}

fn placements_at_noon(day: Weekday) -> List<Placement> {
  Thing.all.map(thing => Placement { at: thing.home(day) })
}

pub fn Scene.is_shut(self, spot: Spot) -> Bool {
  spot.tile() == :door and not @open_doors.has(spot)
}

pub fn Scene.spot_of(self, pet: Pet) -> Spot {
  if pet == :cat { @cat.at } else { @dog.at }
}

pub fn Scene.placement(self, thing: Thing) -> Placement { @placements[Int(thing)] }

pub fn Scene.is_teetering(self, thing: Thing) -> Bool {
  @placement(thing).condition is :teetering(_)
}

// Finds only a thing that's still in one piece.
pub fn Scene.thing_at(self, spot: Spot) -> Thing? {
  for thing in Thing.all {
    placement = @placement(thing)
    if placement.at == spot and placement.condition is not :broken(_) { return thing }
  }

  none
}

pub fn Scene.has_wreck_at(self, spot: Spot) -> Bool {
  @placements.any(placement => placement.condition == :broken(spot))
}

// Returns what has happened since the last call.
pub fn Scene.take_events(edit self) -> List<Event> { replace(edit @events, []) }

pub spec fn falls(events: [Event], thing: Thing) -> Int {
  events.count(event => event is :fell(fallen, _) and fallen == thing)
}

// This is 1 if the thing is broken and `take_events` has returned its fall, and otherwise 0.
pub spec fn Scene.crashes_taken(self, thing: Thing) -> Int {
  is_broken = @placements.get(Int(thing))?.condition is some(:broken(_))
  (if is_broken { 1 } else { 0 }) - falls(@events, thing)
}

// Whatever has broken since `before` has one event for its fall, and nothing else has.
pub spec fn Scene.reports_crashes_since(self, before: Scene) -> Bool {
  every thing: Thing { @crashes_taken(thing) == before.crashes_taken(thing) }
}

pub spec fn Scene.without_events(self) -> Scene { Scene { ..self, events: [] } }

// Plays the pets' part of a turn: the cat's action, and then the dog's.
pub fn Scene.play(edit self, action: Action) {
  claim @reports_crashes_since(old self)

  match action {
    :move(direction) => @move_cat(direction)
    :wait => @cat.muddy_steps = 0  // She spends it washing her paws.
    :drop => @drop_sausage()
    :meow => @events.push(:meowed)
  }

  @move_dog()
  @turn += 1
  now = @turn
  @prints.retain((_, fades) => now < fades)
}

// Moves the cat one square, or has her open the door or nudge the thing that's there.
fn Scene.move_cat(edit self, direction: Direction) {
  claim @reports_crashes_since(old self)

  target = @cat.at.next(direction)
  if not Walker.cat.can_stand(target) { fail Refusal.wall }
  if not Walker.cat.can_step(@cat.at, target) { fail Refusal.too_high }

  if @is_shut(target) {
    @open_door(target)
  } else if @thing_at(target) is some(thing) {
    @nudge(thing, direction)
  } else {
    @step_cat(target)
  }
}

fn Scene.step(edit self, pet: Pet, to: Spot) {
  edit animal = if pet == :cat { @cat } else { @dog }
  animal.at = to
  if to.tile() == :mud {
    animal.muddy_steps = steps_to_dry
  } else if animal.muddy_steps > 0 {
    animal.muddy_steps -= 1
    made = @turn + 1  // The turn is counted once both pets have moved.
    @prints[(pet, to)] = made + turns_to_fade
  }
}

fn Scene.step_cat(edit self, to: Spot) {
  @step(:cat, to)
  if not @has_sausage and @sausages.find(to) is some(index) {
    _ = @sausages.remove(index)
    @has_sausage = true
    @events.push(:took_sausage)
  }
}

fn Scene.drop_sausage(edit self) {
  if not @has_sausage { fail Refusal.no_sausage }
  @has_sausage = false
  @sausages.push(@cat.at)
}

// A thing slides along its furniture. At an edge, one nudge leaves it teetering and the next
// knocks it off.
fn Scene.nudge(edit self, thing: Thing, direction: Direction) {
  Placement { at, condition } = @placement(thing)
  beyond = at.next(direction)
  if not Walker.cat.can_stand(beyond)
      or beyond.tile().level > at.tile().level
      or beyond == @dog.at {
    fail Refusal.stuck
  }

  if beyond.tile().level == at.tile().level {
    @placements[Int(thing)] = Placement { at: beyond }
    @step_cat(at)
    @events.push(:nudged(thing))
  } else if condition is :teetering(_) {
    @topple(thing, beyond, :paw)
  } else {
    @placements[Int(thing)].condition = :teetering(beyond)
    @events.push(:nudged(thing))
  }
}

fn Scene.topple(edit self, thing: Thing, onto: Spot, cause: Cause) {
  @placements[Int(thing)].condition = :broken(onto)
  @events.push(:fell(thing, cause))
}

// The dog makes for the nearest sausage that he can get to, or else for his basket.
fn Scene.move_dog(edit self) {
  if @meal_left == 0 and @sausages.find(@dog.at) is some(index) {
    _ = @sausages.remove(index)
    @meal_left = turns_to_eat
    @events.push(:dog_eats)
  }

  if @meal_left > 0 {
    @meal_left -= 1
    return @wag()
  }

  ways = Ways { walker: :dog, blocked: @obstacles() }
  route = ways.shortest([@dog.at], @sausages) else ways.shortest([@dog.at], [house.dog_basket])
  if route is some([_, next, ..]) { @step(:dog, next) }
}

fn Scene.obstacles(self) -> List<Spot> {
  unbroken = @placements.filter(placement => placement.condition is not :broken(_))
  house.doors.filter(door => @is_shut(door)) + unbroken.map(placement => placement.at)
}

// His tail sweeps off whatever is teetering on the low furniture beside him.
fn Scene.wag(edit self) {
  claim @reports_crashes_since(old self)

  for thing in Thing.all {
    Placement { at, condition } = @placement(thing)
    if condition is :teetering(over) and at.distance(@dog.at) == 1 and at.tile() == :low {
      @topple(thing, over, :tail)
    }
  }
}

pub fn Scene.open_door(edit self, door: Spot) { @open_doors.add(door) }

// The bang shakes off whatever is teetering nearby, even through a wall. A pet in the doorway
// keeps the door open.
pub fn Scene.slam_door(edit self, door: Spot) {
  claim @reports_crashes_since(old self)

  if door == @cat.at or door == @dog.at { return }

  _ = @open_doors.swap_remove(door)
  for thing in Thing.all {
    Placement { at, condition } = @placement(thing)
    if condition is :teetering(over) and at.distance(door) <= slam_range {
      @topple(thing, over, :slam)
    }
  }
}

pub fn Scene.steady(edit self, thing: Thing) {
  claim @reports_crashes_since(old self)

  if @placement(thing).condition is :teetering(_) {
    @placements[Int(thing)].condition = :standing
    @events.push(:steadied(thing))
  }
}
