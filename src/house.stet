// The parts of the house that never change: its plan, its rooms, and who can walk where.
import ./weekday { Weekday }

pub const width = 26
pub const height = 15

// `#` is a wall, `%` a gap in one, `+` a door, `o` low furniture, `H` high furniture and `~` mud.
const plan: List<Text> = [
  "##########################",
  "#.HHHo.%..........#..ooo.#",
  "#......#..ooo....o#..ooo.#",
  "#......#.........H#......#",
  "#.oo...#.....oo..H#..ooo.#",
  "#......#..........#......#",
  "##+#######.########+######",
  "#................~.......#",
  "#.....ooo........~.......#",
  "##.############.######+###",
  "#........#.......#.......#",
  "#........#..ooo..#...~~..#",
  "#........#.......%~..~~..#",
  "#.HHHHo..%.......#.......#",
  "##########################",
]

pub table Direction | dx: Int | dy: Int {
  north             | 0       | -1
  east              | 1       | 0
  south             | 0       | 1
  west              | -1      | 0
}

// A square of the plan.
pub data Spot { x: Int, y: Int } where 0 <= x < width and 0 <= y < height

pub fn Spot.new(x: Int, y: Int) -> Spot { Spot { x, y } }

// Every square, row by row.
pub const spots: List<Spot> = List.filled_by(width * height, i => Spot(i % width, i / width))

// Requires a square inside the outer wall, as is every square that someone can stand on.
pub fn Spot.next(self, direction: Direction) -> Spot { Spot(@x + direction.dx, @y + direction.dy) }

pub fn Spot.neighbors(self) -> List<Spot> { Direction.all.map(direction => @next(direction)) }

// The number of steps between two squares if nothing were in the way.
pub fn Spot.distance(self, other: Spot) -> Int { (@x - other.x).abs() + (@y - other.y).abs() }

pub table Tile | level: Int {
  wall         | 0
  gap          | 0
  door         | 0
  floor        | 0
  mud          | 0
  low          | 1
  high         | 2
}

pub fn Spot.tile(self) -> Tile {
  match plan[@y][@x] {
    '#' => :wall
    '%' => :gap
    '+' => :door
    '.' => :floor
    '~' => :mud
    'o' => :low
    'H' => :high
    else => panic("the plan has an unknown character")
  }
}

pub const doors: List<Spot> = spots.filter(spot => spot.tile() == :door)
pub const gaps: List<Spot> = spots.filter(spot => spot.tile() == :gap)
pub const dog_basket = Spot(7, 10)

// The rugs lie on plain floor and aren't in the plan, so they can't change a route or a view.
pub const rugs: List<Spot> = [Spot(14, 5), Spot(21, 3)]

// The bounds are those of the room's floor, inside its walls.
pub table Room | title: Str    | left: Int | top: Int | right: Int | bottom: Int {
  study        | "study"       | 1         | 1        | 6          | 5
  living_room  | "living room" | 8         | 1        | 17         | 5
  bedroom      | "bedroom"     | 19        | 1        | 24         | 5
  hall         | "hall"        | 1         | 7        | 24         | 8
  kitchen      | "kitchen"     | 1         | 10       | 8          | 13
  dining_room  | "dining room" | 10        | 10       | 16         | 13
  garden       | "garden"      | 18        | 10       | 24         | 13
}

// Whether the square is in this room or in its walls.
pub fn Room.touches(self, spot: Spot) -> Bool {
  @left - 1 <= spot.x <= @right + 1 and @top - 1 <= spot.y <= @bottom + 1
}

// Returns none for a wall, and for a doorway or a gap in one.
pub fn Spot.room(self) -> Room? {
  for room in Room.all {
    if room.left <= @x <= room.right and room.top <= @y <= room.bottom { return room }
  }

  none
}

// Whether prints on this square count as being at the scene of a fall from `perch`.
pub fn Spot.is_at_scene(self, perch: Spot) -> Bool {
  @distance(perch) <= 2 and @room() == perch.room()
}

pub table Walker | top_level: Int | fits_gaps: Bool {
  cat            | 2              | true
  dog            | 1              | false
  owner          | 0              | false
}

pub table Pet | walker: Walker {
  cat         | :cat
  dog         | :dog
}

// The cat is under a rug whenever she's on its square. The dog is too big to get under.
pub fn Pet.is_hidden_at(self, spot: Spot) -> Bool { self == :cat and rugs.has(spot) }

pub fn Walker.can_stand(self, spot: Spot) -> Bool {
  tile = spot.tile()
  tile != :wall and (tile != :gap or @fits_gaps) and tile.level <= @top_level
}

// For two squares that are side by side. Pets climb one level at a time, and jump down any number.
pub fn Walker.can_step(self, from: Spot, to: Spot) -> Bool {
  @can_stand(from) and @can_stand(to) and to.tile().level <= from.tile().level + 1
}

// The squares from which the pet could knock something off `perch`.
pub fn within_reach(pet: Pet, perch: Spot) -> List<Spot> {
  claim every spot: Spot {
    result.has(spot)
      == (spot == perch or (spot.distance(perch) == 1 and pet.walker.can_step(spot, perch)))
  }

  perch.neighbors().filter(spot => pet.walker.can_step(spot, perch)) + [perch]
}

// The precious things. Each day, each starts on its own straight run of furniture that's open at
// both ends, so that it can't be pushed into a corner or into another.
pub table Thing | friday: Spot | saturday: Spot | sunday: Spot {
  ship          | Spot(3, 1)   | Spot(3, 4)     | Spot(23, 4)
  clock         | Spot(17, 3)  | Spot(22, 4)    | Spot(7, 8)
  trophy        | Spot(22, 4)  | Spot(17, 3)    | Spot(12, 2)
  vase          | Spot(7, 8)   | Spot(13, 11)   | Spot(17, 4)
  teacup        | Spot(13, 11) | Spot(14, 4)    | Spot(2, 4)
}

pub fn Thing.home(self, day: Weekday) -> Spot {
  match day {
    :friday => @friday
    :saturday => @saturday
    :sunday => @sunday
  }
}
