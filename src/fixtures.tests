// Names for what the tests of several modules mention. The squares are written out again here, so
// that a test notices if the house moves one.
import ./house { Spot }
import ./memory { Fact, Observation }

// The study's gap leads to the living room, and the other two to the dining room.
pub const study_gap = Spot(7, 1)
pub const garden_gap = Spot(17, 12)
pub const kitchen_gap = Spot(9, 13)

pub const living_room_rug = Spot(14, 5)
pub const bedroom_rug = Spot(21, 3)
pub const dog_basket = Spot(7, 10)

pub fn at(turn: Size, fact: Fact) -> Observation { Observation { turn, fact } }
