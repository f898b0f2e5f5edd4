// The owner's afternoon. A turn is one minute, and the first is at noon.
import ./house { Spot }

pub const last_turn = 360

// He sets off for each chore at its `start`, and stays there until the next.
pub table Chore | start: Int | spot: Spot   | title: Str {
  reading       | 0          | Spot(12, 4)  | "read, living room"
  weeding       | 40         | Spot(23, 12) | "weed, garden"
  tea           | 80         | Spot(13, 12) | "tea, dining room"
  nap           | 120        | Spot(22, 3)  | "nap, bedroom"
  dishes        | 160        | Spot(3, 12)  | "dishes, kitchen"
  letters       | 200        | Spot(3, 5)   | "letters, study"
  radio         | 240        | Spot(12, 4)  | "radio, living room"
  dressing      | 280        | Spot(23, 5)  | "dress, bedroom"
  supper        | 320        | Spot(13, 12) | "supper, dining room"
}

pub fn chore_at(turn: Size) -> Chore {
  Chore.all.last_where(chore => chore.start <= turn) else panic("the first chore starts at noon")
}

pub fn clock(turn: Int) -> Text {
  hour = turn / 60
  "{if hour == 0 { 12 } else { hour }}:{(turn % 60).zero_pad(2)}"
}

expect chore_at(39) == :reading and chore_at(40) == :weeding and chore_at(999) == :supper
expect clock(0) == "12:00" and clock(65) == "1:05" and clock(last_turn) == "6:00"
