// The owner's afternoon. A turn is one minute, and the first is at noon.
import ./house { Spot }
import ./weekday { Weekday }

pub const last_turn = 360
const turns_per_chore = 40

pub table Chore | spot: Spot   | title: Str {
  reading       | Spot(12, 4)  | "read, living room"
  weeding       | Spot(23, 12) | "weed, garden"
  tea           | Spot(13, 12) | "tea, dining room"
  nap           | Spot(22, 3)  | "nap, bedroom"
  dishes        | Spot(3, 12)  | "dishes, kitchen"
  letters       | Spot(3, 5)   | "letters, study"
  radio         | Spot(12, 4)  | "radio, living room"
  dressing      | Spot(23, 5)  | "dress, bedroom"
  supper        | Spot(13, 12) | "supper, dining room"
}

pub table chores(day: Weekday) -> [Chore; 9] {
  :friday   => [:reading, :weeding, :tea, :nap, :dishes, :letters, :radio, :dressing, :supper]
  :saturday => [:reading, :dishes, :letters, :weeding, :nap, :tea, :dressing, :radio, :supper]
  :sunday   => [:reading, :dressing, :weeding, :letters, :tea, :nap, :dishes, :radio, :supper]
}

// He sets off for each chore at its start, and stays there until the next.
pub fn Chore.start(self, day: Weekday) -> Int {
  turns_per_chore * (chores(day).find(self) else panic("he does every chore every day"))
}

pub fn chore_at(day: Weekday, turn: Size) -> Chore {
  chores(day).last_where(chore => chore.start(day) <= turn)
    else panic("the first chore starts at noon")
}

pub fn clock(turn: Int) -> Text {
  hour = turn / 60
  "{if hour == 0 { 12 } else { hour }}:{(turn % 60).zero_pad(2)}"
}

expect chore_at(:friday, 39) == :reading and chore_at(:friday, 40) == :weeding
expect chore_at(each(Weekday.all), 999) == :supper
expect clock(0) == "12:00" and clock(65) == "1:05" and clock(last_turn) == "6:00"
