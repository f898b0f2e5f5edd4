// The words that the news and the report share, and the lines that both are made of.
import ./house { Room, Spot }
import ./verdict { Conclusion, Verdict }

pub type Tone = heading | evidence | reasoning | good_news | bad_news | plain
pub data Line { tone: Tone, text: Text }

pub fn tone_of(verdict: Verdict) -> Tone {
  if verdict.spares_cat() { :good_news } else { :bad_news }
}

pub table pronounce(conclusion: Conclusion) -> Str {
  :blames(:cat) => "It was the cat."
  :blames(:dog) => "It was the dog. Bad dog!"
  :accident     => "Neither could have done it. It must have been an accident."
  :undecided    => "It could have been either, so the cat isn't in the clear."
}

pub fn place(spot: Spot) -> Text {
  if spot.room() is some(room) { return "the {room.title}" }
  if spot.tile() != :gap { return "the {room_off_hall(spot).title} doorway" }

  rooms = Room.all.filter(room => room.touches(spot))
  "the gap between the {rooms.map(room => "{room.title}").join(" and the ")}"
}

pub fn room_off_hall(doorway: Spot) -> Room {
  Room.all.first_where(room => room != :hall and room.touches(doorway))
    else panic("every doorway joins a room to the hall")
}
