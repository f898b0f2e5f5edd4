import ./house
import ./timetable { Chore }

fn Game.wait_until(edit self, turn: Int) {
  while @scene.turn < turn { @play(:wait) }
}

test "he gets to each chore with time to spare, and leaves every door shut" {
  var game = Game.new()
  for chore in Chore.all {
    game.wait_until(chore.start + 33)
    expect game.owner.at == chore.spot
    expect house.doors.all(door => game.scene.is_shut(door))
  }
}

fn Game.last_seen(self) -> Int? {
  @owner.memory.last_where(observation => observation.whereabouts(:cat) is not none)?.turn
}

test "he remembers the cat until he leaves the room, and again when she meows near him" {
  var game = Game.new()
  expect game.last_seen() == 0
  game.wait_until(60)
  expect game.last_seen() is some(turn) and 40 <= turn < 50
  game.play(:meow)
  expect game.last_seen() != 61
  game.wait_until(133)
  expect game.owner.at.room() == :bedroom
  for _ in 0..5 { game.play(:move(:east)) }
  game.play(:meow)
  expect game.last_seen() == 139
}
