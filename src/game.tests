import ./house
import ./timetable { Chore }

fn Game.wait_until(edit self, turn: Int) {
  while @scene.turn < turn { @play(:wait) }
}

test "he gets to each chore with time to spare, and leaves every door shut" {
  var game = Game.new()
  for chore in Chore.all {
    game.wait_until(chore.start + 33)
    expect game.owner.at == chore.spot
    expect house.doors.all(door => game.scene.is_shut(door))
  }
}
