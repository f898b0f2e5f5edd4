// The state of the interface, and what the player can do to it.
import ./game { Game }
import ./scene { Action }

pub data App {
  is_ascii: Bool = false,
  game: Game = Game.new(),
  // Why the last key did nothing.
  notice: Text = "",
}

pub fn App.play(edit self, action: Action) {
  if @game.is_over() { return }

  @notice.clear()
  @game.play(action) catch refusal { @notice = refusal.message }
}

// The cat sits still until the day is over.
pub fn App.end_day(edit self) {
  while not @game.is_over() { @play(:wait) }
}

pub fn App.restart(edit self) { self = App { is_ascii: @is_ascii } }
