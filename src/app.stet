// The state of the interface, and what the player can do to it.
import ./game { Game }
import ./scene { Action }

pub data App {
  is_ascii: Bool = false,
  game: Game = Game.new(),
  // Why the last key did nothing.
  notice: Text = "",
}

pub fn App.play(edit self, action: Action) {
  if @game.is_over() { return }

  @notice.clear()
  @game.play(action) catch refusal { @notice = refusal.message }
}
