// The state of the interface, and what the player can do to it.
import ./house { Direction }
import ./scene { Scene }

pub data App {
  is_ascii: Bool = false,
  scene: Scene = Scene.new(),
  // Why the last key did nothing.
  notice: Text = "",
}

pub fn App.move(edit self, direction: Direction) {
  @notice.clear()
  @scene.move_cat(direction) catch refusal { @notice = refusal.message }
}
