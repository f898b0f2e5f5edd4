// The state of the interface, and what the player can do to it.
import ./scene { Action, Scene }

pub data App {
  is_ascii: Bool = false,
  scene: Scene = Scene.new(),
  // Why the last key did nothing.
  notice: Text = "",
}

pub fn App.play(edit self, action: Action) {
  @notice.clear()
  @scene.play(action) catch refusal { @notice = refusal.message }
}
