// One afternoon, a turn at a time.
import ./owner { Owner }
import ./scene { Action, Scene }

pub type Game { pub readonly scene: Scene, pub readonly owner: Owner }

pub fn Game.new() -> Game {
  scene = Scene.new()
  Game { owner: Owner.new(scene), scene }
}

// Fails with a Refusal if the cat can't do that, and then no time passes.
pub fn Game.play(edit self, action: Action) {
  @scene.play(action)
  _ = @owner.take_turn(edit @scene)
}
