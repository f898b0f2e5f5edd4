// One afternoon, a turn at a time.
import ./owner { Owner }
import ./scene { Action, Scene }

pub type Game { pub readonly scene: Scene = Scene.new(), pub readonly owner: Owner = Owner.new() }

pub fn Game.new() -> Game { Game {} }

// Fails with a Refusal if the cat can't do that, and then no time passes.
pub fn Game.play(edit self, action: Action) {
  @scene.play(action)
  @owner.act(edit @scene)
}
