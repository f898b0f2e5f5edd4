// Nothing that's undone or replayed may leave a trace. So after any keys, the game has to be what
// it would have been if only the play that still stands had happened.
import random
import ./plays
import ./weekday { Weekday }

// Each of these takes one Undo.
type Step = play(Action) | end_day | next_day

fn App.take_step(edit self, step: Step) {
  match step {
    :play(action) => @play(action)
    :end_day => @end_day()
    :next_day => @start_next_day()
  }
}

// Presses keys, and keeps a plain list of the steps that still stand.
type Player { app: App = App.new(), standing: List<Step> = [] }

fn Player.play(edit self, script: Str) {
  for action in plays.actions(script) {
    turn = @app.today.game.scene.turn
    @app.play(action)
    if @app.today.game.scene.turn > turn { @standing.push(:play(action)) }
  }
}

fn Player.end_day(edit self) {
  if @app.today.game.is_over() { return }
  @app.end_day()
  @standing.push(:end_day)
}

fn Player.undo(edit self, times: Int) {
  for _ in 0..times {
    @app.undo()
    _ = @standing.pop()
  }
}

fn Player.replay_day(edit self) {
  @end_day()
  @app.replay_day()
  while @standing.last() is some(:play(_) | :end_day) { _ = @standing.pop() }
}

fn Player.start_next_day(edit self) {
  if game.outcome(@app.today.game.owner.verdicts) == :won {
    if @app.today.game.scene.day == :sunday { @standing.clear() } else { @standing.push(:next_day) }
  }

  @app.start_next_day()
}

fn Player.win_day(edit self, edit rng: random.Rng) {
  @replay_day()
  @play(match @app.today.game.scene.day {
    :friday => if rng.below(2) == 0 { plays.best_day } else { plays.seen_in_the_gap }
    :saturday => plays.best_saturday
    :sunday => plays.best_sunday
  })

  expect @app.today.game.is_won()
}

fn Player.check(self) {
  var straight = App.new()
  for step in @standing { straight.take_step(step) }
  expect App { ..@app, notice: "" } == straight
}

test "undone and replayed play leaves no trace, on any day of the weekend" {
  set_time_limit(120s)
  var crossings = Set<(Weekday, Weekday)>()
  for seed in 0..6 {
    var rng = random.new(u64(seed)), player = Player {}
    for _ in 0..16 {
      before = player.app.today.game.scene.day
      match rng.below(8) {
        0..=2 => {
          player.win_day(edit rng)
          player.start_next_day()
        }
        3 => player.play("k 6h")  // From the sofa, that's through the study's gap in front of him.
        4 => player.undo([1, 2, 9, 300][rng.below(4)])
        5 => player.replay_day()
        6 => player.end_day()
        else => player.start_next_day()
      }

      crossings.add((before, player.app.today.game.scene.day))
      player.check()
    }
  }

  // Play stayed on each day, and went from each to each of the others but from Friday to Sunday.
  expect crossings.size == 8
}
