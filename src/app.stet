// The state of the interface, and what the player can do to it.
import ./attempt { Attempt }
import ./game { Game }
import ./report
import ./scene { Action }
import ./wording { Line }

// What the screen shows over the day. The question is whether to lose the day and play it again.
pub type Overlay = nothing | help | replay_question

pub type App {
  pub readonly is_ascii: Bool,
  pub readonly overlay: Overlay = :nothing,
  // Why the last key did nothing.
  pub readonly notice: Text = "",
  pub readonly today: Attempt,
  // The days that led to this one, oldest first. Each is as it stood before the night's search.
  pub readonly won_days: List<Frozen<Attempt>> = [],
}

pub fn App.new(take noon: Game = Game.new(), is_ascii: Bool = false) -> App {
  App { is_ascii, today: Attempt.new(noon) }
}

pub fn App.open_help(edit self) { @overlay = :help }

pub fn App.close_help(edit self) { @overlay = :nothing }

pub fn App.ask_to_replay(edit self) { @overlay = :replay_question }

// A question or a notice is about one moment, so every change of the game ends with this.
fn App.show_today(edit self) {
  @overlay = :nothing
  @notice.clear()
}

pub fn App.play(edit self, action: Action) {
  if @today.game.is_over() { return }

  @today.play(action) catch refusal {
    @notice = refusal.message
    return
  }

  @show_today()
}

pub fn App.end_day(edit self) {
  @today.end_day()
  @show_today()
}

pub fn App.undo(edit self) {
  if not @today.undo() {
    yesterday = @won_days.pop() else return
    @today = yesterday.into_owned()
  }

  @show_today()
}

pub fn App.replay_day(edit self) {
  @today = Attempt.new(@today.noon())
  @show_today()
}

// Goes on from a won day to the next, or from Sunday to a fresh Friday.
pub fn App.start_next_day(edit self) {
  if not @today.game.is_won() { return }

  if @today.game.next_day() is some(noon) {
    @won_days.push(Frozen.of(replace(edit @today, Attempt.new(noon))))
  } else {
    @won_days.clear()
    @today = Attempt.new(Game.new())
  }

  @show_today()
}

pub fn App.report(self) -> List<Line> {
  earlier = @won_days.flat_map(day => day.game.owner.verdicts)
  report.lines(@today.game.scene.day, @today.game.owner.verdicts, earlier)
}
