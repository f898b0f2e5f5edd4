// The state of the interface, and what the player can do to it.
import ./attempt { Attempt }
import ./game { Game }
import ./report
import ./scene { Action }
import ./wording { Line }

pub data App {
  is_ascii: Bool = false,
  shows_help: Bool = false,
  // The report is asking whether to lose this day. Leaving the report takes the question away.
  is_confirming_replay: Bool = false,
  // Why the last key did nothing.
  notice: Text = "",
  today: Attempt,
  // The days that led to this one, oldest first. Each is as it stood before the night's search.
  won_days: List<Frozen<Attempt>> = [],
}

pub fn App.new(take noon: Game = Game.new(), is_ascii: Bool = false) -> App {
  App { is_ascii, today: Attempt.new(noon) }
}

pub fn App.play(edit self, action: Action) {
  if @today.game.is_over() { return }

  @today.play(action) catch refusal {
    @notice = refusal.message
    return
  }

  @notice.clear()
}

pub fn App.end_day(edit self) { @today.end_day() }

pub fn App.open_help(edit self) {
  @is_confirming_replay = false
  @shows_help = true
}

pub fn App.undo(edit self) {
  @is_confirming_replay = false
  if not @today.undo() {
    yesterday = @won_days.pop() else return
    @today = yesterday.into_owned()
  }

  @notice.clear()
}

pub fn App.replay_day(edit self) {
  @is_confirming_replay = false
  @today = Attempt.new(@today.noon())
  @notice.clear()
}

// Goes on from a won day to the next, or from Sunday to a fresh Friday.
pub fn App.start_next_day(edit self) {
  if not @today.game.is_won() { return }

  @is_confirming_replay = false
  if @today.game.next_day() is some(noon) {
    @won_days.push(Frozen.of(replace(edit @today, Attempt.new(noon))))
  } else {
    @won_days.clear()
    @today = Attempt.new(Game.new())
  }

  @notice.clear()
}

pub fn App.report(self) -> List<Line> {
  earlier = @won_days.flat_map(day => day.game.owner.verdicts)
  report.lines(@today.game.scene.day, @today.game.owner.verdicts, earlier)
}
