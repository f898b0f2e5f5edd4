// The state of the interface, and what the player can do to it.
import ./game { Game }
import ./news
import ./report
import ./scene { Action }
import ./wording { Line }

pub data App {
  is_ascii: Bool = false,
  shows_help: Bool = false,
  // The report is asking whether to lose this day. Leaving the report takes the question away.
  is_confirming_replay: Bool = false,
  game: Game = Game.new(),
  news: List<Line> = [],
  // Why the last key did nothing.
  notice: Text = "",
  // Where Undo leads today, most recent last.
  past: List<Frozen<Checkpoint>> = [],
  // The days that led to this one, oldest first.
  won_days: List<Frozen<WonDay>> = [],
}

pub data Checkpoint { game: Game, news_count: Size }

// A day as it stood at its report, before the night's search.
pub data WonDay { game: Game, news: List<Line>, past: List<Frozen<Checkpoint>> }

pub fn App.play(edit self, action: Action) {
  if @game.is_over() { return }

  before = @checkpoint()
  @game.play(action) catch refusal {
    @notice = refusal.message
    return
  }

  @notice.clear()
  @news.extend(news.between(before.game, @game))
  @past.push(before)
}

// The cat sits still until the day is over. One Undo takes all of that back.
pub fn App.end_day(edit self) {
  @past.push(@checkpoint())
  while not @game.is_over() {
    @game.play(:wait) catch _ { panic("she can always wait") }
  }
}

fn App.checkpoint(self) -> Frozen<Checkpoint> {
  Frozen.of(Checkpoint { game: @game, news_count: @news.size })
}

pub fn App.open_help(edit self) {
  @is_confirming_replay = false
  @shows_help = true
}

pub fn App.undo(edit self) {
  @is_confirming_replay = false
  if @past.pop() is some(checkpoint) {
    @game = checkpoint.game
    @news.truncate(checkpoint.news_count)
    @notice.clear()
  } else if @won_days.pop() is some(yesterday) {
    (@game, @news, @past) = (yesterday.game, yesterday.news, yesterday.past)
    @notice.clear()
  }
}

// Goes back to this day's noon, which is its first checkpoint.
pub fn App.replay_day(edit self) {
  @is_confirming_replay = false
  noon = @past.first() else return
  @game = noon.game
  @past.clear()
  @news.clear()
  @notice.clear()
}

// Goes on from a won day to the next, or from Sunday to a fresh Friday.
pub fn App.start_next_day(edit self) {
  if not @game.is_won() { return }

  self = if @game.next_day() is some(noon) {
    today = Frozen.of(WonDay { game: @game, news: @news, past: @past })
    App { is_ascii: @is_ascii, game: noon, won_days: @won_days + [today] }
  } else {
    App { is_ascii: @is_ascii }
  }
}

pub fn App.report(self) -> List<Line> {
  earlier = @won_days.flat_map(day => day.game.owner.verdicts)
  report.lines(@game.scene.day, @game.owner.verdicts, earlier)
}
