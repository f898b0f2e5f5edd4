// The state of the interface, and what the player can do to it.
import ./game { Game }
import ./news
import ./report { Line }
import ./scene { Action }

pub data App {
  is_ascii: Bool = false,
  shows_help: Bool = false,
  game: Game = Game.new(),
  news: List<Line> = [],
  // Why the last key did nothing.
  notice: Text = "",
  // Where Undo leads, most recent last.
  past: List<Frozen<Checkpoint>> = [],
}

pub data Checkpoint { game: Game, news_count: Size }

pub fn App.play(edit self, action: Action) {
  if @game.is_over() { return }

  before = @checkpoint()
  @game.play(action) catch refusal {
    @notice = refusal.message
    return
  }

  @notice.clear()
  @news.extend(news.between(before.game, @game))
  @past.push(before)
}

// The cat sits still until the day is over. One Undo takes all of that back.
pub fn App.end_day(edit self) {
  @past.push(@checkpoint())
  while not @game.is_over() {
    @game.play(:wait) catch _ { panic("she can always wait") }
  }
}

fn App.checkpoint(self) -> Frozen<Checkpoint> {
  Frozen.of(Checkpoint { game: @game, news_count: @news.size })
}

pub fn App.undo(edit self) {
  checkpoint = @past.pop() else return
  @game = checkpoint.game
  @news.truncate(checkpoint.news_count)
  @notice.clear()
}

pub fn App.restart(edit self) { self = App { is_ascii: @is_ascii } }
