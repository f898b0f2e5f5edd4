// One try at a day: the game as it stands, its news, and the way back to its noon.
import ./game { Game }
import ./news
import ./scene { Action }
import ./wording { Line }

pub type Attempt {
  pub readonly game: Game,
  pub readonly news: List<Line> = [],
  // Where Undo leads, most recent last.
  pub readonly past: List<Frozen<Checkpoint>> = [],
}

pub type Checkpoint { game: Game, news_count: Size }

pub fn Attempt.new(take noon: Game) -> Attempt { Attempt { game: noon } }

// Fails with a Refusal if the cat can't do that.
pub fn Attempt.play(edit self, action: Action) {
  before = @checkpoint()
  @game.play(action)
  @news.extend(news.between(before.game, @game))
  @past.push(before)
}

// The cat sits still until the day is over. One Undo takes all of that back.
pub fn Attempt.end_day(edit self) {
  @past.push(@checkpoint())
  while not @game.is_over() {
    @game.play(:wait) catch _ { panic("she can always wait") }
  }
}

fn Attempt.checkpoint(self) -> Frozen<Checkpoint> {
  Frozen.of(Checkpoint { game: @game, news_count: @news.size })
}

// Returns false at noon, when there's nothing to take back.
pub fn Attempt.undo(edit self) -> Bool {
  checkpoint = @past.pop() else return false
  @game = checkpoint.game
  @news.truncate(checkpoint.news_count)
  true
}

pub fn Attempt.noon(self) -> Game { @past.first()?.game else @game }
