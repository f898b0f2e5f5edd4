// Runs the game on the terminal until the player quits.
import cli
import io
import screen_io { ScreenIo }
import terminal
import extra/term_ui as ui
import ./app { App }
import ./game { Game }
import ./view
import ./weekday { Weekday }

// Break five precious things each afternoon of a long weekend, and have someone else blamed.
data Options {
  ascii: Bool,             // draw with plain characters instead of emoji
  day: Weekday = :friday,  // the day to start on
}

Options is cli.Cli { day as "--day" }

// How long the program has to finish after a signal such as SIGTERM.
const time_to_stop = 5s

// Takes over the terminal, runs the view until it ends, and then puts the terminal back.
fn run_on_screen(edit app: App) -> ui.Ending {
  (ending, received) = terminal.full_screen(time_to_stop, screen => with ScreenIo = screen.io() {
    ui.run(
      edit app,
      ui.Options { uses_mouse: false },
      (edit draft, edit provider) => with ui.View = edit provider { view.show(edit draft) },
    )
  })

  // If a signal stopped the program, it exits by that signal once main has returned.
  if received is some(signal) { Signals.exit_with_signal(signal) }
  ending
}

fn main() -> u8 {
  options = cli.read<Options>("blame-the-dog") catch e { return cli.report(e) }
  var app = App.new(Game.starting_on(options.day), options.ascii)
  app.open_help()
  ending = run_on_screen(edit app) catch e {
    return io.report(1, "blame-the-dog: can't use the terminal: {e}")
  }

  match ending {
    :quit => 0
    :interrupted => 130  // as a shell reports Ctrl-C
  }
}
