// Types into the built program, PROGRAM, on a terminal of its own, and checks what it draws.
import exec
import net
import settings
import tasks
import extra/tui

// Plays the program's output on `screen`, which is a terminal emulator, until that shows `text`.
fn wait_for(terminal: net.Conn, edit screen: tui.Pane, text: Str) {
  while not screen.frame(0).text().contains(text) {
    output = tasks.limit_waits(10s, () => terminal.next()) catch _ { none }
    _ = screen.push(output else panic("it didn't show {text}, but {screen.frame(0).text()}"))
  }
}

fn main() {
  program = settings.program("PROGRAM") else panic("PROGRAM isn't set")
  options = exec.Start {
    input: :terminal,
    output: :terminal,
    rows: 24,
    columns: 80,
    input_permit: exec.any_input(),
  }

  // To pass arguments, write "{program} ARG" in place of `program`.
  :started(child) = exec.start(program, options) else panic("it didn't start")
  terminal = Exec.stream(child, :input) else panic("it has no terminal")
  var screen = tui.Pane.new(80, 24, 0)
  wait_for(terminal, edit screen, "Break all five")

  // This is the first job in README.md.
  (up, right, left) = ("\x1b[A", "\x1b[C", "\x1b[D")
  terminal.add(" {" ".repeat(50)}{up}{left.repeat(10)}{right.repeat(8)}e".bytes)
  wait_for(terminal, edit screen, "[3]  1:01  I heard the ship smash.")
  wait_for(terminal, edit screen, "I know of no route from the living room [1] to the ship, given")
  wait_for(terminal, edit screen, "It must have been an accident.")

  terminal.add("rrkk".bytes)
  wait_for(terminal, edit screen, "That's a wall.")
  terminal.add("lllllljjjje".bytes)
  wait_for(terminal, edit screen, "Verdict: It was the cat.")
  terminal.add("r".bytes)
  wait_for(terminal, edit screen, "r again to lose this day")

  // The longest day there can be: a key for every turn until six o'clock.
  terminal.add("r{"m".repeat(360)}".bytes)
  wait_for(terminal, edit screen, "Broken: 0 of 5.")
  terminal.add("q".bytes)

  // Read to the end, since it can't end while the terminal's buffer is full.
  while tasks.limit_waits(10s, () => terminal.next()) is not none {}
  if not exec.wait_for_end(child) is :exited(0) { panic("it didn't end cleanly") }
}
