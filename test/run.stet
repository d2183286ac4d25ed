// Types into the built program, PROGRAM, on a terminal of its own, and checks what it draws.
import exec
import net
import settings
import tasks
import extra/tui

// Plays the program's output on `screen`, which is a terminal emulator, until that shows `text`.
fn wait_for(terminal: net.Conn, edit screen: tui.Pane, text: Str) {
  while not screen.frame(0).text().contains(text) {
    output = tasks.limit_waits(10s, () => terminal.next()) catch _ { none }
    _ = screen.push(output else panic("it didn't show {text}, but {screen.frame(0).text()}"))
  }
}

// Runs `play` on a new game, and then quits it.
fn with_game<E>(play: fn(net.Conn, edit tui.Pane) fails E) {
  program = settings.program("PROGRAM") else panic("PROGRAM isn't set")
  options = exec.Start {
    input: :terminal,
    output: :terminal,
    rows: 24,
    columns: 80,
    input_permit: exec.any_input(),
  }

  :started(child) = exec.start(program, options) else panic("it didn't start")
  terminal = Exec.stream(child, :input) else panic("it has no terminal")
  var screen = tui.Pane.new(80, 24, 0)
  play(terminal, edit screen)
  terminal.add("q".bytes)

  // Read to the end, since it can't end while the terminal's buffer is full.
  while tasks.limit_waits(10s, () => terminal.next()) is not none {}
  if not exec.wait_for_end(child) is :exited(0) { panic("it didn't end cleanly") }
}

fn close_and_guess(terminal: net.Conn, edit screen: tui.Pane) {
  wait_for(terminal, edit screen, "some are jumpy")
  terminal.add("\r".bytes)
  wait_for(terminal, edit screen, "0 of 120 needed")
  terminal.add("\r ".bytes)
  wait_for(terminal, edit screen, "Shut tight")
  terminal.add("\tj".bytes)
  wait_for(terminal, edit screen, "?]")
  terminal.add("\t".bytes)
  wait_for(terminal, edit screen, "Paused.")
  wait_for(terminal, edit screen, "▆?")
}

// The terminal takes no output for the tide's first six seconds, and p comes after two of them.
fn pause_in_a_freeze(terminal: net.Conn, edit screen: tui.Pane) {
  wait_for(terminal, edit screen, "some are jumpy")
  terminal.add("\r\r".bytes)
  _ = tasks.sleep(2s)
  terminal.add("p".bytes)
  _ = tasks.sleep(4s)
  wait_for(terminal, edit screen, "Enter resume")
  shown = screen.frame(0).text()
  if not [48, 49, 50].any(left => shown.contains("{left}s left")) { panic("it ran on to {shown}") }
}

fn main() {
  with_game(close_and_guess)
  with_game(pause_in_a_freeze)
}
