// Types into the built program, PROGRAM, on a terminal of its own, and checks what it draws.
import exec
import net
import settings
import tasks
import extra/tui

// Plays the program's output on `screen`, which is a terminal emulator, until that shows `text`.
fn wait_for(terminal: net.Conn, edit screen: tui.Pane, text: Str) {
  while not screen.frame(0).text().contains(text) {
    output = tasks.limit_waits(10s, () => terminal.next()) catch _ { none }
    _ = screen.push(output else panic("it didn't show {text}, but {screen.frame(0).text()}"))
  }
}

// Bets on a drop at top speed, waits for a finisher, takes back some wax, looks at the finisher's
// tree, gives up a match and quits.
fn play(columns: tui.Dimension, rows: tui.Dimension) {
  program = settings.program("PROGRAM") else panic("PROGRAM isn't set")
  options = exec.Start {
    input: :terminal,
    output: :terminal,
    rows: u16(rows),
    columns: u16(columns),
    input_permit: exec.any_input(),
  }

  :started(child) = exec.start(program, options) else panic("it didn't start")
  terminal = Exec.stream(child, :input) else panic("it has no terminal")
  var screen = tui.Pane.new(columns, rows, 0)
  wait_for(terminal, edit screen, "●")
  terminal.add("++++++++\t\rw".bytes)
  wait_for(terminal, edit screen, "120 km/h ─ Smearing wax")
  wait_for(terminal, edit screen, "Finisher ")
  terminal.add("LLJuu".bytes)
  wait_for(terminal, edit screen, "Nothing to take back.")
  terminal.add("t".bytes)
  wait_for(terminal, edit screen, ", made of ")
  terminal.add("tm3w".bytes)
  wait_for(terminal, edit screen, "Sweets: you 10, sis 10  Pot 0  Stake 3")
  wait_for(terminal, edit screen, "Dabs: you 4, sis 5")
  terminal.add("my".bytes)
  wait_for(terminal, edit screen, "Your sister won the match.")
  terminal.add("q".bytes)

  // Read to the end, since it can't end while the terminal's buffer is full.
  while tasks.limit_waits(10s, () => terminal.next()) is not none {}
  if not exec.wait_for_end(child) is :exited(0) { panic("it didn't end cleanly") }
}

fn main() {
  play(80, 24)
  play(500, 150)  // A tiny font on a very large monitor.
}
