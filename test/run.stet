// Types into the built program, PROGRAM, on a terminal of its own, and checks what it draws.
import exec
import net
import settings
import tasks
import extra/tui

// Plays the program's output on `screen`, which is a terminal emulator, until that shows `text`.
fn wait_for(terminal: net.Conn, edit screen: tui.Pane, text: Str) {
  while not screen.frame(0).text().contains(text) {
    output = tasks.limit_waits(10s, () => terminal.next()) catch _ { none }
    _ = screen.push(output else panic("it didn't show {text}, but {screen.frame(0).text()}"))
  }
}

fn main() {
  program = settings.program("PROGRAM") else panic("PROGRAM isn't set")
  options = exec.Start {
    input: :terminal,
    output: :terminal,
    rows: 24,
    columns: 80,
    input_permit: exec.any_input(),
  }

  :started(child) = exec.start("{program} 7", options) else panic("it didn't start")
  terminal = Exec.stream(child, :input) else panic("it has no terminal")
  var screen = tui.Pane.new(80, 24, 0)
  wait_for(terminal, edit screen, "storm 7")
  terminal.add(" 4s".bytes)
  wait_for(terminal, edit screen, "You cut off Harbor")
  wait_for(terminal, edit screen, "South diesel came on line")
  terminal.add("x".bytes)
  wait_for(terminal, edit screen, "×2")

  // A key that's held down makes a thousand blackouts, and the report still has to come promptly.
  terminal.add(("1".repeat(2000) + "qw").bytes)
  wait_for(terminal, edit screen, "Harbor: dark from 00:00 to dawn")

  // So does each step of a look back, from one end of that night to the other.
  terminal.add("z".bytes)
  wait_for(terminal, edit screen, "LOOKING BACK")
  started = Clock.monotonic()
  terminal.add(("\x1b[5~".repeat(36) + "\x1b[C".repeat(359) + "\r").bytes)
  wait_for(terminal, edit screen, "×2 PAUSED")
  wait_for(terminal, edit screen, " 05:59 ")
  if Clock.monotonic() - started > 396 * 50ms { panic("a step took over 50 ms") }
  terminal.add(" ".bytes)
  wait_for(terminal, edit screen, "No town's time in the dark differs.")
  terminal.add("q".bytes)

  // Read to the end, since it can't end while the terminal's buffer is full.
  while tasks.limit_waits(10s, () => terminal.next()) is not none {}
  if not exec.wait_for_end(child) is :exited(0) { panic("it didn't end cleanly") }
}
