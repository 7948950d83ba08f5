// Plays a bout on the built program, PROGRAM, in a large terminal and under a flood of keys.
import exec
import net
import settings
import tasks
import extra/tui

const columns = 240
const rows = 65

// Plays the program's output on `screen`, which is a terminal emulator, until that shows `text`.
// It types `keys` again after each piece of output.
fn wait_for(terminal: net.Conn, edit screen: tui.Pane, text: Str, keys: Str = "") {
  give_up = Clock.monotonic() + 45s
  while not screen.frame(0).text().contains(text) {
    if Clock.monotonic() > give_up { panic("it never showed {text}") }

    terminal.add(keys.bytes)
    output = tasks.limit_waits(10s, () => terminal.next()) catch _ { none }
    _ = screen.push(output else panic("it didn't show {text}, but {screen.frame(0).text()}"))
  }
}

fn main() {
  program = settings.program("PROGRAM") else panic("PROGRAM isn't set")
  options = exec.Start {
    input: :terminal,
    output: :terminal,
    rows,
    columns,
    input_permit: exec.any_input(),
  }

  :started(child) = exec.start(program, options) else panic("it didn't start")
  terminal = Exec.stream(child, :input) else panic("it has no terminal")
  var screen = tui.Pane.new(columns, rows, 0)
  wait_for(terminal, edit screen, "Space: start")
  terminal.add(" ".bytes)

  // Red's bracing can't end a bout, so there's a replay only if Blue's pulls get through.
  wait_for(terminal, edit screen, "Slow replay", keys: "a".repeat(100) + "k" + "a".repeat(100))
  terminal.add(" ".bytes)
  wait_for(terminal, edit screen, "Space: next bout")
  terminal.add("1".bytes)
  wait_for(terminal, edit screen, "First to 1 (keys 1-5)")
  wait_for(terminal, edit screen, "Space: new match")
  terminal.add("\x1b".bytes)
  wait_for(terminal, edit screen, "Q: quit")
  terminal.add("q".bytes)

  // Read to the end, since it can't end while the terminal's buffer is full.
  while tasks.limit_waits(10s, () => terminal.next()) is not none {}
  if not exec.wait_for_end(child) is :exited(0) { panic("it didn't end cleanly") }
}
