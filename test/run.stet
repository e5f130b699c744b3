// Types into the built program, PROGRAM, on a terminal of its own, and checks what it draws.
import exec
import net
import settings
import tasks
import extra/tui

// Plays the program's output on `screen`, which is a terminal emulator, until that shows `text`.
fn wait_for(terminal: net.Conn, edit screen: tui.Pane, text: Str) {
  while not screen.frame(0).text().contains(text) {
    output = tasks.limit_waits(10s, () => terminal.next()) catch _ { none }
    _ = screen.push(output else panic("it didn't show {text}, but {screen.frame(0).text()}"))
  }
}

// The saves go in the script's own folder.
fn start() -> exec.Child {
  program = settings.program("PROGRAM") else panic("PROGRAM isn't set")
  options = exec.Start {
    input: :terminal,
    output: :terminal,
    rows: 24,
    columns: 80,
    input_permit: exec.any_input(),
  }

  :started(child) = exec.start(exec.any_command(program.words() + ["--saves", "saves"]), options)
    else panic("it didn't start")
  child
}

// Follows the hints through these marks of the last story, which crosses the four centuries.
fn follow_hints(terminal: net.Conn, edit screen: tui.Pane, from: Int, to: Int) {
  for marked in from..to {
    wait_for(terminal, edit screen, "{marked} marked, shortest 8")
    terminal.add("h\r".bytes)
  }
}

fn play_until_killed() {
  child = start()
  terminal = Exec.stream(child, :input) else panic("it has no terminal")
  var screen = tui.Pane.new(80, 24, 0)
  wait_for(terminal, edit screen, "The Great Flood")
  if not exec.wait_for_end(start()) is :exited(1) { panic("a second game wasn't refused") }

  terminal.add("\x1b[F\r".bytes)
  follow_hints(terminal, edit screen, 0, 4)
  wait_for(terminal, edit screen, "4 marked")
  _ = Exec.signal(child, :kill, group: false)
  _ = exec.wait_for_end(child)
}

fn main() {
  play_until_killed()

  child = start()
  terminal = Exec.stream(child, :input) else panic("it has no terminal")
  var screen = tui.Pane.new(80, 24, 0)
  wait_for(terminal, edit screen, "The Great Flood")

  // It opens on the story that last changed.
  terminal.add("\r".bytes)
  follow_hints(terminal, edit screen, 4, 8)
  wait_for(terminal, edit screen, "No chain is shorter")
  _ = Exec.resize(terminal, 19, 80)
  wait_for(terminal, edit screen, "Enlarge the window to at least 80 by 20.")
  _ = Exec.resize(terminal, 24, 80)
  wait_for(terminal, edit screen, "No chain is shorter")

  terminal.add("q".bytes)

  // Read to the end, since it can't end while the terminal's buffer is full.
  while tasks.limit_waits(10s, () => terminal.next()) is not none {}
  if not exec.wait_for_end(child) is :exited(0) { panic("it didn't end cleanly") }
}
