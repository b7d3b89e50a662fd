// Plays a case of the largest size and a damp year's in the built program, PROGRAM, on a terminal
// of its own.
import exec
import net
import settings
import tasks
import extra/tui

// The keys to type, and what the screen should then show.
const steps: List<(Str, Str)> = [
  ("", "Choose your rank"),
  ("jj\r", "Inspector, case"),
  ("w", "2 weighings left"),
  (" w", "1 weighing left"),
  ("\t\r\r", "A weighing takes just this sack."),
  ("w", "3▸Stack 1, sack 1"),
  ("cw", "You weighed exactly these sacks in weighing 1"),
  ("\tay", "The verdict"),
  ("\rs", "A model solution"),
  ("q", "Choose your rank"),
  ("j\r", "could hide"),
  ("w", "1▸The whole depot"),
  (" ww", "2▸North"),  // In a few cases, the first w only warns.
  (" j j j w", "This weighing would clear nobody."),
  ("w", "3▸River/Mill/Tithe"),
  ("1ay\r", "In truth, weighing 1 lost"),
  ("s", "A model solution"),
  ("q", "Choose your rank"),
]

// Plays the program's output on `screen`, which is a terminal emulator, until that shows `text`.
fn wait_for(terminal: net.Conn, edit screen: tui.Pane, text: Str) {
  while not screen.frame(0).text().contains(text) {
    output = tasks.limit_waits(10s, () => terminal.next()) catch _ { none }
    _ = screen.push(output else panic("it didn't show {text}, but {screen.frame(0).text()}"))
  }
}

fn main() {
  program = settings.program("PROGRAM") else panic("PROGRAM isn't set")
  options = exec.Start {
    input: :terminal,
    output: :terminal,
    rows: 24,
    columns: 80,
    input_permit: exec.any_input(),
  }

  :started(child) = exec.start(program, options) else panic("it didn't start")
  terminal = Exec.stream(child, :input) else panic("it has no terminal")
  var screen = tui.Pane.new(80, 24, 0)
  for (keys, expected) in steps {
    terminal.add(keys.bytes)
    wait_for(terminal, edit screen, expected)
  }

  terminal.add("q".bytes)

  // Read to the end, since it can't end while the terminal's buffer is full.
  while tasks.limit_waits(10s, () => terminal.next()) is not none {}
  if not exec.wait_for_end(child) is :exited(0) { panic("it didn't end cleanly") }
}
