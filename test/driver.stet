// Runs the built program, PROGRAM, on a terminal of its own, for the scripts in this folder.
import exec
import settings
import tasks
import extra/tui

const patience = 30s

// `screen` is a terminal emulator, which plays the program's output.
pub type Picker { child: exec.Child, screen: tui.Pane }

// Starts it on rooms.csv and reservations.csv, and waits for its first screen.
pub fn start() -> Picker {
  var picker = launch()
  picker.press("", "Esc quit")
  picker
}

// The same, without waiting.
pub fn launch() -> Picker {
  program = settings.program("PROGRAM") else panic("PROGRAM isn't set")
  options = exec.Start {
    input: :terminal,
    output: :terminal,
    rows: 24,
    columns: 80,
    input_permit: exec.any_input(),
  }

  :started(child) =
    exec.start("{program} rooms.csv reservations.csv", options) else panic("it didn't start")
  Picker { child, screen: tui.Pane.new(80, 24, 0) }
}

// Types the keys, and waits for the screen to show the text.
pub fn Picker.press(edit self, keys: Str, expected: Str) {
  terminal = Exec.stream(@child, :input) else panic("it has no terminal")
  terminal.add(keys.bytes)
  while not @screen.frame(0).text().contains(expected) {
    output = tasks.limit_waits(patience, () => terminal.next()) catch _ { none }
    _ = @screen.push(output else panic("it didn't show {expected}, but {@screen.frame(0).text()}"))
  }
}

pub fn Picker.expect_success(edit self) {
  terminal = Exec.stream(@child, :input) else panic("it has no terminal")

  // Read to the end, since it can't end while the terminal's buffer is full.
  while tasks.limit_waits(patience, () => terminal.next()) is not none {}
  if not exec.wait_for_end(@child) is :exited(0) { panic("it didn't end cleanly") }
}
