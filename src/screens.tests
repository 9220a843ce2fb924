// Runs the view for tests, with no terminal, and reads back what it shows.
import extra/term_ui as ui
import extra/tui { Frame }
import ./app { App, Desk, Form }
import ./slip
import ./view

pub const up = "\x1b[A"
pub const down = "\x1b[B"
pub const escape = "\x1b"
pub const left = "\x1b[D"
pub const right = "\x1b[C"

// The keys that fill in a form.
pub fn keys_for(form: Form) -> Text {
  rooms = right.repeat(Int(form.arrangement))
  "{form.arrive}\t{form.depart}\t{rooms}\t{form.features}\t{form.must_have}\t{form.guests}"
}

pub data Picker { desk: Desk, state: App, session: ui.Session }

pub fn Picker.new(take desk: Desk, size: (Int, Int) = (80, 24)) -> Picker {
  state = App(desk)
  Picker { desk, state, session: ui.Session.new(size) }
}

pub fn Picker.press(edit self, keys: Str) -> ignorable Screen {
  @session.send_keys(keys)
  Screen(@session.render((edit provider) => with ui.View = edit provider {
    view.show(@desk, edit @state)
  }))
}

// Presses Enter in an opened offer, and returns the lines of the slip.
pub fn Picker.choose(edit self) -> List<Text> {
  @press("\r")
  offer = @state.chosen else panic("an offer was open")
  slip.lines(@desk.hotel, offer.legs).map(cells => cells.join(" "))
}

pub fn screen_after(desk: Desk, keys: Str, columns: Int = 80) -> Screen {
  var picker = Picker(desk, (columns, 24))
  picker.press(keys)
}

pub fn screen_for(desk: Desk, form: Form) -> Screen { screen_after(desk, keys_for(form)) }

// What's said in place of the summary and the list, after Enter has opened nothing.
pub fn why_stopped(desk: Desk, form: Form) -> Text {
  var picker = Picker(desk)
  screen = picker.press("{keys_for(form)}\r")
  expect picker.state.opened is none
  screen.below_form().filter(line => line != "").join("\n")
}

// `rows` are as they were drawn. `lines` have no side borders, and one space between words.
pub data Screen { rows: List<Text>, lines: List<Text> }

pub fn Screen.new(frame: Frame) -> Screen {
  rows = frame.text().lines().map(row => copy row)
  Screen { rows, lines: rows.map(row => row.replace("│", " ").words().list().join(" ")) }
}

pub fn Screen.contains(self, text: Str) -> Bool { @lines.join("\n").contains(text) }

pub fn Screen.count(self, text: Str) -> Int { @lines.sum(line => line.count(text)) }

// All that's between the form and the line of keys.
pub fn Screen.below_form(self) -> List<Text> {
  form_end = @lines.find_where(line => line.starts_with("╰")) else panic("there's a form")
  copy @lines[form_end + 1..@lines.size - 1]
}

// The lines between the form and the list, which begin with the dates.
pub fn Screen.summary(self) -> List<Text> {
  lines = @below_form()
  copy lines[..lines.find_where(line => line.starts_with("╭")) else lines.size]
}

// The rest of the summary, if the dates take one line. It has a blank line if there are no wishes.
pub fn Screen.reading(self) -> List<Text> { copy @summary()[1..] }

pub fn Screen.title(self) -> Text {
  @lines[@top_of_list()].trim_prefix("╭").cut_text("─").0.trim()
}

// Each offer's row, or else why there are none.
pub fn Screen.list(self) -> List<Text> {
  @lines[@top_of_list() + 1..@lines.size - 2].filter(
    line => line is not "" | "Room Lacks Strands Features"
  )
}

// The Room column of the list, which is empty if there are no offers.
pub fn Screen.routes(self) -> List<Text> {
  rows = @rows[@top_of_list()..].filter_map(row => row.strip_prefix("│"))
  width = rows[0].find_bytes("Lacks") else return []
  rows[1..].map(row => copy row.first_bytes(width).trim()).filter(cell => cell != "")
}

fn Screen.top_of_list(self) -> Size {
  @lines.find_last_where(line => line.starts_with("╭")) else panic("there's a list")
}
