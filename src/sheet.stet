// Reads a CSV file as a spreadsheet or a booking system exports it.
import csv
import unicode

const runs_on = "a quote (\") runs on into a later row, and would hide it"

// Something wrong on one line of a file.
pub data Mistake { line: Int, message: Text }

// `cells` is keyed by heading, in lower case.
pub type Row { line: Int, cells: Map<Text, Text> }

// The cell without the spaces around it, which is empty if the file has no such column.
pub fn Row.cell(self, column: Str) -> Str {
  if @cells.get(column) is some(text) { text } else { "" }
}

pub fn Row.mistake(self, message: Str) -> Mistake { Mistake { line: @line, message } }

// What a kind of file looks like.
pub data Layout {
  required_columns: List<Text>,
  // One of those columns, and a test that its cells pass. It tells a row from a line of a note.
  telltale_column: Text,
  is_telltale: fn(Str) -> Bool,
}

// Returns the rows that aren't blank.
pub fn rows(text: Str, layout: Layout) -> List<Row> {
  read_rows(text, layout) catch csv.ParseError(e) {
    fail Mistake { line: e.line, message: "{e.kind.message()}" }
  }
}

fn read_rows(text: Str, layout: Layout) -> List<Row> {
  separator = csv.guess_separator(text)
  var reader = csv.named_reader(text, separator)
  header_size = lines_in(reader.names)
  reader.rename_columns(name => name.trim().lower_ascii())
  for column in layout.required_columns {
    if not reader.names.has(column) {
      fail Mistake { line: 1, message: "there's no column called {column}" }
    }
  }

  // Two stray quotes make one valid cell of all that's between them, even if that's other rows.
  lines = text.lines()
  if layout.rows_among(lines[reader.line - 1..][..header_size], separator, reader.names) > 0 {
    fail Mistake { line: reader.line, message: runs_on }
  }

  var found = List<Row>()
  while reader.next() {
    size = lines_in(reader.row)
    if size > 1
        and layout.rows_among(lines[reader.line - 1..][..size], separator, reader.names) > 1 {
      fail Mistake { line: reader.line, message: runs_on }
    }

    if reader.row.all(cell => cell.is_blank()) { continue }
    var cells = Map<Text, Text>()
    for at, name in reader.names { cells[name] = unicode.trim(reader.row[at]) }
    found.push(Row { line: reader.line, cells })
  }

  found
}

fn lines_in(cells: [Text]) -> Int { 1 + cells.sum(cell => cell.count("\n")) }

// How many of the lines would pass for rows if quotes meant nothing.
fn Layout.rows_among(self, lines: [Str], separator: csv.Separator, headings: [Text]) -> Int {
  column = headings.find(@telltale_column) else panic("the telltale column is required")
  lines.count(line => {
    cells = line.split(separator).list()

    // Each separator inside a cell, as in "Li, Wen", can move the column along by one.
    extra = cells.size - headings.size
    extra >= 0
      and cells[column..=column + extra].any(
        cell => (@is_telltale)(unicode.trim(cell.trim_chars("\"")))
      )
  })
}
