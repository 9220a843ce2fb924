// Reads a CSV file as a spreadsheet or a booking system exports it.
import csv
import unicode

const runs_on = "a quote (\") runs on into a later row, and would hide it"

// Something wrong on one line of a file.
pub data Mistake { line: Int, message: Text }

// `cells` is keyed by heading, in lower case.
pub type Row { line: Int, cells: Map<Text, Text> }

// The cell without the spaces around it, which is empty if the file has no such column.
pub fn Row.cell(self, column: Str) -> Str {
  if @cells.get(column) is some(text) { text } else { "" }
}

pub fn Row.mistake(self, message: Str) -> Mistake { Mistake { line: @line, message } }

// What a kind of file looks like.
pub data Layout {
  required_columns: List<Text>,
  // One of those columns, and a test that its cells pass. It tells a row from a line of a note.
  telltale_column: Text,
  is_telltale: fn(Str) -> Bool,
}

// Returns the rows that aren't blank.
pub fn rows(text: Str, layout: Layout) -> List<Row> {
  read_rows(text, layout) catch csv.ParseError(e) {
    fail Mistake { line: e.line, message: "{e.kind.message()}" }
  }
}

fn read_rows(text: Str, layout: Layout) -> List<Row> {
  separator = csv.guess_separator(text)
  var reader = csv.named_reader(text, separator)
  header_size = lines_in(reader.names)
  reader.rename_columns(name => name.trim().lower_ascii())
  for column in layout.required_columns {
    if not reader.names.has(column) {
      fail Mistake { line: 1, message: "there's no column called {column}" }
    }
  }

  // Two stray quotes make one valid cell of all that's between them, even if that's other rows.
  lines = text.lines()
  later_header_lines = lines[reader.line..][..header_size - 1]
  if later_header_lines.any(line => layout.has_telltale(line.split(separator).list())) {
    fail Mistake { line: reader.line, message: runs_on }
  }

  var found = List<Row>()
  while reader.next() {
    if reader.row.any(cell => layout.could_hide_a_row(cell, separator)) {
      taken = lines[reader.line - 1..][..lines_in(reader.row)]
      if layout.rows_among(taken, separator, reader.names) > 1 {
        fail Mistake { line: reader.line, message: runs_on }
      }
    }

    if reader.row.all(cell => cell.is_blank()) { continue }
    var cells = Map<Text, Text>()
    for at, name in reader.names { cells[name] = unicode.trim(reader.row[at]) }
    found.push(Row { line: reader.line, cells })
  }

  found
}

fn lines_in(cells: [Text]) -> Int { 1 + cells.sum(cell => cell.count("\n")) }

fn Layout.could_hide_a_row(self, cell: Str, separator: csv.Separator) -> Bool {
  cell.has('\n') and cell.lines().any(line => @has_telltale(line.split(separator).list()))
}

// How many of the lines would pass for rows if quotes didn't join cells.
fn Layout.rows_among(self, lines: [Str], separator: csv.Separator, headings: [Text]) -> Int {
  column = headings.find(@telltale_column) else panic("the telltale column is required")
  lines.count(line => {
    pieces = line.split(separator).list()

    // Each separator inside a cell, as in "Li, Wen", can move the column along by one.
    extra = pieces.size - headings.size
    extra >= 0 and @has_telltale(pieces[column..=column + extra])
  })
}

fn Layout.has_telltale(self, pieces: [Str]) -> Bool {
  pieces.any(piece => {
    unquoted = piece.strip_prefix("\"")?.strip_suffix("\"") else piece
    (@is_telltale)(unicode.trim(unquoted))
  })
}
