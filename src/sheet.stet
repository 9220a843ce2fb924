// Reads a CSV file as a spreadsheet or a booking system exports it.
import csv
import unicode

// Something wrong on one line of a file.
pub data Mistake { line: Int, message: Text }

// `cells` is keyed by heading, in lower case.
pub type Row { line: Int, cells: Map<Text, Text> }

// The cell without the spaces around it, which is empty if the file has no such column.
pub fn Row.cell(self, column: Str) -> Str {
  if @cells.get(column) is some(text) { text } else { "" }
}

pub fn Row.mistake(self, message: Str) -> Mistake { Mistake { line: @line, message } }

// Returns the rows that aren't blank.
pub fn rows(text: Str, required_columns: [Str]) -> List<Row> {
  read_rows(text, required_columns) catch csv.ParseError(e) {
    fail Mistake { line: e.line, message: "{e.kind.message()}" }
  }
}

fn read_rows(text: Str, required_columns: [Str]) -> List<Row> {
  var reader = csv.named_reader(text, csv.guess_separator(text))
  reader.rename_columns(name => name.trim().lower_ascii())
  for column in required_columns {
    if not reader.names.any(name => name == column) {
      fail Mistake { line: 1, message: "there's no column called {column}" }
    }
  }

  var found = List<Row>()
  while reader.next() {
    if reader.row.all(cell => cell.is_blank()) { continue }
    var cells = Map<Text, Text>()
    for at, name in reader.names { cells[name] = unicode.trim(reader.row[at]) }
    found.push(Row { line: reader.line, cells })
  }

  found
}
