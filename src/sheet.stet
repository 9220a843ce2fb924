// Reads a CSV file as a spreadsheet or a booking system exports it.
import csv
import unicode

const separators: [csv.Separator; 4] = [',', ';', '\t', '|']
const runs_on = "a quote (\") runs on into a later row, and would hide it"

// Something wrong on one line of a file.
pub data Mistake { line: Int, message: Text }

// `cells` has the layout's columns, by their names in lower case.
pub type Row { line: Int, cells: Map<Text, Text> }

// The cell without the spaces around it, which is empty if the file has no such column.
pub fn Row.cell(self, column: Str) -> Str {
  if @cells.get(column) is some(text) { text } else { "" }
}

pub fn Row.has_column(self, column: Str) -> Bool { @cells.has(column) }

pub fn Row.mistake(self, message: Str) -> Mistake { Mistake { line: @line, message } }

// What a kind of file looks like.
pub data Layout {
  required_columns: List<Text>,
  optional_columns: List<Text>,
  // A required column, and a test that its cells pass. It tells a row from a line of a note.
  telltale_column: Text,
  is_telltale: fn(Str) -> Bool,
}

// Returns the rows that aren't blank.
pub fn rows(text: Str, layout: Layout) -> List<Row> {
  read_rows(text, layout) catch csv.ParseError(e) {
    fail Mistake { line: e.line, message: "{e.kind.message()}" }
  }
}

fn read_rows(text: Str, layout: Layout) -> List<Row> {
  separator = layout.separator_in(text)
  lines = text.lines()
  var reader = csv.reader(text, separator)
  headings = read_headings(edit reader)
  columns = layout.columns_in(headings)
  rest_of_header = lines[reader.line..][..line_breaks_in(reader.row)]
  if rest_of_header.any(line => layout.has_telltale(line.split(separator).list())) {
    fail Mistake { line: reader.line, message: runs_on }
  }

  var found = List<Row>()
  while reader.next() {
    if reader.row.size != headings.size {
      fail csv.ParseError { line: reader.line, kind: :wrong_cell_count }
    }

    if reader.row.any(cell => layout.could_hide_a_row(cell, separator)) {
      taken = lines[reader.line - 1..][..=line_breaks_in(reader.row)]
      if layout.rows_among(taken, separator, headings) > 1 {
        fail Mistake { line: reader.line, message: runs_on }
      }
    }

    if reader.row.all(cell => cell.is_blank()) { continue }
    var cells = Map<Text, Text>()
    for name, at in columns { cells[name] = unicode.trim(reader.row[at]) }
    found.push(Row { line: reader.line, cells })
  }

  found
}

// The separator with which the header has the most of the layout's columns. If it has no required
// one, the file will be refused, and a guess only helps to say why.
fn Layout.separator_in(self, text: Str) -> csv.Separator {
  best =
    separators.max_by(separator => @count_columns(text, separator)) else panic("there are four")
  if @count_columns(text, best).0 > 0 { best } else { csv.guess_separator(text) }
}

// How many required columns the header has with this separator, and how many optional ones.
fn Layout.count_columns(self, text: Str, separator: csv.Separator) -> (Int, Int) {
  var reader = csv.reader(text, separator)
  found = read_headings(edit reader) catch _ { return (0, 0) }
  (
    @required_columns.count(name => found.has(name)),
    @optional_columns.count(name => found.has(name)),
  )
}

fn read_headings(edit reader: csv.Reader) -> List<Text> {
  if reader.next() { reader.row.map(name => unicode.name_key(name)) } else { [] }
}

// The position of each column that's used. The others may have any headings.
fn Layout.columns_in(self, headings: [Text]) -> Map<Text, Size> {
  var columns = Map<Text, Size>()
  for at, name in headings {
    if not (@required_columns.has(name) or @optional_columns.has(name)) { continue }
    if columns.has(name) {
      fail Mistake { line: 1, message: "two columns are called {name}" }
    }

    columns[name] = at
  }

  for name in @required_columns {
    if not columns.has(name) {
      fail Mistake { line: 1, message: "there's no column called {name}" }
    }
  }

  columns
}

// Two stray quotes make one valid cell of all that's between them, even if that's other rows. The
// rest of this file tells such a cell from a note that takes several lines.

fn line_breaks_in(cells: [Text]) -> Int { cells.sum(cell => cell.count("\n")) }

fn Layout.could_hide_a_row(self, cell: Str, separator: csv.Separator) -> Bool {
  cell.has('\n') and cell.lines().any(line => @has_telltale(line.split(separator).list()))
}

// How many of the lines would pass for rows if quotes didn't join cells.
fn Layout.rows_among(self, lines: [Str], separator: csv.Separator, headings: [Text]) -> Int {
  column = headings.find(@telltale_column) else panic("the telltale column is required")
  lines.count(line => {
    pieces = line.split(separator).list()

    // Each separator inside a cell, as in "Li, Wen", can move the column along by one.
    extra = pieces.size - headings.size
    extra >= 0 and @has_telltale(pieces[column..=column + extra])
  })
}

fn Layout.has_telltale(self, pieces: [Str]) -> Bool {
  pieces.any(piece => {
    unquoted = piece.strip_prefix("\"")?.strip_suffix("\"") else piece
    (@is_telltale)(unicode.trim(unquoted))
  })
}
