// The proofs of the loader begin at the rows, so these check that a file's rows all get that far.
import random

// Cells that a reader could take for a comment, a heading, a separator or the end of a row.
const awkward_cells = [
  "", "101", "#2", "// late", "-", "room", "Li, Wen", "a;b;c;d;e", "a|b", "a\tb", "6\" bed",
  "\"Bud\"", "two\nlines", "two\r\n\r\nlines", "=1+1", "Müller",
]

const headings: List<Text> = ["room", "arrive", "guest"]

const layout = Layout {
  required_columns: ["room"],
  optional_columns: ["arrive", "guest"],
  telltale_column: "room",
  is_telltale: is_number,
}

fn is_number(cell: Str) -> Bool { cell.to_int() is not none }

test "every row of an export is read, in order, with its own cells and line" (seed: u64) {
  var rng = random.new(seed)
  separator: csv.Separator = each(',', ';', '\t', '|')
  var out = csv.Writer.for_programs(separator, line_ending: each(:lf, :crlf))
  out.write_row(headings)
  var text = "{each("", "\u{feff}")}{out.take_text()}", expected = List<(Int, List<Text>)>()
  for _ in 0..rng.below(30) {
    cells = headings.map(_ => copy awkward_cells[rng.below(awkward_cells.size)])
    if cells.any(cell => cell != "") { expected.push((text.count("\n") + 1, copy cells)) }
    out.write_row(cells)
    text.add(out.take_text())
    if rng.below(8) == 0 { text.add("\n") }
  }

  if rng.below(2) == 0 { text = text.trim_suffix("\n").trim_suffix("\r") }
  found = rows(text, layout)
  expect found.map(row => (row.line, headings.map(heading => copy row.cell(heading)))) == expected
}

test "any kind of space around a cell is dropped" {
  space = each(" ", "\u{a0}", "\u{3000}")
  expect rows("room,floor\n{space}101{space},1", layout).map(row => copy row.cell("room"))
    == ["101"]
}

test "a damaged row stops the load, and doesn't end it early" {
  damaged = each("2", "2,1,1", "2,\"1", "2,1\"", "2,\"1\"x", "2,1\r3,1")
  expect rows("room,floor\n1,1\n{damaged}\n4,1\n", layout) fails Mistake { line: 3, .. }
}

test "a heading that's given twice is refused, since either column could be meant" {
  expect rows("room,arrive,{each("arrive", " Arrive")}\n1,2,3", layout) fails Mistake {
    line: 1,
    ..,
  }
}

test "a quote that runs on from the header is reported on the header's line" {
  expect rows("\n\nroom,\"guest\n1,Li\"\n2,Wen", layout) fails Mistake { line: 3, .. }
}

test "any text is either read or refused" (body: List<u8>) {
  pieces = ["\"", "\"", ",", "\n", "\n", "\r\n", "1", "room"]
  text = body.map(choice => pieces[choice % pieces.size]).join("")
  _ = rows("{each("", "room,", "room,guest\n")}{text}", layout) catch _ { return }
}

const marks = [",", ";", "\t", "|", "\"", "'", "\\", "\r"]

// A person tends to use the same mark on line after line. There's no digit, so no line can be taken
// for a row that a stray quote has hidden.
fn drawn_note(edit rng: random.Rng, favorite: Str) -> Text {
  var lines = List<Text>()
  for _ in 0..=rng.below(3) {
    mark = if rng.below(4) == 0 { marks[rng.below(marks.size)] } else { favorite }
    lines.push("a{"{mark}room".repeat(rng.below(4))}")
  }

  lines.join(["\n", "\r\n"][rng.below(2)])
}

test "punctuation inside a quoted cell or heading never changes the columns" (seed: u64) {
  var rng = random.new(seed), out = csv.Writer.for_programs(each(',', ';', '\t', '|'))
  favorite = marks[rng.below(marks.size)]
  spare_columns = rng.below(2)
  out.write_row(headings + List.filled_by(spare_columns, _ => drawn_note(edit rng, favorite)))
  var expected = List<List<Text>>()
  for room in 0..rng.below(4) {
    cells: List<Text> = ["{room}", "", drawn_note(edit rng, favorite)]
    out.write_row(cells + List.filled_by(spare_columns, _ => drawn_note(edit rng, favorite)))
    expected.push(cells)
  }

  found = rows(out.take_text(), layout)
  expect found.map(row => headings.map(heading => copy row.cell(heading))) == expected
}

test "if two separators give the required columns, the optional ones decide" {
  expect rows("room;guest;a,room\n1;Li;b,2", layout).map(row => copy row.cell("room")) == ["1"]
}
