// Two stray quotes make one valid cell of all that's between them. These tests draw files as a
// person might type them, and as a program would export them, with the columns in any order.
import csv
import random
import ./hotel { Hotel }
import ./load

const room_count = 4
const spare_columns: List<Text> = ["guest", "phone", "notes"]

fn cell_in(column: Str, room: Int) -> Text {
  match column {
    "room" => "10{room}"
    "floor" => "1"
    "arrive" => "2027-01-07"
    "depart" => "2027-01-09"
    else => "Li"
  }
}

// The header and a row for each room. `change` is given the heading and each cell below it.
fn drawn_table(
  edit rng: random.Rng,
  needed: List<Text>,
  change: fn(edit random.Rng, Str, Text) -> Text,
) -> List<List<Text>> {
  var columns = needed + spare_columns.first_items(1 + rng.below(3))
  rng.shuffle(edit columns)
  var lines: List<List<Text>> = [copy columns]
  for room in 0..room_count {
    lines.push(columns.map(column => change(edit rng, column, cell_in(column, room))))
  }

  lines
}

// A ditto mark, or a quote that's left open or was never opened.
fn mistyped(edit rng: random.Rng, cell: Str) -> Text {
  match rng.below(4) {
    0 => "\"{cell}"
    1 => "{cell}\""
    else => "\""
  }
}

fn typed_by_hand(seed: u64, needed: List<Text>, separator: Str) -> Text {
  var rng = random.new(seed)
  one_in = 1 + rng.below(6)
  var lines = drawn_table(edit rng, needed, (edit drawn, column, cell) => {
    if needed.has(column) { return copy cell }
    if drawn.below(one_in) == 0 { return mistyped(edit drawn, cell) }
    if drawn.below(8) == 0 { "\"Li{separator} Wen\"" } else { copy cell }
  })

  if rng.below(8) == 0 {
    edit heading = lines[0][rng.below(lines[0].size)]
    heading = "\"{heading}"
  }

  lines.map(line => line.join(separator)).join(if rng.below(2) == 0 { "\n" } else { "\r\n" })
}

const notes = [
  "Li\nWen",
  "Li, Wen\n12 High St, Leeds, West Yorkshire, LS1, UK, Europe",
  "Booked, 2027-01-03\nPaid, 2027-01-04",
  "Late\r\n\r\n5551234",
  "2027-01-07\n2027-01-09",
]

fn exported(seed: u64, needed: List<Text>) -> Text {
  var rng = random.new(seed), out = csv.Writer.for_programs(',', line_ending: :lf)
  lines = drawn_table(edit rng, needed, (edit drawn, column, cell) => {
    if column == "guest" { copy notes[drawn.below(notes.size)] } else { copy cell }
  })

  for line in lines { out.write_row(line) }
  out.take_text()
}

fn booked_rooms(text: Str) -> Int {
  var loaded: Hotel = load.rooms("room,floor\n100,1\n101,1\n102,1\n103,1")
  load.reservations(edit loaded, text)
  loaded.rooms.count(room => not room.reservations.is_empty())
}

test "wherever quotes are typed, every reservation blocks its room or else the load stops" {
  separator = each(",", ";", "\t")
  for seed in u64(0)..2000 {
    booked = booked_rooms(typed_by_hand(seed, ["room", "arrive", "depart"], separator)) catch _ {
      continue
    }

    expect booked == room_count
  }
}

test "wherever quotes are typed, every room is read or else the load stops" {
  separator = each(",", ";", "\t")
  for seed in u64(0)..2000 {
    loaded = load.rooms(typed_by_hand(seed, ["room", "floor"], separator)) catch _ { continue }
    expect loaded.rooms.size == room_count
  }
}

test "an export whose notes take several lines is read in full" (seed: u64) {
  expect booked_rooms(exported(seed, ["room", "arrive", "depart"])) == room_count
  expect load.rooms(exported(seed, ["room", "floor"])).rooms.size == room_count
}

test "a quoted list of numbers doesn't make the line that it's on look like a row" {
  others = "2,1,,\n3,1,,\n4,1,,\n5,1,,"
  listed = each("2,3,4", "2, 3, 4, 5")
  expect load.rooms(
    "room,floor,features,connects\n1,1,\"king\nsofa\",\"{listed}\"\n{others}"
  ).rooms.size == 5
}

test "a row that's hidden by an unclosed quote is noticed even if a comma has moved its cells" {
  expect booked_rooms("""
    guest,room,arrive,depart
    "Li, Wen,100,2027-01-07,2027-01-09
    Sato",101,2027-01-07,2027-01-09
    """) fails _
}

test "a quote in the header may be closed in any column, but a heading may take two lines" {
  expect booked_rooms("arrive,room,guest,depart,\"phone\n2027-01-07,103,\",2027-01-09,Li") fails _
  expect load.rooms("room,\"Rate\n2027\",floor\n1,90,1").rooms.size == 1
}
