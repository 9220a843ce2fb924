import random
import ./app { Desk, Form }
import ./hotels { from_files, tonight }
import ./listings { requiring }
import ./screens { Picker, keys_for, screen_for }
import ./sheet { Mistake }

fn room_mistake(text: Str) -> Text {
  _ = rooms(text) catch e { return "{e.line}: {e.message}" }
  "accepted"
}

test "a room has a number, a floor and features" {
  loaded = rooms("room,floor,features\n101,1,bathtub; sea view;\n102,1,\n")
  expect loaded.rooms == [
    Room { number: "101", floor: 1, features: ["bathtub", "sea view"] },
    Room { number: "102", floor: 1 },
  ]
}

test "a spreadsheet's export is read, with its extra columns and blank rows" {
  loaded = rooms("\u{feff}Rate; Floor ;ROOM;Features\r\n90; -1 ; B2 ;desk, safe\r\n;;;\r\n")
  expect loaded.rooms == [Room { number: "B2", floor: -1, features: ["desk", "safe"] }]
}

test "rooms are put in corridor order" {
  loaded = rooms("room,floor\n1,2\n11,1\n10A,1\n9,1\n10,1\n")
  expect loaded.rooms.map(room => room.number) == ["9", "10", "10A", "11", "1"]
}

test "a door is found once, whichever side lists it" {
  loaded = rooms("room,floor,connects\n3,1,2a\n2A,1,1\n1,1,2A\n")
  expect loaded.doors == [Door { first: 0, second: 1 }, Door { first: 1, second: 2 }]
}

// Pairs that tie are offered in this order.
test "doors are put in corridor order" {
  loaded = rooms("room,floor,connects\n1,1,\n2,1,3\n3,1,\n4,1,2;1\n")
  expect loaded.doors.map(door => (door.first, door.second)) == [(0, 3), (1, 2), (1, 3)]
}

test "a mistake in the room list is reported with its line" {
  expect room_mistake("") == "1: there's no column called room"
  expect room_mistake("room,level\n1,1") == "1: there's no column called floor"
  expect room_mistake("room,floor\n") == "1: no rooms are listed"
  expect room_mistake("room,floor\n1a,1\n\n1A,2") == "4: room 1A is listed twice"
  expect room_mistake("room,floor\n,1") == "2: the room has no number"
  expect room_mistake("room,floor\n1,top") == "2: the floor isn't a whole number"
  expect room_mistake("room,floor\n1\x1b,1")
    == "2: the room's number has a character that can't be printed"
  expect room_mistake("room,floor,connects\n1,1,2") == "2: room \"2\" isn't in the room list"
  expect room_mistake("room,floor,connects\n1,1,1") == "2: room 1 connects to itself"
  expect rooms("room,floor\n1,1\n2,1,3") fails Mistake { line: 3, .. }
}

test "any room list is either read or refused" (body: Text) {
  _ = room_mistake("room,floor,features,connects\n1,1,,\n{body}")
}

fn with_reservations(rows: Str) -> Hotel {
  var loaded = rooms("room,floor\n2,1\n1a,1\n")
  reservations(edit loaded, "Guest,Room,Arrive,Depart\n{rows}")
  loaded
}

fn reservation_mistake(rows: Str) -> Text {
  _ = with_reservations(rows) catch e { return "{e.line}: {e.message}" }
  "accepted"
}

test "each reservation goes to its room" {
  loaded = with_reservations("\"Li, Wen\",2,1970-01-02,1970-01-05\n,1A,1970-01-31,1970-02-01\n")
  expect loaded.rooms.map(room => room.reservations) == [
    [Reservation { span: Span { from: 30, to: 31 } }],
    [Reservation { span: Span { from: 1, to: 4 }, guest: "Li, Wen" }],
  ]
}

test "a hotel can have no reservations" {
  var loaded = rooms("room,floor\n1,1\n")
  reservations(edit loaded, ["room", "arrive", "depart"].join(each(",", ";", "\t")))
  expect loaded.rooms[0].reservations.is_empty()
}

test "a reservation that can't be placed is never skipped" {
  expect reservation_mistake("") == "accepted"
  expect reservation_mistake("A,3,2027-01-01,2027-01-02") == `2: room "3" isn't in the room list`
  expect reservation_mistake("A,,2027-01-01,2027-01-02") == `2: room "" isn't in the room list`
  expect reservation_mistake("A,2,2027-02-29,2027-03-02")
    == "2: arrive isn't a date such as 2027-01-31"
  expect reservation_mistake("A,2,2027-01-01,") == "2: depart isn't a date such as 2027-01-31"
  expect reservation_mistake("A,2,2027-01-02,{each("2027-01-01", "2027-01-02")}")
    == "2: depart has to be later than arrive"
}

test "ditto marks don't hide a reservation" {
  typed = """
    room,arrive,depart,guest
    1,2027-01-07,2027-01-09,Smith
    2,2027-01-07,2027-01-09,"
    3,2027-01-07,2027-01-09,"
    """
  var loaded = rooms("room,floor\n1,1\n2,1\n3,1\n")
  expect reservations(edit loaded, typed) fails Mistake { line: 3, .. }
}

test "ditto marks don't hide a room" {
  expect rooms("room,floor,features\n1,1,king\n2,1,\"\n3,1,\"\n") fails Mistake { line: 3, .. }
}

test "a cell's items are read back, whatever is put between them" (seed: u64) {
  var rng = random.new(seed)
  gaps = [";", ",", " ; ", "\n", "\r\n", "\r", ";\n", "\n\n"]
  var features = "", connects = ""
  for (feature, number) in [("king", "2"), ("sea view", "3"), ("tea/coffee", "4")] {
    features.add("{feature}{gaps[rng.below(gaps.size)]}")
    connects.add("{number}{gaps[rng.below(gaps.size)]}")
  }

  loaded =
    rooms("room,floor,features,connects\n1,1,\"{features}\",\"{connects}\"\n2,1,,\n3,1,,\n4,1,,")
  expect loaded.rooms[0].features == ["king", "sea view", "tea/coffee"]
  expect loaded.doors.map(door => (door.first, door.second)) == [(0, 1), (0, 2), (0, 3)]
}

test "room 1-2 is next to room 1-1" {
  loaded = rooms("room,floor\n1-1,1\n1-2,1\n1-10,1\n1-11,1")
  expect loaded.rooms.map(room => room.number) == ["1-1", "1-2", "1-10", "1-11"]
}

test "however a corridor's rooms are numbered, they're put back in order" (seed: u64) {
  var rng = random.new(seed), numbers = List<Text>()
  pattern = each("#", "a#", "1-#", "b2.#", "west #", "#-1")
  for position in 1..=12 {
    for suffix in ["", "a", "b"].first_items(1 + rng.below(3)) {
      number = "{pattern.replace("#", position.zero_pad(1 + rng.below(3)))}{suffix}"
      numbers.push(if rng.below(2) == 0 { number.upper_ascii() } else { number })
    }
  }

  var rows = numbers.map(number => "{number},1")
  rng.shuffle(edit rows)
  expect rooms("room,floor\n{rows.join("\n")}").rooms.map(room => room.number) == numbers
}

test "two columns that aren't used may have the same heading" {
  var loaded = rooms("room,floor\n1,1")
  reservations(edit loaded, "room,arrive,depart,Name,Name\n1,2027-01-07,2027-01-09,Wen,Li")
  expect loaded.rooms[0].reservations.size == 1
}

test "a heading may end in a no-break space" {
  expect rooms("room,floor,features\u{a0}\n1,1,smoking").rooms[0].features == ["smoking"]
}

// Adds spare columns anywhere, and spells each heading in a drawn way.
fn with_drawn_header(edit rng: random.Rng, plain: Str) -> Text {
  var lines = plain.lines().map(line => line.split(',').map(cell => copy cell))
  for _ in 0..rng.below(6) {
    at = rng.below(lines[0].size + 1)
    heading = ["", "name", "Name", "notes"][rng.below(4)]
    for row, edit cells in lines {
      cells.insert(at, if row == 0 { heading } else { "x" })
    }
  }

  for edit heading in lines[0] {
    space = ["", " ", "\u{a0}", "\u{3000}"][rng.below(4)]
    heading = "{space}{if rng.below(2) == 0 { heading.upper_ascii() } else { copy heading }}{space}"
  }

  lines.map(cells => cells.join(",")).join("\n")
}

test "spare columns, and the case and spacing of headings, change nothing" (seed: u64) {
  var rng = random.new(seed)
  room_list = "room,floor,features,connects\n1,1,king,2\n2,1,twin,"
  booked = "room,arrive,depart,guest\n2,2027-01-07,2027-01-09,Li"
  var expected = rooms(room_list), loaded = rooms(with_drawn_header(edit rng, room_list))
  reservations(edit expected, booked)
  reservations(edit loaded, with_drawn_header(edit rng, booked))
  expect loaded == expected
}

test "a room list may say how many each room sleeps" {
  loaded = rooms("room,floor,Sleeps\n1,1,1\n2,1, 99 \n3,1,04")
  expect loaded.rooms.map(room => room.sleeps) == [1, 99, 4]
  expect rooms("room,floor\n1,1").rooms[0].sleeps is none
}

test "each cell under sleeps has to be a whole number from 1 to 99" {
  cell = each("", " ", "0", "100", "-1", "+2", "2+1", "2.0", "two", "18446744073709551618")
  expect room_mistake("room,floor,sleeps\n1,1,2\n2,1,{cell}")
    == "3: sleeps isn't a whole number from 1 to 99"
  expect room_mistake("room,floor,sleeps\n1,1,{cell}")
    == "2: sleeps isn't a whole number from 1 to 99"
}

fn with_separators_swapped(text: Str) -> Text {
  text.replace(",", "|").replace(";", ",").replace("|", ";")
}

test "a room list whose quoted cells have another separator and line breaks is read" {
  text = """
    room,floor,features
    101,1,"king; shower
    wifi; tv"
    102,1,"twin; bathtub
    wifi; tv"
    """
  loaded = rooms(each("{text}", with_separators_swapped(text)))
  expect requiring(Desk(loaded, 0), "bathtub, wifi") == "102"
}

test "reservations whose quoted cells have another separator and line breaks are read" {
  var loaded = rooms("room,floor\n101,1\n102,1\n103,1")
  reservations(edit loaded, """
    room,arrive,depart,notes
    101,2027-01-07,2027-01-09,"late; paid
    cot; dog"
    102,2027-01-07,2027-01-09,"late; paid
    cot; dog"
    """)
  expect requiring(Desk(loaded, tonight), "") == "103"
}

test "features that are on separate lines of a cell are separate features" {
  desk = hotels.loaded("room,floor,features\n101,1,\"king\nbathtub\"\n102,1,bathtub\n103,1,shower")
  expect screen_for(desk, Form { features: "no bathtub" }).list()
    == ["103 none shower", "101 no bathtub none king, bathtub", "102 no bathtub none bathtub"]
}

test "the two files may have different separators" {
  var picker = Picker(
    from_files(
      "room|floor|features\n101|1|king, bathtub\n102|1|king; bathtub\n103|1|king",
      "room\tarrive\tdepart\tguest\n101\t2027-01-07\t2027-01-08\tLi, Wen",
    )
  )

  expect picker.press(keys_for(Form { must_have: "bathtub" })).routes() == ["102"]
  picker.press("\r")
  expect picker.choose() == ["102 2027-01-07 2027-01-08 1"]
}
