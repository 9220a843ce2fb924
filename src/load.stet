// Builds a Hotel from the text of its files. A row that can't be understood stops the load, since
// skipping it could put two guests in one room.
import time
import unicode
import ./hotel { Door, Hotel, Reservation, Room, RoomIndex, has_distinct_numbers, read_headcount }
import ./nights { Night, Span }
import ./sheet { Row }

part proofs/load

const list_separators = ascii_set(";,\r\n")

// Reads the room list, which has the columns room and floor, and may have sleeps, features and
// connects.
pub fn rooms(text: Str) -> Hotel {
  claim if succeeds { has_distinct_numbers(result.rooms) }
  claim if succeeds { has_listed_rooms(result.rooms, room_rows(text)) }
  claim if succeeds { has_only_listed_doors(result, room_rows(text)) }
  claim if succeeds { has_every_listed_door(result, room_rows(text)) }

  rows = room_rows(text)
  listed = read_rooms(rows)
  in_order = listed.map(((room, _)) => room)
  Hotel { rooms: in_order, doors: read_doors(listed.map(((_, row)) => row), in_order) }
}

pub fn room_rows(text: Str) -> List<Row> {
  sheet.rows(text, sheet.Layout {
    required_columns: ["room", "floor"],
    optional_columns: ["sleeps", "features", "connects"],
    telltale_column: "floor",
    is_telltale: is_floor,
  })
}

fn is_floor(cell: Str) -> Bool { cell.to_int() is not none }

// Returns each room with its row, in corridor order.
fn read_rooms(rows: [Row]) -> List<(Room, Row)> {
  claim if succeeds {
    every (room, row) in result {
      is_read_from(row, room) and any source in rows { identical(source, row) }
    }
  }

  claim if succeeds {
    every row in rows {
      any pair in result { identical(pair.1, row) }
    }
  }

  claim if succeeds {
    every later in 0..result.size {
      every earlier in 0..later {
        unicode.name_key(result[earlier].0.number) != unicode.name_key(result[later].0.number)
      }
    }
  }

  if rows.is_empty() {
    fail sheet.Mistake { line: 1, message: "no rooms are listed" }
  }

  var seen = Set<Text>(), listed = List<(Room, Row)>()
  for at, row in rows {
    invariant listed.size == at
      and every i, pair in listed { identical(pair.1, rows[i]) and is_read_from(pair.1, pair.0) }
    invariant every pair in listed { seen.has(unicode.name_key(pair.0.number)) }

    room = read_room(row)
    if not seen.add(unicode.name_key(room.number)) {
      fail row.mistake("room {room.number} is listed twice")
    }

    listed.push((room, row))
  }

  listed.sort_by(((room, _)) => (room.floor, number_order(room.number)))
  listed
}

// Reads the reservations, which have the columns room, arrive and depart, and may have guest.
pub fn reservations(edit into: Hotel, text: Str) {
  claim if succeeds and has_distinct_numbers(old into.rooms) {
    has_booked(old into, into, reservation_rows(text))
  }

  book(edit into, reservation_rows(text))
}

pub fn reservation_rows(text: Str) -> List<Row> {
  sheet.rows(text, sheet.Layout {
    required_columns: ["room", "arrive", "depart"],
    optional_columns: ["guest"],
    telltale_column: "arrive",
    is_telltale: is_date,
  })
}

fn is_date(cell: Str) -> Bool { time.Date.parse(cell) is not none }

fn book(edit into: Hotel, rows: [Row]) {
  claim if succeeds and has_distinct_numbers(old into.rooms) { has_booked(old into, into, rows) }

  directory = Directory(into.rooms)
  for at, row in rows {
    invariant if has_distinct_numbers(old into.rooms) { has_booked(old into, into, rows[..at]) }

    room = directory.find(row.cell("room"), row)
    held = read_reservation(row)
    spec before = into
    spec added = held
    into.rooms[room].reservations.push(held)
    prove room < (old into).rooms.size and is_about(row, (old into).rooms[room])
    proof one_more_row(old into, before, into, rows, at, room, added)
  }
}

fn read_reservation(row: Row) -> Reservation {
  claim if succeeds { has_dates(row, result.span.from, result.span.to) }

  from = read_date(row, "arrive")
  to = read_date(row, "depart")
  if to <= from { fail row.mistake("depart has to be later than arrive") }
  Reservation { span: Span { from, to }, guest: row.cell("guest") }
}

fn read_date(row: Row, column: Str) -> Night {
  date = time.Date.parse(row.cell(column))
    else fail row.mistake("{column} isn't a date such as 2027-01-31")
  date.day_number()
}

fn read_room(row: Row) -> Room {
  claim if succeeds { is_read_from(row, result) }

  number = row.cell("room")
  if number.is_empty() { fail row.mistake("the room has no number") }
  if number.chars.any(char => char.is_unsafe_to_print()) {
    fail row.mistake("the room's number has a character that can't be printed")
  }

  floor = row.cell("floor").to_int() else fail row.mistake("the floor isn't a whole number")
  sleeps = read_headcount(row.cell("sleeps"))
  if sleeps is none and row.has_column("sleeps") {
    fail row.mistake("sleeps isn't a whole number from 1 to 99")
  }

  Room { number, floor, sleeps, features: items(row.cell("features")) }
}

// A door may be listed from either side, or from both.
fn read_doors(rows: [Row], listed: [Room]) -> List<Door> {
  proved require rows.size == listed.size
  claim if succeeds {
    every door in result {
      door.second < listed.size and is_listed(rows, listed, door.first, door.second)
    }
  }

  claim if succeeds and has_distinct_numbers(listed) {
    every room, row in rows {
      every other in 0..listed.size {
        if connects_to(row, listed[other]) { has_door(result, room, other) }
      }
    }
  }

  directory = Directory(listed)
  var ends = Set<(RoomIndex, RoomIndex)>()
  for room, row in rows {
    invariant every (first, second) in ends {
      first < second < listed.size and is_listed(rows, listed, first, second)
    }

    invariant if has_distinct_numbers(listed) { has_ends(ends, rows[..room], listed) }

    numbers = items(row.cell("connects"))
    for at, number in numbers {
      invariant if has_distinct_numbers(listed) { has_ends(ends, rows[..room], listed) }
      invariant if has_distinct_numbers(listed) {
        every named in numbers[..at] {
          every other in 0..listed.size {
            if unicode.name_key(named) == unicode.name_key(listed[other].number) {
              ends.has((min(room, other), max(room, other)))
            }
          }
        }
      }

      invariant every (first, second) in ends {
        first < second < listed.size and is_listed(rows, listed, first, second)
      }

      other = directory.find(number, row)
      if other == room { fail row.mistake("room {number} connects to itself") }
      _ = ends.add((min(room, other), max(room, other)))
    }
  }

  ends.keys().sorted().map(((first, second)) => Door { first, second })
}

fn items(cell: Str) -> List<Text> {
  var found = List<Text>()
  for part in cell.split_in(list_separators) {
    item = unicode.trim(part)
    if not item.is_empty() { found.push(item) }
  }

  found
}

// Compares each run of digits as a number, to give the order 9, 10, 10A, 11, or 1-9, 1-10.
fn number_order(number: Str) -> List<(Text, Int, Text)> {
  key = unicode.name_key(number)
  var parts = List<(Text, Int, Text)>(), rest = key[..]
  while not rest.is_empty() {
    (prefix, from_digits) = unicode.split_prefix_where(rest, char => not char.is_digit())
    (digits, after) = unicode.split_prefix_where(from_digits, char => char.is_digit())
    (_, significant) = unicode.split_prefix_where(digits, char => char == '0')
    parts.push((prefix, significant.size, significant))
    rest = after
  }

  parts
}

// Finds rooms by their numbers, in upper or lower case.
type Directory { by_number: Map<Text, RoomIndex> }

fn Directory.new(listed: [Room]) -> Directory {
  claim every key, index in result.by_number {
    index < listed.size and unicode.name_key(listed[index].number) == key
  }

  var by_number = Map<Text, RoomIndex>()
  for index, room in listed { by_number[unicode.name_key(room.number)] = index }
  Directory { by_number }
}

fn Directory.find(self, number: Str, named_by: Row) -> RoomIndex {
  @by_number.get(unicode.name_key(number))
    else fail named_by.mistake("room \"{number}\" isn't in the room list")
}

// The rest of this file defines the terms that the claims above use.

pub spec fn is_about(row: Row, room: Room) -> Bool {
  unicode.name_key(row.cell("room")) == unicode.name_key(room.number)
}

spec fn has_dates(row: Row, from: Int, to: Int) -> Bool {
  time.Date.parse(row.cell("arrive")) is some(arrive)
    and arrive.day_number() == from
    and time.Date.parse(row.cell("depart")) is some(depart)
    and depart.day_number() == to
}

pub spec fn has_night(row: Row, night: Int) -> Bool {
  time.Date.parse(row.cell("arrive")) is some(arrive)
    and time.Date.parse(row.cell("depart")) is some(depart)
    and arrive.day_number() <= night < depart.day_number()
}

// Each row names a room. A night is taken just if it was before or a row has it, and nothing else
// about the rooms has changed.
pub spec fn has_booked(before: Hotel, after: Hotel, rows: [Row]) -> Bool {
  opaque
  after.doors == before.doors
    and after.rooms.size == before.rooms.size
    and (every row in rows {
      any room in before.rooms { is_about(row, room) }
    })
    and every at, room in before.rooms {
      after.rooms[at].number == room.number
        and after.rooms[at].floor == room.floor
        and after.rooms[at].sleeps == room.sleeps
        and after.rooms[at].features == room.features
        and every night: Int {
          after.rooms[at].is_taken(night)
            == (room.is_taken(night)
              or any row in rows { is_about(row, room) and has_night(row, night) })
        }
    }
}

spec fn is_read_from(row: Row, room: Room) -> Bool {
  room.number == row.cell("room")
    and row.cell("floor").to_int() == room.floor
    and (room.sleeps is not none) == row.has_column("sleeps")
    and (if room.sleeps is some(count) { row.cell("sleeps").parse_digits(10) == count })
    and room.features == items(row.cell("features"))
    and room.reservations.is_empty()
}

// Each row is a room, and each room is a row.
pub spec fn has_listed_rooms(listed: [Room], rows: [Row]) -> Bool {
  (every row in rows {
    any room in listed { is_read_from(row, room) }
  })
    and every room in listed {
      any row in rows { is_read_from(row, room) }
    }
}

spec fn connects_to(row: Row, room: Room) -> Bool {
  any number in items(row.cell("connects")) {
    unicode.name_key(number) == unicode.name_key(room.number)
  }
}

// Here `rows[at]` is the row of the room `listed[at]`.
spec fn is_listed(rows: [Row], listed: [Room], first: Int, second: Int) -> Bool {
  connects_to(rows[first], listed[second]) or connects_to(rows[second], listed[first])
}

spec fn lists_door(rows: [Row], from: Room, to: Room) -> Bool {
  any row in rows { row.cell("room") == from.number and connects_to(row, to) }
}

// The room list gives each door, from one side or the other.
pub spec fn has_only_listed_doors(loaded: Hotel, rows: [Row]) -> Bool {
  every door in loaded.doors {
    lists_door(rows, loaded.rooms[door.first], loaded.rooms[door.second])
      or lists_door(rows, loaded.rooms[door.second], loaded.rooms[door.first])
  }
}

spec fn has_door(doors: [Door], one: Int, other: Int) -> Bool {
  any door in doors {
    door.first == min(one, other) and door.second == max(one, other)
  }
}

pub spec fn has_every_listed_door(loaded: Hotel, rows: [Row]) -> Bool {
  every one, from in loaded.rooms {
    every other, to in loaded.rooms {
      if lists_door(rows, from, to) { has_door(loaded.doors, one, other) }
    }
  }
}
