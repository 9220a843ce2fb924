// Why adding a row's reservation to the room that it names keeps `has_booked` true.
part of load

proof fn one_more_row(
  first: Hotel,
  before: Hotel,
  after: Hotel,
  rows: [Row],
  at: Int,
  room: Int,
  held: Reservation,
) {
  require 0 <= at < rows.size, 0 <= room < first.rooms.size, room < before.rooms.size
  require is_about(rows[at], first.rooms[room]), has_dates(rows[at], held.span.from, held.span.to)
  require after.doors == before.doors, after.rooms.size == before.rooms.size
  require every other, listed in before.rooms {
    after.rooms[other].number == listed.number
      and after.rooms[other].floor == listed.floor
      and after.rooms[other].sleeps == listed.sleeps
      and after.rooms[other].features == listed.features
      and after.rooms[other].reservations
        == if other == room { listed.reservations + [held] } else { listed.reservations }
  }

  claim if has_distinct_numbers(first.rooms) and has_booked(first, before, rows[..at]) {
    has_booked(first, after, rows[..at + 1])
  }

  if has_distinct_numbers(first.rooms) and has_booked(first, before, rows[..at]) {
    row = rows[at]
    prove every other, listed in first.rooms { is_about(row, listed) == (other == room) } by {
      cases other < room
    }

    prove every night: Int {
      has_night(row, night) == (held.span.from <= night < held.span.to)
    }

    prove every other, listed in before.rooms {
      every night: Int {
        after.rooms[other].is_taken(night)
          == (listed.is_taken(night) or (other == room and has_night(row, night)))
      }
    }
  }
}

spec fn has_ends(ends: Set<(RoomIndex, RoomIndex)>, rows: [Row], listed: [Room]) -> Bool {
  every room, row in rows {
    every other in 0..listed.size {
      if connects_to(row, listed[other]) {
        any (first, second) in ends { first == min(room, other) and second == max(room, other) }
      }
    }
  }
}
