// The hotel's rooms, the doors between them, and when each room is free.
import unicode
import ./nights { Night, Span }

// A position in `Hotel.rooms`.
pub type RoomIndex = Size

// How many people a room sleeps, or a party has.
pub type Headcount = Int where 1 <= it <= 99

pub fn read_headcount(text: Str) -> Headcount? { Headcount.of(try text.parse_digits(10)) }

pub data Reservation { span: Span, guest: Text = "" }

// Reservations are in no order, and may overlap if the hotel has overbooked.
pub data Room {
  number: Text,
  floor: Int,
  sleeps: Headcount? = none,
  features: List<Text> = [],
  reservations: List<Reservation> = [],
}

// A door between two connecting rooms.
pub data Door { first: RoomIndex, second: RoomIndex } where first < second

// The rooms are in corridor order: by floor, and then by number.
pub data Hotel { rooms: List<Room>, doors: List<Door> = [] }
  where every door in doors { door.second < rooms.size }

// No two rooms have the same number, even in a different case.
pub spec fn has_distinct_numbers(listed: [Room]) -> Bool {
  opaque
  every later in 0..listed.size {
    every earlier in 0..later {
      unicode.name_key(listed[earlier].number) != unicode.name_key(listed[later].number)
    }
  }
}

// Someone sleeps here on this night: they've arrived, and don't leave until a later morning.
pub spec fn Room.is_taken(self, night: Int) -> Bool {
  any held in @reservations { held.span.from <= night and night < held.span.to }
}

// The morning on which a guest who arrives for `wanted` has to leave this room. That's the day of
// arrival if its first night is taken, and the day of departure if all its nights are free.
pub fn Room.free_until(self, wanted: Span) -> Night {
  claim wanted.from <= result <= wanted.to
  claim every night in wanted.from..result { not @is_taken(night) }
  claim result == wanted.to or @is_taken(result)

  var until = wanted.to
  for held in @reservations {
    if held.span.to > wanted.from { until = min(until, max(held.span.from, wanted.from)) }
  }

  until
}
