// What's printed for the receptionist to enter in the booking system.
import time
import unicode
import ./dates
import ./hotel { Hotel, RoomIndex, has_distinct_numbers }
import ./nights { Night, Span }
import ./places { Arrangement, Leg, Need }

part proofs/slip

// One reservation to make.
data Entry { room: RoomIndex, span: Span }

// A room that a pair keeps through a move is one reservation, so that nobody is checked out of it.
fn entries(legs: [Leg]) -> List<Entry> {
  claim has_same_nights(result, legs, none)

  var found = List<Entry>()
  for legs_done, leg in legs {
    invariant has_same_nights(found, legs[..legs_done], none)

    for rooms_done, room in leg.place {
      invariant has_same_nights(found, legs[..legs_done], Leg {
        place: leg.place[..rooms_done],
        span: leg.span,
      })

      if found.find_where(entry => entry.room == room and entry.span.to == leg.span.from)
          is some(at) {
        found[at].span.to = leg.span.to
      } else {
        found.push(Entry { room, span: leg.span })
      }
    }
  }

  found
}

fn line_for(hotel: Hotel, entry: Entry) -> List<Text> {
  claim entry.room < hotel.rooms.size
    and says(result, hotel.rooms[entry.room].number, entry.span.from, entry.span.to)

  [
    hotel.rooms[entry.room].number,
    "{dates.date_of(entry.span.from)}",
    "{dates.date_of(entry.span.to)}",
    "{entry.span.nights()}",
  ]
}

// The cells below the headings.
pub fn lines(hotel: Hotel, legs: [Leg]) -> List<List<Text>> {
  claim every line in result { is_well_formed(hotel, line) }
  claim if has_distinct_numbers(hotel.rooms) {
    every at, room in hotel.rooms {
      every night: Int {
        result.count(line => books(line, room.number, night)) == times_held(legs, at, night)
      }
    }
  }

  claim every night: Int {
    result.count(line => has_night(line, night)) == legs.sum(leg => rooms_in(leg, night))
  }

  entries(legs).map(entry => line_for(hotel, entry))
}

// A stay's slip books one room or one pair for each of its nights, and nothing for any other.
pub proof fn covers_each_night_once(hotel: Hotel, need: Need, stay: Span, legs: [Leg]) {
  require places.is_stay(hotel, need, legs, stay.from, stay.to)
  claim if lines(hotel, legs) returns cells { covers(cells, need.arrangement, stay) }

  same_rooms_each_night(hotel, need, legs)
}

pub proof fn books_no_taken_night(hotel: Hotel, need: Need, stay: Span, legs: [Leg]) {
  require has_distinct_numbers(hotel.rooms), places.is_stay(hotel, need, legs, stay.from, stay.to)
  claim if lines(hotel, legs) returns cells {
    every room in hotel.rooms {
      every night: Int {
        every line in cells {
          not (books(line, room.number, night) and room.is_taken(night))
        }
      }
    }
  }

  prove every at, room in hotel.rooms {
    every night: Int {
      if room.is_taken(night) { times_held(legs, at, night) == 0 }
    }
  }
}

pub fn text(hotel: Hotel, legs: [Leg]) -> Text {
  headings: List<Text> = ["Room", "Arrive", "Depart", "Nights"]
  unicode.format_table([headings] + lines(hotel, legs), [:left, :left, :left, :right])
}

// A night on which the slip would book a room that's taken.
pub data Clash { room: RoomIndex, night: Night }

// The earliest one, and of two on that night, the one that's first on the slip.
pub fn first_clash(hotel: Hotel, legs: [Leg]) -> Clash? {
  claim if result is some(clash) { is_clash(hotel, legs, clash.room, clash.night) }
  claim every room in 0..hotel.rooms.size {
    every night: Int {
      if is_clash(hotel, legs, room, night) { result is some(clash) and clash.night <= night }
    }
  }

  entries(legs)
    .filter_map(entry => {
      night = hotel.rooms[entry.room].free_until(entry.span)
      if night < entry.span.to { Clash { room: entry.room, night } } else { none }
    })
    .min_by(clash => clash.night)
}

spec fn is_clash(hotel: Hotel, legs: [Leg], room: Int, night: Int) -> Bool {
  0 <= room < hotel.rooms.size
    and times_held(legs, room, night) > 0
    and hotel.rooms[room].is_taken(night)
}

// The rest of this file says how the booking system would read a line, for claims.

spec fn day_in(cell: [u8]) -> Int? {
  if time.parsed_date(cell) is some(date) { time.epoch_day(date) } else { none }
}

spec fn says(line: [Text], number: Str, from: Int, to: Int) -> Bool {
  line.size == 4
    and line[0] == number
    and day_in(line[1]) == from
    and day_in(line[2]) == to
    and parsed_int(line[3]) == to - from
}

spec fn is_well_formed(hotel: Hotel, line: [Text]) -> Bool {
  line.size == 4
    and day_in(line[1]) is some(from)
    and day_in(line[2]) is some(to)
    and from < to
    and any room in hotel.rooms { says(line, room.number, from, to) }
}

pub spec fn has_night(line: [Text], night: Int) -> Bool {
  line.size == 4
    and day_in(line[1]) is some(from)
    and day_in(line[2]) is some(to)
    and from <= night < to
}

pub spec fn books(line: [Text], number: Str, night: Int) -> Bool {
  has_night(line, night) and line[0] == number
}

pub spec fn covers(cells: [List<Text>], arrangement: Arrangement, stay: Span) -> Bool {
  every night: Int {
    cells.count(line => has_night(line, night))
      == if stay.from <= night < stay.to { places.room_count(arrangement) } else { 0 }
  }
}

pub spec fn times_held(legs: [Leg], room: Int, night: Int) -> Int {
  legs.sum(leg => times_in(leg, room, night))
}

spec fn times_in(leg: Leg, room: Int, night: Int) -> Int {
  if leg.span.from <= night < leg.span.to { leg.place.count(held => held == room) } else { 0 }
}
