// What's printed for the receptionist to enter in the booking system.
import unicode
import ./dates
import ./hotel { Hotel, RoomIndex }
import ./nights { Span }
import ./places { Leg }

// One reservation to make.
data Entry { room: RoomIndex, span: Span }

// A room that a pair keeps through a move is one reservation, so that nobody is checked out of it.
fn entries(legs: [Leg]) -> List<Entry> {
  var found = List<Entry>()
  for leg in legs {
    for room in leg.place {
      if found.find_where(entry => entry.room == room and entry.span.to == leg.span.from)
          is some(at) {
        found[at].span.to = leg.span.to
      } else {
        found.push(Entry { room, span: leg.span })
      }
    }
  }

  found
}

pub fn text(hotel: Hotel, legs: [Leg]) -> Text {
  var rows: List<List<Text>> = [["Room", "Arrive", "Depart", "Nights"]]
  for entry in entries(legs) {
    rows.push([
      hotel.rooms[entry.room].number,
      "{dates.date_of(entry.span.from)}",
      "{dates.date_of(entry.span.to)}",
      "{entry.span.nights()}",
    ])
  }

  unicode.format_table(rows, [:left, :left, :left, :right])
}
