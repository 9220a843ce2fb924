// What's printed for the receptionist to enter in the booking system.
import unicode
import ./dates
import ./hotel { Hotel }
import ./places { Leg }

// A table with a row for each reservation to make.
pub fn text(hotel: Hotel, legs: [Leg]) -> Text {
  var rows: List<List<Text>> = [["Room", "Arrive", "Depart", "Nights"]]
  for leg in legs {
    for room in leg.place {
      rows.push([
        hotel.rooms[room].number,
        "{dates.date_of(leg.span.from)}",
        "{dates.date_of(leg.span.to)}",
        "{leg.span.nights()}",
      ])
    }
  }

  unicode.format_table(rows, [:left, :left, :left, :right])
}
