// Joins the proofs of the loader, the search, the interface's state and the slip, so that each
// one's claims are known to be all that the next one needs. Nothing here is built into the program.
part of main

// The slip has one room or one pair for each night between the dates that were typed, and no
// others.
pub proof fn slip_covers_the_typed_stay(state: App) {
  claim if state.chosen is some(offer) and slip.lines(state.desk.hotel, offer.legs) returns lines {
    dates.read_stay(state.form.arrive, state.form.depart, state.desk.tonight) returns stay
      and slip.covers(lines, state.form.arrangement, stay)
  }

  if state.chosen is some(offer) and state.outcome is :found(results) {
    request = results.request
    slip.covers_each_night_once(state.desk.hotel, request.need, request.stay, offer.legs)
  }
}

// On each night of each offer that's listed, the party has all that was typed in Must have, and a
// place to sleep for as many as were typed in Guests.
pub proof fn offers_suit_the_typed_party(state: App) {
  claim if state.outcome is :found(results) {
    reading = Reading(state.desk.catalog, state.form.must_have)
    reading.unknown_words.is_empty()
      and reading.pieced_items.is_empty()
      and every offer in results.offers {
        every leg in offer.legs {
          every must_have in reading.wishes { must_have.is_met_in(leg.place) }
        }
      }
  }

  claim if state.outcome is :found(results) and not state.form.guests.is_blank() {
    state.form.guests.trim().parse_digits(10) is some(guests) and every offer in results.offers {
      every leg in offer.legs { places.sleeps_in(state.desk.hotel, leg.place) >= guests }
    }
  }
}

// No line of the slip has a room on a night that a row of the reservations has it.
pub proof fn slip_never_double_books(empty: Hotel, rows: [sheet.Row], state: App) {
  // These are what `load.rooms` and `load.reservations` claim.
  require hotel.has_distinct_numbers(empty.rooms), load.has_booked(empty, state.desk.hotel, rows)
  claim if state.chosen is some(offer) and slip.lines(state.desk.hotel, offer.legs) returns lines {
    every room in empty.rooms {
      every night: Int {
        if any row in rows { load.is_about(row, room) and load.has_night(row, night) } {
          every line in lines { not slip.books(line, room.number, night) }
        }
      }
    }
  }

  if state.chosen is some(offer) and state.outcome is :found(results) {
    building = state.desk.hotel
    prove every at, room in empty.rooms {
      every night: Int {
        if any row in rows { load.is_about(row, room) and load.has_night(row, night) } {
          building.rooms[at].is_taken(night)
        }
      }
    }

    slip.books_no_taken_night(building, results.request.need, results.request.stay, offer.legs)
  }
}
