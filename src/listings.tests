// Searches for tonight in a hotel that's given by its rooms' features. The rooms are 101, 102 and
// so on, all on floor 1, and each connects to the next.
import ./app { App, Desk, Form }
import ./hotel { Door, Hotel, Room }
import ./wording

// Each of `cells` is one room's features, with semicolons between them.
pub fn listed(cells: [Text]) -> Desk {
  rooms = List.filled_by(cells.size, at => Room {
    number: "{101 + at}",
    floor: 1,
    features: cells[at].split(';').filter(name => name != "").map(name => copy name),
  })

  doors = List.filled_by(cells.size - 1, first => Door { first, second: first + 1 })
  Desk(Hotel { rooms, doors }, 0)
}

// The offers in order, each with a * for each wish that it misses, or else why the search stopped.
pub fn answer(desk: Desk, form: Form) -> Text {
  var state = App(desk)
  state.fill_in(desk, form)
  match state.outcome {
    :unreadable(problem) => problem.message()
    :found(results) => results.offers
      .map(offer => "{wording.route(desk.hotel, offer)}{"*".repeat(offer.score.missed)}")
      .join(" ")
  }
}

pub fn wishing(desk: Desk, features: Str) -> Text { answer(desk, Form { features }) }
pub fn requiring(desk: Desk, must_have: Str) -> Text { answer(desk, Form { must_have }) }
