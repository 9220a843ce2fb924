// Chooses the places and the mornings for a stay's room changes.
//
// There can be far too many ways to list, so this works backward from the departure, a leg at a
// time, and keeps only the best way to finish from each morning.
import ./hotel { Hotel }
import ./moves
import ./nights { Night, Span }
import ./places { Leg, Place }
import ./request { Request, Score }

// A way to spend the nights from `from` to the end of the stay. `score` is the sum of the legs' own
// scores, so it's only an estimate if two legs share one room of a pair.
pub data Route { from: Night, legs: List<Leg>, score: Score }

// A place, and the route that the party takes when it leaves there.
data Step { place: Place, onward: Route }

// For each place in which a stay with the fewest room changes can begin, returns the best such
// stay.
pub fn best(hotel: Hotel, request: Request) -> List<Route> {
  starts = moves.latest_starts(hotel, request.need, request.stay)
  options = places.all(hotel, request.need)
  var onward: List<Route> = [Route { from: request.stay.to, legs: [], score: Score {} }]
  for leg in reverse 1..starts.size {
    steps = best_steps(hotel, request, options, starts[leg], onward)
    onward = mornings_to_try(hotel, after: starts[leg - 1], latest: starts[leg])
      .filter_map(morning => {
        routes_from(hotel, request, morning, steps).min_by(route => route.score.key())
      })
  }

  first_steps = best_steps(hotel, request, options, request.stay.from, onward)
  routes_from(hotel, request, request.stay.from, first_steps)
}

// Pairs each place that's free on the night `from` with the best onward route that it can reach.
// That route is the best however much earlier the party arrives in the place.
fn best_steps(
  hotel: Hotel,
  request: Request,
  options: [Place],
  from: Night,
  onward: [Route],
) -> List<Step> {
  options.filter_map(place => {
    until = places.free_until(hotel, place, Span { from, to: request.stay.to })
    next = try onward.filter(route => from < route.from <= until).min_by(route => {
      leg = Leg { place: copy place, span: Span { from, to: route.from } }
      score_through(hotel, request, leg, route).key()
    })

    Step { place, onward: next }
  })
}

// Leaves out the steps whose places aren't free from as early as `from`.
fn routes_from(hotel: Hotel, request: Request, from: Night, steps: [Step]) -> List<Route> {
  steps.filter_map(step => {
    leg = Leg { place: step.place, span: Span { from, to: step.onward.from } }
    if places.free_until(hotel, leg.place, leg.span) < leg.span.to { return none }
    Route {
      from,
      legs: [leg] + step.onward.legs,
      score: score_through(hotel, request, leg, step.onward),
    }
  })
}

fn score_through(hotel: Hotel, request: Request, leg: Leg, onward: Route) -> Score {
  request.score(hotel, [leg]).plus(onward.score)
}

// The best morning for a move is the one on which the new room is vacated, or else within two
// nights of the old room's next arrival. Trying only those keeps a stay of any length quick. Later
// mornings come first, so they win ties.
fn mornings_to_try(hotel: Hotel, after: Night, latest: Night) -> List<Night> {
  var mornings = Set<Night>()
  for room in hotel.rooms {
    for held in room.reservations {
      for morning in [held.span.to, held.span.from, held.span.from - 1, held.span.from - 2] {
        if after < morning < latest { _ = mornings.add(morning) }
      }
    }
  }

  [latest] + mornings.keys().sorted().reversed()
}
