// Chooses the places and the mornings for a stay's room changes.
//
// There can be far too many ways to list, so this works backward from the departure, a leg at a
// time. Of the ways to finish that look the same to the earlier legs, it keeps only the best.
import ./hotel { Hotel, RoomIndex }
import ./moves
import ./nights { Night, Span }
import ./places { Leg, Place }
import ./request { Request, Score }

// A way to spend the nights from `from` to the end of the stay.
pub data Route { from: Night, legs: List<Leg>, score: Score }

// What tells apart the routes from one morning: certain rooms on their first two nights.
data Opening { first_night: List<RoomIndex>, second_night: List<RoomIndex> = [] }

// For each place in which a stay with the fewest room changes can begin, returns the best such
// stay. They're in corridor order.
pub fn best(hotel: Hotel, request: Request) -> List<Route> {
  claim if succeeds {
    every route in result {
      route.from == request.stay.from and route.is_sound(hotel, request)
    }
  }

  claim if succeeds {
    every route in result {
      moves.has_fewest_legs(hotel, request.need, request.stay, route.legs.size)
    }
  }

  claim if succeeds { not result.is_empty() }
  claim if succeeds {
    every place: Place {
      if places.is_available(hotel, request.need, place, request.stay.from, request.stay.to) {
        any route in result { route.legs.size == 1 and route.begins_in(place) }
      }
    }
  }

  claim if fails moves.Full(full) {
    request.stay.covers(full.night) and moves.is_full(hotel, request.need, full.night)
  }

  claim if fails moves.Full(full) {
    every night in request.stay.from..full.night { not moves.is_full(hotel, request.need, night) }
  }

  starts = moves.latest_starts(hotel, request.need, request.stay)
  var onward: List<Route> = [Route { from: request.stay.to, legs: [], score: Score {} }]
  for leg in reverse 1..starts.size {
    invariant every next in onward { next.legs.size == starts.size - leg }
    invariant any next in onward { next.from == (starts.get(leg) else request.stay.to) }

    mornings = mornings_to_try(hotel, request, after: starts[leg - 1], latest: starts[leg])
    shared = rooms_that_outlast_a_move(hotel, request, starts[max(leg - 2, 0)..=leg])
    onward = one_leg_earlier(hotel, request, mornings, onward, shared)
  }

  one_leg_earlier(hotel, request, [request.stay.from], onward, none)
}

// Tries a new leg in every place, from each morning up to each onward route.
fn one_leg_earlier(
  hotel: Hotel,
  request: Request,
  mornings: [Night],
  onward: [Route],
  shared: Set<RoomIndex>?,
) -> List<Route> {
  proved require every from in mornings { from >= request.stay.from }
  proved require every next in onward { next.is_sound(hotel, request) }
  claim every route in result {
    mornings.has(route.from) and route.extends(hotel, request, onward)
  }

  claim every from in mornings {
    has_every_start(hotel, request, result, from, onward, shared is none)
  }

  var found = List<Route>()
  for from in mornings {
    found.append(best_of_each_opening(routes_from(hotel, request, from, onward), shared))
  }

  found
}

// Every route that begins on the night `from`, and goes on by one of `onward` after one leg.
fn routes_from(hotel: Hotel, request: Request, from: Night, onward: [Route]) -> List<Route> {
  proved require from >= request.stay.from
  proved require every next in onward { next.is_sound(hotel, request) }
  claim every route in result { route.from == from and route.extends(hotel, request, onward) }
  claim has_every_start(hotel, request, result, from, onward, true)

  options = places.all(hotel, request.need)
  var found = List<Route>()
  for at, place in options {
    invariant every tried in options[..at] {
      if can_reach(hotel, request, tried, from, onward) {
        any route in found { route.begins_in(tried) }
      }
    }

    found.append(routes_through(hotel, request, place, from, onward))
  }

  found
}

fn routes_through(
  hotel: Hotel,
  request: Request,
  place: Place,
  from: Night,
  onward: [Route],
) -> List<Route> {
  proved require from >= request.stay.from and places.suits(hotel, request.need, place)
  proved require every next in onward { next.is_sound(hotel, request) }
  claim every route in result {
    route.from == from and route.begins_in(place) and route.extends(hotel, request, onward)
  }

  claim if can_reach(hotel, request, place, from, onward) { not result.is_empty() }

  until = places.free_until(hotel, place, Span { from, to: request.stay.to })
  onward.filter(next => next.from <= until).map(next => {
    next.preceded_by(hotel, request, Leg { place: copy place, span: Span { from, to: next.from } })
  })
}

fn Route.preceded_by(self, hotel: Hotel, request: Request, take leg: Leg) -> Route {
  proved require @is_sound(hotel, request)
  proved require leg.span.from >= request.stay.from
    and leg.span.to == @from
    and places.is_available(hotel, request.need, leg.place, leg.span.from, leg.span.to)
  claim result.is_sound(hotel, request) and result.from == (old leg).span.from
  claim result.legs == [old leg] + @legs

  score = @score.plus(request.score(hotel, leg, @legs))
  Route { from: leg.span.from, legs: [leg] + @legs, score }
}

// Of routes that tie, the first is kept.
fn best_of_each_opening(routes: [Route], shared: Set<RoomIndex>?) -> List<Route> {
  claim every route in result { routes.has(route) }
  claim every route in routes {
    any kept in result { shared is not none or kept.begins_in(route.legs[0].place) }
  }

  var kept = Map<Opening, Route>()
  for at, route in routes {
    invariant every opening, held in kept {
      routes.has(held) and (shared is not none or held.begins_in(opening.first_night))
    }

    invariant every seen in routes[..at] {
      any opening, _ in kept { shared is not none or seen.begins_in(opening.first_night) }
    }

    opening = route.opening(shared)
    if kept.get(opening) is some(rival) and rival.score.key() <= route.score.key() { continue }
    kept[opening] = route
  }

  kept.values()
}

// What an earlier leg strands depends on a route only if that has one of the same rooms within two
// nights. `shared` has the rooms for which that can happen. It's none if there's no earlier leg,
// and then each first place is an offer of its own.
fn Route.opening(self, shared: Set<RoomIndex>?) -> Opening {
  rooms = shared else return Opening { first_night: @legs[0].place }
  Opening {
    first_night: @rooms_on(@from).filter(room => rooms.has(room)),
    second_night: @rooms_on(@from + 1).filter(room => rooms.has(room)),
  }
}

fn Route.rooms_on(self, night: Int) -> [RoomIndex] {
  if @legs.first_where(leg => leg.span.covers(night)) is some(leg) { leg.place } else { [] }
}

// The rooms that are still free when the next leg has to start. Only one room of a pair can be, or
// there would be no need to move.
fn rooms_that_outlast_a_move(hotel: Hotel, request: Request, starts: [Night]) -> Set<RoomIndex> {
  var found = Set<RoomIndex>()
  for at in 1..starts.size {
    rest = Span { from: starts[at - 1], to: request.stay.to }
    for place in places.all(hotel, request.need) {
      if places.free_until(hotel, place, rest) == rest.from { continue }
      found.extend(place.filter(room => hotel.rooms[room].free_until(rest) > starts[at]))
    }
  }

  found
}

// The best morning for a move is the one on which the new room is vacated, or else within two
// nights of the old room's next arrival. A move that saves spare places is as early as it can be
// without stranding a night, so that may also be up to two nights after the new room is vacated.
// Trying only those keeps a stay of any length quick. Later mornings come first, so they win ties.
fn mornings_to_try(hotel: Hotel, request: Request, after: Night, latest: Night) -> List<Night> {
  claim result.has(latest) and every morning in result { morning == latest or morning > after }

  longest_wait = if request.need.guests is none { 0 } else { 2 }
  var mornings = Set<Night>()
  for room in hotel.rooms {
    invariant every found in mornings { found > after }

    for held in room.reservations {
      for morning in held.span.to..=held.span.to + longest_wait {
        if after < morning < latest { _ = mornings.add(morning) }
      }

      for morning in held.span.from - 2..=held.span.from {
        if after < morning < latest { _ = mornings.add(morning) }
      }
    }
  }

  [latest] + mornings.keys().sorted().reversed()
}

// The rest of this file defines the terms that the claims above use.

pub spec fn Route.is_sound(self, hotel: Hotel, request: Request) -> Bool {
  request.stay.from <= @from <= request.stay.to
    and places.is_stay(hotel, request.need, @legs, @from, request.stay.to)
    and places.is_in_order(@legs, @from)
    and request.is_true_score(hotel, @legs, @from, @score)
}

pub spec fn Route.begins_in(self, place: [RoomIndex]) -> Bool {
  @legs.size > 0 and @legs[0].place == place
}

spec fn can_reach(
  hotel: Hotel,
  request: Request,
  place: [RoomIndex],
  from: Int,
  onward: [Route],
) -> Bool {
  any next in onward {
    places.is_available(hotel, request.need, place, from, next.from)
  }
}

spec fn Route.extends(self, hotel: Hotel, request: Request, onward: [Route]) -> Bool {
  @is_sound(hotel, request) and any next in onward { @legs.size == next.legs.size + 1 }
}

// If a route can begin on the night `from`, one of these does. With `by_place`, that's so for each
// place that it can begin in.
spec fn has_every_start(
  hotel: Hotel,
  request: Request,
  routes: [Route],
  from: Int,
  onward: [Route],
  by_place: Bool,
) -> Bool {
  every place: Place {
    if can_reach(hotel, request, place, from, onward) {
      any route in routes {
        route.from == from and (not by_place or route.begins_in(place))
      }
    }
  }
}
