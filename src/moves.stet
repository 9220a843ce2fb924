// When a party has to change rooms.
import ./hotel { Hotel }
import ./nights { Night, Span }
import ./places { Leg, Need, Place }

// No suitable place is free on this night, so the stay isn't possible even with room changes.
pub data Full { night: Night }

pub spec fn is_full(hotel: Hotel, need: Need, night: Int) -> Bool {
  every place: Place {
    if places.suits(hotel, need, place) { not places.is_free(hotel, place, night) }
  }
}

pub proof fn no_stay_has_a_full_night(hotel: Hotel, need: Need, stay: Span) {
  claim every night in stay.from..stay.to {
    every legs: List<Leg> {
      if places.is_stay(hotel, need, legs, stay.from, stay.to) { not is_full(hotel, need, night) }
    }
  }
}

// No leg can have both of these nights.
pub spec fn forces_a_move(hotel: Hotel, need: Need, first: Int, last: Int) -> Bool {
  first < last and every place: Place {
    if places.suits(hotel, need, place) {
      any night in first..=last { not places.is_free(hotel, place, night) }
    }
  }
}

// No suitable stay has fewer legs than `count`.
pub spec fn has_fewest_legs(hotel: Hotel, need: Need, stay: Span, count: Int) -> Bool {
  every other: List<Leg> {
    if places.is_stay(hotel, need, other, stay.from, stay.to) { count <= other.size }
  }
}

// The first night of each leg, for a party that always takes the place it can keep the longest. No
// stay has fewer legs, and none with as few begins any of them later.
pub fn latest_starts(hotel: Hotel, need: Need, stay: Span) -> List<Night> {
  claim if fails Full(full) { stay.covers(full.night) and is_full(hotel, need, full.night) }
  claim if fails Full(full) {
    every night in stay.from..full.night { not is_full(hotel, need, night) }
  }

  claim if succeeds {
    result.size >= 1 and result[0] == stay.from and every start in result { stay.covers(start) }
  }

  claim if succeeds {
    every at in 1..result.size { forces_a_move(hotel, need, result[at - 1], result[at]) }
  }

  claim if succeeds {
    every at in 0..result.size {
      places.has_vacancy(hotel, need, result[at], result.get(at + 1) else stay.to)
    }
  }

  claim if succeeds { has_fewest_legs(hotel, need, stay, result.size) }

  var starts = List<Night>(), night = stay.from
  while night < stay.to {
    // No place is free from the last start through this night, so a move is forced by now.
    invariant if starts.last() is some(last) and night < stay.to {
      forces_a_move(hotel, need, last, night)
    }

    // Each leg so far has a place that's free for all of it.
    invariant every at in 0..starts.size {
      places.has_vacancy(hotel, need, starts[at], starts.get(at + 1) else night)
    }

    furthest = furthest_without_moving(hotel, need, Span { from: night, to: stay.to })
    if furthest == night { fail Full { night } }
    starts.push(night)
    night = furthest
  }

  prove every legs: List<Leg> {
    if places.is_stay(hotel, need, legs, stay.from, stay.to) { legs.size >= starts.size }
  } by {
    no_stay_has_fewer_legs(hotel, need, stay, starts, legs)
  }

  starts
}

// The latest morning until which any one place is free.
fn furthest_without_moving(hotel: Hotel, need: Need, rest: Span) -> Night {
  claim rest.from <= result <= rest.to
  claim if result == rest.from { is_full(hotel, need, rest.from) }
  claim if rest.from < result < rest.to { forces_a_move(hotel, need, rest.from, result) }
  claim result == rest.from or places.has_vacancy(hotel, need, rest.from, result)

  options = places.all(hotel, need)
  var furthest = rest.from
  for at, place in options {
    invariant rest.from <= furthest <= rest.to
    invariant furthest == rest.to or every tried in options[..at] {
      any night in rest.from..=furthest { not places.is_free(hotel, tried, night) }
    }

    furthest = max(furthest, places.free_until(hotel, place, rest))
  }

  furthest
}

// Every stay has a different leg on each of these nights.
pub proof fn no_stay_has_fewer_legs(
  hotel: Hotel,
  need: Need,
  stay: Span,
  starts: [Night],
  legs: [Leg],
) {
  require starts.size >= 1, every start in starts { stay.covers(start) }
  require every at in 1..starts.size { forces_a_move(hotel, need, starts[at - 1], starts[at]) }
  require places.is_stay(hotel, need, legs, stay.from, stay.to)
  claim legs.count(leg => leg.span.from <= starts[starts.size - 1]) >= starts.size

  last = starts[starts.size - 1]
  prove places.beds_on(legs, last) == 1
  if starts.size > 1 {
    before = starts[starts.size - 2]
    no_stay_has_fewer_legs(hotel, need, stay, starts[..starts.size - 1], legs)

    // The leg that has the last night can't have had the one before, so it hasn't been counted yet.
    prove every leg in legs {
      if leg.span.from <= last < leg.span.to { leg.span.from > before }
    }
  }
}
