// Finds the offers for a stay, and ranks them.
import ./hotel { Hotel }
import ./moves
import ./places { Leg, Need, Place }
import ./request { Request, Score }
import ./routes

pub data Offer { legs: List<Leg>, score: Score }

pub fn Offer.room_changes(self) -> Int { @legs.size - 1 }

// What holds of any offer, whether it was listed or has had a night added or taken off since.
pub spec fn Offer.is_sound(self, hotel: Hotel, request: Request) -> Bool {
  places.is_stay(hotel, request.need, @legs, request.stay.from, request.stay.to)
    and places.is_in_order(@legs, request.stay.from)
    and request.is_true_score(hotel, @legs, request.stay.from, @score)
    and moves.has_fewest_legs(hotel, request.need, request.stay, @legs.size)
}

// Goes by the legs alone, and doesn't look at the offers' scores.
spec fn may_come_before(hotel: Hotel, request: Request, one: [Leg], other: [Leg]) -> Bool {
  one_misses = request.wishes_missed(one, request.stay.from)
  other_misses = request.wishes_missed(other, request.stay.from)
  one_misses < other_misses
    or (one_misses == other_misses
      and request.nights_stranded(hotel, one) <= request.nights_stranded(hotel, other))
}

spec fn is_as_good(hotel: Hotel, request: Request, one: [Leg], other: [Leg]) -> Bool {
  request.wishes_missed(one, request.stay.from) == request.wishes_missed(other, request.stay.from)
    and request.nights_stranded(hotel, one) == request.nights_stranded(hotel, other)
}

// Returns the offers, best first. Those that tie are in corridor order.
pub fn find(hotel: Hotel, request: Request) -> List<Offer> {
  claim terminates
  claim if succeeds {
    every offer in result { offer.is_sound(hotel, request) }
  }

  // Better matches come first, and among equal matches, those that leave fewer stranded nights.
  claim if succeeds {
    every later in 0..result.size {
      every earlier in 0..later {
        may_come_before(hotel, request, result[earlier].legs, result[later].legs)
      }
    }
  }

  // Spare places only settle what wishes and stranded nights leave tied.
  claim if succeeds {
    every later in 0..result.size {
      every earlier in 0..later {
        if is_as_good(hotel, request, result[earlier].legs, result[later].legs) {
          request.places_spared(hotel, result[earlier].legs)
            <= request.places_spared(hotel, result[later].legs)
        }
      }
    }
  }

  claim if succeeds { not result.is_empty() }
  claim if succeeds {
    every place: Place {
      if places.is_available(hotel, request.need, place, request.stay.from, request.stay.to) {
        any offer in result { offer.legs.size == 1 and offer.legs[0].place == place }
      }
    }
  }

  claim if fails moves.Full(full) {
    request.stay.covers(full.night) and moves.is_full(hotel, request.need, full.night)
  }

  claim if fails moves.Full(full) {
    every night in request.stay.from..full.night { not moves.is_full(hotel, request.need, night) }
  }

  // A party is turned away only if no suitable stay is possible.
  claim if fails {
    every legs: List<Leg> {
      not places.is_stay(hotel, request.need, legs, request.stay.from, request.stay.to)
    }
  } by {
    moves.no_stay_has_a_full_night(hotel, request.need, request.stay)
  }

  routes.best(hotel, request)
    .map(route => Offer { legs: route.legs, score: route.score })
    .sorted_by(offer => offer.score.key())
}

// Makes an offer of legs that didn't come from `find`. Returns none unless they're a suitable stay
// in free rooms, with as few room changes as there can be.
pub fn with_legs(hotel: Hotel, request: Request, legs: [Leg]) -> Offer? {
  claim if result is some(offer) { offer.legs == legs and offer.is_sound(hotel, request) }

  score = try score_stay(hotel, request, legs)
  starts = moves.latest_starts(hotel, request.need, request.stay) catch _ {
    panic("the legs have a place for every night")
  }

  if legs.size > starts.size { return none }
  Offer { legs, score }
}

// Returns none unless the legs cover the stay in order, in places that are suitable and free.
fn score_stay(hotel: Hotel, request: Request, legs: [Leg]) -> Score? {
  claim if result is some(score) {
    places.is_stay(hotel, request.need, legs, request.stay.from, request.stay.to)
      and places.is_in_order(legs, request.stay.from)
      and request.is_true_score(hotel, legs, request.stay.from, score)
  }

  options = places.all(hotel, request.need)
  var score = Score {}, from = request.stay.to
  for at, leg in reverse legs {
    invariant places.is_stay(hotel, request.need, legs[at..], from, request.stay.to)
    invariant places.is_in_order(legs[at..], from)
    invariant request.is_true_score(hotel, legs[at..], from, score)

    if leg.span.from < request.stay.from or leg.span.to != from { return none }
    if not options.has(leg.place) { return none }
    if places.free_until(hotel, leg.place, leg.span) < leg.span.to { return none }
    score = score.plus(request.score(hotel, leg, legs[at + 1..]))
    from = leg.span.from
  }

  if from == request.stay.from { score } else { none }
}

// The room changes that the stay would take without its must-haves, if that would be an
// improvement on `best`, which is the first offer with them.
pub fn changes_without_must_haves(hotel: Hotel, request: Request, best: Offer?) -> Int? {
  if request.need.must_haves.is_empty() { return none }

  relaxed = Need { ..request.need, must_haves: [] }
  starts = moves.latest_starts(hotel, relaxed, request.stay) catch _ { return none }
  changes = starts.size - 1
  if best is some(offer) and offer.room_changes() <= changes { none } else { changes }
}
