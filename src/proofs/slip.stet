// Why joining a kept room's legs into one entry neither adds a night nor loses one.
part of slip

spec fn rooms_in(leg: Leg, night: Int) -> Int {
  if leg.span.from <= night < leg.span.to { leg.place.size } else { 0 }
}

// On each night, the entries have as many rooms as the legs do, and have each of them as often.
// `begun` is the part of one more leg that has been entered.
spec fn has_same_nights(found: [Entry], legs: [Leg], begun: Leg?) -> Bool {
  (every night: Int {
    found.count(entry => entry.span.from <= night < entry.span.to)
      == legs.sum(leg => rooms_in(leg, night))
        + if begun is some(leg) { rooms_in(leg, night) } else { 0 }
  })
    and every room: Int {
      every night: Int {
        found.count(entry => entry.room == room and entry.span.from <= night < entry.span.to)
          == times_held(legs, room, night)
            + if begun is some(leg) { times_in(leg, room, night) } else { 0 }
      }
    }
}

proof fn same_rooms_each_night(hotel: Hotel, need: Need, legs: [Leg]) {
  require every leg in legs { places.suits(hotel, need, leg.place) }
  claim every night: Int {
    legs.sum(leg => rooms_in(leg, night))
      == places.beds_on(legs, night) * places.room_count(need.arrangement)
  }

  if legs.size > 0 { same_rooms_each_night(hotel, need, legs[..legs.size - 1]) }
}
