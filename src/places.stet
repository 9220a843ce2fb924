// Where a party can sleep, and when.
import ./hotel { Headcount, Hotel, RoomIndex }
import ./nights { Night, Span }
import ./wishes { Wish }

pub table Arrangement | title: Str {
  one_room            | "one room"
  connecting          | "two connecting"
}

// What a party can't do without.
pub data Need { arrangement: Arrangement, must_haves: List<Wish> = [], guests: Headcount? = none }

// Whether there are must-haves or guests, so that a free room may not be suitable.
pub fn Need.is_particular(self) -> Bool { not @must_haves.is_empty() or @guests is not none }

// The rooms that a party has at one time.
pub type Place = List<RoomIndex>

// A stretch of a stay with no room change in it.
pub data Leg { place: Place, span: Span }

pub spec fn room_count(arrangement: Arrangement) -> Int {
  match arrangement {
    :one_room => 1
    :connecting => 2
  }
}

pub spec fn suits(hotel: Hotel, need: Need, place: [RoomIndex]) -> Bool {
  is_arranged(hotel, need.arrangement, place) and meets(hotel, need, place)
}

spec fn meets(hotel: Hotel, need: Need, place: [RoomIndex]) -> Bool {
  (every must_have in need.must_haves { must_have.is_met_in(place) })
    and if need.guests is some(guests) { sleeps_in(hotel, place) >= guests }
}

spec fn is_arranged(hotel: Hotel, arrangement: Arrangement, place: [RoomIndex]) -> Bool {
  match arrangement {
    :one_room => place.size == 1 and place[0] < hotel.rooms.size
    :connecting => place.size == 2
      and any door in hotel.doors { door.first == place[0] and door.second == place[1] }
  }
}

// A room isn't counted on for anyone unless it's listed as sleeping them.
pub spec fn sleeps_in(hotel: Hotel, place: [RoomIndex]) -> Int {
  place.sum(room => hotel.rooms.get(room)?.sleeps else 0)
}

// How many people the place sleeps.
pub fn capacity(hotel: Hotel, place: Place) -> Int {
  claim result == sleeps_in(hotel, place)

  place.sum(room => Int(hotel.rooms[room].sleeps else panic("guests need a sleeps column")))
}

// Lists the places that suit this need, in corridor order.
pub fn all(hotel: Hotel, need: Need) -> List<Place> {
  claim every place: Place { result.has(place) == suits(hotel, need, place) }

  var found = all_arranged(hotel, need.arrangement)
  found.retain(place => is_usable(hotel, need, place))
  found
}

fn is_usable(hotel: Hotel, need: Need, place: Place) -> Bool {
  claim result == meets(hotel, need, place)

  if need.guests is some(guests) and capacity(hotel, place) < guests { return false }
  need.must_haves.all(must_have => must_have.is_granted_by(place))
}

fn all_arranged(hotel: Hotel, arrangement: Arrangement) -> List<Place> {
  claim every place: Place { result.has(place) == is_arranged(hotel, arrangement, place) }

  match arrangement {
    :one_room => List.filled_by(hotel.rooms.size, room => [room])
    :connecting => hotel.doors.map(door => [door.first, door.second])
  }
}

// Every room of the place exists, and nobody has it on this night.
pub spec fn is_free(hotel: Hotel, place: [RoomIndex], night: Int) -> Bool {
  every room in place {
    room < hotel.rooms.size and not hotel.rooms[room].is_taken(night)
  }
}

// The first night of `wanted` on which any room of the place is taken, or else the day of
// departure.
pub fn free_until(hotel: Hotel, place: Place, wanted: Span) -> Night {
  claim wanted.from <= result <= wanted.to
  claim every night in wanted.from..result { is_free(hotel, place, night) }
  claim result == wanted.to or not is_free(hotel, place, result)

  var until = wanted.to
  for room in place { until = min(until, hotel.rooms[room].free_until(wanted)) }
  until
}

pub spec fn is_available(hotel: Hotel, need: Need, place: [RoomIndex], from: Int, to: Int) -> Bool {
  suits(hotel, need, place) and every night in from..to { is_free(hotel, place, night) }
}

pub spec fn has_vacancy(hotel: Hotel, need: Need, from: Int, to: Int) -> Bool {
  from < to and any place: Place { is_available(hotel, need, place, from, to) }
}

pub spec fn beds_on(legs: [Leg], night: Int) -> Int {
  legs.count(leg => leg.span.from <= night and night < leg.span.to)
}

// The party has this room on this night.
pub spec fn is_held(legs: [Leg], room: Int, night: Int) -> Bool {
  any leg in legs {
    leg.span.from <= night and night < leg.span.to and any held in leg.place { held == room }
  }
}

// The legs cover each of these nights exactly once, and no other, in places that are free.
pub spec fn is_stay(hotel: Hotel, need: Need, legs: [Leg], from: Int, to: Int) -> Bool {
  (every leg in legs {
    is_available(hotel, need, leg.place, leg.span.from, leg.span.to)
  })
    and every night: Int {
      beds_on(legs, night) == if from <= night < to { 1 } else { 0 }
    }
}

// Each leg begins on the morning that the one before it ends.
pub spec fn is_in_order(legs: [Leg], from: Int) -> Bool {
  every at, leg in legs {
    leg.span.from == if at == 0 { from } else { legs[at - 1].span.to }
  }
}

pub proof fn later_legs_begin_later(legs: [Leg], from: Int) {
  require is_in_order(legs, from)
  claim every at, leg in legs { leg.span.from >= from + at }

  if legs.size > 0 { later_legs_begin_later(legs[..legs.size - 1], from) }
}

pub proof fn last_leg_ends_the_stay(hotel: Hotel, need: Need, legs: [Leg], stay: Span) {
  require is_stay(hotel, need, legs, stay.from, stay.to), is_in_order(legs, stay.from)
  claim legs.size > 0 and legs[legs.size - 1].span.to == stay.to

  prove beds_on(legs, stay.to - 1) == 1
  prove beds_on(legs, legs[legs.size - 1].span.to - 1) > 0
}
