// Stranded nights: a room's single empty nights, which can only be sold to someone who wants
// exactly that one.
import ./hotel { Hotel, RoomIndex }
import ./nights { Night, Span }
import ./places { Leg }

part proofs/stranded

// The hotel as it would be if `legs` were booked too. Nights before `first_night` have gone, so
// they can't be sold, and can't be stranded either.
pub data Outlook { hotel: read Hotel, first_night: Night, legs: [Leg] }

pub fn Outlook.is_offered(self, room: RoomIndex, night: Int) -> Bool {
  claim result == places.is_held(@legs, room, night)

  @legs.any(leg => leg.span.covers(night) and leg.place.has(room))
}

fn Outlook.is_for_sale(self, room: RoomIndex, night: Int) -> Bool {
  claim result == can_be_sold(@hotel, @first_night, @legs, room, night)

  night >= @first_night
    and not @is_offered(room, night)
    and not @hotel.rooms[room].reservations.any(held => held.span.covers(night))
}

fn Outlook.is_stranded(self, room: RoomIndex, night: Int) -> Bool {
  @is_for_sale(room, night)
    and not @is_for_sale(room, night - 1)
    and not @is_for_sale(room, night + 1)
}

// The night isn't stranded now, but would be with the legs.
pub fn Outlook.strands(self, room: RoomIndex, night: Int) -> Bool {
  claim result
    == (is_single(@hotel, @first_night, @legs, room, night)
      and not is_single(@hotel, @first_night, [], room, night))

  as_it_is = Outlook { ..self, legs: [] }
  @is_stranded(room, night) and not as_it_is.is_stranded(room, night)
}

// How many more stranded nights the hotel would have with this leg too. Its nights have to be for
// sale.
pub fn Outlook.change_from(self, leg: Leg) -> Int {
  claim result == leg.place.sum(room => change_at_ends(@hotel, @first_night, @legs, room, leg.span))

  Span { from, to } = leg.span
  leg.place.sum(room => {
    strands_night_before = @is_for_sale(room, from - 1) and not @is_for_sale(room, from - 2)
    strands_night_after = @is_for_sale(room, to) and not @is_for_sale(room, to + 1)
    Int(strands_night_before) + Int(strands_night_after) - Int(@is_stranded(room, from))
  })
}

// The rest of this file says what a stranded night is, for claims. It calls none of the code above.

spec fn can_be_sold(hotel: Hotel, first_night: Int, legs: [Leg], room: Int, night: Int) -> Bool {
  night >= first_night
    and 0 <= room < hotel.rooms.size
    and not hotel.rooms[room].is_taken(night)
    and not places.is_held(legs, room, night)
}

spec fn is_single(hotel: Hotel, first_night: Int, legs: [Leg], room: Int, night: Int) -> Bool {
  can_be_sold(hotel, first_night, legs, room, night)
    and not can_be_sold(hotel, first_night, legs, room, night - 1)
    and not can_be_sold(hotel, first_night, legs, room, night + 1)
}

spec fn count_in_room(hotel: Hotel, first_night: Int, legs: [Leg], room: Int) -> Int {
  range_list(first_night, nights.last_date + 1)
    .count(night => is_single(hotel, first_night, legs, room, night))
}

// The stranded nights that there would be in all the rooms, on all dates, with these legs booked.
pub spec fn count_in_hotel(hotel: Hotel, first_night: Int, legs: [Leg]) -> Int {
  opaque
  range_list(0, hotel.rooms.size).sum(room => count_in_room(hotel, first_night, legs, room))
}
