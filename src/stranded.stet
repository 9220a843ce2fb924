// Stranded nights: a room's single empty nights, which can only be sold to someone who wants
// exactly that one.
import ./hotel { Hotel, RoomIndex }
import ./nights { Night }
import ./places { Leg }

// The hotel as it would be if `legs` were booked too. Nights before `first_night` have gone, so
// they can't be sold, and can't be stranded either.
pub data Outlook { hotel: read Hotel, first_night: Night, legs: [Leg] }

pub fn Outlook.is_offered(self, room: RoomIndex, night: Int) -> Bool {
  @legs.any(leg => leg.span.covers(night) and leg.place.has(room))
}

fn Outlook.is_for_sale(self, room: RoomIndex, night: Int) -> Bool {
  night >= @first_night
    and not @is_offered(room, night)
    and not @hotel.rooms[room].reservations.any(held => held.span.covers(night))
}

fn Outlook.is_stranded(self, room: RoomIndex, night: Int) -> Bool {
  @is_for_sale(room, night)
    and not @is_for_sale(room, night - 1)
    and not @is_for_sale(room, night + 1)
}

// Returns 1 if the legs strand this night, -1 if it was stranded and they fill it, and otherwise 0.
pub fn Outlook.change_on(self, room: RoomIndex, night: Int) -> Int {
  as_it_is = Outlook { ..self, legs: [] }
  Int(@is_stranded(room, night)) - Int(as_it_is.is_stranded(room, night))
}

// How many more stranded nights the hotel would have. The legs' nights have to be free.
pub fn Outlook.change(self) -> Int {
  // A leg can only strand the nights on either side of it, and only fill its first.
  var affected = Set<(RoomIndex, Int)>()
  for leg in @legs {
    for room in leg.place {
      affected.extend([(room, leg.span.from - 1), (room, leg.span.from), (room, leg.span.to)])
    }
  }

  affected.keys().sum(((room, night)) => @change_on(room, night))
}
