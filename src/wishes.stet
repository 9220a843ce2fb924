// Something that a guest would like a room to have, or to be without.
import ./hotel { RoomIndex }
import ./places { Place }

// `rooms` are the ones that grant the wish.
pub data Wish { name: Text, rooms: Set<RoomIndex>, is_to_avoid: Bool = false }

// The party shares two connecting rooms, so it has whatever either of them has.
pub fn Wish.is_granted_by(self, place: Place) -> Bool {
  claim result == @is_met_in(place)

  if @is_to_avoid {
    place.all(room => @rooms.has(room))
  } else {
    place.any(room => @rooms.has(room))
  }
}

// One room is enough to have something, and one is enough to spoil being without it.
pub spec fn Wish.is_met_in(self, place: [RoomIndex]) -> Bool {
  has_one_that_grants = any room in place { @rooms.has(room) }
  has_one_that_fails = any room in place { not @rooms.has(room) }
  if @is_to_avoid { not has_one_that_fails } else { has_one_that_grants }
}
