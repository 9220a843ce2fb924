// When a party has to change rooms.
import ./hotel { Hotel }
import ./nights { Night, Span }
import ./places { Need }

// No place is free on this night, so the stay isn't possible even with room changes.
pub data Full { night: Night }

// The first night of each leg, for a party that always takes the place it can keep the longest. No
// stay has fewer legs, and none with as few begins any of them later.
pub fn latest_starts(hotel: Hotel, need: Need, stay: Span) -> List<Night> {
  options = places.all(hotel, need)
  var starts = List<Night>(), night = stay.from
  while night < stay.to {
    rest = Span { from: night, to: stay.to }
    var furthest = night
    for place in options {
      furthest = max(furthest, places.free_until(hotel, place, rest))
    }

    if furthest == night { fail Full { night } }
    starts.push(night)
    night = furthest
  }

  starts
}
