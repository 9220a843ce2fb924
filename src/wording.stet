// Puts offers into words.
import ./hotel { Hotel, Room }
import ./offers { Offer }
import ./places { Place }
import ./request { Request }

// As in "101: floor 1, sleeps 2, shower".
pub fn room_facts(room: Room) -> Text {
  var facts: List<Text> = ["floor {room.floor}"]
  if room.sleeps is some(count) { facts.push("sleeps {count}") }
  "{room.number}: {(facts + room.features).join(", ")}"
}

// As in "301+302".
pub fn place(hotel: Hotel, rooms: Place) -> Text {
  rooms.map(room => hotel.rooms[room].number).join("+")
}

// As in "301", or with the nights in each place if there are several: "301 (2) > 204 (1)".
pub fn route(hotel: Hotel, offer: Offer) -> Text {
  if offer.legs is [only] { return place(hotel, only.place) }
  offer.legs.map(leg => "{place(hotel, leg.place)} ({leg.span.nights()})").join(" > ")
}

// The wishes that the offer doesn't grant, with the number of nights if it's only some of them.
pub fn lacks(request: Request, offer: Offer) -> Text {
  request.wishes
    .filter_map(wish => {
      nights =
        offer.legs.sum(leg => if wish.is_granted_by(leg.place) { 0 } else { leg.span.nights() })
      if nights == 0 { return none }
      if nights == request.stay.nights() { copy wish.name } else { "{wish.name} ({nights})" }
    })
    .join(", ")
}

pub fn stranded(offer: Offer) -> Text {
  match offer.score.stranded.sign() {
    0 => "none"
    1 => offer.score.stranded.with_noun("night", "nights")
    else => "fills {-offer.score.stranded}"
  }
}

pub fn features(hotel: Hotel, offer: Offer) -> Text {
  var listed = Set<Text>()
  for leg in offer.legs {
    for room in leg.place { listed.extend(hotel.rooms[room].features) }
  }

  listed.keys().join(", ")
}
