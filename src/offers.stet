// Finds the offers for a stay, and ranks them.
import ./hotel { Hotel }
import ./nights { Night, Span }
import ./places { Leg, Need }
import ./stranded { Outlook }

pub data Request { stay: Span, need: Need, tonight: Night }

// The first night that's for sale. A stay that's entered late is judged from its own first night.
pub fn Request.first_night(self) -> Night { min(@tonight, @stay.from) }

// `stranded` is how many more stranded nights the hotel would have, and may be negative.
pub data Offer { legs: List<Leg>, stranded: Int }

// Returns the offers, best first. Those that tie are in corridor order.
pub fn find(hotel: Hotel, request: Request) -> List<Offer> {
  places.all(hotel, request.need)
    .filter(place => places.free_until(hotel, place, request.stay) == request.stay.to)
    .map(place => rated(hotel, request, [Leg { place, span: request.stay }]))
    .sorted_by(offer => offer.stranded)
}

fn rated(hotel: Hotel, request: Request, take legs: List<Leg>) -> Offer {
  stranded_nights = Outlook { hotel, first_night: request.first_night(), legs }.change()
  Offer { legs, stranded: stranded_nights }
}
