// Finds the offers for a stay, and ranks them.
import ./hotel { Hotel }
import ./nights { Night, Span }
import ./places { Leg, Need }
import ./stranded { Outlook }
import ./wishes { Wish }

pub data Request { stay: Span, need: Need, wishes: List<Wish> = [], tonight: Night }

// The first night that's for sale. A stay that's entered late is judged from its own first night.
pub fn Request.first_night(self) -> Night { min(@tonight, @stay.from) }

pub data Offer {
  legs: List<Leg>,
  // One for each night that each wish isn't granted.
  missed: Int,
  // How many more stranded nights the hotel would have. It's negative if the offer fills some.
  stranded: Int,
}

// Lower is better.
fn Offer.rank(self) -> (Int, Int) { (@missed, @stranded) }

// Returns the offers, best first. Those that tie are in corridor order.
pub fn find(hotel: Hotel, request: Request) -> List<Offer> {
  places.all(hotel, request.need)
    .filter(place => places.free_until(hotel, place, request.stay) == request.stay.to)
    .map(place => rated(hotel, request, [Leg { place, span: request.stay }]))
    .sorted_by(offer => offer.rank())
}

fn rated(hotel: Hotel, request: Request, take legs: List<Leg>) -> Offer {
  missed = legs.sum(leg => {
    leg.span.nights() * request.wishes.count(wish => not wish.is_granted_by(leg.place))
  })

  stranded_nights = Outlook { hotel, first_night: request.first_night(), legs }.change()
  Offer { legs, missed, stranded: stranded_nights }
}
