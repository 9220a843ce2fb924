// Finds the offers for a stay, and ranks them.
import ./hotel { Hotel }
import ./places { Leg }
import ./request { Request, Score }
import ./routes

pub data Offer { legs: List<Leg>, score: Score }

pub fn Offer.room_changes(self) -> Int { @legs.size - 1 }

// Returns the offers, best first. Those that tie are in corridor order.
pub fn find(hotel: Hotel, request: Request) -> List<Offer> {
  routes.best(hotel, request)
    .map(route => Offer { legs: route.legs, score: route.score })
    .sorted_by(offer => offer.score.key())
}
