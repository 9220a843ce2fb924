// What a guest asks for, and how well some legs answer it.
import ./hotel { Hotel }
import ./nights { Night, Span }
import ./places { Leg, Need }
import ./stranded { Outlook }
import ./wishes { Wish }

pub data Request { stay: Span, need: Need, wishes: List<Wish> = [], tonight: Night }

// The first night that's for sale. A stay that's entered late is judged from its own first night.
pub fn Request.first_night(self) -> Night { min(@tonight, @stay.from) }

// Lower is better, and `missed` counts before `stranded`.
pub data Score {
  // One for each night that each wish isn't granted.
  missed: Int = 0,
  // How many more stranded nights the hotel would have. It's negative if the legs fill some.
  stranded: Int = 0,
}

pub fn Score.key(self) -> (Int, Int) { (@missed, @stranded) }

pub fn Score.plus(self, other: Score) -> Score {
  Score { missed: @missed + other.missed, stranded: @stranded + other.stranded }
}

// What `leg` adds to the score of the legs that follow it.
pub fn Request.score(self, hotel: Hotel, leg: Leg, later_legs: [Leg]) -> Score {
  // A leg can't strand a night that's further off than the next two legs.
  outlook = Outlook { hotel, first_night: @first_night(), legs: later_legs.first_items(2) }
  Score {
    missed: leg.span.nights() * @wishes.count(wish => not wish.is_granted_by(leg.place)),
    stranded: outlook.change_from(leg),
  }
}
