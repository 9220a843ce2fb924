// What a guest asks for, and how well some legs answer it.
import ./hotel { Hotel }
import ./nights { Night, Span }
import ./places { Leg, Need }
import ./stranded { Outlook }
import ./wishes { Wish }

part proofs/request

pub data Request { stay: Span, need: Need, wishes: List<Wish> = [], tonight: Night }

// The first night that's for sale. A stay that's entered late is judged from its own first night.
pub fn Request.first_night(self) -> Night { min(@tonight, @stay.from) }

// Lower is better, and each field counts before the next.
pub data Score {
  // One for each night that each wish isn't granted.
  missed: Int = 0,
  // How many more stranded nights the hotel would have. It's negative if the legs fill some.
  stranded: Int = 0,
  // One for each night that each sleeping place is left over. It's 0 unless the guests are given.
  spare: Int = 0,
}

pub fn Score.key(self) -> (Int, Int, Int) { (@missed, @stranded, @spare) }

pub fn Score.plus(self, other: Score) -> Score {
  Score {
    missed: @missed + other.missed,
    stranded: @stranded + other.stranded,
    spare: @spare + other.spare,
  }
}

// What `leg` adds to the score of the legs that follow it.
pub fn Request.score(self, hotel: Hotel, leg: Leg, later_legs: [Leg]) -> Score {
  proved require @can_precede(hotel, leg, later_legs)
  claim result.missed
    == @wishes_missed([leg] + later_legs, leg.span.from) - @wishes_missed(later_legs, leg.span.to)
  claim result.stranded
    == @nights_stranded(hotel, [leg] + later_legs) - @nights_stranded(hotel, later_legs)
  claim result.spare
    == @places_spared(hotel, [leg] + later_legs) - @places_spared(hotel, later_legs)

  proof missed_in_first_leg(self, leg, later_legs)
  proof stranded.change_in_hotel(hotel, @need, min(@tonight, @stay.from), leg, later_legs)
  proof stranded.two_legs_are_enough(hotel, min(@tonight, @stay.from), leg, later_legs)

  // A leg can't strand a night that's further off than the next two legs.
  outlook = Outlook { hotel, first_night: @first_night(), legs: later_legs.first_items(2) }
  spare_each_night = if @need.guests is some(guests) {
    places.capacity(hotel, leg.place) - guests
  } else {
    0
  }

  Score {
    missed: leg.span.nights() * @wishes.count(wish => not wish.is_granted_by(leg.place)),
    stranded: outlook.change_from(leg),
    spare: leg.span.nights() * spare_each_night,
  }
}

// The rest of this file says what a score has to be, for claims.

spec fn Request.missed_on(self, legs: [Leg], night: Int) -> Int {
  @wishes.count(wish => not any leg in legs {
    leg.span.from <= night and night < leg.span.to and wish.is_met_in(leg.place)
  })
}

// Counts each wish once for each night, from `from` to the end of the stay, that's spent without
// it.
pub spec fn Request.wishes_missed(self, legs: [Leg], from: Int) -> Int {
  opaque
  range_list(from, @stay.to).sum(night => @missed_on(legs, night))
}

// The stranded nights that the whole hotel would be left with.
pub spec fn Request.nights_stranded(self, hotel: Hotel, legs: [Leg]) -> Int {
  stranded.count_in_hotel(hotel, min(@tonight, @stay.from), legs)
}

// What the party's rooms sleep, less the guests, summed over the nights.
pub spec fn Request.places_spared(self, hotel: Hotel, legs: [Leg]) -> Int {
  guests = @need.guests else return 0
  legs.sum(leg => (leg.span.to - leg.span.from) * (places.sleeps_in(hotel, leg.place) - guests))
}

pub spec fn Request.is_true_score(
  self,
  hotel: Hotel,
  legs: [Leg],
  from: Int,
  score: Score,
) -> Bool {
  score.missed == @wishes_missed(legs, from)
    and score.stranded == @nights_stranded(hotel, legs) - @nights_stranded(hotel, [])
    and score.spare == @places_spared(hotel, legs)
}

spec fn Request.can_precede(self, hotel: Hotel, leg: Leg, later_legs: [Leg]) -> Bool {
  @stay.from <= leg.span.from
    and leg.span.to <= @stay.to
    and places.is_available(hotel, @need, leg.place, leg.span.from, leg.span.to)
    and places.is_in_order(later_legs, leg.span.to)
}
