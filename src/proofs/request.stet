// Why the wishes that are missed can be counted a leg at a time.
part of request

proof fn missed_in_first_leg(request: Request, leg: Leg, later_legs: [Leg]) {
  require leg.span.to <= request.stay.to, places.is_in_order(later_legs, leg.span.to)
  claim request.wishes_missed([leg] + later_legs, leg.span.from)
    == (leg.span.to - leg.span.from) * request.wishes.count(wish => not wish.is_met_in(leg.place))
      + request.wishes_missed(later_legs, leg.span.to)

  Span { from, to } = leg.span
  legs = [leg] + later_legs
  each_night = request.wishes.count(wish => not wish.is_met_in(leg.place))

  // The later legs have none of the first leg's nights, so the sum splits where that ends.
  places.later_legs_begin_later(later_legs, to)
  range_list_join(from, to, request.stay.to)
  sum_of_equal_terms(from, to, night => request.missed_on(legs, night), each_night)
}

proof fn sum_of_equal_terms(from: Int, to: Int, term: fn(Int) -> Int, value: Int) {
  decreases to - from
  require from <= to, every n in from..to { term(n) == value }
  claim range_list(from, to).sum(term) == (to - from) * value

  if from < to { sum_of_equal_terms(from, to - 1, term, value) }
}
