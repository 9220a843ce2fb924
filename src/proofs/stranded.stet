// Why the nights at a leg's two ends are enough to tell how it changes the whole hotel's count.
part of stranded

// What `Outlook.change_from` works out for one room.
spec fn change_at_ends(hotel: Hotel, first: Int, legs: [Leg], room: Int, span: Span) -> Int {
  strands_night_before = can_be_sold(hotel, first, legs, room, span.from - 1)
    and not can_be_sold(hotel, first, legs, room, span.from - 2)
  strands_night_after = can_be_sold(hotel, first, legs, room, span.to)
    and not can_be_sold(hotel, first, legs, room, span.to + 1)
  fills_a_night = is_single(hotel, first, legs, room, span.from)
  Int(strands_night_before) + Int(strands_night_after) - Int(fills_a_night)
}

proof fn counts_differ_at_three(
  from: Int,
  to: Int,
  at: (Int, Int, Int),
  after: fn(Int) -> Bool,
  before: fn(Int) -> Bool,
) {
  decreases to - from
  require at.0 < at.1 < at.2
  require every n in from..to { n == at.0 or n == at.1 or n == at.2 or after(n) == before(n) }
  claim range_list(from, to).count(after) - range_list(from, to).count(before)
    == (if from <= at.0 < to { Int(after(at.0)) - Int(before(at.0)) } else { 0 })
      + (if from <= at.1 < to { Int(after(at.1)) - Int(before(at.1)) } else { 0 })
      + (if from <= at.2 < to { Int(after(at.2)) - Int(before(at.2)) } else { 0 })

  if from < to { counts_differ_at_three(from, to - 1, at, after, before) }
}

proof fn change_in_its_room(hotel: Hotel, first: Int, leg: Leg, legs: [Leg], room: Int) {
  require any held in leg.place { held == room }
  require every night in leg.span.from..leg.span.to { can_be_sold(hotel, first, legs, room, night) }
  claim count_in_room(hotel, first, [leg] + legs, room) - count_in_room(hotel, first, legs, room)
    == change_at_ends(hotel, first, legs, room, leg.span)

  // Only the leg's first night and the nights on either side of the leg can change.
  Span { from, to } = leg.span
  counts_differ_at_three(
    first,
    nights.last_date + 1,
    (from - 1, from, to),
    night => is_single(hotel, first, [leg] + legs, room, night),
    night => is_single(hotel, first, legs, room, night),
  )
}

proof fn sums_differ_at_two(
  to: Int,
  one: Int,
  other: Int,
  after: fn(Int) -> Int,
  before: fn(Int) -> Int,
) {
  decreases to
  require every n in 0..to { n == one or n == other or after(n) == before(n) }
  claim range_list(0, to).sum(after) - range_list(0, to).sum(before)
    == (if 0 <= one < to { after(one) - before(one) } else { 0 })
      + (if 0 <= other < to and other != one { after(other) - before(other) } else { 0 })

  if to > 0 { sums_differ_at_two(to - 1, one, other, after, before) }
}

pub proof fn change_in_hotel(hotel: Hotel, need: places.Need, first: Int, leg: Leg, legs: [Leg]) {
  require places.is_available(hotel, need, leg.place, leg.span.from, leg.span.to)
  require first <= leg.span.from, places.is_in_order(legs, leg.span.to)
  claim count_in_hotel(hotel, first, [leg] + legs) - count_in_hotel(hotel, first, legs)
    == leg.place.sum(room => change_at_ends(hotel, first, legs, room, leg.span))

  places.later_legs_begin_later(legs, leg.span.to)
  one = leg.place[0]
  other = leg.place[leg.place.size - 1]
  prove every room in 0..hotel.rooms.size {
    if room != one and room != other {
      count_in_room(hotel, first, [leg] + legs, room) == count_in_room(hotel, first, legs, room)
    }
  }

  prove places.is_free(hotel, leg.place, leg.span.from)
  change_in_its_room(hotel, first, leg, legs, one)
  change_in_its_room(hotel, first, leg, legs, other)
  sums_differ_at_two(
    hotel.rooms.size,
    one,
    other,
    room => count_in_room(hotel, first, [leg] + legs, room),
    room => count_in_room(hotel, first, legs, room),
  )
}

// Each leg has at least one night, so the next two have both of the nights that matter.
pub proof fn two_legs_are_enough(hotel: Hotel, first: Int, leg: Leg, legs: [Leg]) {
  require places.is_in_order(legs, leg.span.to)
  claim leg.place.sum(
    room => change_at_ends(hotel, first, legs[..min(2, legs.size)], room, leg.span)
  ) == leg.place.sum(room => change_at_ends(hotel, first, legs, room, leg.span))

  places.later_legs_begin_later(legs, leg.span.to)
}
