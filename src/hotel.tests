fn room_with(spans: [(Night, Night)]) -> Room {
  reservations = spans.map(((from, to)) => Reservation { span: Span { from, to } })
  Room { number: "1", floor: 1, reservations }
}

test "a room that's vacated in the morning is free that evening" {
  room = room_with([(1, 3), (7, 9)])
  expect room.free_until(Span { from: 3, to: 7 }) == 7
  expect room.free_until(Span { from: 2, to: 7 }) == 2
  expect room.free_until(Span { from: 3, to: 8 }) == 7
}

test "reservations may be out of order, and may overlap" {
  room = room_with([(8, 9), (5, 20), (6, 7)])
  expect room.free_until(Span { from: 0, to: 30 }) == 5
  expect room.free_until(Span { from: 9, to: 30 }) == 9
  expect room.free_until(Span { from: 20, to: 30 }) == 30
}
