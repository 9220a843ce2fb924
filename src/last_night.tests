import ./charts { span }

fn leg(room: Size, from: Int, to: Int) -> Leg { Leg { place: [room], span: span(from, to) } }

test "only the last leg gains or loses a night" {
  legs = [leg(0, 0, 2), leg(1, 2, 4)]
  expect changed(legs, :add) == [leg(0, 0, 2), leg(1, 2, 5)]
  expect changed(legs, :take_off) == [leg(0, 0, 2), leg(1, 2, 3)]
}

test "a room change goes with the only night that follows it" {
  expect changed([leg(0, 0, 2), leg(1, 2, 3)], :take_off) == [leg(0, 0, 2)]
}

test "a stay keeps at least one night, and ends by the last date" {
  expect changed([leg(0, 0, 1)], :take_off) is none
  expect changed([leg(0, 0, nights.last_date)], :add) is none
}
