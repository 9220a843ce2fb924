import ./charts { charted, span }

fn change_in(chart: Str, stays: [(Int, Int)], first_night: Night = 0) -> Int {
  building = charted([chart])
  legs = stays.map(((from, to)) => Leg { place: [0], span: span(from, to) })
  var change = 0
  for at, leg in legs {
    change += Outlook { hotel: building, first_night, legs: legs[..at] }.change_from(leg)
  }

  change
}

test "one empty night beside a stay is stranded, and two aren't" {
  expect change_in("#....#", [(1, 5)]) == 0
  expect change_in("#....#", [(1, 4)]) == 1
  expect change_in("#....#", [(2, 5)]) == 1
  expect change_in("#....#", [(2, 4)]) == 2
  expect change_in("#....#", [(1, 3)]) == 0
}

test "a night that was already stranded counts only if it's filled" {
  expect change_in("#.#..#", [(3, 5)]) == 0
  expect change_in("#.#..#", [(1, 2)]) == -1
}

test "last night can't be stranded, but tonight can" {
  expect change_in("#.....", [(2, 4)], first_night: 2) == 0
  expect change_in("......", [(3, 5)], first_night: 2) == 1
  expect change_in("...#..", [(2, 3)], first_night: 2) == -1
}

test "a night between two legs in one room counts once" {
  expect change_in("#.....#", [(1, 3), (4, 6)]) == 1
  expect change_in("#..#", [(1, 2), (2, 3)]) == 0
}
