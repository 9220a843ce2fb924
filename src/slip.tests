import ./charts { charted, span }

test "a room that's kept through a move is one line, and a room that's come back to is two" {
  legs = [
    Leg { place: [0, 1], span: span(0, 2) },
    Leg { place: [1, 2], span: span(2, 3) },
    Leg { place: [0, 1], span: span(3, 13) },
  ]

  expect text(charted(["", "", ""]), legs) == """
    Room  Arrive      Depart      Nights
    A     1970-01-01  1970-01-03       2
    B     1970-01-01  1970-01-14      13
    C     1970-01-03  1970-01-04       1
    A     1970-01-04  1970-01-14      10

    """
}

test "of two rooms that are taken on one night, the one that's first on the slip is named" {
  legs = [Leg { place: [1, 2], span: span(0, 1) }, Leg { place: [0, 1], span: span(1, 3) }]
  expect first_clash(charted(["..#", "..#", ""]), legs) == Clash { room: 1, night: 2 }
  expect first_clash(charted([".#.", "..#", ""]), legs) == Clash { room: 0, night: 1 }
  expect first_clash(charted(["#..#", "...#", ".###"]), legs) is none
}
