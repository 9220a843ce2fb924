import ./charts { charted, span }

fn drawn(building: Hotel, legs: [Leg], first: Int, columns: Size) -> Text {
  rooms = rooms_around(building, legs)
  grid = Grid(building, rooms, first, columns)
  outlook = Outlook { hotel: building, first_night: 0, legs }
  rows = rooms.map(room => grid.row(outlook, room).map(run => run.text).join(""))
  (grid.headings() + rows).map(line => "|{line.trim_end()}").join("\n")
}

test "a calendar shows the stay, the other guests and the nights that it strands" {
  var building = charted(["###.#", "#...#"])
  building.rooms[0].reservations[0].guest = "Sato"
  building.rooms[0].reservations[1].guest = "Lindqvist"
  expect drawn(building, [Leg { place: [1], span: span(1, 3) }], first: -1, columns: 30) == """
    |    Dec Jan
    |    Wed Thu Fri Sat Sun Mon
    |    31  1   2   3   4   5
    |  A  ·  ░Sato░░░░░░  ·  ░L…
    |> B  ·  ░░░ ███████  !  ░░░
    """
}

test "neighbors are on the same floor, or through a door" {
  var building = charted(["", "", "", "", "", "", "", ""], [(2, 7)])
  building.rooms[0].floor = 0
  expect rooms_around(building, [Leg { place: [2], span: span(0, 1) }]) == [1, 2, 3, 4, 7]
}

test "the calendar stops at the last date that there is" {
  grid = Grid(charted([""]), [0], 2_932_895, 80)
  expect grid.headings()[2].trim() == "30  31"
}

test "a stay with a room change shows each of its rooms among their own neighbors" {
  var building = charted(["..#", "...", "#...#"])
  building.rooms[2].floor = 2
  legs = [Leg { place: [0], span: span(0, 2) }, Leg { place: [2], span: span(2, 3) }]
  expect drawn(building, legs, first: 0, columns: 26) == """
    |    Jan
    |    Thu Fri Sat Sun Mon
    |    1   2   3   4   5
    |> A ███████ ░░░  ·   ·
    |  B  ·   ·   ·   ·   ·
    |> C ░░░  !  ███  !  ░░░
    """
}

test "a name that has a line break doesn't push its bar into the next night" {
  var building = charted(["##.", "..."])
  building.rooms[0].reservations[0].guest = "Li\r\nJo"
  expect drawn(building, [Leg { place: [1], span: span(0, 2) }], first: 0, columns: 16).lines()[3]
    == "|  A ░Li Jo░  ·"
}

test "whatever a guest is called, their bar is as wide as their nights" (name: Text, nights: u8) {
  guest = "{each("", "Li\n", "Li\t", "李", "e\u{301}", "\u{202e}")}{name}"
  count = 1 + nights % 8
  expect tui.display_width(bar(guest, '░', count)) == count * night_width
}
