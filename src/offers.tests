import ./charts { charted, span }

fn request_for(from: Int, to: Int, need: Need = :one_room) -> Request {
  Request { stay: span(from, to), need, tonight: 0 }
}

fn Request.wishing(self, granted_by: [List<Size>]) -> Request {
  Request { ..self, wishes: granted_by.map(rooms => Wish { name: "", rooms: Set.of(rooms) }) }
}

// Writes each offer as the rooms of each night, as in "AB AB".
fn nightly_rooms(hotel: Hotel, request: Request) -> List<Text> {
  find(hotel, request).map(offer => {
    var rooms = List<Text>()
    for leg in offer.legs {
      numbers = leg.place.map(room => hotel.rooms[room].number).join("")
      for _ in 0..leg.span.nights() { rooms.push(numbers) }
    }

    rooms.join(" ")
  })
}

test "only rooms that are free for the whole stay are offered" {
  building = charted(["###..#", "##.#..", "....#.", "......"])
  expect nightly_rooms(building, request_for(3, 5)) == ["A A", "D D"]
}

test "rooms that strand fewer nights come first, and ties are in corridor order" {
  building = charted([".#...#", "....#.", ".....#", "......", "..#.#.", "..#..."])
  expect nightly_rooms(building, request_for(3, 4)) == ["E", "B", "D", "F", "C", "A"]
  expect find(building, request_for(3, 4)).map(offer => offer.stranded) == [-1, 0, 0, 0, 1, 2]
}

test "a better match comes first, whatever it strands" {
  building = charted(["..#", ".#.", "..#", "...", "..#"])
  request = request_for(0, 1).wishing([[0, 2, 3, 4], [4]])
  expect nightly_rooms(building, request) == ["E", "D", "A", "C", "B"]
}

test "either of two connecting rooms can grant a wish" {
  building = charted([".", ".", ".", "."], [(0, 1), (2, 3)])
  expect nightly_rooms(building, request_for(0, 1, :connecting).wishing([[3]])) == ["CD", "AB"]
}

test "connecting rooms both have to be free, and both count for stranded nights" {
  building = charted(["...#", "...#", "....", ".#..", "....", "...."], [(0, 1), (1, 2), (2, 3)])
  expect nightly_rooms(building, request_for(0, 2, :connecting)) == ["BC BC", "AB AB"]
}

test "nothing is offered if the hotel is full on one night" {
  expect find(charted([".#.", ".#."]), request_for(0, 3)).is_empty()
  expect find(charted(["...", "..."]), request_for(0, 3, :connecting)).is_empty()
}
