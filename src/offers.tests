import ./charts { charted, span }
import ./hotel { Headcount }
import ./moves { Full }
import ./places { Arrangement, Need }
import ./wishes { Wish }

fn request_for(from: Int, to: Int, arrangement: Arrangement = :one_room) -> Request {
  Request { stay: span(from, to), need: Need { arrangement }, tonight: 0 }
}

fn Request.wishing(self, granted_by: [List<Size>]) -> Request {
  Request { ..self, wishes: granted_by.map(rooms => Wish { name: "", rooms: Set.of(rooms) }) }
}

fn Request.requiring(self, granted_by: [List<Size>]) -> Request {
  Request { ..self, need: Need { ..@need, must_haves: @wishing(granted_by).wishes } }
}

fn Request.for_guests(self, guests: Headcount) -> Request {
  Request { ..self, need: Need { ..@need, guests } }
}

// Writes each offer as the rooms of each night, as in "AB AB".
fn nightly_rooms(hotel: Hotel, request: Request) -> List<Text> {
  find(hotel, request).map(offer => {
    var rooms = List<Text>()
    for leg in offer.legs {
      numbers = leg.place.map(room => hotel.rooms[room].number).join("")
      for _ in 0..leg.span.nights() { rooms.push(numbers) }
    }

    rooms.join(" ")
  })
}

test "only rooms that are free for the whole stay are offered" {
  building = charted(["###..#", "##.#..", "....#.", "......"])
  expect nightly_rooms(building, request_for(3, 5)) == ["A A", "D D"]
}

test "rooms that strand fewer nights come first, and ties are in corridor order" {
  building = charted([".#...#", "....#.", ".....#", "......", "..#.#.", "..#..."])
  expect nightly_rooms(building, request_for(3, 4)) == ["E", "B", "D", "F", "C", "A"]
  expect find(building, request_for(3, 4)).map(offer => offer.score.stranded) == [-1, 0, 0, 0, 1, 2]
}

test "a better match comes first, whatever it strands" {
  building = charted(["..#", ".#.", "..#", "...", "..#"])
  request = request_for(0, 1).wishing([[0, 2, 3, 4], [4]])
  expect nightly_rooms(building, request) == ["E", "D", "A", "C", "B"]
}

test "either of two connecting rooms can grant a wish" {
  building = charted([".", ".", ".", "."], [(0, 1), (2, 3)])
  expect nightly_rooms(building, request_for(0, 1, :connecting).wishing([[3]])) == ["CD", "AB"]
}

test "connecting rooms both have to be free, and both count for stranded nights" {
  building = charted(["...#", "...#", "....", ".#..", "....", "...."], [(0, 1), (1, 2), (2, 3)])
  expect nightly_rooms(building, request_for(0, 2, :connecting)) == ["BC BC", "AB AB"]
}

test "nothing is offered if the hotel is full on one night" {
  expect find(charted([".#.", ".#."]), request_for(0, 3)) fails Full { night: 1 }
  expect find(charted(["...", "..."]), request_for(0, 3, :connecting)) fails Full { night: 0 }
}

test "a room change is offered only if no room is free throughout, even to grant a wish" {
  building = charted(["..##", "##..", "...."])
  expect nightly_rooms(building, request_for(0, 4).wishing([[0, 1]])) == ["C C C C"]
}

test "only stays with the fewest room changes are offered" {
  building = charted([".###", "#.##", "..##", "##.."])
  expect nightly_rooms(building, request_for(0, 4)) == ["C C D D"]
}

test "the move is on a morning that strands no night in either pair" {
  building = charted([".....#", "......#", "#......", "#......"], [(0, 1), (2, 3)])
  expect nightly_rooms(building, request_for(0, 7, :connecting)) == ["AB AB AB CD CD CD CD"]
}

test "the party spends as long as it can in the room that it wished for" {
  building = charted(["....#", "#...."])
  expect nightly_rooms(building, request_for(0, 5).wishing([[0]])) == ["A A A A B"]
  expect nightly_rooms(building, request_for(0, 5).wishing([[1]])) == ["A B B B B"]
}

test "a party can move back to a room" {
  expect nightly_rooms(charted([".#.", "#.#"]), request_for(0, 3)) == ["A B A"]
}

test "a pair doesn't move back if that would strand one of its rooms" {
  building = charted([".#.", "...", "#.#", "#.#", "##.", "##."], [(0, 1), (2, 3), (4, 5)])
  expect nightly_rooms(building, request_for(0, 3, :connecting)) == ["AB CD EF"]
}

test "a pair moves to another pair, which may share a room with it" {
  building = charted([".#", "..", "#."], [(0, 1), (1, 2)])
  expect nightly_rooms(building, request_for(0, 2, :connecting)) == ["AB BC"]
}

test "a stay can run from the first date that there is to the last" {
  var building = charted(["#", ""])
  building.rooms[1].reservations.push(hotel.Reservation { span: span(-719_528, -719_527) })
  found = find(building, request_for(-719_528, 2_932_896))
  expect found.map(offer => offer.legs.map(leg => leg.span))
    == [[span(-719_528, 0), span(0, 2_932_896)]]
}

test "a party changes rooms for a must-have, or to fit, even if another room is free throughout" {
  building = charted(["..##", "##..", "...."], sleeps: [3, 3, 2])
  expect nightly_rooms(building, request_for(0, 4).requiring([[0, 1]])) == ["A A B B"]
  expect nightly_rooms(building, request_for(0, 4).for_guests(3)) == ["A A B B"]
}

test "two connecting rooms sleep their sum, and can each meet a different must-have" {
  building = charted([".", ".", "."], [(0, 1), (1, 2)], [2, 3, 1])
  request = request_for(0, 1, :connecting)
  expect nightly_rooms(building, request.for_guests(5)) == ["AB"]
  expect nightly_rooms(building, request.requiring([[1], [2]])) == ["BC"]
  expect find(building, request.requiring([[2]]).for_guests(5)) fails Full { night: 0 }
}

test "a room that can't be used doesn't make up for a night with no suitable one" {
  building = charted([".#.#", "...."])
  expect find(building, request_for(0, 4).requiring([[0]])) fails Full { night: 1 }
}

test "fewer spare places come first, but only after wishes and stranded nights" {
  building = charted(["...", "...", "..#", "..."], sleeps: [4, 3, 2, 5])
  request = request_for(0, 1).for_guests(2)
  expect nightly_rooms(building, request) == ["B", "A", "D", "C"]
  expect nightly_rooms(building, request.wishing([[3]])) == ["D", "B", "A", "C"]
}

test "the party spends as long as it can in the smaller room" {
  chart = ["....#", "#...."]
  request = request_for(0, 5).for_guests(2)
  expect nightly_rooms(charted(chart, sleeps: [2, 4]), request) == ["A A A A B"]
  expect nightly_rooms(charted(chart, sleeps: [4, 2]), request) == ["A B B B B"]
}

test "the move to a smaller pair waits just until it strands no night in either of its rooms" {
  chart = ["........#", "........#", "#........", "##......."]
  building = charted(chart, [(0, 1), (2, 3)], [4, 4, 2, 2])
  expect nightly_rooms(building, request_for(0, 9, :connecting).for_guests(4))
    == ["AB AB AB AB CD CD CD CD CD"]
}

// Each leg is a room, its first night and its morning of departure.
fn score_of(hotel: Hotel, request: Request, legs: [(Size, Int, Int)]) -> Score? {
  given = legs.map(((room, from, to)) => Leg { place: [room], span: span(from, to) })
  with_legs(hotel, request, given)?.score
}

test "given legs are scored as an offer is" {
  building = charted(["...#..", "#....#"], sleeps: [2, 4])
  request = request_for(0, 4).wishing([[0]]).for_guests(2)
  expect score_of(building, request, [(0, 0, 2), (1, 2, 4)])
    == Score { missed: 2, stranded: 3, spare: 4 }
}

test "given legs have to cover each night once, in order" {
  building = charted(["....#.", "##...."])
  legs: List<(Size, Int, Int)> = each(
    [],
    [(0, 2, 3), (1, 3, 5)],
    [(0, 0, 3), (1, 3, 5)],
    [(0, 1, 3), (1, 3, 4)],
    [(0, 1, 3), (1, 3, 6)],
    [(0, 1, 2), (1, 3, 5)],
    [(0, 1, 4), (1, 3, 5)],
    [(1, 3, 5), (0, 1, 3)],
  )

  expect score_of(building, request_for(1, 5), legs) is none
  expect score_of(building, request_for(1, 5), [(0, 1, 3), (1, 3, 5)]) is not none
}

test "given legs have to be free and suitable, with no needless room change" {
  building = charted(["..", ".#", ".."])
  request = request_for(0, 2).requiring([[0, 1]])
  expect score_of(building, request, [(0, 0, 2)]) == Score {}
  expect score_of(building, request, [(1, 0, 2)]) is none
  expect score_of(building, request, [(2, 0, 2)]) is none
  expect score_of(building, request, [(1, 0, 1), (0, 1, 2)]) is none
}
