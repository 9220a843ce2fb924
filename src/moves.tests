import ./charts { charted, span }

const one_room = Need { arrangement: :one_room }
const connecting = Need { arrangement: :connecting }

test "a party moves only when it has to" {
  building = charted(["..####", "...###", "##...#", "#.#...", "####.."])
  expect latest_starts(building, one_room, span(0, 3)) == [0]
  expect latest_starts(building, one_room, span(0, 6)) == [0, 3]
  expect latest_starts(charted([".#.#", "#.#."]), one_room, span(0, 4)) == [0, 1, 2, 3]
}

test "a pair has to move if either room is taken" {
  building = charted(["....", "..#.", "#...", "...."], [(0, 1), (2, 3)])
  expect latest_starts(building, connecting, span(0, 4)) == [0, 2]
}

test "the first night with nothing free is named" {
  expect latest_starts(charted([".###", "..##"]), one_room, span(0, 5)) fails Full { night: 2 }
  expect latest_starts(charted(["..", ".."]), connecting, span(1, 2)) fails Full { night: 1 }
}
