// Types names that have small words, such as "on" and "the", at their start or in their middle.
import ./listings { listed, requiring, wishing }

test "on-site parking isn't off-site parking" {
  desk = listed(["off-site parking", "on-site parking"])
  expect requiring(desk, each("on-site parking", "on-site", "with on-site parking")) == "102"
  expect wishing(desk, "on-site parking") == "102 101*"
  expect requiring(desk, "parking") == "101 102"
}

test "A wing isn't B wing" {
  desk = listed(["B wing", "A wing"])
  expect requiring(desk, "A wing") == "102"
  expect requiring(desk, "not A wing") == "101"
}

test "a beach view isn't on the beach" {
  desk = listed(["beach view", "on the beach"])
  expect requiring(desk, "on the beach") == "102"
  expect requiring(desk, "not on the beach") == "101"
}
