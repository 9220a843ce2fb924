import random
import ./listings { listed, meaning, mixed }
import ./reading { Reading }

test "high and low floors are worked out, unless the room list names them" {
  expect meaning(mixed(), "low") == "low floor [0, 1]"
  expect meaning(listed(["", ""], [1, 2]), "high, low") == "high floor [1], low floor [0]"
  expect meaning(listed(["", ""]), "high") == "high?"
  expect meaning(listed(["High floor", ""], [1, 2]), "high") == "high floor [0]"
}

test "floor 1 isn't short for floor 10" {
  tower = listed(["", "", ""], [2, 10, 11])
  expect meaning(tower, "floor 1") == "floor 2/floor 10/floor 11 [0, 1, 2], 1?"
}

test "a typed number sets apart the rooms with just that number, or else is reported" (seed: u64) {
  var rng = random.new(seed)
  numbers = List.filled_by(6, _ => rng.below(40) - 10).sorted()
  catalog = listed(numbers.map(number => "sleeps {number} people"), numbers).catalog
  (before, is_to_avoid) =
    each(("floor ", false), ("sleeps ", false), ("", false), ("not on floor ", true))
  for typed in -3..=3 {
    reading = Reading(catalog, "{before}{typed}")
    granted = List.filled_by(6, at => reading.wishes.count(wish => wish.is_granted_by([Size(at)])))
    if numbers.has(typed) {
      expect granted == numbers.map(number => Int((number == typed) != is_to_avoid))
    } else {
      expect reading.unknown_words == ["{typed}"] and granted.all(count => count == granted[0])
    }
  }
}
