import random
import ./listings { listed, meaning, mixed }

test "part of a name means every feature that it fits" {
  expect meaning(mixed(), "bath") == "bathtub/bathrobe [1, 2, 3]"
  expect meaning(mixed(), "view") == "sea view/garden view [1, 2]"
  expect meaning(mixed(), "walk in") == "walk in shower [0]"
  expect meaning(mixed(), "CAFÉ") == "café table [3]"
}

test "a whole name means only that feature" {
  expect meaning(mixed(), "king") == "king [3]"
  expect meaning(mixed(), "king sofa") == "king sofa [4]"
  expect meaning(mixed(), "floor 1, floor -1") == "floor 1 [1], floor -1 [0]"
}

test "a word that no room has is reported, and the rest still count" {
  expect meaning(mixed(), "sauna king") == "king [3], sauna?"
  expect meaning(mixed(), "smoking") == "smoking?"
  expect meaning(mixed(), "non smoking") == "non smoking [0]"
}

test "a wish that's typed twice counts once" { expect meaning(mixed(), "king, king") == "king [3]" }

test "high and low floors are worked out, unless the room list names them" {
  expect meaning(mixed(), "low") == "low floor [0, 1]"
  expect meaning(listed(["", ""], [1, 2]), "high, low") == "high floor [1], low floor [0]"
  expect meaning(listed(["", ""]), "high") == "high?"
  expect meaning(listed(["High floor", ""], [1, 2]), "high") == "high floor [0]"
}

test "a wish to avoid something counts once, and still takes both rooms" {
  expect meaning(mixed(), "no king, without a king") == "no king/king sofa [0, 1, 2]"
  typed = each("non, no smoking", "no smoking, non")
  expect mixed().catalog.read(typed).wishes.map(wish => wish.is_granted_by([0, 1])) == [false]
}

test "any text can be typed" (typed: Text) { _ = meaning(mixed(), typed) }

test "floor 1 isn't short for floor 10" {
  tower = listed(["", "", ""], [2, 10, 11])
  expect meaning(tower, "floor 1") == "floor 2/floor 10/floor 11 [0, 1, 2], 1?"
}

test "a typed number sets apart the rooms with just that number, or else is reported" (seed: u64) {
  var rng = random.new(seed)
  numbers = List.filled_by(6, _ => rng.below(40) - 10).sorted()
  catalog = listed(numbers.map(number => "sleeps {number} people"), numbers).catalog
  (before, is_to_avoid) =
    each(("floor ", false), ("sleeps ", false), ("", false), ("not on floor ", true))
  for typed in -3..=3 {
    reading = catalog.read("{before}{typed}")
    granted = List.filled_by(6, at => reading.wishes.count(wish => wish.is_granted_by([Size(at)])))
    if numbers.has(typed) {
      expect granted == numbers.map(number => Int((number == typed) != is_to_avoid))
    } else {
      expect reading.unknown_words == ["{typed}"] and granted.all(count => count == granted[0])
    }
  }
}
