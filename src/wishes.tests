import random
import ./listings { listed, meaning, mixed, mixed_rooms }

test "part of a name means every feature that it fits" {
  expect meaning(mixed(), "bath") == "bathtub/bathrobe [1, 2, 3]"
  expect meaning(mixed(), "view") == "sea view/garden view [1, 2]"
  expect meaning(mixed(), "walk in") == "walk in shower [0]"
  expect meaning(mixed(), "CAFÉ") == "café table [3]"
}

test "a whole name means only that feature" {
  expect meaning(mixed(), "king") == "king [3]"
  expect meaning(mixed(), "king sofa") == "king sofa [4]"
  expect meaning(mixed(), "floor 1, floor -1") == "floor 1 [1], floor -1 [0]"
}

test "a word that no room has is reported, and the rest still count" {
  expect meaning(mixed(), "sauna king") == "king [3], sauna?"
  expect meaning(mixed(), "smoking") == "smoking?"
  expect meaning(mixed(), "non smoking") == "non smoking [0]"
}

test "a wish that's typed twice counts once" { expect meaning(mixed(), "king, king") == "king [3]" }

test "high and low floors are worked out, unless the room list names them" {
  expect meaning(mixed(), "low") == "low floor [0, 1]"
  expect meaning(listed(["", ""], [1, 2]), "high, low") == "high floor [1], low floor [0]"
  expect meaning(listed(["", ""]), "high") == "high?"
  expect meaning(listed(["High floor", ""], [1, 2]), "high") == "high floor [0]"
}

test "a name avoids every feature that has its words, and may be shortened" {
  expect meaning(mixed(), "no bath") == "no bathtub/bathrobe [0, 4]"
  expect meaning(mixed(), "no king") == "no king/king sofa [0, 1, 2]"
  expect meaning(mixed(), "no king sofa, no sea")
    == "no king sofa [0, 1, 2, 3], no sea view [0, 2, 3, 4]"
  expect meaning(mixed(), "not on a high floor") == "no high floor [0, 1, 2]"
  expect meaning(mixed(), "no s") == "non smoking/no sea view/walk in shower []"
}

test "all four words find the room list's own name, whichever of them it uses" {
  typed = "{each("no", "non", "not", "without")} {each("pets", "pe")}"
  name = each("no pets", "non pets", "not pets", "without the pets")
  expect meaning(listed(["{name}", ""]), typed) == "{name} [0]"
  expect meaning(listed(["no pets", "Non-pets", ""]), typed) == "no pets/non pets [0, 1]"
}

test "a room that's listed both with and without something counts as having it" {
  expect meaning(mixed(), "no view") == "no view []"
  expect meaning(listed(mixed_rooms + ["no view"]), "no view") == "no view [5]"
}

test "a wish to avoid something counts once, and still takes both rooms" {
  expect meaning(mixed(), "no king, without a king") == "no king/king sofa [0, 1, 2]"
  typed = each("non, no smoking", "no smoking, non")
  expect mixed().catalog.read(typed).wishes.map(wish => wish.is_granted_by([0, 1])) == [false]
}

test "any text can be typed" (typed: Text) { _ = meaning(mixed(), typed) }

test "a shortened name that fits two things takes the list's own name for being without each" {
  (tub, robe) = ("no big bathtub", "no big bathrobe")
  desk = listed(["{tub}", "{robe}", "{tub};{robe}"])
  expect meaning(desk, "no bath") == "{tub}/{robe} [2]"
}

test "one name is enough, if its negation is straight before the words" {
  desk = listed(["no bathtub", "no bathrobe", "no bathtub;no bathrobe"])
  expect meaning(desk, "no bath") == "no bathtub/no bathrobe [0, 1, 2]"
  expect meaning(listed(["non-smoking no pets", ""]), "no pets") == "non smoking no pets [0]"
}

test "the closest fit still settles a room that has no name with the whole words" {
  desk = listed(["bathtub", "whirlpool bath", "shower"])
  expect meaning(desk, "no bath") == "no bathtub/whirlpool bath [2]"
}

test "the start of a negation isn't something that a room has" {
  expect meaning(listed(["wifi", "king without wifi"]), "no wi") == "no wifi [1]"
}

test "floor 1 isn't short for floor 10" {
  tower = listed(["", "", ""], [2, 10, 11])
  expect meaning(tower, "floor 1") == "floor 2/floor 10/floor 11 [0, 1, 2], 1?"
}

test "a typed number sets apart the rooms with just that number, or else is reported" (seed: u64) {
  var rng = random.new(seed)
  numbers = List.filled_by(6, _ => rng.below(40) - 10).sorted()
  catalog = listed(numbers.map(number => "sleeps {number} people"), numbers).catalog
  (before, is_to_avoid) =
    each(("floor ", false), ("sleeps ", false), ("", false), ("not on floor ", true))
  for typed in -3..=3 {
    reading = catalog.read("{before}{typed}")
    granted = List.filled_by(6, at => reading.wishes.count(wish => wish.is_granted_by([Size(at)])))
    if numbers.has(typed) {
      expect granted == numbers.map(number => Int((number == typed) != is_to_avoid))
    } else {
      expect reading.unknown_words == ["{typed}"] and granted.all(count => count == granted[0])
    }
  }
}
