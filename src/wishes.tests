import random
import ./load

const room_list = """
  room,floor,features
  1,-1,Walk-in shower;non-smoking
  2,1,bathtub;Sea view
  3,2,bathrobe;garden view;no view
  4,7,bathtub;king;Café table
  5,8,king sofa
  """

fn meaning(typed: Str, listed: Str = room_list) -> Text {
  reading = Catalog(load.rooms(listed)).read(typed)
  wishes = reading.wishes.map(wish => "{wish.name} {wish.rooms.keys().sorted()}")
  (wishes + reading.unknown_words.map(word => "{word}?")).join(", ")
}

test "wishes can be typed with commas or without" {
  typed =
    each("bathtub, high floor", "BATHTUB  high-floor", "a bathtub or a high floor", "batht;hi")
  expect meaning(typed) == "bathtub [1, 3], high floor [3, 4]"
  expect meaning(each("", " , ", "-")) == ""
}

test "part of a name means every feature that it fits" {
  expect meaning("bath") == "bathtub/bathrobe [1, 2, 3]"
  expect meaning("view") == "sea view/garden view [1, 2]"
  expect meaning("walk in") == "walk in shower [0]"
  expect meaning("CAFÉ") == "café table [3]"
}

test "a whole name means only that feature" {
  expect meaning("king") == "king [3]"
  expect meaning("king sofa") == "king sofa [4]"
  expect meaning("floor 1, floor -1") == "floor 1 [1], floor -1 [0]"
}

test "a word that no room has is reported, and the rest still count" {
  expect meaning("sauna king") == "king [3], sauna?"
  expect meaning("smoking") == "smoking?"
  expect meaning("non smoking") == "non smoking [0]"
}

test "a wish that's typed twice counts once" { expect meaning("king, king") == "king [3]" }

test "high and low floors are worked out, unless the room list names them" {
  expect meaning("low") == "low floor [0, 1]"
  expect meaning("high, low", "room,floor\n1,1\n2,2") == "high floor [1], low floor [0]"
  expect meaning("high", "room,floor\n1,1\n2,1") == "high?"
  expect meaning("high", "room,floor,features\n1,1,High floor\n2,2,") == "high floor [0]"
}

test "a name avoids every feature that has its words, and may be shortened" {
  expect meaning("no bath") == "no bathtub/bathrobe [0, 4]"
  expect meaning("no king") == "no king/king sofa [0, 1, 2]"
  expect meaning("no king sofa, no sea") == "no king sofa [0, 1, 2, 3], no sea view [0, 2, 3, 4]"
  expect meaning("not on a high floor") == "no high floor [0, 1, 2]"
  expect meaning("no s") == "non smoking/no sea view/walk in shower []"
}

test "all four words find the room list's own name, whichever of them it uses" {
  typed = "{each("no", "non", "not", "without")} {each("pets", "pe")}"
  name = each("no pets", "non pets", "not pets", "without the pets")
  expect meaning(typed, "room,floor,features\n1,1,{name}\n2,1,") == "{name} [0]"
  expect meaning(typed, "room,floor,features\n1,1,no pets\n2,1,Non-pets\n3,1,")
    == "no pets/non pets [0, 1]"
}

test "a room that's listed both with and without something counts as having it" {
  expect meaning("no view") == "no view []"
  expect meaning("no view", "{room_list}\n6,8,no view") == "no view [5]"
}

test "a negation ends at a comma, a semicolon or a word that fits nothing" {
  expect meaning("not{each(",", ";")} king") == "king [3], not?"
  expect meaning("no sauna king") == "king [3], sauna?"
}

test "a negation with nothing after it is an ordinary word" {
  expect meaning("no") == "non smoking/no view [0, 2]"
  expect meaning("non") == "non smoking [0]"
  expect meaning(each("king without", "king without a")) == "king [3], without?"
}

test "of two negations, the second belongs to a listed name or else to the feature" {
  expect meaning("not non-smoking") == "no non smoking [1, 2, 3, 4]"
  expect meaning("not no king") == "no king/king sofa [0, 1, 2], not?"
}

test "a wish to avoid something counts once, and still takes both rooms" {
  expect meaning("no king, without a king") == "no king/king sofa [0, 1, 2]"
  typed = each("non, no smoking", "no smoking, non")
  expect Catalog(load.rooms(room_list)).read(typed).wishes.map(wish => wish.is_granted_by([0, 1]))
    == [false]
}

const room_types = """
  room,floor,features
  1,1,king smoking
  2,1,king non-smoking
  3,1,shower without a step
  4,1,king non-smoking;smoking balcony
  """

test "a negation inside a listed name covers only the words after it" {
  expect meaning("no king", room_types) == "no king smoking/king non smoking [2]"
  expect meaning("no smoking", room_types.replace(";smoking balcony", ""))
    == "no king smoking [1, 2, 3]"
}

test "such a name is the list's own for being without something that it has no other name for" {
  typed = each("no step", "without a step", "shower without a step")
  expect meaning(typed, room_types) == "shower without a step [2]"
}

test "a typed name with a negation inside it never favors a room or a pair that has the thing" {
  expect meaning("king non-smoking", room_types) == "king non smoking [1]"
  [wish] = Catalog(load.rooms(room_types)).read("king non-smoking").wishes else panic("one wish")
  expect wish.is_granted_by([1]) and not wish.is_granted_by([0, 1])
}

test "such a name can be typed from a later word, unless that's the negation" {
  listed = "room,floor,features\n1,1,deluxe king smoking\n2,1,deluxe king non-smoking"
  expect meaning("king non-smoking", listed) == "deluxe king non smoking [1]"
  expect meaning("non", listed) == "non?"
}

test "a denied word isn't reached from a word that the name has twice" {
  expect meaning("sea access", "room,floor,features\n1,1,wide sea view no sea access\n2,1,")
    == "wide sea view no sea access [0], access?"
}

test "any text can be typed" (typed: Text) { _ = meaning(typed) }

test "a shortened name that fits two things takes the list's own name for being without each" {
  (tub, robe) = ("no big bathtub", "no big bathrobe")
  listed = "room,floor,features\n1,1,{tub}\n2,1,{robe}\n3,1,{tub};{robe}"
  expect meaning("no bath", listed) == "{tub}/{robe} [2]"
}

test "one name is enough, if its negation is straight before the words" {
  listed = "room,floor,features\n1,1,no bathtub\n2,1,no bathrobe\n3,1,no bathtub;no bathrobe"
  expect meaning("no bath", listed) == "no bathtub/no bathrobe [0, 1, 2]"
  expect meaning("no pets", "room,floor,features\n1,1,non-smoking no pets\n2,1,")
    == "non smoking no pets [0]"
}

test "the closest fit still settles a room that has no name with the whole words" {
  listed = "room,floor,features\n1,1,bathtub\n2,1,whirlpool bath\n3,1,shower"
  expect meaning("no bath", listed) == "no bathtub/whirlpool bath [2]"
}

test "the start of a negation isn't something that a room has" {
  expect meaning("no wi", "room,floor,features\n1,1,wifi\n2,1,king without wifi") == "no wifi [1]"
}

test "floor 1 isn't short for floor 10" {
  tower = "room,floor\n201,2\n1001,10\n1101,11"
  expect meaning("floor 1", tower) == "floor 2/floor 10/floor 11 [0, 1, 2], 1?"
}

test "a typed number sets apart the rooms with just that number, or else is reported" (seed: u64) {
  var rng = random.new(seed)
  numbers = List.filled_by(6, _ => rng.below(40) - 10).sorted()  // The rooms are put in this order.
  rows = List.filled_by(6, at => "{at},{numbers[at]},sleeps {numbers[at]} people")
  catalog = Catalog(load.rooms("room,floor,features\n{rows.join("\n")}"))
  (before, is_to_avoid) =
    each(("floor ", false), ("sleeps ", false), ("", false), ("not on floor ", true))
  for typed in -3..=3 {
    reading = catalog.read("{before}{typed}")
    granted = List.filled_by(6, at => reading.wishes.count(wish => wish.is_granted_by([Size(at)])))
    if numbers.has(typed) {
      expect granted == numbers.map(number => Int((number == typed) != is_to_avoid))
    } else {
      expect reading.unknown_words == ["{typed}"] and granted.all(count => count == granted[0])
    }
  }
}

test "a listed negation that's set off on both sides covers nothing after it" {
  aside = each("(no view)", "[without a view]", "/no view/", "| no view |", "- no view -")
  listed = "room,floor,features\n1,1,king {aside} smoking\n2,1,twin"
  expect meaning("no smoking", listed) == "no king smoking {plain_words(aside).join(" ")} [1]"
  expect meaning("no view", listed).ends_with(" [0]")
}

test "a negation covers both sides of a slash" {
  expect meaning("no coffee", "room,floor,features\n1,1,no tea/coffee\n2,1,") == "no tea coffee [0]"
}
