import ./load

const room_list = """
  room,floor,features
  1,-1,Walk-in shower;non-smoking
  2,1,bathtub;Sea view
  3,2,bathrobe;garden view;no view
  4,7,bathtub;king;Café table
  5,8,king sofa
  """

fn meaning(typed: Str, listed: Str = room_list) -> Text {
  reading = Catalog(load.rooms(listed)).read(typed)
  wishes = reading.wishes.map(wish => "{wish.name} {wish.rooms.keys().sorted()}")
  (wishes + reading.unknown_words.map(word => "{word}?")).join(", ")
}

test "wishes can be typed with commas or without" {
  typed =
    each("bathtub, high floor", "BATHTUB  high-floor", "a bathtub or a high floor", "batht;hi")
  expect meaning(typed) == "bathtub [1, 3], high floor [3, 4]"
  expect meaning(each("", " , ", "-")) == ""
}

test "part of a name means every feature that it fits" {
  expect meaning("bath") == "bathtub/bathrobe [1, 2, 3]"
  expect meaning("view") == "sea view/garden view [1, 2]"
  expect meaning("walk in") == "walk in shower [0]"
  expect meaning("CAFÉ") == "café table [3]"
}

test "a whole name means only that feature" {
  expect meaning("king") == "king [3]"
  expect meaning("king sofa") == "king sofa [4]"
  expect meaning("floor 1, floor -1") == "floor 1 [1], floor -1 [0]"
}

test "a word that no room has is reported, and the rest still count" {
  expect meaning("sauna king") == "king [3], sauna?"
  expect meaning("smoking") == "smoking?"
  expect meaning("non smoking") == "non smoking [0]"
}

test "a wish that's typed twice counts once" { expect meaning("king, king") == "king [3]" }

test "high and low floors are worked out, unless the room list names them" {
  expect meaning("low") == "low floor [0, 1]"
  expect meaning("high, low", "room,floor\n1,1\n2,2") == "high floor [1], low floor [0]"
  expect meaning("high", "room,floor\n1,1\n2,1") == "high?"
  expect meaning("high", "room,floor,features\n1,1,High floor\n2,2,") == "high floor [0]"
}

test "any text can be typed" (typed: Text) { _ = meaning(typed) }
