import ./listings { meaning, mixed }

test "a word that no room has is reported, and the rest still count" {
  expect meaning(mixed(), "sauna king") == "king [3], sauna?"
  expect meaning(mixed(), "smoking") == "smoking?"
  expect meaning(mixed(), "non smoking") == "non smoking [0]"
}

test "a wish that's typed twice counts once" { expect meaning(mixed(), "king, king") == "king [3]" }

test "a wish to avoid something counts once, and still takes both rooms" {
  expect meaning(mixed(), "no king, without a king") == "no king/king sofa [0, 1, 2]"
  typed = each("non, no smoking", "no smoking, non")
  expect Reading(mixed().catalog, typed).wishes.map(wish => wish.is_granted_by([0, 1])) == [false]
}

test "any text can be typed" (typed: Text) { _ = meaning(mixed(), typed) }
