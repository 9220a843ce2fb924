// Lists names that have a negation inside them.
import ./listings { listed, meaning, requiring }
import ./reading { Reading }

const room_types: List<Text> = [
  "king smoking",
  "king non-smoking",
  "shower without a step",
  "king non-smoking;smoking balcony",
]

test "a negation inside a listed name covers only the words after it" {
  expect meaning(listed(room_types), "no king") == "no king smoking/king non smoking [2]"
  expect meaning(listed(room_types[..3] + ["king non-smoking"]), "no smoking")
    == "no king smoking [1, 2, 3]"
}

test "such a name is the list's own for being without something that it has no other name for" {
  typed = each("no step", "without a step", "shower without a step")
  expect meaning(listed(room_types), typed) == "shower without a step [2]"
}

test "a typed name with a negation inside it never favors a room or a pair that has the thing" {
  expect meaning(listed(room_types), "king non-smoking") == "king non smoking [1]"
  [wish] = Reading(listed(room_types).catalog, "king non-smoking").wishes else panic("one wish")
  expect wish.is_granted_by([1]) and not wish.is_granted_by([0, 1])
}

test "such a name can be typed from a later word, unless that's the negation" {
  desk = listed(["deluxe king smoking", "deluxe king non-smoking"])
  expect meaning(desk, "king non-smoking") == "deluxe king non smoking [1]"
  expect meaning(desk, "non") == "non?"
}

test "a denied word isn't reached from a word that the name has twice" {
  expect meaning(listed(["wide sea view no sea access", ""]), "sea access")
    == "wide sea view no sea access [0], access?"
}

test "a listed negation that's set off on both sides covers nothing after it" {
  aside = each("(no view)", "[without a view]", "/no view/", "| no view |", "- no view -")
  desk = listed(["king {aside} smoking", "twin"])
  expect meaning(desk, "no smoking") == "no king smoking {plain_words(aside).join(" ")} [1]"
  expect meaning(desk, "no view").ends_with(" [0]")
}

test "a negation covers both sides of a slash" {
  expect meaning(listed(["no tea/coffee", ""]), "no coffee") == "no tea coffee [0]"
}

// Folding the case of these twice gives a different spelling than folding it once.
test "a denied word is matched even if it has a letter with a separate accent" {
  word = each("Ϊ\u{301}x", "ß\u{301}")
  expect requiring(listed(["deluxe {word}", "king"]), "no {word}") == "102"
  desk = listed(["king no {word};{word} deluxe", "king no {word}"])
  expect requiring(desk, "king no {word}") == "102"
}
