test "punctuation parts words" {
  expect plain_words("King (Non-Smoking), tea/coffee & A-frame.").join(" ")
    == "king non smoking tea coffee a frame"
  expect plain_words("A/C/no view").join(" ") == "a/c no view"
  expect plain_words("sleeps 2-4").join(" ") == "sleeps 2 4"
}

test "a number, an abbreviation or a symbol stays whole" {
  word = each("-1", "2.5", "24/7", "a/c", "b&b", "children's", "children’s", "♿")
  expect plain_words(each("{word}", "({word})", " {word}. ")) == ["{word}"]
}
