// Which words a negation denies, in a listed name or in what's typed. This goes by the words alone,
// and knows nothing of the room list.
import ./spelling { are_all_small, is_small, plain_words }

const negations = ["no", "non", "not", "without"]
const enclosures = [("(", ")"), ("[", "]"), ("/", "/"), ("|", "|"), (" - ", " - "), (" – ", " – ")]

pub fn is_negation(word: Str) -> Bool { negations.any(negation => negation == word) }

// What a name says of one of its words. The examples are from "king without a sea view".
pub type Stance =
  | undenied           // "king"
  | denied_directly    // "sea", which has only small words between it and the negation
  | denied_indirectly  // "view"

// "non" denies the next word, and the other negations deny all that follow them.
pub fn stance_on(words: [Text], at: Int) -> Stance {
  before = words[..at]
  is_denied = before.last() == "non" or before.any(word => is_negation(word) and word != "non")
  if not is_denied { return :undenied }
  if trailing_negation(before) is none { :denied_indirectly } else { :denied_directly }
}

// What a name says that its room has: "shower" for "shower without a step".
pub fn undenied_words(words: [Text]) -> List<Text> {
  var kept = List<Text>()
  for at, word in words {
    if not is_negation(word) and stance_on(words, at) is :undenied { kept.push(word) }
  }

  kept
}

// All that follows the first negation, if there is one: "a step" for "shower without a step".
pub fn words_after_negation(words: [Text]) -> [Text] {
  at = words.find_where(word => is_negation(word)) else return []
  words[at + 1..]
}

// The position of a negation that has nothing after it but small words.
pub fn trailing_negation(words: [Text]) -> Int? {
  at = try words.find_last_where(word => not is_small(word))
  if is_negation(words[at]) { at } else { none }
}

// Whether the first word is a negation, and has more than small words to deny.
pub fn begins_with_denial(words: [Text]) -> Bool {
  words.first() is some(first) and is_negation(first) and not are_all_small(words[1..])
}

// A negation covers the rest of a name once its punctuation has gone, so "king (no view) smoking"
// has to become "king smoking no view".
pub fn with_denial_last(feature: Str) -> Text {
  for (open, close) in enclosures {
    parts = feature.split_text(open).list()
    for at in 1..parts.size {
      if not begins_with_denial(plain_words(parts[at])) { continue }
      rest = parts[at..].join(open)
      (denial, some(after)) = rest.cut_text(close) else continue
      return "{parts[..at].join(open)} {after} {denial}"
    }
  }

  feature
}
