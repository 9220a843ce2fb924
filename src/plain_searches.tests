// Compares searches that have none of "no", "non", "not" and "without" with a model that knows
// nothing of wishes to avoid things. The room lists do have those words.
import random
import ./listings { listed }
import ./reading { Reading }

const listed_features = [
  "smoking",
  "non smoking",
  "king",
  "king sofa",
  "king non smoking",
  "non smoking king",
  "sea view",
  "no view",
  "nook",
  "balcony",
  "without balcony",
  "not accessible",
  "shower without a step",
  "step stool",
]

const small_words = ["a", "and", "with"]

const typed_words = [
  "smoking", "smok", "king", "sofa", "s", "view", "n", "noo", "balcony", "witho", "accessible",
  "shower", "step", "sauna",
]

// "non" denies the next word, and the other three deny all that follow. None of them is a thing
// that a room has.
fn is_had(words: [Str], at: Int) -> Bool {
  words[at - 1] != "non"
    and words[at] != "non"
    and not words[..=at].any(word => word is "no" | "not" | "without")
}

fn fits_later_word(phrase: Str, name: Str) -> Bool {
  words = name.words().list()
  last_typed = phrase.count(" ")
  for at in 1..words.size {
    is_begun = words[at..].join(" ").starts_with(phrase)
    if is_begun and is_had(words, at) and is_had(words, at + last_typed) { return true }
  }

  false
}

// The whole name, or else those that begin with the phrase, or else those with a later word that
// does, and that the name doesn't deny. An "a" between two other words makes no difference.
fn fits(phrase: Str, names: [Text]) -> List<Text> {
  if phrase.contains(" a ") { return fits(phrase.replace(" a ", " "), names) }
  whole = names.filter(name => name == phrase)
  begun = names.filter(name => name.starts_with(phrase))
  later = names.filter(name => fits_later_word(phrase, name))
  if not whole.is_empty() { whole } else if not begun.is_empty() { begun } else { later }
}

// The names that each wish means, and the words that fit nothing.
fn model_reading(words: [Text], names: [Text]) -> (List<List<Text>>, List<Text>) {
  var meant = List<List<Text>>(), unknown = List<Text>(), start = 0
  while start < words.size {
    var end = start + 1
    if small_words.has(words[start]) {
      // It's skipped.
    } else if fits(words[start], names).is_empty() {
      unknown.push(words[start])
    } else {
      for last in start..words.size {
        if not fits(words[start..=last].join(" "), names).is_empty() { end = last + 1 }
      }

      meant.push_unique(fits(words[start..end].join(" "), names))
    }

    start = end
  }

  (meant, unknown)
}

test "a search with no negation in it asks for features, and either of two rooms will do" (
  seed: u64,
) {
  var rng = random.new(seed)
  desk = listed(List.filled_by(4, _ => listed_features.filter(_ => rng.below(4) == 0).join(";")))
  rooms = desk.hotel.rooms
  names = Set.of(rooms.flat_map(room => room.features)).keys()
  choices = typed_words[..] + small_words
  for _ in 0..20 {
    words = List.filled_by(1 + rng.below(4), _ => copy choices[rng.below(choices.size)])
    (meant, unknown) = model_reading(words, names)
    reading = Reading(desk.catalog, words.join(" "))
    expect reading.unknown_words == unknown
    expect reading.wishes.map(wish => wish.name) == meant.map(features => features.join("/"))
    for at, wish in reading.wishes {
      for first in 0..rooms.size {
        for second in first..rooms.size {
          features = rooms[first].features + rooms[second].features
          expect wish.is_granted_by([first, second]) == features.any(name => meant[at].has(name))
        }
      }
    }
  }
}
