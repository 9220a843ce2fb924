// Where phrases start and end, and names that have small words, such as "on" and "the".
import random
import ./listings { listed, meaning, mixed, requiring, wishing }
import ./reading { Reading }

test "wishes can be typed with commas or without" {
  typed =
    each("bathtub, high floor", "BATHTUB  high-floor", "a bathtub or a high floor", "batht;hi")
  expect meaning(mixed(), typed) == "bathtub [1, 3], high floor [3, 4]"
  expect meaning(mixed(), each("", " , ", "-")) == ""
}

test "a negation ends at a comma, a semicolon or a word that fits nothing" {
  expect meaning(mixed(), "not{each(",", ";")} king") == "king [3], not?"
  expect meaning(mixed(), "no sauna king") == "king [3], sauna?"
}

test "a negation with nothing after it is an ordinary word" {
  expect meaning(mixed(), "no") == "non smoking/no view [0, 2]"
  expect meaning(mixed(), "non") == "non smoking [0]"
  expect meaning(mixed(), each("king without", "king without a")) == "king [3], without?"
}

test "of two negations, the second belongs to a listed name or else to the feature" {
  expect meaning(mixed(), "not non-smoking") == "no non smoking [1, 2, 3, 4]"
  expect meaning(mixed(), "not no king") == "no king/king sofa [0, 1, 2], not?"
}

test "on-site parking isn't off-site parking" {
  desk = listed(["off-site parking", "on-site parking"])
  expect requiring(desk, each("on-site parking", "on-site", "with on-site parking")) == "102"
  expect wishing(desk, "on-site parking") == "102 101*"
  expect requiring(desk, "parking") == "101 102"
}

test "A wing isn't B wing" {
  desk = listed(["B wing", "A wing"])
  expect requiring(desk, "A wing") == "102"
  expect requiring(desk, "not A wing") == "101"
}

test "a beach view isn't on the beach" {
  desk = listed(["beach view", "on the beach"])
  expect requiring(desk, "on the beach") == "102"
  expect requiring(desk, "not on the beach") == "101"
}

test "small words are skipped until they're typed past, and wherever they begin no name" {
  desk = listed(["on-site parking;king", "A wing;bathtub"])
  expect requiring(desk, each("on", "a", "on the")) == "101 102"
  expect requiring(desk, each("with a bathtub", "on a wing", "without a king")) == "102"
}

test "a name keeps its small words after another feature" {
  desk = listed(["king;B wing", "king;A wing", "king accessible;B wing"])
  expect requiring(desk, "king A wing") == "102"
  expect wishing(listed(["king accessible;B wing", "king bed;A wing"]), "king A wing") == "102 101*"
}

test "a whole name isn't cut short to begin one that has small words" {
  desk = listed(["a seating area;garden view", "sea view"])
  expect requiring(desk, "a sea view") == "102"
  expect requiring(desk, "without a sea view") == "101"
}

test "a listed negation keeps a name's small words too" {
  desk = listed(["on the beach", "not on the beach;beach view", "king"])
  expect requiring(desk, "not on the beach") == "102"
  suites = listed(["on the beach", "suite not on the beach;beach view"])
  expect requiring(suites, "suite not on the beach") == "102"
}

test "a name that's only a small word counts at the end of an item" {
  desk = listed(["B;king", "A;king"])
  expect requiring(desk, each("A", "king A", "A, king")) == "102"
  expect requiring(desk, each("A king", "with a king")) == "101 102"
}

test "not near the elevator is one wish, if the list says near elevator" {
  desk = listed(["near pool", "near elevator"])
  expect Reading(desk.catalog, "not near the elevator").wishes.map(wish => wish.name)
    == ["no near elevator"]
  expect wishing(desk, "not near the elevator") == "101 102*"
  expect requiring(desk, "not near the elevator") == "101"
}

test "names that differ only by an article fit equally well" {
  desk = listed(["near the elevator", "near elevator", "quiet"])
  expect requiring(desk, each("not near elevator", "not near an elevator")) == "103"
  expect requiring(desk, "near elevator") == "101 102"
}

test "an A that ends a phrase isn't an article, and B never is" {
  desk = listed(["type B suite", "type A suite"])
  expect requiring(desk, each("type A", "type A suite")) == "102"
  expect requiring(desk, "not type A") == "101"
}

test "the list's own name for being without something may differ from it by an article" {
  desk = listed(["near elevator", "not near the elevator", "quiet"])
  expect Reading(desk.catalog, "not near elevator").wishes.map(wish => wish.name)
    == ["not near the elevator"]
  expect requiring(desk, "not near elevator") == "102"
}

const openings = ["", "", "off-", "on-", "A ", "an ", "the ", "with a ", "and ", "or "]
const nouns = ["site", "wing", "beach"]

// Some are only small words, and some have a negation in the middle.
fn drawn_name(edit rng: random.Rng) -> Text {
  opening = openings[rng.below(openings.size)]
  words = List.filled_by(Int(opening == "") + rng.below(3), _ => nouns[rng.below(nouns.size)])
  "{opening}{words.join(if rng.below(6) == 0 { " (no pets) " } else { " " })}".trim()
}

// The rooms whose names pass the test, as `requiring` gives them.
fn rooms_where(names: [Text], is_wanted: fn(Str) -> Bool) -> Text {
  var numbers = List<Text>()
  for at, name in names {
    if is_wanted(name) { numbers.push("{101 + at}") }
  }

  numbers.join(" ")
}

// What a name says that its room has, with a space around each word. As README.md says, only the
// first "no" ends with its brackets.
fn spaced(name: Str) -> Text {
  had = name.split_text("(no pets) ").list().first_items(2).join("")
  " {had.replace("-", " ").trim()} ".lower_ascii()
}

test "a listed name that's typed whole means that feature" (seed: u64) {
  var rng = random.new(seed)
  names = List.filled_by(6, _ => drawn_name(edit rng))
  desk = listed(names)
  for typed in names {
    expect requiring(desk, typed) == rooms_where(names, name => name == typed)
    if typed.has('(') { continue }  // A "no" only reaches as far as the bracket.
    expect requiring(desk, "{["not", "no", "without"][rng.below(3)]} {typed}")
      == rooms_where(names, name => not spaced(name).contains(spaced(typed)))
  }
}

const phrases = [
  "near elevator",
  "near pool",
  "near pool bar",
  "suite near pool",
  "not near pool",
  "on beach",
  "beach view",
  "view of pool",
  "shower without step",
  "step stool",
]

fn with_articles(edit rng: random.Rng, phrase: Str) -> Text {
  var text = ""
  for word in phrase.words() {
    if text != "" { text.add([" ", " ", " a ", " an ", " the "][rng.below(5)]) }
    text.add(word)
  }

  text
}

test "articles inside a name or a phrase never change the offers" (seed: u64) {
  var rng = random.new(seed)
  names = List.filled_by(6, _ => copy phrases[rng.below(phrases.size)])
  (plain, wordy) = (listed(names), listed(names.map(name => with_articles(edit rng, name))))
  for name in names {
    negation = ["", "not "][rng.below(2)]
    typed = name[..name.size - rng.below(2)]
    expect wishing(wordy, "{negation}{with_articles(edit rng, typed)}")
      == wishing(plain, "{negation}{typed}")
  }
}

test "two whole names in a row aren't taken for the start of a third" {
  desk = listed(["king with sofa;bathtub", "king;bathtub"])
  expect wishing(desk, "king with a bathtub") == "102 101*"
  expect requiring(desk, "king with a bathtub") == "102"
}

test "two whole names mean themselves, however far into the second another name goes" {
  second = each("garden view", "on-site parking", "A wing")
  typed = "smoking{each(" ", " and ", " with a ")}{second}"
  for end in "smoking x".size..typed.size {
    desk = listed(["{typed[..end]}x;{second}", "smoking;{second}"])
    expect requiring(desk, typed) == "102"
    expect requiring(listed(["{typed[..end]}x", "smoking;{second}", second]), "no {typed}") == "103"
  }
}
