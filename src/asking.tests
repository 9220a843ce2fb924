// Asks for features, in given hotels and in drawn ones.
import random
import ./app { Form }
import ./hotels { loaded, rooms_with_denials }
import ./listings { Listing, cells_of, drawn_listings, listed, meaning, mixed, negations, wishing }
import ./reading { Reading }
import ./screens { screen_for }

test "part of a name means every feature that it fits" {
  expect meaning(mixed(), "bath") == "bathtub/bathrobe [1, 2, 3]"
  expect meaning(mixed(), "view") == "sea view/garden view [1, 2]"
  expect meaning(mixed(), "walk in") == "walk in shower [0]"
  expect meaning(mixed(), "CAFÉ") == "café table [3]"
}

test "a whole name means only that feature" {
  expect meaning(mixed(), "king") == "king [3]"
  expect meaning(mixed(), "king sofa") == "king sofa [4]"
  expect meaning(mixed(), "floor 1, floor -1") == "floor 1 [1], floor -1 [0]"
}

test "a room that's listed as not accessible lacks being accessible" {
  desk = loaded(rooms_with_denials)
  asking = screen_for(desk, Form { features: "accessible" })
  expect asking.reading() == ["Looking for: wheelchair accessible."]
  expect asking.list() == [
    "102 none wheelchair accessible, non-smoking king",
    "101 wheelchair accessible none not accessible, smoking king",
    "103 wheelchair accessible none non-smoking twin",
  ]

  avoiding = screen_for(desk, Form { features: "not accessible" })
  expect avoiding.reading() == ["Looking for: not accessible."]
  expect avoiding.list() == [
    "101 none not accessible, smoking king",
    "102 not accessible none wheelchair accessible, non-smoking king",
    "103 not accessible none non-smoking twin",
  ]
}

test "a non-smoking king is a king" {
  desk = loaded(rooms_with_denials)
  expect wishing(desk, "king") == "101 102 103*"
  expect wishing(desk, "king, no smoking") == "102 101* 103*"
}

test "a word that's only listed as denied is reported and ignored" {
  desk = listed(["without balcony", "king non-smoking", "shower no bathtub"])
  typed = each("balcony", "smoking", "bathtub")
  expect screen_for(desk, Form { features: typed }).reading() == ["No room has: {typed}."]
  expect wishing(desk, typed) == "101 102 103"
  expect wishing(desk, "shower") == "103 101* 102*"
}

const things = ["accessible", "balcony", "king", "smoking", "view"]

// No name begins with a thing, since that would be a closer fit than the others.
const lead = "deluxe "

fn missed_by(reading: Reading, room: Size) -> Int {
  reading.wishes.count(wish => not wish.is_granted_by([room]))
}

test "just the rooms that have a thing grant it, and it's reported if none does" (seed: u64) {
  var rng = random.new(seed)
  rooms = drawn_listings(edit rng, things, lead)
  catalog = listed(cells_of(rooms)).catalog
  for thing in things {
    has_it = rooms.map(listings => listings.any(listing => listing.has.has(thing)))
    is_listed = has_it.has(true)
    for typed in [thing, thing[..3]] {
      reading = Reading(catalog, typed)
      expect reading.unknown_words.is_empty() == is_listed
      for room in 0..rooms.size {
        expect missed_by(reading, room) == Int(is_listed and not has_it[room])
      }
    }
  }
}

test "listing a room as without something never helps it in a search for things" (seed: u64) {
  var rng = random.new(seed), rooms = drawn_listings(edit rng, things, lead)
  before = listed(cells_of(rooms)).catalog
  negation = each(negations)
  unwanted = things[rng.below(things.size)]
  rooms[0].push(Listing { name: "{each("", "quiet ")}{negation}{unwanted}" })
  after = listed(cells_of(rooms)).catalog
  for _ in 0..5 {
    words = List.filled_by(1 + rng.below(3), _ => things[rng.below(things.size)])
    typed = words.join(if rng.below(2) == 0 { " " } else { ", " })
    for room in 0..rooms.size {
      expect missed_by(Reading(after, typed), room) == missed_by(Reading(before, typed), room)
    }
  }
}
