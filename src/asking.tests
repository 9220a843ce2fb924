// Asks for things in drawn hotels.
import random
import ./listings { Listing, cells_of, drawn_listings, listed, negations }
import ./wishes { Reading }

const things = ["accessible", "balcony", "king", "smoking", "view"]

// No name begins with a thing, since that would be a closer fit than the others.
const lead = "deluxe "

fn missed_by(reading: Reading, room: Size) -> Int {
  reading.wishes.count(wish => not wish.is_granted_by([room]))
}

test "just the rooms that have a thing grant it, and it's reported if none does" (seed: u64) {
  var rng = random.new(seed)
  rooms = drawn_listings(edit rng, things, lead)
  catalog = listed(cells_of(rooms)).catalog
  for thing in things {
    has_it = rooms.map(listings => listings.any(listing => listing.has.has(thing)))
    is_listed = has_it.has(true)
    for typed in [thing, thing[..3]] {
      reading = catalog.read(typed)
      expect reading.unknown_words.is_empty() == is_listed
      for room in 0..rooms.size {
        expect missed_by(reading, room) == Int(is_listed and not has_it[room])
      }
    }
  }
}

test "listing a room as without something never helps it in a search for things" (seed: u64) {
  var rng = random.new(seed), rooms = drawn_listings(edit rng, things, lead)
  before = listed(cells_of(rooms)).catalog
  negation = each(negations)
  unwanted = things[rng.below(things.size)]
  rooms[0].push(Listing { name: "{each("", "quiet ")}{negation}{unwanted}" })
  after = listed(cells_of(rooms)).catalog
  for _ in 0..5 {
    words = List.filled_by(1 + rng.below(3), _ => things[rng.below(things.size)])
    typed = words.join(if rng.below(2) == 0 { " " } else { ", " })
    for room in 0..rooms.size {
      expect missed_by(after.read(typed), room) == missed_by(before.read(typed), room)
    }
  }
}
