// Asks for things in drawn hotels. Each listed name is built from what its room has and what it's
// without, so the right answers are known without reading the name.
import random
import ./hotel { Hotel, Room }
import ./wishes { Catalog, Reading }

const things = ["accessible", "balcony", "king", "smoking", "view"]
const negations = ["no ", "Not ", "without ", "without a "]

// A listed name, and the things that it says the room has.
data Listing { name: Text, has: List<Text> }

// No name begins with a thing, since that would be a closer fit than the others.
fn drawn_listing(edit rng: random.Rng) -> Listing {
  var words = List<Text>(), has = List<Text>(), is_denied = false
  for _ in 0..1 + rng.below(4) {
    thing = things[rng.below(things.size)]
    match rng.below(4) {
      0 => words.push("non-{thing}")
      1 => {
        words.push("{negations[rng.below(negations.size)]}{thing}")
        is_denied = true
      }
      else => {
        words.push(if words.is_empty() { "deluxe {thing}" } else { copy thing })
        if not is_denied { has.push(thing) }
      }
    }
  }

  Listing { name: words.join(" "), has }
}

fn drawn_rooms(edit rng: random.Rng) -> List<List<Listing>> {
  List.filled_by(4, _ => List.filled_by(rng.below(3), _ => drawn_listing(edit rng)))
}

fn catalog_of(rooms: [List<Listing>]) -> Catalog {
  Catalog(Hotel {
    rooms: List.filled_by(rooms.size, at => Room {
      number: "{at}",
      floor: 1,
      features: rooms[at].map(listing => listing.name),
    }),
  })
}

fn missed_by(reading: Reading, room: Size) -> Int {
  reading.wishes.count(wish => not wish.is_granted_by([room]))
}

test "just the rooms that have a thing grant it, and it's reported if none does" (seed: u64) {
  var rng = random.new(seed)
  rooms = drawn_rooms(edit rng)
  catalog = catalog_of(rooms)
  for thing in things {
    has_it = rooms.map(listings => listings.any(listing => listing.has.has(thing)))
    is_listed = has_it.has(true)
    for typed in [thing, thing[..3]] {
      reading = catalog.read(typed)
      expect reading.unknown_words.is_empty() == is_listed
      for room in 0..rooms.size {
        expect missed_by(reading, room) == Int(is_listed and not has_it[room])
      }
    }
  }
}

test "listing a room as without something never helps it in a search for things" (seed: u64) {
  var rng = random.new(seed), rooms = drawn_rooms(edit rng)
  before = catalog_of(rooms)
  negation = each(negations[..] + ["non-"])
  unwanted = things[rng.below(things.size)]
  rooms[0].push(Listing { name: "{each("", "quiet ")}{negation}{unwanted}", has: [] })
  after = catalog_of(rooms)
  for _ in 0..5 {
    words = List.filled_by(1 + rng.below(3), _ => things[rng.below(things.size)])
    typed = words.join(if rng.below(2) == 0 { " " } else { ", " })
    for room in 0..rooms.size {
      expect missed_by(after.read(typed), room) == missed_by(before.read(typed), room)
    }
  }
}
