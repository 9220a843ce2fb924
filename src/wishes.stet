// Turns what the receptionist types, such as "bath, high floor", into the features that it means.
import unicode
import ./hotel { Hotel, Room, RoomIndex }
import ./places { Place }

const separators = ascii_set(",;")
const filler_words = ["a", "an", "and", "on", "or", "the", "with"]

// `rooms` are the ones that grant the wish.
pub data Wish { name: Text, rooms: Set<RoomIndex> }

// One of two connecting rooms is enough, since the party shares them.
pub fn Wish.is_granted_by(self, place: Place) -> Bool { place.any(room => @rooms.has(room)) }

pub data Reading { wishes: List<Wish> = [], unknown_words: List<Text> = [] }

// The rooms that have each feature, which is spelled as `plain_words` leaves it.
pub type Catalog { rooms_with: Map<Text, Set<RoomIndex>> = Map() }

pub fn Catalog.new(hotel: Hotel) -> Catalog {
  var catalog = Catalog {}
  for index, room in hotel.rooms {
    for feature in room.features { catalog.add(feature, index) }
    catalog.add("floor {room.floor}", index)
  }

  catalog.add_heights(hotel.rooms)
  catalog
}

fn Catalog.add(edit self, feature: Str, room: RoomIndex) {
  _ = @rooms_with.get_or_insert(plain_words(feature).join(" "), Set()).add(room)
}

// The top third of the floors are high and the bottom third are low, unless the room list has its
// own idea of either.
fn Catalog.add_heights(edit self, rooms: [Room]) {
  floors = Set.of(rooms.map(room => room.floor)).keys().sorted()
  third = (floors.size + 1) / 3
  for (name, among) in [("high floor", floors.last_items(third)), ("low floor", floors[..third])] {
    if @rooms_with.has(name) { continue }
    for index, room in rooms {
      if among.has(room.floor) { @add(name, index) }
    }
  }
}

// Commas are optional. Each wish takes as many words as go on naming a feature.
pub fn Catalog.read(self, typed: Str) -> Reading {
  var reading = Reading {}
  for part in typed.split_in(separators) {
    words = plain_words(part)
    var start = 0
    while start < words.size { start += @read_phrase(words[start..], edit reading) }
  }

  reading
}

// Reads the phrase that `words` begins with, and returns how many words it took.
fn Catalog.read_phrase(self, words: [Text], edit reading: Reading) -> Int {
  if filler_words.any(filler => filler == words[0]) { return 1 }

  var size = 0
  while size < words.size and not @features_meant_by(words[..=size]).is_empty() { size += 1 }
  if size == 0 {
    reading.unknown_words.push(words[0])
    return 1
  }

  features = @features_meant_by(words[..size])
  var wish = Wish { name: features.join("/"), rooms: Set() }
  for feature, rooms in @rooms_with {
    if features.has(feature) { wish.rooms.add_all(rooms) }
  }

  if not reading.wishes.any(earlier => earlier.name == wish.name) { reading.wishes.push(wish) }
  size
}

// Takes the closest fit that there is: the whole name, the start of it, or the start of a later
// word. So "view" means any view, but "smoking" never means "non-smoking".
fn Catalog.features_meant_by(self, words: [Text]) -> List<Text> {
  phrase = words.join(" ")
  if @rooms_with.has(phrase) { return [phrase] }

  features = @rooms_with.keys()
  begun = features.filter(feature => feature.starts_with(phrase))
  if not begun.is_empty() { return begun }
  features.filter(feature => feature.contains(" {phrase}") and not is_negative(feature))
}

fn is_negative(feature: Str) -> Bool { feature.starts_with("no ") or feature.starts_with("non ") }

// Splits at spaces and hyphens, and ignores case. The sign in "floor -1" is kept.
fn plain_words(text: Str) -> List<Text> {
  var words = List<Text>()
  for word in unicode.words(unicode.fold_full(unicode.nfc(text))) {
    if word.to_int() is not none {
      words.push(word)
    } else {
      for piece in word.replace("-", " ").words() { words.push(piece) }
    }
  }

  words
}
