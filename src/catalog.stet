// The features in the room list, and which of them some typed words fit.
import ./hotel { Hotel, Room, RoomIndex }
import ./negation {
  Stance, is_negation, stance_on, undenied_words, with_denial_last, words_after_negation,
}
import ./phrases
import ./spelling {
  Fit, begins, begins_later_word, fits, is_whole, plain_words, without_inner_articles,
  without_small_start,
}

// Features are spelled as `plain_words` leaves them.
pub type Catalog {
  pub readonly all_rooms: Set<RoomIndex> = Set(),
  pub readonly rooms_with: Map<Text, Set<RoomIndex>> = Map(),
  // The room list's own names for being without something, such as "non smoking" for "smoking".
  pub readonly opposites: Map<Text, List<Text>> = Map(),
}

pub spec fn Catalog.lists(self, feature: Text, room: RoomIndex) -> Bool {
  @rooms_with.get(feature) is some(rooms) and rooms.has(room)
}

pub fn Catalog.new(hotel: Hotel) -> Catalog {
  var catalog = Catalog {}
  for index, room in hotel.rooms {
    catalog.all_rooms.add(index)
    for feature in room.features { catalog.add(with_denial_last(feature), index) }
    catalog.add("floor {room.floor}", index)
  }

  catalog.add_heights(hotel.rooms)
  catalog.add_opposites()
  catalog
}

fn Catalog.add(edit self, feature: Str, room: RoomIndex) {
  _ = @rooms_with.get_or_insert(plain_words(feature).join(" "), Set()).add(room)
}

// The top third of the floors are high and the bottom third are low, unless the room list has its
// own idea of either.
fn Catalog.add_heights(edit self, rooms: [Room]) {
  floors = Set.of(rooms.map(room => room.floor)).keys().sorted()
  third = (floors.size + 1) / 3
  for (name, among) in [("high floor", floors.last_items(third)), ("low floor", floors[..third])] {
    if @rooms_with.has(name) { continue }
    for index, room in rooms {
      if among.has(room.floor) { @add(name, index) }
    }
  }
}

// One room's "shower no bathtub" doesn't speak for the whole hotel if others list a "bathtub".
fn Catalog.add_opposites(edit self) {
  features = @rooms_with.keys()
  for feature in features {
    // "not on the beach" is what both "no beach" and "not on the beach" mean.
    for thing in Set.of([denied_by(feature), @name_denied_by(feature)].filter_map(found => found)) {
      if begins_with_negation(feature) or unwanted_by(thing, features).is_empty() {
        @opposites.get_or_insert(thing, []).push(feature)
      }
    }
  }
}

pub fn Catalog.is_listed(self, words: [Text]) -> Bool {
  phrase = words.join(" ")
  @rooms_with.any((name, _) => is_whole(phrase, name))
}

// A listed name, or all that one denies. "smoking" is whole in "non smoking", but not in "king non
// smoking".
pub fn Catalog.is_whole_name(self, words: [Text]) -> Bool {
  phrase = words.join(" ")
  @is_listed(words)
    or @opposites.any((thing, names) => is_whole(phrase, thing) and names.any(begins_with_negation))
}

pub fn Catalog.has_name_beginning(self, words: [Text]) -> Bool {
  phrase = words.join(" ")
  @rooms_with.any((name, _) => begins(phrase, name))
}

pub fn Catalog.can_have(self, words: [Text]) -> Bool {
  not @features_meant_by(words.join(" ")).is_empty()
}

pub fn Catalog.can_avoid(self, words: [Text]) -> Bool {
  phrase = words.join(" ")
  not (@closest_to_avoid(phrase).is_empty() and @names_with(phrase, :denied_directly).is_empty())
}

pub fn Catalog.closest_to_avoid(self, phrase: Str) -> List<Text> {
  unwanted_by(phrase, Set.of(@rooms_with.keys() + @opposites.keys()).into_list())
}

// The listed names that have a phrase, wherever in the name it is, and take this stance on it. Its
// last word is only taken to be shortened if no name has it whole.
pub fn Catalog.names_with(self, phrase: Str, stance: Stance) -> List<Text> {
  var found = List<(Text, Fit)>()
  for name, _ in @rooms_with {
    for fit in fits(phrase, name) {
      // "wi" begins "without", but that isn't something that a room has.
      if not fit.words.all(word => is_negation(word)) { found.push((name, fit)) }
    }
  }

  if found.any(((_, fit)) => not fit.is_shortened) {
    found.retain(((_, fit)) => not fit.is_shortened)
  }

  found.retain(((_, fit)) => stance_on(fit.before, fit.before.size) == stance)
  found.map(((name, _)) => name)
}

pub fn Catalog.rooms_with_any(self, features: [Text]) -> Set<RoomIndex> {
  claim every room: RoomIndex {
    result.has(room) == any feature in features { @lists(feature, room) }
  }

  var found = Set<RoomIndex>()
  for feature in features {
    if @rooms_with.get(feature) is some(rooms) { found.add_all(rooms) }
  }

  found
}

// Like `denied_by`, but it keeps the small words that begin a listed name.
pub fn Catalog.name_denied_by(self, feature: Str) -> Text? {
  words = plain_words(feature)
  denied = phrases.from_next_phrase(self, words_after_negation(words))
  if denied.is_empty() { none } else { denied.join(" ") }
}

// "view" means any view, but "smoking" never means "non-smoking". A phrase can go on into a name's
// negation by having it too, as "king non smoking" does in "deluxe king non smoking".
pub fn Catalog.features_meant_by(self, phrase: Str) -> List<Text> {
  wanted = undenied_words(plain_words(without_inner_articles(phrase))).join(" ")
  closest_fits(
    phrase,
    @rooms_with.keys(),
    name => begins_later_word(phrase, name) and affirms(name, wanted),
  )
}

pub fn unwanted_by(phrase: Str, names: [Text]) -> List<Text> {
  closest_fits(phrase, names, name => begins_later_word(phrase, name) and affirms(name, phrase))
}

// A room with "shower without a step" has a shower, but no step.
fn affirms(name: Str, phrase: Str) -> Bool {
  not fits(phrase, undenied_words(plain_words(name)).join(" ")).is_empty()
}

// Takes the closest fit that there is: the whole name, the start of it, or the start of a later
// word.
fn closest_fits(phrase: Str, names: [Text], fits_later_word: fn(Str) -> Bool) -> List<Text> {
  // Every fit has the last word, and that's much quicker to test.
  last_word = phrase.words().last() else return []
  likely = names.filter(name => name.contains(last_word))

  whole = likely.filter(name => is_whole(phrase, name))
  if not whole.is_empty() { return whole }

  begun = likely.filter(name => begins(phrase, name))
  if not begun.is_empty() { return begun }
  likely.filter(name => fits_later_word(name))
}

// What a feature says that a room is without, such as "bathtub" for "without a bathtub".
pub fn denied_by(feature: Str) -> Text? {
  words = plain_words(feature)
  denied = without_small_start(words_after_negation(words))
  if denied.is_empty() { none } else { denied.join(" ") }
}

fn begins_with_negation(name: Str) -> Bool { is_negation(name.cut(' ').0) }
