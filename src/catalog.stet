// The features in the room list, and which of them some typed words fit.
import ./hotel { Hotel, Room, RoomIndex }
import ./negation {
  Stance, is_negation, stance_on, undenied_words, with_denial_last, words_after_negation,
}
import ./phrases
import ./spelling {
  Fit, begins, fits, is_whole, plain_words, without_inner_articles, without_small_start,
}

// A position in `Catalog.features`.
pub type FeatureIndex = Size

// Something that rooms are listed with, or that a listed name denies.
pub data Feature {
  words: List<Text>,
  name: Text,    // the words, as they're shown
  letters: u64,  // `letters_in(name)`
  rooms: Set<RoomIndex> = Set(),
  // The room list's own names for being without it, such as "non smoking" for "smoking".
  opposites: List<FeatureIndex> = [],
}

// If it isn't, then it's only ever denied.
pub fn Feature.is_listed(self) -> Bool { not @rooms.is_empty() }

pub type Catalog {
  pub readonly all_rooms: Set<RoomIndex> = Set(),
  pub readonly features: List<Feature> = [],
  // The features that some room has.
  pub readonly listed: List<FeatureIndex> = [],
  positions: Map<Text, FeatureIndex> = Map(),
}

pub fn Catalog.new(hotel: Hotel) -> Catalog {
  var catalog = Catalog {}
  for index, room in hotel.rooms {
    catalog.all_rooms.add(index)
    for feature in room.features { catalog.list(with_denial_last(feature), index) }
    catalog.list("floor {room.floor}", index)
  }

  catalog.add_heights(hotel.rooms)
  catalog.listed = catalog.all()
  for name in copy catalog.listed { catalog.add_as_opposite(name) }
  catalog
}

fn Catalog.list(edit self, feature: Str, room: RoomIndex) {
  at = @find_or_add(plain_words(feature))
  @features[at].rooms.add(room)
}

fn Catalog.find_or_add(edit self, take words: List<Text>) -> FeatureIndex {
  name = words.join(" ")
  if @positions.get(name) is some(at) { return at }
  @positions[name] = @features.size
  letters = letters_in(name)
  @features.push(Feature { words, name, letters })
  @features.size - 1
}

// The top third of the floors are high and the bottom third are low, unless the room list has its
// own idea of either.
fn Catalog.add_heights(edit self, rooms: [Room]) {
  floors = Set.of(rooms.map(room => room.floor)).keys().sorted()
  third = (floors.size + 1) / 3
  for (name, among) in [("high floor", floors.last_items(third)), ("low floor", floors[..third])] {
    if @positions.has(name) { continue }
    for index, room in rooms {
      if among.has(room.floor) { @list(name, index) }
    }
  }
}

// A name that begins with a negation is an opposite of what it denies. One such as "shower no
// bathtub" is too, but it doesn't speak for the whole hotel if other rooms list a "bathtub".
fn Catalog.add_as_opposite(edit self, name: FeatureIndex) {
  denied = copy words_after_negation(@features[name].words)

  // "not on the beach" is the opposite of "beach", and also of "on the beach" if that's listed.
  things = Set.of([copy without_small_start(denied), copy phrases.from_next_phrase(self, denied)])
  for thing in things {
    if thing.is_empty() { continue }
    if @begins_with_negation(name) or @closest_among(@listed, thing).is_empty() {
      at = @find_or_add(thing)
      @features[at].opposites.push(name)
    }
  }
}

fn Catalog.begins_with_negation(self, name: FeatureIndex) -> Bool {
  is_negation(@features[name].words[0])
}

fn Catalog.all(self) -> List<FeatureIndex> { List.filled_by(@features.size, at => at) }

pub spec fn Catalog.lists(self, feature: FeatureIndex, room: RoomIndex) -> Bool {
  @features.get(feature) is some(found) and found.rooms.has(room)
}

pub fn Catalog.rooms_with_any(self, features: [FeatureIndex]) -> Set<RoomIndex> {
  claim every room: RoomIndex {
    result.has(room) == any feature in features { @lists(feature, room) }
  }

  var found = Set<RoomIndex>()
  for feature in features { found.add_all(@features[feature].rooms) }
  found
}

// As in "bathtub/bathrobe", with each name once.
pub fn Catalog.joined_names(self, features: [FeatureIndex]) -> Text {
  Set.of(features).map(at => @features[at].name[..]).join("/")
}

pub fn Catalog.is_listed(self, phrase: [Text]) -> Bool {
  @listed.any(at => is_whole(phrase, @features[at].words))
}

// Whether it's a listed name, with or without the negation that begins it. So "smoking" is the
// whole of "non smoking", but not of "king non smoking".
pub fn Catalog.is_whole_name(self, phrase: [Text]) -> Bool {
  @features.any(feature => {
    is_whole(phrase, feature.words)
      and (feature.is_listed() or feature.opposites.any(name => @begins_with_negation(name)))
  })
}

pub fn Catalog.has_name_beginning(self, phrase: [Text]) -> Bool {
  @likely(@listed, phrase).any(at => begins(phrase, @features[at].words))
}

// These two say whether a wish to have the phrase, or to avoid it, would mean anything.
pub fn Catalog.can_have(self, phrase: [Text]) -> Bool { not @closest_to_have(phrase).is_empty() }

pub fn Catalog.can_avoid(self, phrase: [Text]) -> Bool {
  not (@closest_to_avoid(phrase).is_empty() and @names_with(phrase, :denied_directly).is_empty())
}

// "view" means any view, but "smoking" never means "non smoking". A phrase can go on into a name's
// negation by having it too, as "king non smoking" does in "deluxe king non smoking".
pub fn Catalog.closest_to_have(self, phrase: [Text]) -> List<FeatureIndex> {
  @closest_fits(@listed, phrase, undenied: undenied_words(without_inner_articles(phrase)))
}

// A thing can be avoided even if the room list only ever denies it.
pub fn Catalog.closest_to_avoid(self, phrase: [Text]) -> List<FeatureIndex> {
  @closest_among(@all(), phrase)
}

// The closest fits for a thing that's avoided or denied, out of just these features.
pub fn Catalog.closest_among(self, features: [FeatureIndex], phrase: [Text]) -> List<FeatureIndex> {
  @closest_fits(features, phrase, undenied: phrase)
}

// The features with that whole name, or else those that begin with it, or else those that have it
// from a later word on, and don't deny the words `undenied`.
fn Catalog.closest_fits(
  self,
  features: [FeatureIndex],
  phrase: [Text],
  undenied: [Text],
) -> List<FeatureIndex> {
  likely = @likely(features, phrase)
  whole = likely.filter(at => is_whole(phrase, @features[at].words))
  if not whole.is_empty() { return whole }

  begun = likely.filter(at => begins(phrase, @features[at].words))
  if not begun.is_empty() { return begun }

  likely.filter(at => {
    name = @features[at].words
    not fits(phrase, name).is_empty() and not fits(undenied, undenied_words(name)).is_empty()
  })
}

// The listed names that have a phrase, wherever in the name it is, and take this stance on it. Its
// last word is only taken to be shortened if no name has it whole.
pub fn Catalog.names_with(self, phrase: [Text], stance: Stance) -> List<FeatureIndex> {
  var found = List<(FeatureIndex, Fit)>()
  for at in @likely(@listed, phrase) {
    name = @features[at].words
    for fit in fits(phrase, name) {
      // "wi" begins "without", but that isn't something that a room has.
      if not name[fit.start..fit.end].all(word => is_negation(word)) { found.push((at, fit)) }
    }
  }

  has_whole_words = found.any(((_, fit)) => not fit.is_shortened)
  found
    .filter(((_, fit)) => not (has_whole_words and fit.is_shortened))
    .filter(((at, fit)) => stance_on(@features[at].words, fit.start) == stance)
    .map(((at, _)) => at)
}

// Every name that a phrase fits has its last word, and so has that word's letters. Both are much
// quicker to test than a fit, which matters because each listed negation looks through every name.
fn Catalog.likely(self, features: [FeatureIndex], phrase: [Text]) -> List<FeatureIndex> {
  last_word: Str = phrase.last() else return []
  needed = letters_in(last_word)
  features.filter(at => {
    feature = @features[at]
    (feature.letters & needed) == needed and feature.name.contains(last_word)
  })
}

// A bit for each byte of the text. Different bytes may share one.
fn letters_in(text: Str) -> u64 {
  var letters = u64(0)
  for byte in text.bytes { letters |= u64(1) << (byte % 64) }
  letters
}
