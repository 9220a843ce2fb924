// Turns what the receptionist types, such as "bath, high floor", into the features that it means.
import ./hotel { Hotel, Room, RoomIndex }
import ./negation {
  begins_with_denial, is_negation, stance_on, trailing_negation, undenied_words, with_denial_last,
  words_after_negation,
}
import ./phrases
import ./places { Place }
import ./spelling {
  Fit, are_all_small, begins, begins_later_word, fits, is_article, is_small, is_whole, plain_words,
  without_inner_articles, without_small_start,
}

const separators = ascii_set(",;")

// `rooms` are the ones that grant the wish.
pub data Wish { name: Text, rooms: Set<RoomIndex>, is_to_avoid: Bool = false }

// The party shares two connecting rooms, so it has whatever either of them has.
pub fn Wish.is_granted_by(self, place: Place) -> Bool {
  claim result == @is_met_in(place)

  if @is_to_avoid {
    place.all(room => @rooms.has(room))
  } else {
    place.any(room => @rooms.has(room))
  }
}

// One room is enough to have something, and one is enough to spoil being without it.
pub spec fn Wish.is_met_in(self, place: [RoomIndex]) -> Bool {
  has_one_that_grants = any room in place { @rooms.has(room) }
  has_one_that_fails = any room in place { not @rooms.has(room) }
  if @is_to_avoid { not has_one_that_fails } else { has_one_that_grants }
}

pub data Reading {
  wishes: List<Wish> = [],
  unknown_words: List<Text> = [],
  // The items that were read as several features, and not all by their whole names, as "sea view"
  // is if the nearest names are "seating area" and "garden view".
  pieced_items: List<Text> = [],
}

// Wishes with the same name count once. One may ask for more than the other, as "non smoking" does
// than "non" by itself, so what's kept asks for both.
fn Reading.add(edit self, take wish: Wish) {
  at = @wishes.find_where(earlier => earlier.name == wish.name) else return @wishes.push(wish)
  @wishes[at].rooms.retain_all(wish.rooms)
  if wish.is_to_avoid { @wishes[at].is_to_avoid = true }
}

// Features are spelled as `plain_words` leaves them.
pub type Catalog {
  all_rooms: Set<RoomIndex> = Set(),
  rooms_with: Map<Text, Set<RoomIndex>> = Map(),
  // The room list's own names for being without something, such as "non smoking" for "smoking".
  opposites: Map<Text, List<Text>> = Map(),
}

spec fn Catalog.lists(self, feature: Text, room: RoomIndex) -> Bool {
  @rooms_with.get(feature) is some(rooms) and rooms.has(room)
}

pub fn Catalog.new(hotel: Hotel) -> Catalog {
  var catalog = Catalog {}
  for index, room in hotel.rooms {
    catalog.all_rooms.add(index)
    for feature in room.features { catalog.add(with_denial_last(feature), index) }
    catalog.add("floor {room.floor}", index)
  }

  catalog.add_heights(hotel.rooms)
  catalog.add_opposites()
  catalog
}

fn Catalog.add(edit self, feature: Str, room: RoomIndex) {
  _ = @rooms_with.get_or_insert(plain_words(feature).join(" "), Set()).add(room)
}

// The top third of the floors are high and the bottom third are low, unless the room list has its
// own idea of either.
fn Catalog.add_heights(edit self, rooms: [Room]) {
  floors = Set.of(rooms.map(room => room.floor)).keys().sorted()
  third = (floors.size + 1) / 3
  for (name, among) in [("high floor", floors.last_items(third)), ("low floor", floors[..third])] {
    if @rooms_with.has(name) { continue }
    for index, room in rooms {
      if among.has(room.floor) { @add(name, index) }
    }
  }
}

// One room's "shower no bathtub" doesn't speak for the whole hotel if others list a "bathtub".
fn Catalog.add_opposites(edit self) {
  features = @rooms_with.keys()
  for feature in features {
    // "not on the beach" is what both "no beach" and "not on the beach" mean.
    for thing in Set.of([denied_by(feature), @name_denied_by(feature)].filter_map(found => found)) {
      if begins_with_negation(feature) or unwanted_by(thing, features).is_empty() {
        @opposites.get_or_insert(thing, []).push(feature)
      }
    }
  }
}

pub fn Catalog.is_listed(self, words: [Text]) -> Bool {
  phrase = words.join(" ")
  @rooms_with.any((name, _) => is_whole(phrase, name))
}

// A listed name, or all that one denies. "smoking" is whole in "non smoking", but not in "king non
// smoking".
pub fn Catalog.is_whole_name(self, words: [Text]) -> Bool {
  phrase = words.join(" ")
  @is_listed(words)
    or @opposites.any((thing, names) => is_whole(phrase, thing) and names.any(begins_with_negation))
}

pub fn Catalog.has_name_beginning(self, words: [Text]) -> Bool {
  phrase = words.join(" ")
  @rooms_with.any((name, _) => begins(phrase, name))
}

pub fn Catalog.can_have(self, words: [Text]) -> Bool {
  not @features_meant_by(words.join(" ")).is_empty()
}

pub fn Catalog.can_avoid(self, words: [Text]) -> Bool {
  phrase = words.join(" ")
  not (@closest_to_avoid(phrase).is_empty() and @mentions(phrase).denying.is_empty())
}

fn Catalog.closest_to_avoid(self, phrase: Str) -> List<Text> {
  unwanted_by(phrase, Set.of(@rooms_with.keys() + @opposites.keys()).into_list())
}

// Commas are optional, since phrases.stet finds where each wish ends.
pub fn Catalog.read(self, typed: Str) -> Reading {
  claim terminates

  var reading = Reading {}
  for item in typed.split_in(separators) { reading.add_item(self, @words_of(item)) }
  reading
}

fn Reading.add_item(edit self, catalog: Catalog, words: [Text]) {
  var found = List<Wish>(), are_all_whole = true
  for phrase in phrases.cut(catalog, words) {
    match phrase {
      :wanted(name) => {
        found.push(catalog.wish_for(name.join(" ")))
        if not catalog.is_listed(name) { are_all_whole = false }
      }
      :unwanted(name) => {
        found.push(catalog.wish_to_avoid(name.join(" "), catalog.closest_to_avoid(name.join(" "))))
        if not catalog.is_whole_name(name) { are_all_whole = false }
      }
      :unknown(word) => @unknown_words.push(word)
    }
  }

  is_several = found.any(wish => wish.name != found[0].name)
  if is_several and not are_all_whole { @pieced_items.push(words.join(" ")) }
  for wish in take found { @add(wish) }
}

// A name such as "king (no view) smoking" can be typed as the room list has it.
fn Catalog.words_of(self, item: Str) -> List<Text> {
  reordered = plain_words(with_denial_last(item))
  if @is_listed(reordered) { reordered } else { plain_words(item) }
}

fn Catalog.wish_for(self, phrase: Str) -> Wish {
  features = @features_meant_by(phrase)
  var wish = Wish { name: features.join("/"), rooms: @rooms_with_any(features) }

  // As in "king non smoking", which a room lacks if it also has a "smoking balcony".
  if @name_denied_by(phrase) is some(unwanted) {
    others = @mentions(unwanted).having.difference(Set.of(features))
    wish.rooms.remove_all(@rooms_with_any(others.keys()))
    wish.is_to_avoid = true
  }

  wish
}

// The listed names that have a phrase undenied, and those that have it straight after a negation.
data Mentions { having: Set<Text> = Set(), denying: Set<Text> = Set() }

// The last word is only taken to be shortened if no name has it whole.
fn Catalog.mentions(self, phrase: Str) -> Mentions {
  var found = List<(Text, Fit)>(), mentions = Mentions {}
  for name, _ in @rooms_with {
    for fit in fits(phrase, name) {
      // "wi" begins "without", but that isn't something that a room has.
      if not fit.words.all(word => is_negation(word)) { found.push((name, fit)) }
    }
  }

  has_whole_words = found.any(((_, fit)) => not fit.is_shortened)
  for (name, fit) in found {
    if has_whole_words and fit.is_shortened { continue }
    match stance_on(fit.before, fit.before.size) {
      :undenied => _ = mentions.having.add(name)
      :denied_directly => _ = mentions.denying.add(name)
      :denied_indirectly => {}
    }
  }

  mentions
}

// A room's own names come first. `closest`, the phrase's closest fits, settles the other rooms.
fn Catalog.wish_to_avoid(self, phrase: Str, closest: [Text]) -> Wish {
  // A room or a pair that has the thing never grants the wish.
  claim every name in @mentions(phrase).having {
    every place: Place {
      if any room in place { @lists(name, room) } { not result.is_met_in(place) }
    }
  }

  // Any other room that's listed as without it does.
  claim every denial in @mentions(phrase).denying {
    every room: RoomIndex {
      if @lists(denial, room) {
        result.is_met_in([room]) or any name in @mentions(phrase).having { @lists(name, room) }
      }
    }
  }

  mentions = @mentions(phrase)
  var absence = @absence_of(phrase, closest)
  rooms = @rooms_with_any(mentions.denying.keys())
    .union(absence.rooms)
    .difference(@rooms_with_any(mentions.having.keys()))

  // A name that isn't a closest fit is only shown if it makes a difference to some room.
  (gained, lost) = (rooms.difference(absence.rooms), absence.rooms.difference(rooms))
  for name, listed in @rooms_with {
    if mentions.denying.has(name) and gained.has_any(listed) { absence.own_names.add(name) }
    if mentions.having.has(name) and lost.has_any(listed) { absence.unnamed.add(name) }
  }

  Wish { name: absence.name(), rooms, is_to_avoid: true }
}

// The rooms that are without some things. The room list has its `own_names` for that, except for
// the things that are `unnamed`.
data Absence { rooms: Set<RoomIndex>, own_names: Set<Text> = Set(), unnamed: Set<Text> = Set() }

fn Absence.name(self) -> Text {
  var names = @own_names.keys()
  if not @unnamed.is_empty() { names.push("no {@unnamed.keys().join("/")}") }
  names.join("/")
}

// A shortened name can fit several things, and a room has to be without them all.
fn Catalog.absence_of(self, phrase: Str, things: [Text]) -> Absence {
  // A name's second negation, as in "non smoking no pets", gives no closest fit to go by.
  if things.is_empty() { return Absence { rooms: Set() } }
  var absence = Absence { rooms: @all_rooms.difference(@rooms_with_any(things)) }

  // "non smoking king" and "non smoking twin" are two ways to be without smoking, and either will
  // do. Neither is a way to be without a king or a twin.
  var ways = Map<Text, List<Text>>(), named = Set<Text>()
  for thing in things {
    own_names = (@opposites.get(thing) else []).filter(name => not things.has(name))
    if not own_names.is_empty() {
      ways.get_or_insert(as_far_as(phrase, thing), []).extend(own_names)
      named.add(without_inner_articles(thing))
    } else if @rooms_with.has(thing) {
      absence.unnamed.add(thing)
    }
  }

  absence.unnamed.retain(thing => not named.has(without_inner_articles(thing)))
  for _, listed in ways {
    absence.own_names.extend(listed)
    absence.rooms.retain_all(@rooms_true_to(listed))
  }

  absence
}

// The name up to the last word that the phrase begins: "smoking" for "smok" and "smoking king".
fn as_far_as(phrase: Str, name: Str) -> Text {
  [fit, ..] = fits(phrase, name) else panic("the phrase fits the name")
  without_inner_articles((fit.before + fit.words).join(" "))
}

// The rooms that have a feature such as "no view", unless they have a "garden view" as well.
fn Catalog.rooms_true_to(self, features: [Text]) -> Set<RoomIndex> {
  others = @rooms_with.keys().filter(other => not features.has(other))
  unwanted = features.filter_map(denied_by).flat_map(thing => unwanted_by(thing, others))
  @rooms_with_any(features).difference(@rooms_with_any(unwanted))
}

fn Catalog.rooms_with_any(self, features: [Text]) -> Set<RoomIndex> {
  claim every room: RoomIndex {
    result.has(room) == any feature in features { @lists(feature, room) }
  }

  var found = Set<RoomIndex>()
  for feature in features {
    if @rooms_with.get(feature) is some(rooms) { found.add_all(rooms) }
  }

  found
}

// Like `denied_by`, but it keeps the small words that begin a listed name.
fn Catalog.name_denied_by(self, feature: Str) -> Text? {
  words = plain_words(feature)
  denied = phrases.from_next_phrase(self, words_after_negation(words))
  if denied.is_empty() { none } else { denied.join(" ") }
}

// "view" means any view, but "smoking" never means "non-smoking". A phrase can go on into a name's
// negation by having it too, as "king non smoking" does in "deluxe king non smoking".
fn Catalog.features_meant_by(self, phrase: Str) -> List<Text> {
  wanted = undenied_words(plain_words(without_inner_articles(phrase))).join(" ")
  closest_fits(
    phrase,
    @rooms_with.keys(),
    name => begins_later_word(phrase, name) and affirms(name, wanted),
  )
}

fn unwanted_by(phrase: Str, names: [Text]) -> List<Text> {
  closest_fits(phrase, names, name => begins_later_word(phrase, name) and affirms(name, phrase))
}

// A room with "shower without a step" has a shower, but no step.
fn affirms(name: Str, phrase: Str) -> Bool {
  not fits(phrase, undenied_words(plain_words(name)).join(" ")).is_empty()
}

// Takes the closest fit that there is: the whole name, the start of it, or the start of a later
// word.
fn closest_fits(phrase: Str, names: [Text], fits_later_word: fn(Str) -> Bool) -> List<Text> {
  // Every fit has the last word, and that's much quicker to test.
  last_word = phrase.words().last() else return []
  likely = names.filter(name => name.contains(last_word))

  whole = likely.filter(name => is_whole(phrase, name))
  if not whole.is_empty() { return whole }

  begun = likely.filter(name => begins(phrase, name))
  if not begun.is_empty() { return begun }
  likely.filter(name => fits_later_word(name))
}

// What a feature says that a room is without, such as "bathtub" for "without a bathtub".
fn denied_by(feature: Str) -> Text? {
  words = plain_words(feature)
  denied = without_small_start(words_after_negation(words))
  if denied.is_empty() { none } else { denied.join(" ") }
}

fn begins_with_negation(name: Str) -> Bool { is_negation(name.cut(' ').0) }
