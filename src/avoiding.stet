// Decides which rooms grant a wish to avoid something, by README.md's three rules.
import ./catalog { Catalog, FeatureIndex }
import ./hotel { RoomIndex }
import ./negation { words_after_negation }
import ./places { Place }
import ./spelling { fits, without_inner_articles, without_small_start }
import ./wishes { Wish }

// The features that bear on the words after a "no".
data Evidence {
  having: List<FeatureIndex>,   // names that have the words undenied
  denying: List<FeatureIndex>,  // names with a negation straight before them
  closest: List<FeatureIndex>,  // their closest fits
  // The room list's own names for being without the closest fits. Any one of a group will do.
  own_names: List<List<FeatureIndex>>,
}

// `phrase` is the words after the negation.
pub fn wish(catalog: Catalog, phrase: [Text]) -> Wish {
  // A room or a pair that has the thing never grants the wish.
  claim every name in catalog.names_with(phrase, :undenied) {
    every place: Place {
      if any room in place { catalog.lists(name, room) } { not result.is_met_in(place) }
    }
  }

  // Any other room that's listed as without it does.
  claim every denial in catalog.names_with(phrase, :denied_directly) {
    every room: RoomIndex {
      if catalog.lists(denial, room) {
        result.is_met_in([room])
          or any name in catalog.names_with(phrase, :undenied) { catalog.lists(name, room) }
      }
    }
  }

  evidence = Evidence(catalog, phrase)

  // 1. A room never grants it if one of its names has the words without denying them.
  ruled_out = catalog.rooms_with_any(evidence.having)

  // 2. Otherwise it does if one of its names has a negation straight before them.
  listed_as_without = catalog.rooms_with_any(evidence.denying).difference(ruled_out)

  // 3. Any other room goes by the words' closest fit.
  by_closest_fit = evidence.rooms_without_closest(catalog)
  rooms = by_closest_fit.difference(ruled_out).union(listed_as_without)

  Wish { name: evidence.shown_name(catalog, rooms, by_closest_fit), rooms, is_to_avoid: true }
}

fn Evidence.new(catalog: Catalog, phrase: [Text]) -> Evidence {
  claim result.having == catalog.names_with(phrase, :undenied)
  claim result.denying == catalog.names_with(phrase, :denied_directly)

  closest = catalog.closest_to_avoid(phrase)

  // "non smoking king" and "non smoking twin" are two ways to be without smoking, so they're one
  // group. A shortened phrase can fit different words, and each has a group of its own.
  var groups = Map<List<Text>, List<FeatureIndex>>()
  for thing in closest {
    names = own_names_for(catalog, thing, closest)
    if names.is_empty() { continue }
    groups.get_or_insert(as_far_as(phrase, catalog.features[thing].words), []).extend(names)
  }

  Evidence {
    having: catalog.names_with(phrase, :undenied),
    denying: catalog.names_with(phrase, :denied_directly),
    closest,
    own_names: groups.values(),
  }
}

// A name that's being avoided itself is no way to be without something.
fn own_names_for(
  catalog: Catalog,
  thing: FeatureIndex,
  closest: [FeatureIndex],
) -> List<FeatureIndex> {
  catalog.features[thing].opposites.filter(name => not closest.has(name))
}

// The name up to the last word that the phrase begins: "smoking" for "smok" and "smoking king".
fn as_far_as(phrase: [Text], name: [Text]) -> List<Text> {
  [fit, ..] = fits(phrase, name) else panic("the phrase fits the name")
  without_inner_articles(name[..fit.end])
}

// A room has to have none of the closest fits, and to be listed with the room list's own name for
// being without each that has one.
fn Evidence.rooms_without_closest(self, catalog: Catalog) -> Set<RoomIndex> {
  // A name's second negation, as in "non smoking no pets", gives no closest fit to go by.
  if @closest.is_empty() { return Set() }

  var rooms = catalog.all_rooms.difference(catalog.rooms_with_any(@closest))
  for group in @own_names { rooms.retain_all(rooms_true_to(catalog, group)) }
  rooms
}

// The rooms that have a name such as "no view", unless they have a "garden view" as well.
fn rooms_true_to(catalog: Catalog, names: [FeatureIndex]) -> Set<RoomIndex> {
  others = catalog.listed.filter(other => not names.has(other))
  denied = names.flat_map(name => {
    thing = without_small_start(words_after_negation(catalog.features[name].words))
    catalog.closest_among(others, thing)
  })

  catalog.rooms_with_any(names).difference(catalog.rooms_with_any(denied))
}

// A wish is shown by its closest fits, and by any other name that gives a room a different answer
// than they do. The room list's own names come first, and the rest share a "no".
fn Evidence.shown_name(
  self,
  catalog: Catalog,
  granting: Set<RoomIndex>,
  by_closest_fit: Set<RoomIndex>,
) -> Text {
  (gained, lost) = (granting.difference(by_closest_fit), by_closest_fit.difference(granting))
  own_names =
    @own_names.flatten() + @denying.filter(name => gained.has_any(catalog.features[name].rooms))
  things = @closest_with_no_own_name(catalog)
    + @having.filter(name => lost.has_any(catalog.features[name].rooms))
  var parts = List<Text>()
  if not own_names.is_empty() { parts.push(catalog.joined_names(own_names)) }
  if not things.is_empty() { parts.push("no {catalog.joined_names(things)}") }
  parts.join("/")
}

// Features that differ only by an article share their own names.
fn Evidence.closest_with_no_own_name(self, catalog: Catalog) -> List<FeatureIndex> {
  with_own_name = @closest.filter(thing => not own_names_for(catalog, thing, @closest).is_empty())
  named = Set.of(with_own_name.map(thing => without_inner_articles(catalog.features[thing].words)))
  @closest.filter(thing => {
    feature = catalog.features[thing]
    feature.is_listed() and not named.has(without_inner_articles(feature.words))
  })
}
