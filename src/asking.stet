// Decides which rooms grant a wish to have something.
import ./catalog { Catalog }
import ./wishes { Wish }

pub fn wish(catalog: Catalog, phrase: Str) -> Wish {
  meant = catalog.features_meant_by(phrase)
  var asked = Wish { name: meant.join("/"), rooms: catalog.rooms_with_any(meant) }

  // As in "king non smoking", which a room lacks if it also has a "smoking balcony".
  if catalog.name_denied_by(phrase) is some(unwanted) {
    others = Set.of(catalog.names_with(unwanted, :undenied)).difference(Set.of(meant))
    asked.rooms.remove_all(catalog.rooms_with_any(others.keys()))
    asked.is_to_avoid = true
  }

  asked
}
