// Decides which rooms grant a wish to have something.
import ./catalog { Catalog }
import ./negation { words_after_negation }
import ./phrases
import ./wishes { Wish }

pub fn wish(catalog: Catalog, phrase: [Text]) -> Wish {
  meant = catalog.closest_to_have(phrase)
  var asked = Wish { name: catalog.joined_names(meant), rooms: catalog.rooms_with_any(meant) }

  // A phrase with a negation inside it avoids something too. So a room lacks "king non smoking" if
  // it also has a "smoking balcony".
  unwanted = phrases.from_next_phrase(catalog, words_after_negation(phrase))
  if not unwanted.is_empty() {
    others = Set.of(catalog.names_with(unwanted, :undenied)).difference(Set.of(meant))
    asked.rooms.remove_all(catalog.rooms_with_any(others.keys()))
    asked.is_to_avoid = true
  }

  asked
}
