// Turns what the receptionist types, such as "bath, high floor", into wishes.
import ./asking
import ./avoiding
import ./catalog { Catalog }
import ./negation { with_denial_last }
import ./phrases
import ./spelling { plain_words }
import ./wishes { Wish }

const separators = ascii_set(",;")

pub data Reading {
  wishes: List<Wish> = [],
  unknown_words: List<Text> = [],
  // The items that were read as several features, and not all by their whole names, as "sea view"
  // is if the nearest names are "seating area" and "garden view".
  pieced_items: List<Text> = [],
}

pub fn Reading.new(catalog: Catalog, typed: Str) -> Reading {
  claim terminates

  var reading = Reading {}
  for item in typed.split_in(separators) { reading.add_item(catalog, words_of(catalog, item)) }
  reading
}

// A name such as "king (no view) smoking" can be typed as the room list has it.
fn words_of(catalog: Catalog, item: Str) -> List<Text> {
  reordered = plain_words(with_denial_last(item))
  if catalog.is_listed(reordered) { reordered } else { plain_words(item) }
}

fn Reading.add_item(edit self, catalog: Catalog, words: [Text]) {
  var found = List<Wish>(), are_all_whole = true
  for phrase in phrases.cut(catalog, words) {
    match phrase {
      :wanted(name) => {
        found.push(asking.wish(catalog, name))
        if not catalog.is_listed(name) { are_all_whole = false }
      }
      :unwanted(name) => {
        found.push(avoiding.wish(catalog, name))
        if not catalog.is_whole_name(name) { are_all_whole = false }
      }
      :unknown(word) => @unknown_words.push(word)
    }
  }

  is_several = found.any(wish => wish.name != found[0].name)
  if is_several and not are_all_whole { @pieced_items.push(words.join(" ")) }
  for wish in take found { @add(wish) }
}

// Wishes with the same name count once. One may ask for more than the other, as "non smoking" does
// than "non" by itself, so what's kept asks for both.
fn Reading.add(edit self, take wish: Wish) {
  at = @wishes.find_where(earlier => earlier.name == wish.name) else return @wishes.push(wish)
  @wishes[at].rooms.retain_all(wish.rooms)
  if wish.is_to_avoid { @wishes[at].is_to_avoid = true }
}
