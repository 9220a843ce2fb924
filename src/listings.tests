// Builds hotels for tests from their rooms' features, and searches them without a screen.
import random
import ./app { App, Desk, Form, Outcome, Results }
import ./hotel { Door, Hotel, Room }
import ./hotels { tonight }
import ./reading { Reading }
import ./wording

// Each of `cells` is one room's features, with semicolons between them. The rooms are 101, 102 and
// so on, and each connects to the next. They're on floor 1 unless `floors` has one for each.
pub fn listed(cells: [Text], floors: [Int]? = none) -> Desk {
  rooms = List.filled_by(cells.size, at => Room {
    number: "{101 + at}",
    floor: if floors is some(given) { given[at] } else { 1 },
    features: cells[at].split(';').filter(name => name != "").map(name => copy name),
  })

  doors = List.filled_by(cells.size - 1, first => Door { first, second: first + 1 })
  Desk(Hotel { rooms, doors }, tonight)
}

pub const mixed_rooms: List<Text> = [
  "Walk-in shower;non-smoking",
  "bathtub;Sea view",
  "bathrobe;garden view;no view",
  "bathtub;king;Café table",
  "king sofa",
]

pub fn mixed() -> Desk { listed(mixed_rooms, [-1, 1, 2, 7, 8]) }

fn search(desk: Desk, form: Form) -> Outcome {
  var state = App(desk)
  state.fill_in(desk, form)
  state.outcome
}

pub fn results_for(desk: Desk, form: Form) -> Frozen<Results> {
  :found(results) = search(desk, form) else panic("the form is valid")
  results
}

// The offers in order, each with a * for each wish that it misses, or else why the search stopped.
fn answer(desk: Desk, form: Form) -> Text {
  match search(desk, form) {
    :unreadable(problem) => problem.message()
    :found(results) => results.offers
      .map(offer => "{wording.route(desk.hotel, offer)}{"*".repeat(offer.score.missed)}")
      .join(" ")
  }
}

pub fn wishing(desk: Desk, features: Str) -> Text { answer(desk, Form { features }) }
pub fn requiring(desk: Desk, must_have: Str) -> Text { answer(desk, Form { must_have }) }

// Each wish with the positions of the rooms that grant it, and then each word that fits nothing.
pub fn meaning(desk: Desk, typed: Str) -> Text {
  reading = Reading(desk.catalog, typed)
  wishes = reading.wishes.map(wish => "{wish.name} {wish.rooms.keys().sorted()}")
  (wishes + reading.unknown_words.map(word => "{word}?")).join(", ")
}

pub const negations = ["no ", "non-", "NOT ", "without ", "without a ", "not on the "]

// A name, with the things that it says its room has, and those that come straight after a negation.
// The right answers can be known from those, without reading the name.
pub data Listing { name: Text = "", has: List<Text> = [], denies: List<Text> = [] }

// `lead` goes before a thing that would otherwise begin the name.
fn drawn_listing(edit rng: random.Rng, things: [Str], lead: Str) -> Listing {
  var listing = Listing {}, is_rest_denied = false
  for at in 0..=rng.below(4) {
    thing = things[rng.below(things.size)]
    negation = match rng.below(6) {
      0 => "non-"
      1 | 2 => negations[rng.below(negations.size)]
      else => ""
    }

    listing.name.add("{if at == 0 and negation == "" { lead } else { negation }}{thing} ")
    if negation != "" { listing.denies.push(thing) }
    if negation == "" and not is_rest_denied { listing.has.push(thing) }
    if negation is not "" | "non-" { is_rest_denied = true }
  }

  listing
}

// The listings of each of four rooms.
pub fn drawn_listings(edit rng: random.Rng, things: [Str], lead: Str = "") -> List<List<Listing>> {
  List.filled_by(4, _ => List.filled_by(rng.below(3), _ => drawn_listing(edit rng, things, lead)))
}

// What `listed` takes for those rooms.
pub fn cells_of(rooms: [List<Listing>]) -> List<Text> {
  rooms.map(listings => listings.map(listing => listing.name).join(";"))
}
