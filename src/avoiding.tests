// Asks not to have features.
import random
import ./app { Desk, Form }
import ./charts { span }
import ./hotel { Hotel, Reservation, Room }
import ./hotels { loaded, tonight }
import ./listings {
  cells_of, drawn_listings, listed, meaning, mixed, mixed_rooms, negations, requiring, results_for,
  wishing,
}
import ./places { Arrangement }
import ./reading { Reading }
import ./screens { screen_for }

const one_smoking_room = """
  room,floor,features,connects
  101,1,smoking,102
  102,1,bathtub,
  201,2,shower,202
  202,2,bathtub,
  """

test "a smoking room comes last for a guest who asks for no smoking" {
  features = each("non-smoking", "no smoking", "NOT smok", "without smoking")
  screen = screen_for(loaded(one_smoking_room), Form { features })
  expect screen.reading() == ["Looking for: no smoking."]
  expect screen.list()
    == ["102 none bathtub", "201 none shower", "202 none bathtub", "101 no smoking none smoking"]
}

test "any feature can be avoided" {
  features = each("no bathtub", "without a bathtub")
  screen = screen_for(loaded(one_smoking_room), Form { features })
  expect screen.reading() == ["Looking for: no bathtub."]
  expect screen.list() == [
    "101 none smoking",
    "201 none shower",
    "102 no bathtub none bathtub",
    "202 no bathtub none bathtub",
  ]
}

test "only the next feature is avoided, and that weighs the same as another wish" {
  screen = screen_for(loaded(one_smoking_room), Form { features: "no smoking bathtub" })
  expect screen.reading() == ["Looking for: no smoking, bathtub."]
  expect screen.list() == [
    "102 none bathtub",
    "202 none bathtub",
    "201 bathtub none shower",
    "101 no smoking, bathtub none smoking",
  ]
}

test "connecting rooms both have to be without what's avoided" {
  form = Form { arrangement: :connecting, features: "no smoking" }
  screen = screen_for(loaded(one_smoking_room), form)
  expect screen.reading() == ["Looking for: no smoking."]
  expect screen.list()
    == ["201+202 none shower, bathtub", "101+102 no smoking none smoking, bathtub"]
}

test "avoiding what no room has is reported and ignored" {
  screen = screen_for(loaded(one_smoking_room), Form { features: "no sauna, bathtub" })
  expect screen.reading() == ["No room has: sauna. Looking for: bathtub."]
  expect screen.list() == [
    "102 none bathtub",
    "202 none bathtub",
    "101 bathtub none smoking",
    "201 bathtub none shower",
  ]
}

test "the room list's own name for being without a feature is used" {
  desk = loaded(one_smoking_room.replace("102,1,bathtub", "102,1,non-smoking"))
  features = each("no smoking", "non-smoking")
  singles = screen_for(desk, Form { features })
  expect singles.reading() == ["Looking for: non smoking."]
  expect singles.list() == [
    "102 none non-smoking",
    "101 non smoking none smoking",
    "201 non smoking none shower",
    "202 non smoking none bathtub",
  ]

  pairs = screen_for(desk, Form { arrangement: :connecting, features })
  expect pairs.reading() == ["Looking for: non smoking."]
  expect pairs.list()
    == ["101+102 non smoking none smoking, non-smoking", "201+202 non smoking none shower, bathtub"]
}

test "a stay with a room change says for how many nights it has what's avoided" {
  rooms = one_smoking_room.lines()[..3].join("\n")
  desk = loaded(rooms, ["102,2027-01-07,2027-01-08", "101,2027-01-10,2027-01-11"])
  screen = screen_for(desk, Form { depart: "4", features: "no smoking" })
  expect screen.reading() == ["Looking for: no smoking."]
  expect screen.list() == ["101 (1) > 102 (3) no smoking (1) none smoking, bathtub"]
}

test "a smoking room comes last even if the room list has brackets or a slash" {
  (clean, smoky) =
    each(("king (non-smoking)", "king (smoking)"), ("king/non-smoking", "king/smoking"))
  expect screen_for(listed(["{clean}", "{smoky}"]), Form { features: "no smoking" }).list()[0]
    == "101 none {clean}"
}

test "a smoking room comes last even if the search has brackets, a slash or a period" {
  features = each("(non-smoking room)", "sauna/non-smoking", "no smoking.")
  expect screen_for(loaded(one_smoking_room), Form { features }).list()[3]
    == "101 no smoking none smoking"
}

const beds_by_rule: List<Text> = ["smoking king", "non-smoking king", "non-smoking twin"]

test "a smoking room comes last if the names of room types begin with non-smoking" {
  expect screen_for(listed(beds_by_rule), Form { features: "non-smoking" }).list()[..2]
    == ["102 none non-smoking king", "103 none non-smoking twin"]
}

test "a non-smoking king doesn't come first for a guest who asks for no king" {
  expect screen_for(listed(beds_by_rule), Form { features: "no king" }).list()[0]
    == "103 none non-smoking twin"
}

test "a name avoids every feature that has its words, and may be shortened" {
  expect meaning(mixed(), "no bath") == "no bathtub/bathrobe [0, 4]"
  expect meaning(mixed(), "no king") == "no king/king sofa [0, 1, 2]"
  expect meaning(mixed(), "no king sofa, no sea")
    == "no king sofa [0, 1, 2, 3], no sea view [0, 2, 3, 4]"
  expect meaning(mixed(), "not on a high floor") == "no high floor [0, 1, 2]"
  expect meaning(mixed(), "no s") == "non smoking/no sea view/walk in shower []"
}

test "all four words find the room list's own name, whichever of them it uses" {
  typed = "{each("no", "non", "not", "without")} {each("pets", "pe")}"
  name = each("no pets", "non pets", "not pets", "without the pets")
  expect meaning(listed(["{name}", ""]), typed) == "{name} [0]"
  expect meaning(listed(["no pets", "Non-pets", ""]), typed) == "no pets/non pets [0, 1]"
}

test "a room that's listed both with and without something counts as having it" {
  expect meaning(mixed(), "no view") == "no view []"
  expect meaning(listed(mixed_rooms + ["no view"]), "no view") == "no view [5]"
}

test "a shortened name that fits two things takes the list's own name for being without each" {
  (tub, robe) = ("no big bathtub", "no big bathrobe")
  desk = listed(["{tub}", "{robe}", "{tub};{robe}"])
  expect meaning(desk, "no bath") == "{tub}/{robe} [2]"
}

test "one name is enough, if its negation is straight before the words" {
  desk = listed(["no bathtub", "no bathrobe", "no bathtub;no bathrobe"])
  expect meaning(desk, "no bath") == "no bathtub/no bathrobe [0, 1, 2]"
  expect meaning(listed(["non-smoking no pets", ""]), "no pets") == "non smoking no pets [0]"
}

test "the closest fit still settles a room that has no name with the whole words" {
  desk = listed(["bathtub", "whirlpool bath", "shower"])
  expect meaning(desk, "no bath") == "no bathtub/whirlpool bath [2]"
}

test "the start of a negation isn't something that a room has" {
  expect meaning(listed(["wifi", "king without wifi"]), "no wi") == "no wifi [1]"
}

test "no smoking rules out a smoking suite, even if another room is just smoking" {
  expect requiring(listed(["smoking", "smoking suite", "king"]), "no smoking") == "103"
}

test "a non-smoking twin will do, even if another room is just non-smoking" {
  var desk = listed(["smoking", "non-smoking twin", "non-smoking"])
  desk.hotel.rooms[2].reservations.push(Reservation { span: span(tonight, tonight + 3) })
  expect wishing(desk, "no smoking") == "102 101*"
  expect requiring(desk, "no smoking") == "102"
}

test "what's avoided may be anywhere in a name" {
  desk =
    listed(["smoking king", "non-smoking king", "deluxe smoking twin", "deluxe non-smoking twin"])
  expect wishing(desk, "no smoking") == "102 104 101* 103*"
  expect requiring(desk, each("non-smoking", "no smok")) == "102 104"
  expect requiring(desk, "king, no smoking") == "102"
}

test "avoiding goes by whole words, and asking by the closest fit" {
  desk = listed(["bath", "bathrobe", "whirlpool bath"])
  expect requiring(desk, "no bath") == "102"
  expect requiring(desk, "bath") == "101"
}

test "a room with a bathrobe lacks no bath, if that's the closest fit" {
  desk = listed(["bathrobe", "whirlpool bath", "shower"])
  expect screen_for(desk, Form { features: "no bath" }).reading()
    == ["Looking for: no bathrobe/whirlpool bath."]
  expect wishing(desk, "no bath") == "103 101* 102*"
  expect requiring(desk, "no bath") == "103"
}

test "a no doesn't reach past an or" {
  desk = listed(["smoking;bathtub", "shower", "bathtub"])
  expect requiring(desk, "no smoking or bathtub") == "103"
  expect requiring(desk, "no smoking, no bathtub") == "102"
}

test "a room that doesn't mention the thing is without it, unless the list has a name for that" {
  expect requiring(listed(["smoking", "non-smoking", "king"]), "no smoking") == "102"
  expect requiring(listed(["bathtub", "shower no bathtub", "shower"]), "no bathtub") == "102 103"
}

test "a negation inside a typed name takes in every other name too" {
  desk = listed(["smoking", "king non-smoking;smoking balcony", "king non-smoking"])
  expect requiring(desk, "king non-smoking") == "103"
}

// The rest of these type into drawn hotels. Most check what a wish adds to each offer's count of
// missed features, which covers all that's between the keys and the ranking.

// What's typed first. Some of these could run on into "sofa nook" or "shower without a step".
const openings = ["", "sofa ", "sofa, ", "shower ", "sauna ", "not on floor 1 ", "no sauna; "]
const bystanders = ["sofa", "sofa nook", "shower", "shower without a step", "north facing"]

// `kinds` are the listed features that are this thing, and `opposite` says that a room is without
// it.
table Thing  | short: Str | kinds: List<Text>           | opposite: Str {
  smoking    | "smok"     | ["smoking"]                 | "non-smoking"
  view       | "vi"       | ["sea view", "garden view"] | "no view"
  bathtub    | "bath"     | ["bathtub"]                 | "without a bathtub"
  accessible | "acc"      | ["accessible"]              | "not accessible"
}

// Any room may have any features, even ones that contradict each other.
fn drawn_desk(seed: u64) -> Desk {
  var rng = random.new(seed), features = List<Text>()
  for feature in bystanders { features.push(feature) }
  for thing in Thing.all { features.append(thing.kinds + ["{thing.opposite}"]) }
  listed(List.filled_by(4, _ => features.filter(_ => rng.below(5) == 0).join(";")))
}

const nights = 2

fn missed(desk: Desk, arrangement: Arrangement, features: Str) -> Map<Place, Int> {
  results = results_for(desk, Form { depart: "{nights}", arrangement, features })
  Map.of(results.offers, offer => (copy offer.legs[0].place, offer.score.missed))
}

// How much more each place misses once `unwanted` has been typed after one of the four words.
fn cost_of_avoiding(
  desk: Desk,
  arrangement: Arrangement,
  unwanted: Str,
  seed: u64,
) -> List<(Place, Int)> {
  var rng = random.new(seed + 1000)
  opening = openings[rng.below(openings.size)]
  before = missed(desk, arrangement, opening)
  after = missed(desk, arrangement, "{opening}{negations[rng.below(negations.size)]}{unwanted}")
  after.map((place, count) => (copy place, count - (before.get(place) else panic("it's free"))))
}

test "a room or a pair that has what's avoided always misses that wish" {
  arrangement = each(Arrangement.all)
  for seed in u64(0)..100 {
    desk = drawn_desk(seed)
    for index, room in desk.hotel.rooms {
      for feature in room.features {
        for (place, cost) in cost_of_avoiding(desk, arrangement, feature, seed) {
          if place.has(index) { expect cost == nights }
        }
      }
    }
  }
}

fn Thing.is_avoided_by(self, room: Room, hotel: Hotel) -> Bool {
  has_own_name = hotel.rooms.any(other => other.features.has("{@opposite}"))
  if has_own_name and not room.features.has("{@opposite}") { return false }
  not room.features.any(feature => @kinds.has(feature))
}

test "a wish to avoid something is missed once a night, unless every room of the place grants it" {
  arrangement = each(Arrangement.all)
  thing = each(Thing.all)
  for seed in u64(0)..100 {
    desk = drawn_desk(seed)
    typed = if seed % 2 == 0 { thing.name } else { thing.short }
    for (place, cost) in cost_of_avoiding(desk, arrangement, typed, seed) {
      is_granted = place.all(room => thing.is_avoided_by(desk.hotel.rooms[room], desk.hotel))
      expect cost == if is_granted { 0 } else { nights }
    }
  }
}

// What may come before and after a feature, in a room list or a search.
const punctuations = [
  ("(", ")"),
  ("[", "]"),
  ("/", ""),
  (" / ", "/"),
  (": ", "."),
  ("|", "!"),
  ("+", "?"),
  (" & ", "*"),
  ("\"", "\""),
  ("'", "'"),
  ("“", "”"),
  ("（", "）"),
  (" – ", "…"),
  ("—", ""),
]

const hyphens = ["-", "_", "\u{2010}", "\u{2011}", "–"]

fn punctuated(edit rng: random.Rng, feature: Str) -> Text {
  (before, after) = punctuations[rng.below(punctuations.size)]
  "king{before}{feature.replace("-", hyphens[rng.below(hyphens.size)])}{after}"
}

test "punctuation, whether it's listed or typed, never changes which rooms miss a wish" {
  arrangement = each(Arrangement.all)
  thing = each(Thing.all)
  for seed in u64(0)..50 {
    var rng = random.new(seed), plain = copy drawn_desk(seed).hotel
    var marked = copy plain
    for at, room in drawn_desk(seed).hotel.rooms {
      plain.rooms[at].features = room.features.map(feature => "king {feature}")
      marked.rooms[at].features = room.features.map(feature => punctuated(edit rng, feature))
    }

    typed = "{negations[rng.below(negations.size)]}{thing.name}"
    expected = missed(Desk(plain, 0), arrangement, "king {typed}")
    expect missed(Desk(marked, 0), arrangement, "king {typed}") == expected
    expect missed(Desk(plain, 0), arrangement, punctuated(edit rng, typed)) == expected
  }
}

// Ways to put a room's bed and its rule on smoking in its features.
const type_names = ["RULE BED", "BED RULE", "BED (RULE)", "RULE / BED", "RULE room;BED", "RULE;BED"]

const beds = ["king", "twin", "queen"]

test "however room types are named, just the rooms that have what's avoided miss the wish" {
  arrangement = each(Arrangement.all)
  name = each(type_names)
  for seed in u64(0)..40 {
    var rng = random.new(seed)
    types = List.filled_by(
      4,
      _ => (beds[rng.below(3)], if rng.below(3) == 0 { "smoking" } else { "non-smoking" }),
    )

    desk = listed(types.map(((bed, rule)) => name.replace("BED", bed).replace("RULE", rule)))
    for unwanted in ["smoking", "king", "twin"] {
      for (place, cost) in cost_of_avoiding(desk, arrangement, unwanted[..4], seed) {
        has_it = place.any(room => types[room].0 == unwanted or types[room].1 == unwanted)
        expect cost == if has_it { nights } else { 0 }
      }
    }
  }
}

const plain_things = ["smoking", "king", "pets", "balcony"]

test "a room's own names settle a wish to avoid, whatever other rooms are called" (seed: u64) {
  var rng = random.new(seed)
  rooms = drawn_listings(edit rng, plain_things)
  catalog = listed(cells_of(rooms)).catalog
  for thing in plain_things {
    typed = "{negations[rng.below(negations.size)]}{thing[..thing.size - rng.below(2)]}"
    alone = Reading(catalog, typed)

    // Another wish may be shown by the same name, and mustn't take this one's place.
    with_others = Reading(catalog, "king, {typed}, no {plain_things[rng.below(plain_things.size)]}")
    for room, listings in rooms {
      if listings.any(listing => listing.has.has(thing)) {
        for reading in [alone, with_others] {
          expect reading.wishes.any(wish => not wish.is_granted_by([room]))
          expect reading.wishes.any(wish => not wish.is_granted_by([(room + 1) % 4, room]))
        }
      } else if listings.any(listing => listing.denies.has(thing)) {
        expect alone.wishes.map(wish => wish.is_granted_by([room])) == [true]
      }
    }
  }
}
