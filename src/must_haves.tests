// Types in Must have. That covers all that's between the form and the offers.
import random
import ./app { Desk, Form }
import ./charts { charted }
import ./hotel { Headcount, Room }
import ./hotels { empty_sample_hotel, loaded, sized_hotel, sized_rooms, unsized_hotel }
import ./listings { listed, requiring, results_for, wishing }
import ./places { Arrangement }
import ./screens { screen_for, why_stopped }

test "a must-have is worth a room change, and a wish isn't" {
  desk = each(sized_hotel(), unsized_hotel())
  wished = screen_for(desk, Form { depart: "4", features: "accessible" })
  expect wished.reading() == ["Looking for: accessible."]
  expect wished.title() == "4 free for the whole stay"
  expect wished.routes() == ["102", "104", "201", "202"]
  expect wished.list().all(row => row.contains(" accessible none "))

  required = screen_for(desk, Form { depart: "4", must_have: "accessible" })
  expect required.reading()
    == ["Must have: accessible.", "", "Without the must-haves: 0 room changes."]
  expect required.title() == "Nothing suitable is free throughout. 1 with 1 room change"
  expect required.routes() == ["101 (2) > 103 (2)"]
}

test "every must-have is required, even with an or between them" {
  form = Form { arrive: "2027-01-14", must_have: "accessible or bathtub" }
  expect screen_for(sized_hotel(), form).routes() == ["103"]
  expect screen_for(sized_hotel(), Form { ..form, must_have: "shower or bathtub" }).list()
    == ["No room is suitable."]
}

test "a Must have that names nothing is as good as blank" {
  expect screen_for(sized_hotel(), Form { must_have: each(" ", ", the") }).below_form()
    == screen_for(sized_hotel(), Form {}).below_form()
}

test "a must-have that fits nothing stops the search" {
  desk = sized_hotel()
  expect why_stopped(desk, Form { must_have: "bathtub, jacuzzi, floor 9" })
    == "Can't require: jacuzzi, 9."
  expect why_stopped(desk, Form { must_have: "no big bathtub" }) == "Can't require: big."
  expect why_stopped(desk, Form { depart: "0", must_have: "jacuzzi" })
    == "The stay has to be at least one night."
}

test "it says whether no room is suitable, or on which night none is free" {
  form = Form { depart: "4", must_have: "accessible" }
  three = screen_for(sized_hotel(), Form { ..form, guests: "3" })
  expect three.reading()
    == ["Must have: accessible. Guests: 3.", "", "Without the must-haves: 0 room changes."]
  expect three.title() == "Nothing to offer"
  expect three.list() == ["No suitable room is free on the night of Thu 7 Jan 2027."]

  five = screen_for(sized_hotel(), Form { ..form, guests: "5" })
  expect five.reading() == ["Must have: accessible. Guests: 5.", ""]
  expect five.title() == "Nothing to offer"
  expect five.list() == ["No room is suitable."]
}

test "it says whether no pair is suitable, or on which night none is free" {
  form = Form { depart: "4", arrangement: :connecting, must_have: "smoking" }
  expect screen_for(sized_hotel(), form).list()
    == ["No suitable connecting rooms are free on the night of Sat 9 Jan 2027."]
  expect screen_for(sized_hotel(), Form { ..form, must_have: "floor 2" }).list()
    == ["No two connecting rooms are suitable."]
  no_doors = loaded(sized_rooms.replace(",102", ",").replace(",104", ","))
  expect screen_for(no_doors, form).list() == ["The room list has no connecting rooms."]
}

test "the room changes without the must-haves are those for the same guests, if they're fewer" {
  desk = sized_hotel(["102,2027-01-07,2027-01-08", "201,2027-01-10,2027-01-11"])
  form = Form { depart: "4", guests: "3" }
  expect screen_for(desk, Form { ..form, must_have: "accessible" }).reading()
    == ["Must have: accessible. Guests: 3.", "", "Without the must-haves: 1 room change."]
  expect screen_for(desk, Form { ..form, must_have: "bathtub" }).reading()
    == ["Must have: bathtub. Guests: 3.", ""]
}

const things = ["accessible", "bathtub", "smoking", "sea view"]
const nights = 5

// The first room has everything, so that every thing can be required.
fn drawn_desk(edit rng: random.Rng) -> Desk {
  chart = List.filled_by(
    6,
    _ => List.filled_by(nights, _ => if rng.below(5) == 0 { "#" } else { "." }).join(""),
  )

  sleeps = List.filled_by(6, _ => Headcount(1 + rng.below(4)))
  var building = charted(chart.map(line => line[..]), [(0, 1), (1, 2), (2, 3), (4, 5)], sleeps)
  for at, edit room in building.rooms {
    for thing in things {
      if at == 0 or rng.below(2) == 0 { room.features.push(thing) }
    }
  }

  Desk(building, 0)
}

fn drawn_form(edit rng: random.Rng) -> Form {
  items = List.filled_by(rng.below(3), _ => "{["", "no "][rng.below(2)]}{things[rng.below(4)]}")
  Form {
    depart: "{1 + rng.below(nights)}",
    arrangement: Arrangement.all[rng.below(2)],
    features: things[rng.below(4)],
    must_have: items.join(","),
    guests: if rng.below(3) == 0 { "" } else { "{1 + rng.below(5)}" },
  }
}

fn can_use(rooms: [Room], form: Form) -> Bool {
  beds = rooms.sum(room => Int(room.sleeps else panic("it's listed")))
  if form.guests.to_int() is some(guests) and beds < guests { return false }
  form.must_have.split(',').filter(item => item != "").all(item => {
    thing = item.trim_prefix("no ")
    rooms.any(room => room.features.has("{thing}")) == (thing == item)
  })
}

test "on every night of every offer, the rooms meet each must-have and sleep everyone" {
  var offered = 0, moves = 0
  for seed in u64(0)..1000 {
    var rng = random.new(seed)
    (desk, form) = (drawn_desk(edit rng), drawn_form(edit rng))
    for offer in results_for(desk, form).offers {
      for leg in offer.legs {
        expect can_use(leg.place.map(room => desk.hotel.rooms[room]), form)
      }

      offered += 1
      moves += offer.room_changes()
    }
  }

  expect offered >= 500 and moves >= 50
}

test "the line about the must-haves says what clearing them gives, just when that's better" {
  var said = 0
  for seed in u64(0)..1000 {
    var rng = random.new(seed)
    (desk, form) = (drawn_desk(edit rng), drawn_form(edit rng))
    results = results_for(desk, form)
    now = results.offers.first()?.room_changes()
    cleared = results_for(desk, Form { ..form, must_have: "" }).offers.first()?.room_changes()
    expect results.changes_without_must_haves == if cleared == now { none } else { cleared }
    said += Int(cleared != now)
  }

  expect said >= 100
}

const awkward_names = [
  "non-smoking king",
  "non-smoking twin",
  "king non-smoking",
  "smoking king",
  "no view",
  "garden view",
  "not accessible",
  "wheelchair accessible",
]

const awkward_items = [
  "king", "no king", "no smoking", "king non-smoking", "view", "no view", "acc",
]

// Two items that are shown by one name are merged, which mustn't lose what either asks for.
test "a place is offered just if it would grant each must-have as a wish of its own" (seed: u64) {
  var rng = random.new(seed)
  desk = listed(List.filled_by(4, _ => {
    List.filled_by(rng.below(3), _ => copy awkward_names[rng.below(awkward_names.size)]).join(";")
  }))

  form = Form { arrangement: each(Arrangement.all) }
  var granting = results_for(desk, form).offers.map(offer => offer.legs), items = List<Text>()
  for _ in 0..3 {
    item = awkward_items[rng.below(awkward_items.size)]
    wished = results_for(desk, Form { ..form, features: item })
    if not wished.unknown_words.is_empty() { continue }

    // No room is listed as just "king".
    if item == "king non-smoking" and wished.request.wishes.size == 2 {
      expect requiring(desk, item) == "Can't require: king non smoking."
      continue
    }

    granting.retain(
      legs => wished.offers.any(offer => offer.legs == legs and offer.score.missed == 0)
    )
    items.push(item)
  }

  required = results_for(desk, Form { ..form, must_have: items.join(", ") })
  expect required.offers.map(offer => offer.legs) == granting
}

test "a must-have that no room has isn't met by pieces of other features" {
  desk = listed(["seating area;garden view", "high speed wifi"])
  expect requiring(desk, "sea view") == "Can't require: sea view."
  expect requiring(desk, "High Floor") == "Can't require: high floor."
  expect wishing(desk, "sea view") == "101 102**"
}

test "the first such item is named, unless a word fits nothing" {
  desk = listed(["seating area;garden view", "high speed wifi"])
  expect requiring(desk, "wifi; a Sea View , high floor") == "Can't require: a sea view."
  expect requiring(desk, "sea view, sauna") == "Can't require: sauna."
}

test "no smoking is the whole name of non-smoking, but not of a longer name" {
  expect requiring(listed(["king;non-smoking", "twin;non-smoking", "king"]), "king no smoking")
    == "101"
  longer = each("non-smoking suite", "suite non-smoking", "smoking suite")
  expect requiring(listed(["king;{longer}"]), "king no smoking")
    == "Can't require: king no smoking."
}

test "two pieces of one name are one must-have, until another name has either" {
  desk = listed(["non-smoking king", "twin"])
  screen = screen_for(desk, Form { must_have: "king no smoking" })
  expect screen.reading() == ["Must have: non smoking king.", ""] and screen.routes() == ["101"]

  crowded = listed(["non-smoking king", "non-smoking twin", "smoking king"])
  expect requiring(crowded, "king no smoking") == "Can't require: king no smoking."
  expect requiring(crowded, "king, no smoking") == "101"
}

test "on the sample, several features in one item need their whole names" {
  desk = empty_sample_hotel()
  for typed in ["2 king", "king bath"] {
    expect requiring(desk, typed) == "Can't require: {typed}."
  }

  expect requiring(desk, "king, bath") == "105 201 303 405"
  expect requiring(desk, "king with a bathtub on a high floor") == "405"
  expect requiring(desk, "big bathtub") == "Can't require: big."
}

test "a must-have that's in pieces is reported before a problem with Guests" {
  desk = empty_sample_hotel()
  expect why_stopped(desk, Form { must_have: "king bath", guests: "two" })
    == "Can't require: king bath."
  expect why_stopped(desk, Form { must_have: "king, bath", guests: "two" })
    == "Guests is a number from 1 to 99."
  expect screen_for(desk, Form { must_have: "king, bath", guests: "3" }).routes() == ["105", "405"]
}

// Each name, and a piece of it that fits no other.
const pieces = [
  ("seating area", "sea"),
  ("garden view", "view"),
  ("bathtub", "bath"),
  ("near the elevator", "elevator"),
  ("on-site parking", "on-site"),
  ("2 beds", "2"),
]

test "an item is required just if it's one feature, or is made of whole names" (seed: u64) {
  var rng = random.new(seed), unused = pieces, phrases = List<Text>(), is_all_whole = true
  rng.shuffle(edit unused)

  // Room 101 suits the item, and 102 has the rest of the names.
  var cells: List<Text> = ["", ""]
  for (name, piece) in unused[..1 + rng.below(3)] {
    (is_whole, is_avoided) = (rng.below(3) > 0, rng.below(3) == 0)
    phrases.push("{if is_avoided { "no " } else { "" }}{if is_whole { name } else { piece }}")
    cells[Int(is_avoided)].add("{name};")
    if not is_whole { is_all_whole = false }
  }

  item = phrases.join(each(" ", " and "))
  refusal = "Can't require: {item.replace("-", " ")}."
  expect requiring(listed(cells), item)
    == if is_all_whole or phrases.size == 1 { "101" } else { refusal }
}
