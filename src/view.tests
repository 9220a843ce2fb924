import random
import ./hotels {
  empty_sample_hotel, loaded, rooms_with_denials, sample_hotel, small_hotel, some_wishes,
}
import ./listings { listed, wishing }
import ./screens { Picker, down, escape, keys_for, left, right, screen_after, screen_for, up }

test "it opens on the rooms that are free tonight" {
  screen = screen_after(small_hotel(), "")
  expect screen.contains("Thu 7 Jan 2027 to Fri 8 Jan 2027, 1 night\n")
  expect screen.contains("5 free for the whole stay")
  expect screen.contains("Features\n103 fills 1 shower\n101 none shower\n")
}

test "the list follows the dates and the features as they're typed" {
  screen = screen_after(small_hotel(), "\t4\t\tbath sauna")
  expect screen.contains("No room has: sauna. Looking for: bathtub.")
  expect screen.contains("""
    202 none bathtub, balcony
    102 1 night bathtub
    101 bathtub none shower
    201 bathtub none shower
    """)
}

test "connecting rooms are listed in pairs" {
  expect screen_after(small_hotel(), "\t4\t{right}")
    .contains("201+202 none shower, bathtub, balcony\n101+102 1 night shower, bathtub\n")
}

test "stays with a room change are listed if nothing is free throughout" {
  screen = screen_after(small_hotel(), "\t7")
  expect screen.contains("Nothing is free throughout. 2 with 1 room change")
  expect screen.contains(
    "\n101 (6) > 201 (1) none shower\n102 (5) > 103 (2) none bathtub, shower\n"
  )
}

test "a stay with a room change says for how many nights it lacks a feature" {
  expect screen_after(small_hotel(), "\t7\t\tbathtub").contains(
    "\n102 (5) > 103 (2) bathtub (2) none bathtub, shower\n101 (6) > 202 (1) bathtub (6) none"
  )
}

test "it names the night that makes a stay impossible" {
  expect screen_after(small_hotel(), "\t8\t{right}")
    .contains("No two connecting rooms are free on the night of Tue 12 Jan 2027.")
}

test "it says why there's nothing in a hotel that's full, or has no connecting rooms" {
  var picker = Picker(loaded("room,floor\n1,1", ["1,2027-01-08,2027-01-09"]))
  expect picker.press("\t3").contains("No room is free on the night of Fri 8 Jan 2027.")
  expect picker.press("\t{right}").contains("The room list has no connecting rooms.")
}

test "dates that can't be read leave no offers on the screen" {
  screen = screen_after(small_hotel(), "soon")
  expect screen.contains("For Arrive, type a date") and not screen.contains("101")
}

test "the arrows move through the list, and typing goes back to its top" {
  var picker = Picker(small_hotel())
  picker.press("{down}{down}{down}{up}")
  expect picker.state.selected == 2
  picker.press("\t2")
  expect picker.state.selected == 0
}

test "there's nothing to open if there are no offers" {
  var picker = Picker(small_hotel())
  picker.press(each("soon\r", "\t8\t{right}\r"))
  expect picker.state.opened is none
}

test "a screen of any size can be drawn" (columns: u8, rows: u8) {
  var picker = Picker(small_hotel(), (Int(columns), Int(rows)))
  picker.press("\t4\t\tbath")
  picker.press("\r")
}

const some_keys = ["\t", "\t", "\r", "2", "7", "sat", "b", "\x7f", up, down, left, right, escape]

test "whatever is typed, what's chosen is the selected offer for the form on the screen" (
  choices: List<u8>,
) {
  var picker = Picker(small_hotel())
  for choice in choices.first_items(60) {
    picker.press(some_keys[choice % some_keys.size])
    if picker.session.has_quit() { break }
  }

  var fresh = App(picker.desk)
  fresh.fill_in(picker.desk, picker.state.form)
  expect fresh.outcome == picker.state.outcome
  if picker.state.chosen is some(offer) {
    expect fresh.outcome is :found(results) and results.offers[picker.state.selected] == offer
  }
}

const one_smoking_room = """
  room,floor,features,connects
  101,1,smoking,102
  102,1,bathtub,
  201,2,shower,202
  202,2,bathtub,
  """

test "a smoking room comes last for a guest who asks for no smoking" {
  features = each("non-smoking", "no smoking", "NOT smok", "without smoking")
  screen = screen_for(loaded(one_smoking_room), Form { features })
  expect screen.reading() == ["Looking for: no smoking."]
  expect screen.list()
    == ["102 none bathtub", "201 none shower", "202 none bathtub", "101 no smoking none smoking"]
}

test "any feature can be avoided" {
  features = each("no bathtub", "without a bathtub")
  screen = screen_for(loaded(one_smoking_room), Form { features })
  expect screen.reading() == ["Looking for: no bathtub."]
  expect screen.list() == [
    "101 none smoking",
    "201 none shower",
    "102 no bathtub none bathtub",
    "202 no bathtub none bathtub",
  ]
}

test "only the next feature is avoided, and that weighs the same as another wish" {
  screen = screen_for(loaded(one_smoking_room), Form { features: "no smoking bathtub" })
  expect screen.reading() == ["Looking for: no smoking, bathtub."]
  expect screen.list() == [
    "102 none bathtub",
    "202 none bathtub",
    "201 bathtub none shower",
    "101 no smoking, bathtub none smoking",
  ]
}

test "connecting rooms both have to be without what's avoided" {
  form = Form { arrangement: :connecting, features: "no smoking" }
  screen = screen_for(loaded(one_smoking_room), form)
  expect screen.reading() == ["Looking for: no smoking."]
  expect screen.list()
    == ["201+202 none shower, bathtub", "101+102 no smoking none smoking, bathtub"]
}

test "avoiding what no room has is reported and ignored" {
  screen = screen_for(loaded(one_smoking_room), Form { features: "no sauna, bathtub" })
  expect screen.reading() == ["No room has: sauna. Looking for: bathtub."]
  expect screen.list() == [
    "102 none bathtub",
    "202 none bathtub",
    "101 bathtub none smoking",
    "201 bathtub none shower",
  ]
}

test "the room list's own name for being without a feature is used" {
  desk = loaded(one_smoking_room.replace("102,1,bathtub", "102,1,non-smoking"))
  features = each("no smoking", "non-smoking")
  singles = screen_for(desk, Form { features })
  expect singles.reading() == ["Looking for: non smoking."]
  expect singles.list() == [
    "102 none non-smoking",
    "101 non smoking none smoking",
    "201 non smoking none shower",
    "202 non smoking none bathtub",
  ]

  pairs = screen_for(desk, Form { arrangement: :connecting, features })
  expect pairs.reading() == ["Looking for: non smoking."]
  expect pairs.list()
    == ["101+102 non smoking none smoking, non-smoking", "201+202 non smoking none shower, bathtub"]
}

test "a stay with a room change says for how many nights it has what's avoided" {
  rooms = one_smoking_room.lines()[..3].join("\n")
  desk = loaded(rooms, ["102,2027-01-07,2027-01-08", "101,2027-01-10,2027-01-11"])
  screen = screen_for(desk, Form { depart: "4", features: "no smoking" })
  expect screen.reading() == ["Looking for: no smoking."]
  expect screen.list() == ["101 (1) > 102 (3) no smoking (1) none smoking, bathtub"]
}

test "a smoking room comes last even if the room list has brackets or a slash" {
  (clean, smoky) =
    each(("king (non-smoking)", "king (smoking)"), ("king/non-smoking", "king/smoking"))
  expect screen_for(listed(["{clean}", "{smoky}"]), Form { features: "no smoking" }).list()[0]
    == "101 none {clean}"
}

test "a smoking room comes last even if the search has brackets, a slash or a period" {
  features = each("(non-smoking room)", "sauna/non-smoking", "no smoking.")
  expect screen_for(loaded(one_smoking_room), Form { features }).list()[3]
    == "101 no smoking none smoking"
}

const beds_by_rule: List<Text> = ["smoking king", "non-smoking king", "non-smoking twin"]

test "a smoking room comes last if the names of room types begin with non-smoking" {
  expect screen_for(listed(beds_by_rule), Form { features: "non-smoking" }).list()[..2]
    == ["102 none non-smoking king", "103 none non-smoking twin"]
}

test "a non-smoking king doesn't come first for a guest who asks for no king" {
  expect screen_for(listed(beds_by_rule), Form { features: "no king" }).list()[0]
    == "103 none non-smoking twin"
}

test "features that are on separate lines of a cell are separate features" {
  desk = loaded("room,floor,features\n101,1,\"king\nbathtub\"\n102,1,bathtub\n103,1,shower")
  expect screen_for(desk, Form { features: "no bathtub" }).list()
    == ["103 none shower", "101 no bathtub none king, bathtub", "102 no bathtub none bathtub"]
}

test "a room that's listed as not accessible lacks being accessible" {
  desk = loaded(rooms_with_denials)
  asking = screen_for(desk, Form { features: "accessible" })
  expect asking.reading() == ["Looking for: wheelchair accessible."]
  expect asking.list() == [
    "102 none wheelchair accessible, non-smoking king",
    "101 wheelchair accessible none not accessible, smoking king",
    "103 wheelchair accessible none non-smoking twin",
  ]

  avoiding = screen_for(desk, Form { features: "not accessible" })
  expect avoiding.reading() == ["Looking for: not accessible."]
  expect avoiding.list() == [
    "101 none not accessible, smoking king",
    "102 not accessible none wheelchair accessible, non-smoking king",
    "103 not accessible none non-smoking twin",
  ]
}

test "a non-smoking king is a king" {
  desk = loaded(rooms_with_denials)
  expect wishing(desk, "king") == "101 102 103*"
  expect wishing(desk, "king, no smoking") == "102 101* 103*"
}

test "a word that's only listed as denied is reported and ignored" {
  desk = listed(["without balcony", "king non-smoking", "shower no bathtub"])
  typed = each("balcony", "smoking", "bathtub")
  expect screen_for(desk, Form { features: typed }).reading() == ["No room has: {typed}."]
  expect wishing(desk, typed) == "101 102 103"
  expect wishing(desk, "shower") == "103 101* 102*"
}

test "a long line of wishes can be read in full, with every offer below it" {
  features = "king, bathtub, sea view, balcony, high floor, garden view, no big shower"
  screen = screen_for(sample_hotel(), Form { features })
  expect screen.reading() == [
    "No room has: big. Looking for: king, bathtub, sea view, balcony, high floor,",
    "garden view, shower.",
  ]

  expect screen.routes().size == 9 and screen.routes()[0] == "401"
}

test "both warnings about the dates can be read" {
  expect screen_after(small_hotel(), "2027-01-05\t4 jan").summary()
    == ["Tue 5 Jan 2027 to Tue 4 Jan 2028, 364 nights Begins in the past!", "Check the year!", ""]
}

const some_dates = ["\t", "2027-01-05\t", "6 jan\t", "2027-01-05\t4 jan"]

// Each line of the summary on a very wide screen is wrapped on a narrower one.
fn expect_wrapped_summary(keys: Str, columns: Int) {
  desk = empty_sample_hotel()
  lines = screen_after(desk, keys, 250).summary()
  var rows = screen_after(desk, keys, columns).summary()
  for line in reverse lines[1..] {
    start = rows.find_where(row => row.starts_with(line.first_bytes(7))) else panic("it's shown")
    expect_wrapped(rows.split_off(start), line, columns)
  }

  expect_wrapped(rows, lines[0], columns)
}

fn expect_wrapped(rows: [Text], line: Str, columns: Int) {
  (shown, whole) = (rows.join("").replace(" ", ""), line.replace(" ", ""))
  expect rows.size <= 3 and not rows.has("")
  if shown != whole {
    expect rows.size == 3 and shown.ends_with("…") and whole.starts_with(shown.trim_suffix("…"))
  }

  // The margins and the gaps before two warnings take up to four columns.
  if line.size + 4 <= columns { expect rows == [line] }
}

test "at any width, each line about the search is whole, or else is cut off after three rows" (
  seed: u64,
) {
  var rng = random.new(seed)
  typed = List.filled_by(1 + rng.below(12), _ => some_wishes[rng.below(some_wishes.size)])
  keys = "{some_dates[rng.below(some_dates.size)]}\t\t{typed.join(",")}"
  expect screen_after(empty_sample_hotel(), keys, 250).summary().size == 2
  expect_wrapped_summary(keys, 16 + rng.below(80))
}

test "at any width, the must-haves and guests are whole, or else are cut off after three rows" (
  seed: u64,
) {
  var rng = random.new(seed)
  known = some_wishes[..].filter(wish => wish != "sauna")
  typed = List.filled_by(1 + rng.below(12), _ => known[rng.below(known.size)])
  keys = keys_for(Form { features: "king", must_have: typed.join(","), guests: "99" })
  [_, line, _] =
    screen_after(empty_sample_hotel(), keys, 250).summary() else panic("each fits on one row")
  expect line.starts_with("Must have: ") and line.ends_with(". Guests: 99.")
  expect_wrapped_summary(keys, 16 + rng.below(80))
}
