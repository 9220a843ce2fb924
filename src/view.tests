// The search screen: its form, its keys, its list and the lines between them.
import random
import ./hotels { empty_sample_hotel, loaded, sample_hotel, small_hotel, some_wishes }
import ./screens { Picker, down, escape, keys_for, left, right, screen_after, screen_for, up }

test "it opens on the rooms that are free tonight" {
  screen = screen_after(small_hotel(), "")
  expect screen.contains("Thu 7 Jan 2027 to Fri 8 Jan 2027, 1 night\n")
  expect screen.contains("5 free for the whole stay")
  expect screen.contains("Features\n103 fills 1 shower\n101 none shower\n")
}

test "the list follows the dates and the features as they're typed" {
  screen = screen_after(small_hotel(), "\t4\t\tbath sauna")
  expect screen.contains("No room has: sauna. Looking for: bathtub.")
  expect screen.contains("""
    202 none bathtub, balcony
    102 1 night bathtub
    101 bathtub none shower
    201 bathtub none shower
    """)
}

test "connecting rooms are listed in pairs" {
  expect screen_after(small_hotel(), "\t4\t{right}")
    .contains("201+202 none shower, bathtub, balcony\n101+102 1 night shower, bathtub\n")
}

test "stays with a room change are listed if nothing is free throughout" {
  screen = screen_after(small_hotel(), "\t7")
  expect screen.contains("Nothing is free throughout. 2 with 1 room change")
  expect screen.contains(
    "\n101 (6) > 201 (1) none shower\n102 (5) > 103 (2) none bathtub, shower\n"
  )
}

test "a stay with a room change says for how many nights it lacks a feature" {
  expect screen_after(small_hotel(), "\t7\t\tbathtub").contains(
    "\n102 (5) > 103 (2) bathtub (2) none bathtub, shower\n101 (6) > 202 (1) bathtub (6) none"
  )
}

test "it names the night that makes a stay impossible" {
  expect screen_after(small_hotel(), "\t8\t{right}")
    .contains("No two connecting rooms are free on the night of Tue 12 Jan 2027.")
}

test "it says why there's nothing in a hotel that's full, or has no connecting rooms" {
  var picker = Picker(loaded("room,floor\n1,1", ["1,2027-01-08,2027-01-09"]))
  expect picker.press("\t3").contains("No room is free on the night of Fri 8 Jan 2027.")
  expect picker.press("\t{right}").contains("The room list has no connecting rooms.")
}

test "dates that can't be read leave no offers on the screen" {
  screen = screen_after(small_hotel(), "soon")
  expect screen.contains("For Arrive, type a date") and not screen.contains("101")
}

test "the arrows move through the list, and typing goes back to its top" {
  var picker = Picker(small_hotel())
  picker.press("{down}{down}{down}{up}")
  expect picker.state.selected == 2
  picker.press("\t2")
  expect picker.state.selected == 0
}

test "there's nothing to open if there are no offers" {
  var picker = Picker(small_hotel())
  picker.press(each("soon\r", "\t8\t{right}\r"))
  expect picker.state.opened is none
}

test "a screen of any size can be drawn" (columns: u8, rows: u8) {
  var picker = Picker(small_hotel(), (Int(columns), Int(rows)))
  picker.press("\t4\t\tbath")
  picker.press("\r")
}

const some_keys = ["\t", "\t", "\r", "2", "7", "sat", "b", "\x7f", up, down, left, right, escape]

test "whatever is typed, what's chosen is the selected offer for the form on the screen" (
  choices: List<u8>,
) {
  var picker = Picker(small_hotel())
  for choice in choices.first_items(60) {
    picker.press(some_keys[choice % some_keys.size])
    if picker.session.has_quit() { break }
  }

  var fresh = App(picker.desk)
  fresh.fill_in(picker.desk, picker.state.form)
  expect fresh.outcome == picker.state.outcome
  if picker.state.chosen is some(offer) {
    expect fresh.outcome is :found(results) and results.offers[picker.state.selected] == offer
  }
}

test "a long line of wishes can be read in full, with every offer below it" {
  features = "king, bathtub, sea view, balcony, high floor, garden view, no big shower"
  screen = screen_for(sample_hotel(), Form { features })
  expect screen.reading() == [
    "No room has: big. Looking for: king, bathtub, sea view, balcony, high floor,",
    "garden view, shower.",
  ]

  expect screen.routes().size == 9 and screen.routes()[0] == "401"
}

test "both warnings about the dates can be read" {
  expect screen_after(small_hotel(), "2027-01-05\t4 jan").summary()
    == ["Tue 5 Jan 2027 to Tue 4 Jan 2028, 364 nights Begins in the past!", "Check the year!", ""]
}

const some_dates = ["\t", "2027-01-05\t", "6 jan\t", "2027-01-05\t4 jan"]

// Each line of the summary on a very wide screen is wrapped on a narrower one.
fn expect_wrapped_summary(keys: Str, columns: Int) {
  desk = empty_sample_hotel()
  lines = screen_after(desk, keys, 250).summary()
  var rows = screen_after(desk, keys, columns).summary()
  for line in reverse lines[1..] {
    start = rows.find_where(row => row.starts_with(line.first_bytes(7))) else panic("it's shown")
    expect_wrapped(rows.split_off(start), line, columns)
  }

  expect_wrapped(rows, lines[0], columns)
}

fn expect_wrapped(rows: [Text], line: Str, columns: Int) {
  (shown, whole) = (rows.join("").replace(" ", ""), line.replace(" ", ""))
  expect rows.size <= 3 and not rows.has("")
  if shown != whole {
    expect rows.size == 3 and shown.ends_with("…") and whole.starts_with(shown.trim_suffix("…"))
  }

  // The margins and the gaps before two warnings take up to four columns.
  if line.size + 4 <= columns { expect rows == [line] }
}

test "at any width, each line about the search is whole, or else is cut off after three rows" (
  seed: u64,
) {
  var rng = random.new(seed)
  typed = List.filled_by(1 + rng.below(12), _ => some_wishes[rng.below(some_wishes.size)])
  keys = "{some_dates[rng.below(some_dates.size)]}\t\t{typed.join(",")}"
  expect screen_after(empty_sample_hotel(), keys, 250).summary().size == 2
  expect_wrapped_summary(keys, 16 + rng.below(80))
}

test "at any width, the must-haves and guests are whole, or else are cut off after three rows" (
  seed: u64,
) {
  var rng = random.new(seed)
  known = some_wishes[..].filter(wish => wish != "sauna")
  typed = List.filled_by(1 + rng.below(12), _ => known[rng.below(known.size)])
  keys = keys_for(Form { features: "king", must_have: typed.join(","), guests: "99" })
  [_, line, _] =
    screen_after(empty_sample_hotel(), keys, 250).summary() else panic("each fits on one row")
  expect line.starts_with("Must have: ") and line.ends_with(". Guests: 99.")
  expect_wrapped_summary(keys, 16 + rng.below(80))
}
