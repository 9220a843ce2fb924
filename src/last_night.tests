import random
import ./app { App, Form }
import ./charts { span }
import ./dates
import ./hotels { loaded, sample_hotel, some_wishes }
import ./listings { listed }
import ./offers { Offer }
import ./places { Arrangement, Place }
import ./screens { Picker, down, escape, keys_for, left, right, up }
import ./wording

fn leg(room: Size, from: Int, to: Int) -> Leg { Leg { place: [room], span: span(from, to) } }

test "only the last leg gains or loses a night" {
  legs = [leg(0, 0, 2), leg(1, 2, 4)]
  expect changed(legs, :add) == [leg(0, 0, 2), leg(1, 2, 5)]
  expect changed(legs, :take_off) == [leg(0, 0, 2), leg(1, 2, 3)]
}

test "a room change goes with the only night that follows it" {
  expect changed([leg(0, 0, 2), leg(1, 2, 3)], :take_off) == [leg(0, 0, 2)]
}

test "a stay keeps at least one night, and ends by the last date" {
  expect changed([leg(0, 0, 1)], :take_off) is none
  expect changed([leg(0, 0, nights.last_date)], :add) is none
}

// The rest of these press + and - in an opened offer.

const four_rooms = """
  room,floor,features,connects
  101,1,shower,102
  102,1,bathtub,
  103,1,bathtub,104
  104,1,shower,
  """

const two_bookings: List<Text> = ["101,2027-01-11,2027-01-14", "103,2027-01-07,2027-01-09"]

// Types the keys, and opens the offer whose Room column is `route`.
fn opened_on(
  route: Str,
  keys: Str,
  rooms: Str = four_rooms,
  booked: [Text] = two_bookings,
) -> Picker {
  var picker = Picker(loaded(rooms, booked))
  row = picker.press(keys).routes().find(route) else panic("{route} is offered")
  expect picker.press("{down.repeat(row)}\r").contains(" {route} ─")
  picker
}

test "+ adds a night, and the stranded nights follow" {
  var picker = opened_on("101", "\t2")
  expect picker.press("").contains("Strands: none\n")
  three = picker.press("+")
  expect three.contains("Thu 7 Jan 2027 to Sun 10 Jan 2027, 3 nights\nStrands: 1 night\n")
  expect three.contains("\n5 6 7 8 9 10 ") and three.contains("\n> 101 · · ███████████ ! ░")
  four = picker.press("+")
  expect four.contains(", 4 nights\nStrands: none\n")
  expect four.contains("\n> 101 · · ███████████████ ░")
  expect picker.choose() == ["101 2027-01-07 2027-01-11 4"]
}

test "after +, Depart is a number of nights, and Esc goes to the top of the new list" {
  var picker = opened_on("101", "\tsat")
  picker.press("+")
  list = picker.press(escape)
  expect list.contains("\nDepart 3\n")
  expect list.contains("\n102 none bathtub\n104 none shower\n101 1 night shower\n")
  expect picker.press("\r").contains(" 102 ─")
}

test "after +, Depart has no year to be in doubt" {
  var picker = Picker(listed(["", ""]))
  expect picker.press("10 jan\t9 jan").contains(", 364 nights Check the year!")
  picker.press("\r+")
  list = picker.press(escape)
  expect list.lines.has("Depart 365")
  expect list.summary() == ["Sun 10 Jan 2027 to Mon 10 Jan 2028, 365 nights", ""]
  picker.press("\r")
  expect picker.choose() == ["101 2027-01-10 2028-01-10 365"]
}

test "after Esc, the first offer is selected whichever was opened, and Depart can be typed in" {
  var picker = opened_on("104", "\t2")
  picker.press(each("+", "-", "+-"))
  picker.press(escape)
  expect picker.state.selected == 0
  depart = copy picker.state.form.depart
  picker.press("0")
  expect picker.state.form == Form { depart: "{depart}0" }
}

test "- takes a night off, unless it's the only one" {
  var picker = opened_on("104", "\t2")
  one_night = "Thu 7 Jan 2027 to Fri 8 Jan 2027, 1 night\n"
  expect picker.press("-").contains(one_night)
  refused = picker.press("-")
  expect refused.contains("\nCan't take off a night.\n") and refused.contains(one_night)
  expect not picker.press("+").contains("Can't")
  expect picker.choose() == ["104 2027-01-07 2027-01-09 2"]
}

test "a key that's refused leaves a blank Depart blank" {
  var picker = opened_on("101", "")
  picker.press("-")
  picker.press(escape)
  expect picker.state.form == Form {} and picker.state.opened is none
}

test "+ adds a night in both connecting rooms" {
  var picker = opened_on("101+102", "\t2\t{right}")
  expect picker.press("+").contains("Strands: 1 night\n")
  expect picker.choose() == ["101 2027-01-07 2027-01-10 3", "102 2027-01-07 2027-01-10 3"]
}

const forced_move: List<Text> = ["101,2027-01-09,2027-01-16", "102,2027-01-07,2027-01-09"]

test "the last room gains and loses nights, and its room change goes with the last of them" {
  rooms = four_rooms.lines()[..3].join("\n")
  var picker = opened_on("101 (2) > 102 (2)", "\t4\t\tshower", rooms, forced_move)
  expect picker.press("").contains("Lacks: shower (2)\n")
  longer = picker.press("+")
  expect longer.contains(" 101 (2) > 102 (3) ─") and longer.contains("Lacks: shower (3)\n")
  shorter = picker.press("---")
  expect shorter.contains(" 101 ─") and shorter.contains("101: floor 1")
  expect not shorter.contains("Lacks") and not shorter.contains("102: ")
  expect picker.choose() == ["101 2027-01-07 2027-01-09 2"]
}

test "the other fields keep their text, and + and - are ordinary characters in them" {
  var picker = opened_on("101", "2027-01-20\t3\t\t+sh-\t Floor 1")
  expect picker.press("").contains("Wed 20 Jan 2027 to Sat 23 Jan 2027, 3 nights")
  expect picker.press("+").contains("Wed 20 Jan 2027 to Sun 24 Jan 2027, 4 nights")
  expect picker.press(escape).contains("\nArrive 2027-01-20\nDepart 4\n")
  expect picker.state.form
    == Form { arrive: "2027-01-20", depart: "4", features: "+sh-", must_have: " Floor 1" }
}

// The key changes nothing but one line, and Esc then goes back to the search as it was left.
fn expect_refusal(edit picker: Picker, key: Str, message: Str) {
  before = copy picker.state
  expect picker.press(key).lines.has(message)
  expect picker.state.form == before.form and picker.state.opened == before.opened
  expect not picker.press(escape).contains("Can't") and picker.state.selected == before.selected
}

test "+ is refused if someone else has the room, or one of the pair, on the new night" {
  (route, keys) = each(("101", "\tmon"), ("101+102", "\tmon\t{right}"))
  var picker = opened_on(route, keys)
  expect_refusal(edit picker, "+", "Can't add a night.")
  var pair = opened_on("103+104", "sat\t\t{right}", booked: ["104,2027-01-10,2027-01-11"])
  expect_refusal(edit pair, "+", "Can't add a night.")
}

test "+ is refused if the stay would end after the last date" {
  var picker = opened_on("102", "9999-12-29")
  expect picker.press("+").contains("to Fri 31 Dec 9999, 2 nights")
  expect_refusal(edit picker, "+", "Can't add a night.")
}

test "- is refused if it would leave a room change that the shorter stay doesn't need" {
  booked = forced_move + ["103,2027-01-10,2027-01-16", "104,2027-01-07,2027-01-16"]
  var picker = opened_on("101 (2) > 102 (2)", "\tmon", booked: booked)
  expect_refusal(edit picker, "-", "Can't take off a night.")

  // A room that the party can't use is no reason to refuse.
  rooms = four_rooms.replace("103,1", "103,2")
  var particular = opened_on("101 (2) > 102 (2)", "\tmon\t\t\tfloor 1", rooms, booked)
  expect particular.press("-").contains(" 101 (2) > 102 (1) ─")
}

test "a refusal is shown until the next key, whatever that is" {
  var picker = opened_on("101", "")
  expect picker.press("-").contains("Can't") and picker.press("").contains("Can't")
  expect picker.press("-").count("Can't") == 1
  expect not picker.press(each(up, down, left, right, "\t", "x", "\x1b[6~")).contains("Can't")
}

test "the calendar begins on the same date after + or -" {
  var picker = opened_on("102", "\t2")
  picker.press("{right}{right}{right}")
  expect picker.press(each("+", "-", "--")).contains("\n8 9 10 11 ")
}

test "a calendar that was scrolled to its last room still shows rooms when some of them go" {
  rooms = "room,floor\n101,1\n102,1\n103,1\n201,2\n202,2\n203,2"
  booked =
    [1, 2, 3].flat_map(at => ["10{at},2027-01-08,2027-01-09", "20{at},2027-01-07,2027-01-08"])
  var picker = opened_on("101 (1) > 201 (1)", "\t2", rooms, booked)
  picker.session.resize((80, 15))
  expect not picker.press(down.repeat(6)).contains("\n> 101 ")
  expect picker.press("-").contains("\n> 101 ")
}

fn nightly_places(offer: Offer) -> List<Place> {
  offer.legs.flat_map(leg => List.filled(leg.span.nights(), leg.place))
}

test "whatever keys follow, the other nights keep their rooms, and the screen and Depart keep up" (
  seed: u64,
) {
  var rng = random.new(seed)
  var picker = Picker(sample_hotel())
  form = Form {
    arrive: "2027-01-{(5 + rng.below(14)).zero_pad(2)}",
    depart: "{1 + rng.below(12)}",
    arrangement: Arrangement.all[rng.below(2)],
    features: some_wishes[rng.below(some_wishes.size)],
  }

  picker.press("{keys_for(form)}{down.repeat(rng.below(4))}\r")
  for _ in 0..12 {
    before = copy (picker.state.opened else return)
    had = nightly_places(before.offer)
    key = ["+", "-"][rng.below(2)]
    lines = picker.press(key).lines
    opened = picker.state.opened else panic("it stays open")
    wanted = if lines.any(line => line.starts_with("Can't")) {
      copy had
    } else if key == "+" {
      had + [copy had[had.size - 1]]
    } else {
      copy had[..had.size - 1]
    }

    expect nightly_places(opened.offer) == wanted
    expect picker.state.form == Form { ..form, depart: "{wanted.size}" }
    var fresh = App(picker.desk)
    fresh.fill_in(picker.desk, picker.state.form)
    expect fresh.outcome == picker.state.outcome
    expect fresh.outcome is :found(results) and results.request == opened.request
    lacks = wording.lacks(opened.request, opened.offer)
    expect lines[1] == dates.describe(opened.request.stay)
    expect lines.has("Lacks: {lacks}") == not lacks.is_empty()
    expect lines.has("Strands: {wording.stranded(opened.offer)}")
  }
}
