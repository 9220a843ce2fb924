import random
import ./hotels { small_hotel }
import ./screens { Picker, screen_after }

const thursday = 20_825  // 2027-01-07

fn stay_for(arrive: Str, depart: Str) -> Text {
  stay = read_stay(arrive, depart, thursday)
  "{date_of(stay.from)} {date_of(stay.to)}"
}

test "a blank form is for tonight alone" { expect stay_for("", " ") == "2027-01-07 2027-01-08" }

test "a stay can be typed in several ways" {
  arrive = each("", "Today", "tonight", "thu", " 7 jan ", "January 7", "2027-01-07")
  depart = each("4", "MON", "monday", "11 Jan", "2027-01-11")
  expect stay_for(arrive, depart) == "2027-01-07 2027-01-11"
}

test "a date with no year is the next one" {
  expect stay_for("sat", "sat") == "2027-01-09 2027-01-16"
  expect stay_for("30 dec", "2 jan") == "2027-12-30 2028-01-02"
  expect stay_for("29 feb", "") == "2028-02-29 2028-03-01"
}

test "tomorrow is the day after tonight, in either field" {
  expect stay_for("tomorrow", "") == "2027-01-08 2027-01-09"
  expect stay_for("2027-01-05", "tomorrow") == "2027-01-05 2027-01-08"
}

test "what isn't a stay is refused" {
  expect stay_for(each("7", "ja", "31 feb", "2027-02-30", "jan jan", "7 7"), "") fails :bad_arrival
  expect stay_for("", each("four", "2027-01", "1 2 3")) fails :bad_departure
  expect stay_for("", each("0", "-1", "today", "2027-01-06")) fails :no_nights
  expect stay_for("", each("3000000", "9223372036854775807")) fails :too_late
  expect stay_for("9999-12-31", "") fails :too_late
}

test "any text is either read or refused" (arrive: Text, depart: Text, day: Night) {
  _ = read_stay(arrive, depart, day) catch _ { return }
}

test "tonight lasts until five in the morning" {
  for (hour, expected) in [(0, thursday - 1), (4, thursday - 1), (5, thursday), (23, thursday)] {
    clock = time.TimeOfDay.of(hour, 30, 0) else panic("that's a time")
    expect tonight(zone.LocalTime { date: date_of(thursday), time: clock }) == expected
  }
}

expect describe(Span { from: thursday, to: thursday + 4 })
  == "Thu 7 Jan 2027 to Mon 11 Jan 2027, 4 nights"

// The rest of these are about the warnings on the screen.

test "a stay in the past is pointed out" {
  expect screen_after(small_hotel(), "2027-01-06").contains("Begins in the past!")
}

test "a day and month that are nearly a year away are pointed out" {
  expect screen_after(small_hotel(), each("6 jan", "4 dec", "10 jan\t9 jan"))
    .contains("Check the year!")
}

test "nearer dates, and dates that have their year, aren't pointed out" {
  screen = screen_after(small_hotel(), each("3 dec", "2028-01-06", "2028-03-01\t5 mar"))
  expect screen.contains("free for the whole stay") and not screen.contains("Check")
}

test "a long stay isn't pointed out if it ends after a number of nights, or tomorrow" {
  screen = screen_after(small_hotel(), each("\t400", "2025-01-07\ttomorrow"))
  expect screen.contains(" nights") and not screen.contains("Check")
}

test "an offer can still be chosen when its year is pointed out" {
  var picker = Picker(small_hotel())
  picker.press("6 jan\r\r")
  expect picker.state.chosen is some(offer) and "{date_of(offer.legs[0].span.from)}" == "2028-01-06"
}

// Often close to 330, and never a whole year.
fn drawn_days(edit rng: random.Rng) -> Int {
  match rng.below(3) {
    0 => 1 + rng.below(7)
    1 => 329 + rng.below(4)
    else => 1 + rng.below(364)
  }
}

const without_a_year = ["%-d %b", " %B %d "]
const date_patterns = ["%-d %b", " %B %d ", "%Y-%m-%d"]

test "the year is pointed out just when one that wasn't typed is over 330 days on" (seed: u64) {
  var rng = random.new(seed), picker = Picker(small_hotel(), (120, 24))
  picker.desk.tonight = Night(thursday + rng.below(1500))
  (wait, length) = (drawn_days(edit rng), drawn_days(edit rng))
  from = Night(picker.desk.tonight + wait)
  to = Night(from + length)
  arrive = date_patterns[rng.below(3)]
  depart = if rng.below(4) == 0 { "{length}" } else { copy date_patterns[rng.below(3)] }
  screen = picker.press("{format(arrive, from)}\t{format(depart, to)}")
  expect screen.contains(describe(Span { from, to }))
  is_due =
    (without_a_year.has(arrive) and wait > 330) or (without_a_year.has(depart) and length > 330)
  expect screen.count("Check the year!") == Int(is_due)
}
