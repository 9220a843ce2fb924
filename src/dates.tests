const thursday = 20_825  // 2027-01-07

fn stay_for(arrive: Str, depart: Str) -> Text {
  stay = read_stay(arrive, depart, thursday)
  "{date_of(stay.from)} {date_of(stay.to)}"
}

test "a blank form is for tonight alone" { expect stay_for("", " ") == "2027-01-07 2027-01-08" }

test "a stay can be typed in several ways" {
  arrive = each("", "Today", "tonight", "thu", " 7 jan ", "January 7", "2027-01-07")
  depart = each("4", "MON", "monday", "11 Jan", "2027-01-11")
  expect stay_for(arrive, depart) == "2027-01-07 2027-01-11"
}

test "a date with no year is the next one" {
  expect stay_for("sat", "sat") == "2027-01-09 2027-01-16"
  expect stay_for("30 dec", "2 jan") == "2027-12-30 2028-01-02"
  expect stay_for("29 feb", "") == "2028-02-29 2028-03-01"
}

test "tomorrow is the day after tonight, in either field" {
  expect stay_for("tomorrow", "") == "2027-01-08 2027-01-09"
  expect stay_for("2027-01-05", "tomorrow") == "2027-01-05 2027-01-08"
}

test "what isn't a stay is refused" {
  expect stay_for(each("7", "ja", "31 feb", "2027-02-30", "jan jan", "7 7"), "") fails :bad_arrival
  expect stay_for("", each("four", "2027-01", "1 2 3")) fails :bad_departure
  expect stay_for("", each("0", "-1", "today", "2027-01-06")) fails :no_nights
  expect stay_for("", each("3000000", "9223372036854775807")) fails :too_late
  expect stay_for("9999-12-31", "") fails :too_late
}

test "any text is either read or refused" (arrive: Text, depart: Text, day: Night) {
  _ = read_stay(arrive, depart, day) catch _ { return }
}

test "tonight lasts until five in the morning" {
  for (hour, expected) in [(0, thursday - 1), (4, thursday - 1), (5, thursday), (23, thursday)] {
    clock = time.TimeOfDay.of(hour, 30, 0) else panic("that's a time")
    expect tonight(zone.LocalTime { date: date_of(thursday), time: clock }) == expected
  }
}

expect describe(Span { from: thursday, to: thursday + 4 })
  == "Thu 7 Jan 2027 to Mon 11 Jan 2027, 4 nights"
