// Reads the dates of a stay as a receptionist types them, and writes dates out.
import time { Date }
import zone
import ./nights { Night, Span }

const weekday_names = ["Monday", "Tuesday", "Wednesday", "Thursday", "Friday", "Saturday", "Sunday"]

// Someone who walks in before this hour wants a bed at once, and not the one that a sleeping guest
// will leave later that morning.
const morning_hour = 5

// The longest wait for a given day and month, which is for February 29 around the year 2100.
const longest_wait_days = 8 * 366

// A day and month that are further off than this were probably meant for the year before.
const longest_likely_wait_days = 330

pub table Problem | message: Str {
  bad_arrival     | "For Arrive, type a date such as 2027-01-31, 31 jan, sat or tomorrow."
  bad_departure   | "For Depart, type a number of nights, or a date such as 31 jan or sat."
  no_nights       | "The stay has to be at least one night."
  too_late        | "The stay has to end by the year 9999."
}

// The night that a guest who walks in now would be given.
pub fn tonight(now: zone.LocalTime) -> Night {
  today = now.date.day_number()
  if now.time.hour < morning_hour { Night(today - 1) } else { today }
}

// A blank arrival is tonight, and a blank departure is after one night.
pub fn read_stay(arrive: Str, depart: Str, tonight_is: Night) -> Span {
  arrival = if arrive.is_blank() { "tonight" } else { arrive.trim() }
  departure = if depart.is_blank() { "1" } else { depart.trim() }
  from = read_day(arrival, tonight_is, tonight_is) else fail Problem.bad_arrival
  count = departure.to_int()
    else ((read_day(departure, tonight_is, from + 1) else fail Problem.bad_departure) - from)
  if count < 1 { fail Problem.no_nights }
  to = date_of(from).plus_days(count) else fail Problem.too_late
  Span { from, to: to.day_number() }
}

// `stay` is what `read_stay` made of the other arguments.
pub fn is_year_in_doubt(arrive: Str, depart: Str, tonight_is: Night, stay: Span) -> Bool {
  [(arrive, stay.from - tonight_is), (depart, stay.nights())].any(
    ((typed, wait)) => day_and_month(typed) is not none and wait > longest_likely_wait_days
  )
}

// A weekday, or a date with no year, means the first one on or after `earliest`.
fn read_day(typed: Str, tonight_is: Night, earliest: Int) -> Night? {
  if Date.parse(typed) is some(date) { return date.day_number() }
  lower = typed.lower_ascii()
  match lower.words().list() {
    ["today"] | ["tonight"] => tonight_is
    ["tomorrow"] => Night.of(tonight_is + 1)
    [name] => {
      weekday = try position_among(weekday_names, name)
      first_day_where(earliest, date => date.weekday() == weekday)
    }
    else => {
      (day, month) = try day_and_month(typed)
      first_day_where(earliest, date => date.day == day and date.month == month)
    }
  }
}

// As in "31 jan" or "January 31".
fn day_and_month(typed: Str) -> (Int, Int)? {
  lower = typed.lower_ascii()
  [first, second] = lower.words().list() else return none
  day = try (first.to_int() else second.to_int())
  month =
    try (position_among(time.month_names, first) else position_among(time.month_names, second))
  (day, month)
}

// Counts from 1. Three letters are enough to tell the names apart.
fn position_among(names: [Str], typed: Str) -> Int? {
  if typed.size < 3 { return none }
  (try names.find_where(name => name.lower_ascii().starts_with(typed))) + 1
}

fn first_day_where(earliest: Int, fits: fn(Date) -> Bool) -> Night? {
  for wait in 0..longest_wait_days {
    day = try Night.of(earliest + wait)
    if fits(date_of(day)) { return day }
  }

  none
}

pub fn date_of(night: Night) -> Date { Date.from_day_number(night) }

// The pattern is that of `zone.format`.
pub fn format(pattern: Str, night: Night) -> Text {
  zone.format(pattern, date_of(night).start_of_day())
}

// As in "Thu 7 Jan 2027".
pub fn describe_day(night: Night) -> Text { format("%a %-d %b %Y", night) }

// As in "Thu 7 Jan 2027 to Mon 11 Jan 2027, 4 nights".
pub fn describe(stay: Span) -> Text {
  length = stay.nights().with_noun("night", "nights")
  "{describe_day(stay.from)} to {describe_day(stay.to)}, {length}"
}
