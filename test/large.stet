// Finds two connecting rooms for a whole year in a very large hotel that's three quarters full.
import io
import random
import time
import ./driver

const room_count = 3000
const new_year = 25_567  // 2040-01-01

fn date(night: Int) -> time.Date { time.Date.from_day_number(time.DayNumber(new_year + night)) }

fn main() {
  var rooms = "room,floor,sleeps,features,connects\n", reservations = "room,arrive,depart\n"
  var rng = random.new(1)
  for room in 0..room_count {
    connects = if room % 4 < 2 { "{room + 1}" } else { "" }
    feature = if room % 3 == 0 { "bathtub" } else { "shower" }
    rooms.add("{room},{room / 100},{1 + room % 5},{feature},{connects}\n")
    var night = 0
    while night < 366 {
      length = 1 + rng.below(5)
      if rng.below(4) > 0 {
        reservations.add("{room},{date(night)},{date(night + length)}\n")
      }

      night += length
    }
  }

  io.save("rooms.csv", rooms)
  io.save("reservations.csv", reservations)
  var picker = driver.start()
  picker.press("2040-01-01\t366", "366 nights")
  picker.press("\t\x1b[C\thi", "Looking for: high floor")
  picker.press(" no bath", "Looking for: high floor, no bathtub")
  picker.press("", "room changes")
  picker.press("\tlow floor\t6", "Must have: low floor. Guests: 6.")
  picker.press("", "Without the must-haves: ")
  picker.press("", "Nothing suitable is free throughout.")
  picker.press("\r", "this stay")
  picker.press("-", "365 nights")
  picker.press("+", "366 nights")
  picker.press("+", "367 nights")
  picker.press("\r", "2041-01-02")
  picker.expect_success()
}
