// Books one room with reservations that come through a named pipe, which is written only once.
import file_details
import io
import ./driver

const reservations = "room,arrive,depart\n101,2040-01-07,2040-01-08\n"

fn main() {
  io.save("rooms.csv", "room,floor\n101,1\n102,1\n")
  file_details.make_pipe("reservations.csv", 0o600)
  var picker = driver.launch()
  io.save_or_print("reservations.csv", add => add(reservations))
  picker.press("", "Esc quit")
  picker.press("2040-01-07\r", "this stay")
  picker.press("\r", "102   2040-01-07  2040-01-08       1")
  picker.expect_success()
}
