// Books one room, from start to finish.
import io
import ./driver

fn main() {
  io.save("rooms.csv", "room,floor,features\n101,1,bathtub\n")
  io.save("reservations.csv", "room,arrive,depart\n")
  var picker = driver.start()
  picker.press("2040-01-07\t4\r", "this stay")
  picker.press("\r", "101   2040-01-07  2040-01-11       4")
  picker.expect_success()
}
