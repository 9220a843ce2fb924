// Opens offers, and looks at their screens. last_night.tests has + and -.
import ./app { Form }
import ./hotels { loaded, sized_hotel, small_hotel }
import ./screens { Picker, down, escape, left, right, screen_after }

test "Enter opens the selected offer's calendar, from any field" {
  screen = screen_after(small_hotel(), "\t4{"\t".repeat(each(0..6))}{down}{down}{down}\r")
  expect screen.contains("Strands: 1 night\n102: floor 1, bathtub\n")
  expect screen.contains("\n5 6 7 8 9 10 11 12 13 ")
  expect screen.contains("\n101 ░Okafor · · · · · · ░Sato░")
  expect screen.contains("\n> 102 · · ███████████████ ! ░Lindq… · ")
  expect not screen.contains("201")
}

test "an opened offer says how many each room sleeps" {
  lines = screen_after(sized_hotel(), "\t\t{right}\r").lines
  expect lines.has("101: floor 1, sleeps 2, accessible, shower")
  expect lines.has("102: floor 1, sleeps 3, bathtub, smoking")
}

test "Left and Right move the calendar by a night" {
  expect screen_after(small_hotel(), "\r{right}{right}{right}{left}").contains("\n7 8 9 10 ")
}

test "a calendar opens at its stay, wherever the last one was left" {
  var picker = Picker(small_hotel())
  first = picker.press("\r")
  picker.press("{right}{right}")
  picker.press(escape)
  expect picker.press("\r") == first
}

test "the calendar marks a night that's stranded before the stay" {
  screen = screen_after(small_hotel(), "tomorrow\t5\r")
  expect screen.contains("Strands: 1 night\n101: floor 1, shower\n")
  expect screen.contains("\n> 101 ░O… ! ███████████████████ ░Sato░")
}

test "a stay that strands one night and fills another strands none, but the night is marked" {
  rooms = "room,floor,connects\n101,1,102\n102,1,"
  desk = loaded(rooms, ["101,2027-01-08,2027-01-10", "102,2027-01-09,2027-01-12"])
  screen = screen_after(desk, "\t\t{right}\r")
  expect screen.contains(" 101+102 ─") and screen.lines.has("Strands: none")
  expect screen.contains("\n5 6 7 8 9 ") and screen.contains("\n> 102 · · ███ ! ░")
}

test "the calendar's line of keys is whole at 80 columns" {
  expect screen_after(small_hotel(), "\r")
    .contains("\n←→ earlier, later ↑↓ more rooms +/- nights Enter print and quit Esc back\n")
}

test "Esc goes back to the search as it was left" {
  var picker = Picker(small_hotel())
  before = picker.press("\t4{down}")
  picker.press("\rtyped")
  expect picker.press(escape) == before and not picker.session.has_quit()
  picker.press("0")
  expect picker.state.form == Form { depart: "40" }
}
