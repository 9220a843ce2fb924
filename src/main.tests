// These tests run the real main on a simulated machine.
import extra/tui
import server/scenarios { HostProcess, becomes_true, run_command, start_command, write_file }

const room_list = "room,floor,features,connects\n101,1,shower,102\n102,1,bathtub,\n201,2,shower,\n"

const reservation_list =
  "room,arrive,depart\n101,2027-01-05,2027-01-07\n201,2027-01-09,2027-01-12\n"

const files = "rooms.csv reservations.csv --today 2027-01-07"

fn screen(picker: HostProcess) -> Text {
  var pane = tui.Pane.new(80, 24, 0)
  _ = pane.push(picker.terminal_output().bytes)
  pane.frame(0).text()
}

// Types the keys, and waits for the screen to show the text.
fn press(picker: HostProcess, keys: Str, expected: Str) {
  picker.type_text(keys)
  expect becomes_true(1s, () => screen(picker).contains(expected))
}

fn start_picker() -> HostProcess {
  write_file("rooms.csv", room_list)
  write_file("reservations.csv", reservation_list)
  picker = start_command(files, has_piped_output: true, has_terminal: true)
  press(picker, "", "bathtub")
  picker
}

test "the offer that was opened is the one that's printed" with scenarios {
  scenarios.run(main, autostart: false, () => {
    picker = start_picker()
    press(picker, "\t4\t\tbathtub\x1b[B\r", "101: floor 1, shower")
    picker.type_text("\r")
    expect picker.wait_for_exit(1s) == 0
    expect picker.stdout() == """
      Room  Arrive      Depart      Nights
      101   2027-01-07  2027-01-11       4

      """
  })
}

test "connecting rooms are printed on a line each, even if the keys are typed ahead"
    with scenarios {
  scenarios.run(main, autostart: false, () => {
    picker = start_picker()
    picker.type_text("tomorrow\tmon\t\x1b[C\r\r")
    expect picker.wait_for_exit(1s) == 0
    expect picker.stdout() == """
      Room  Arrive      Depart      Nights
      101   2027-01-08  2027-01-11       3
      102   2027-01-08  2027-01-11       3

      """
  })
}

test "a guest's name can't stop the load, or send codes to the terminal" with scenarios {
  scenarios.run(main, autostart: false, () => {
    write_file("rooms.csv", room_list)
    name = concat(["M", [0xfc], "ller\x1b[2J"])
    write_file("reservations.csv", concat([
      "room;arrive;depart;guest\n102;2027-01-08;2027-01-18;",
      name,
    ]))
    picker = start_command(files, has_terminal: true)
    press(picker, "\r", "M\u{fffd}ller")
    expect not picker.terminal_output().contains("ller\x1b[2J")
  })
}

test "Esc quits without printing anything" with scenarios {
  scenarios.run(main, autostart: false, () => {
    picker = start_picker()
    press(picker, "\r", "Esc back")
    press(picker, "\x1b", "Esc quit")
    picker.type_text("\x1b")
    expect picker.wait_for_exit(1s) == 1 and picker.stdout().is_empty()
  })
}

test "Ctrl-C isn't a success" with scenarios {
  scenarios.run(main, autostart: false, () => {
    picker = start_picker()
    picker.type_text("\r\x03")
    expect picker.wait_for_exit(1s) == 130 and picker.stdout().is_empty()
  })
}

test "the terminal is put back after SIGTERM" with scenarios {
  scenarios.run(main, autostart: false, () => {
    picker = start_picker()
    picker.signal(:term)
    expect picker.wait_for_exit(1s) == 143 and not screen(picker).contains("bathtub")
  })
}

test "it says why it can't start" with scenarios {
  scenarios.run(main, autostart: false, () => {
    expect failure_of(files) == "\"rooms.csv\": no such file or folder"
    write_file("rooms.csv", "room,floor\n1,1\n1,1\n")
    expect failure_of(files) == "\"rooms.csv\", line 3: room 1 is listed twice"
    write_file("rooms.csv", room_list)
    write_file("reservations.csv", "room,arrive,depart\n7,2027-01-05,2027-01-07\n")
    expect failure_of(files) == `"reservations.csv", line 2: room "7" isn't in the room list`
    write_file("reservations.csv", reservation_list)
    expect failure_of(files).starts_with("can't use the terminal")
  })
}

fn failure_of(arguments: Str) -> Text {
  ended = run_command(arguments)
  expect ended.exit_code == 2 and ended.stdout.is_empty()
  ended.stderr.trim().trim_prefix("room-picker: ")
}
