// These tests run the real main on a simulated machine.
import random
import extra/tui
import server/scenarios { HostProcess, becomes_true, run_command, start_command, write_file }
import ./hotels { accessible_rooms_booked, reservation_list, rooms_with_denials, sized_rooms }
import ./screens { Screen, down, escape, right }

const room_list = "room,floor,features,connects\n101,1,shower,102\n102,1,bathtub,\n201,2,shower,\n"

const first_bookings: List<Text> = ["101,2027-01-05,2027-01-07", "201,2027-01-09,2027-01-12"]

const files = "rooms.csv reservations.csv --today 2027-01-07"

fn write_reservations(booked: [Text]) { write_file("reservations.csv", reservation_list(booked)) }

fn screen(picker: HostProcess) -> Screen {
  var pane = tui.Pane.new(80, 24, 0)
  _ = pane.push(picker.terminal_output().bytes)
  Screen(pane.frame(0))
}

// Types the keys, and waits for the screen to show the text.
fn press(picker: HostProcess, keys: Str, expected: Str) {
  picker.type_text(keys)
  expect becomes_true(1s, () => screen(picker).contains(expected))
}

fn start_picker() -> HostProcess {
  write_file("rooms.csv", room_list)
  write_reservations(first_bookings)
  picker = start_command(files, has_piped_output: true, has_terminal: true)
  press(picker, "", "bathtub")
  picker
}

test "the offer that was opened is the one that's printed" with scenarios {
  scenarios.run(main, autostart: false, () => {
    picker = start_picker()
    press(picker, "\t4\t\tbathtub{down}\r", "101: floor 1, shower")
    picker.type_text("\r")
    expect picker.wait_for_exit(1s) == 0
    expect picker.stdout() == """
      Room  Arrive      Depart      Nights
      101   2027-01-07  2027-01-11       4

      """
  })
}

test "connecting rooms are printed on a line each, even if the keys are typed ahead"
    with scenarios {
  scenarios.run(main, autostart: false, () => {
    picker = start_picker()
    picker.type_text("tomorrow\tmon\t{right}\r\r")
    expect picker.wait_for_exit(1s) == 0
    expect picker.stdout() == """
      Room  Arrive      Depart      Nights
      101   2027-01-08  2027-01-11       3
      102   2027-01-08  2027-01-11       3

      """
  })
}

// A hotel of four rooms in a row, with a door between each and the next.
const drawn_rooms = ["A", "B", "C", "D"]
const drawn_room_list = "room,floor,connects\nA,1,B\nB,1,C\nC,1,D\nD,1,\n"

// A row of the reservations or a line of the slip, with its dates as days of March 2027.
data Booking { room: Text, arrive: Int, depart: Int }

fn rooms_on(bookings: [Booking], night: Int) -> List<Text> {
  bookings.filter(held => held.arrive <= night < held.depart).map(held => held.room).sorted()
}

fn march(day: Int) -> Text { "2027-03-{day.zero_pad(2)}" }

fn Booking.row(self) -> Text { "{@room},{march(@arrive)},{march(@depart)}" }

fn drawn_bookings(edit rng: random.Rng) -> List<Booking> {
  var booked = List<Booking>()
  for room in drawn_rooms {
    arrive = 3 + rng.below(4)
    booked.push(Booking { room, arrive, depart: arrive + 1 })
    booked.push(Booking { room, arrive: 1, depart: 2 + rng.below(2) })
  }

  rng.shuffle(edit booked)
  booked
}

// Starts a picker, and asks it for three nights from 3 March.
fn search_in_march(room_count: Int) -> HostProcess {
  picker = start_command("rooms.csv reservations.csv", has_piped_output: true, has_terminal: true)

  // The word that fits nothing shows when the last key has been read.
  press(picker, "3 mar\t3\t{right.repeat(room_count - 1)}\tsauna", "No room has: sauna")
  picker
}

fn read_slip(printed: Str) -> List<Booking> {
  printed.lines()[1..].map(line => {
    [room, arrive, depart, count] = line.words().list() else panic("a line has four columns")
    booking = Booking { room, arrive: day_of_march(arrive), depart: day_of_march(depart) }
    expect count.to_int() == booking.depart - booking.arrive
    booking
  })
}

fn day_of_march(date: Str) -> Int {
  date.strip_prefix("2027-03-")?.to_int() else panic("{date} isn't in March")
}

// As the screen shows it, such as "A+B (2) > B+C (1)".
fn route_of(nightly_rooms: [List<Text>]) -> Text {
  legs = nightly_rooms.map(rooms => rooms.join("+")).chunks_by(place => place)
  if legs.size == 1 { return legs[0][0] }
  legs.map(leg => "{leg[0]} ({leg.size})").join(" > ")
}

test "from the files to the slip, the selected offer is printed, and overlaps no row"
    with scenarios {
  scenarios.run(main, autostart: false, () => {
    var printed_moves = 0
    for seed in u64(0)..40 {
      var rng = random.new(seed)
      booked = drawn_bookings(edit rng)
      write_file("rooms.csv", drawn_room_list)
      write_reservations(booked.map(held => held.row()))
      room_count = 1 + rng.below(2)
      picker = search_in_march(room_count)
      routes = screen(picker).routes()
      if routes.is_empty() {
        expect screen(picker).contains("Nothing to offer")
        picker.signal(:kill)
        continue
      }

      selected = rng.below(routes.size)
      press(picker, "{down.repeat(selected)}\r", "Esc back")
      expect screen(picker).contains(" {routes[selected]} ─")
      picker.type_text("\r")
      expect picker.wait_for_exit(1s) == 0

      printed = read_slip(picker.stdout())
      for night in 1..=31 {
        ours = rooms_on(printed, night)
        expect ours.size == if 3 <= night < 6 { room_count } else { 0 }
        expect not ours.any(room => rooms_on(booked, night).has(room))
      }

      expect route_of([3, 4, 5].map(night => rooms_on(printed, night))) == routes[selected]
      printed_moves += Int(printed.size > room_count)
    }

    expect printed_moves >= 10
  })
}

test "without --today, tonight comes from the computer's clock" with scenarios {
  scenarios.run(main, autostart: false, () => {
    write_file("rooms.csv", room_list)
    write_reservations(first_bookings)

    // The simulated clock starts just after 09:00 on Monday 1 March.
    for (later_by, night) in [(0h, "Mon 1 Mar"), (19h, "Mon 1 Mar"), (1h, "Tue 2 Mar")] {
      scenarios.move_clock(later_by)
      picker = start_command("rooms.csv reservations.csv", has_terminal: true)
      press(picker, "", "{night} 2027 to ")
      picker.signal(:kill)
    }
  })
}

test "a choice that can't be printed isn't a success" with scenarios {
  scenarios.run(main, autostart: false, () => {
    picker = start_picker()
    picker.close_output()
    picker.type_text("\r\r")
    expect picker.wait_for_exit(1s) == 2
  })
}

test "a guest's name can't stop the load, or send codes to the terminal" with scenarios {
  scenarios.run(main, autostart: false, () => {
    write_file("rooms.csv", room_list)
    name = concat(["M", [0xfc], "ller\x1b[2J"])
    write_file("reservations.csv", concat([
      "room;arrive;depart;guest\n102;2027-01-08;2027-01-18;",
      name,
    ]))
    picker = start_command(files, has_terminal: true)
    press(picker, "\r", "M\u{fffd}ller")
    expect not picker.terminal_output().contains("ller\x1b[2J")
  })
}

test "Esc quits without printing anything" with scenarios {
  scenarios.run(main, autostart: false, () => {
    picker = start_picker()
    press(picker, "\r", "Esc back")
    press(picker, escape, "Esc quit")
    picker.type_text(escape)
    expect picker.wait_for_exit(1s) == 1 and picker.stdout().is_empty()
  })
}

test "Ctrl-C isn't a success" with scenarios {
  scenarios.run(main, autostart: false, () => {
    picker = start_picker()
    picker.type_text("\r\x03")
    expect picker.wait_for_exit(1s) == 130 and picker.stdout().is_empty()
  })
}

test "the terminal is put back after SIGTERM" with scenarios {
  scenarios.run(main, autostart: false, () => {
    picker = start_picker()
    picker.signal(:term)
    expect picker.wait_for_exit(1s) == 143 and not screen(picker).contains("bathtub")
  })
}

test "it says why it can't start" with scenarios {
  scenarios.run(main, autostart: false, () => {
    expect failure_of(files) == "\"rooms.csv\": no such file or folder"
    write_file("rooms.csv", "room,floor\n1,1\n1,1\n")
    expect failure_of(files) == "\"rooms.csv\", line 3: room 1 is listed twice"
    write_file("rooms.csv", room_list)
    write_reservations(["7,2027-01-05,2027-01-07"])
    expect failure_of(files) == `"reservations.csv", line 2: room "7" isn't in the room list`
    write_reservations(first_bookings)
    expect failure_of(files).starts_with("can't use the terminal")
  })
}

fn failure_of(arguments: Str) -> Text {
  ended = run_command(arguments)
  expect ended.exit_code == 2 and ended.stdout.is_empty()
  ended.stderr.trim().trim_prefix("room-picker: ")
}

// Types the keys, and opens the best offer, which has to be `route`.
fn open_offer(
  keys: Str,
  route: Str,
  rooms: Str = rooms_with_denials,
  booked: [Text] = [],
) -> HostProcess {
  write_file("rooms.csv", rooms)
  write_reservations(booked)
  picker = start_command(files, has_piped_output: true, has_terminal: true)
  press(picker, "", "Esc quit")
  press(picker, "{keys}\r", " {route} ─")
  picker
}

// Chooses the opened offer, and returns what's said in place of a slip.
fn refusal_from(picker: HostProcess) -> Text {
  picker.type_text("\r")
  expect picker.wait_for_exit(1s) == 2 and picker.stdout().is_empty()
  picker.stderr().trim()
}

test "there's no slip for a room that was booked while the picker was open" with scenarios {
  scenarios.run(main, autostart: false, () => {
    picker = open_offer("\t3\t{right}", "101+102")
    write_reservations(["101,2027-01-09,2027-01-10", "102,2027-01-08,2027-01-12"])
    expect refusal_from(picker) == "room-picker: room 102 is now booked on 2027-01-08"
  })
}

test "there's no slip if the reservations can no longer be loaded" with scenarios {
  scenarios.run(main, autostart: false, () => {
    first = open_offer("\t3\t{right}", "101+102")
    scenarios.remove_file("reservations.csv")
    expect refusal_from(first) == `room-picker: "reservations.csv": no such file or folder`

    // The room list isn't read again.
    second = open_offer("\t3\t{right}", "101+102")
    write_file("rooms.csv", "{rooms_with_denials}\n999,9,,")
    write_reservations(["999,2027-02-01,2027-02-02"])
    expect refusal_from(second)
      == `room-picker: "reservations.csv", line 2: room "999" isn't in the room list`
  })
}

test "a new booking for a night that the offer spends elsewhere makes no difference"
    with scenarios {
  scenarios.run(main, autostart: false, () => {
    booked: List<Text> = ["102,2027-01-07,2027-01-08", "101,2027-01-10,2027-01-11"]
    two_rooms = rooms_with_denials.lines()[..3].join("\n")
    picker = open_offer("\t4\t\twheelchair", "101 (1) > 102 (3)", two_rooms, booked)
    write_reservations(booked + ["101,2027-01-08,2027-01-10", "102,2027-01-11,2027-01-13"])
    scenarios.remove_file("rooms.csv")
    picker.type_text("\r")
    expect picker.wait_for_exit(1s) == 0
    expect picker.stdout() == """
      Room  Arrive      Depart      Nights
      101   2027-01-07  2027-01-08       1
      102   2027-01-08  2027-01-11       3

      """
  })
}

// Goes through the nights in order, and for each one down the slip.
fn expected_refusal(printed: [Booking], booked: [Booking]) -> Text? {
  for night in 1..=31 {
    for line in printed {
      if line.arrive <= night < line.depart and rooms_on(booked, night).has(line.room) {
        return "room-picker: room {line.room} is now booked on {march(night)}"
      }
    }
  }

  none
}

// Two desks open the same offer. The first shows what its slip is, and then the file changes.
test "however the reservations change, the slip is the same, unless it has a night that's now taken"
    with scenarios {
  scenarios.run(main, autostart: false, () => {
    var refused = 0, unchanged = 0
    write_file("rooms.csv", drawn_room_list)
    for seed in u64(0)..60 {
      var rng = random.new(seed), booked = drawn_bookings(edit rng)
      write_reservations(booked.map(held => held.row()))
      room_count = 1 + rng.below(2)
      (first, second) = (search_in_march(room_count), search_in_march(room_count))
      offer_count = screen(first).routes().size
      if offer_count == 0 {
        first.signal(:kill)
        second.signal(:kill)
        continue
      }

      opening = "{down.repeat(rng.below(offer_count))}\r"
      press(second, opening, "Esc back")
      first.type_text("{opening}\r")
      expect first.wait_for_exit(1s) == 0

      booked.retain(_ => rng.below(4) > 0)
      for _ in 0..rng.below(5) {
        arrive = 1 + rng.below(6)
        room = drawn_rooms[rng.below(drawn_rooms.size)]
        booked.push(Booking { room, arrive, depart: arrive + 1 + rng.below(3) })
      }

      write_reservations(booked.map(held => held.row()))
      if expected_refusal(read_slip(first.stdout()), booked) is some(message) {
        expect refusal_from(second) == message
        refused += 1
      } else {
        second.type_text("\r")
        expect second.wait_for_exit(1s) == 0 and second.stdout() == first.stdout()
        unchanged += 1
      }
    }

    expect refused >= 10 and unchanged >= 10
  })
}

test "quitting without a choice doesn't read the reservations again" with scenarios {
  scenarios.run(main, autostart: false, () => {
    picker = start_picker()
    scenarios.remove_file("reservations.csv")
    picker.type_text(escape)
    expect picker.wait_for_exit(1s) == 1 and picker.stderr().is_empty()
  })
}

test "it doesn't start if a room doesn't say how many it sleeps" with scenarios {
  scenarios.run(main, autostart: false, () => {
    write_reservations([])
    for cell in ["", "0", "2+1"] {
      write_file("rooms.csv", sized_rooms.replace("102,1,3", "102,1,{cell}"))
      expect failure_of(files) == `"rooms.csv", line 3: sleeps isn't a whole number from 1 to 99`
    }
  })
}

test "a move that's made for a must-have is printed like any other" with scenarios {
  scenarios.run(main, autostart: false, () => {
    picker =
      open_offer("\t4\t\t\taccessible", "101 (2) > 103 (2)", sized_rooms, accessible_rooms_booked)
    expect screen(picker).contains("101: floor 1, sleeps 2, accessible, shower")
    picker.type_text("\r")
    expect picker.wait_for_exit(1s) == 0
    expect picker.stdout() == """
      Room  Arrive      Depart      Nights
      101   2027-01-07  2027-01-09       2
      103   2027-01-09  2027-01-11       2

      """
  })
}

test "the slip has the nights that were added and taken off, and none typed after Enter"
    with scenarios {
  scenarios.run(main, autostart: false, () => {
    picker = start_picker()
    picker.type_text("\t2\t{right}\r+++-\r+")
    expect picker.wait_for_exit(1s) == 0
    expect picker.stdout() == """
      Room  Arrive      Depart      Nights
      101   2027-01-07  2027-01-11       4
      102   2027-01-07  2027-01-11       4

      """
  })
}

test "a new booking stops the slip on a night that was added, and not on one that was taken off"
    with scenarios {
  scenarios.run(main, autostart: false, () => {
    longer = open_offer("\t2", "101")
    press(longer, "+", "3 nights")
    shorter = open_offer("\t3", "101")
    press(shorter, "-", "2 nights")
    write_reservations(["101,2027-01-09,2027-01-10"])
    expect refusal_from(longer) == "room-picker: room 101 is now booked on 2027-01-09"
    shorter.type_text("\r")
    expect shorter.wait_for_exit(1s) == 0
    expect shorter.stdout().ends_with("\n101   2027-01-07  2027-01-09       2\n")
  })
}
