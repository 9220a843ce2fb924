// room-picker ROOMS RESERVATIONS
//
// Loads the hotel, lets the receptionist choose an offer on the terminal, and prints it.
import cli
import io
import screen_io { ScreenIo }
import system
import terminal
import time
import zone
import extra/term_ui as ui
import ./app { App, Desk }
import ./dates
import ./hotel { Hotel }
import ./load
import ./nights { Night }
import ./places { Leg }
import ./reading { Reading }
import ./sheet { Mistake }
import ./slip
import ./view

part promises

// Finds a room for a stay.
data Options {
  rooms: cli.File,
  reservations: cli.File,
  today: time.Date?,  // the hotel's date, in place of this computer's
}

Options is cli.Cli {
  rooms as "ROOMS", reservations as "RESERVATIONS", today as "--today DATE"
}

// How long the program has to finish after a signal such as SIGTERM.
const time_to_stop = 5s

// Why the program can't do its job.
type Failure { message: LogLine }

fn read_file(file: cli.File, parse: fn(Str) fails Mistake) {
  bytes = io.read(file.path()) catch e { fail Failure { message: "{e}" } }

  // An accent in an older encoding, as in one guest's name, shouldn't stop the front desk.
  parse(bytes.utf8_lossy()) catch e {
    fail Failure { message: "{file.path()}, line {e.line}: {system.unquoted_line(e.message)}" }
  }
}

spec fn was_read(file: cli.File, text: Str) -> Bool {
  any io.read(path, _) returned bytes { path == file.path() and text == bytes.utf8_lossy() }
}

fn load_hotel(options: Options) -> Hotel {
  // The rooms are read from one file, and then booked from the other.
  claim if succeeds {
    any load.rooms(room_list) returned empty {
      was_read(options.rooms, room_list) and any load.reservations(_, reservation_list) returned _ {
        was_read(options.reservations, reservation_list)
          and load.reservation_rows(reservation_list) returns rows
          and load.has_booked(empty, result, rows)
      }
    }
  }

  var loaded = Hotel { rooms: [] }
  read_file(options.rooms, text => { loaded = load.rooms(text) })
  read_file(options.reservations, text => load.reservations(edit loaded, text))
  loaded
}

fn tonight(options: Options) -> Night {
  if options.today is some(date) { return date.day_number() }
  here = zone.local(system.time_zone()) catch e { fail Failure { message: "{e}" } }
  dates.tonight(here.to_local(Clock.now()))
}

// Takes over the terminal, runs the view until it ends, and then puts the terminal back. Standard
// output gets only the choice, so it can be a pipe or a file.
fn run_on_screen(desk: Desk, edit state: App) -> ui.Ending {
  (ending, received) = terminal.take_over_output(() => {
    terminal.full_screen(time_to_stop, screen => with ScreenIo = screen.io() {
      ui.run(edit state, (edit draft, edit provider) => with ui.View = edit provider {
        view.show(desk, edit draft)
      })
    })
  }) catch e {
    fail Failure { message: "can't use the terminal: {e}" }
  }

  // If a signal stopped the program, it exits by that signal once main has returned.
  if received is some(signal) { Signals.exit_with_signal(signal) }
  ending
}

// A pipe or the like gives its contents only once. If the file can't be looked at, it's left to the
// read that follows to say why.
fn is_stream(file: cli.File) -> Bool {
  found = io.stat(file.path()) catch _ { none }
  found?.kind is some(:pipe | :socket | :char_device)
}

// Fails unless the reservations, as they are now, leave the legs' rooms free.
fn check_still_free(reservations: cli.File, building: Hotel, legs: [Leg]) {
  claim if succeeds and hotel.has_distinct_numbers(building.rooms) {
    any load.reservations(_, text) returned _ {
      was_read(reservations, text)
        and load.reservation_rows(text) returns rows
        and leaves_free(rows, building, legs)
    }
  }

  // The bookings from the start can stay, since the offer overlaps none of them.
  var latest = copy building
  read_file(reservations, text => load.reservations(edit latest, text))
  clash = slip.first_clash(latest, legs) else return
  message = "room {latest.rooms[clash.room].number} is now booked on {dates.date_of(clash.night)}"
  fail Failure { message: system.unquoted_line(message) }
}

spec fn leaves_free(rows: [sheet.Row], building: Hotel, legs: [Leg]) -> Bool {
  every at, room in building.rooms {
    every night: Int {
      if any row in rows { load.is_about(row, room) and load.has_night(row, night) } {
        slip.times_held(legs, at, night) == 0
      }
    }
  }
}

fn run(options: Options) -> u8 {
  // This is settled first, since a named pipe may be removed once it's been read.
  to_read_again = if is_stream(options.reservations) { none } else { some(options.reservations) }
  desk = Desk(load_hotel(options), tonight(options))
  var state = App(desk)
  if run_on_screen(desk, edit state) is :interrupted { return 130 }  // as a shell reports Ctrl-C
  print_choice(desk, state, to_read_again)
}

// Returns the exit code.
fn print_choice(desk: Desk, state: App, to_read_again: cli.File?) -> u8 {
  claim before io.write_stdout(_) {
    if to_read_again is some(file) {
      any check_still_free(checked, building, legs) returned _ {
        checked == file
          and identical(building, desk.hotel)
          and state.chosen is some(offer)
          and legs == offer.legs
      }
    }
  }

  claim before io.write_stdout(printed) {
    state.chosen is some(offer) and printed == slip.text(desk.hotel, offer.legs).bytes
  }

  claim if succeeds {
    result == if io.write_stdout returned _ { 0 } else { 1 }
  }

  claim if succeeds { io.write_stdout.calls.size == Int(state.chosen is not none) }

  offer = state.chosen else return 1
  if to_read_again is some(file) { check_still_free(file, desk.hotel, offer.legs) }
  io.write_stdout(slip.text(desk.hotel, offer.legs)) catch e {
    fail Failure { message: "can't print the choice: {e}" }
  }

  0
}

fn main() -> u8 {
  options = cli.read<Options>("room-picker") catch e { return cli.report(e) }
  run(options) catch failure { io.report(2, "room-picker: {failure.message}") }
}
