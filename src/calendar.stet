// An offer's calendar among its neighbors, with a row for each room and a column for each night.
import unicode
import extra/tui { Run, Style }
import ./dates
import ./hotel { Hotel, RoomIndex }
import ./nights { Night }
import ./places { Leg }
import ./stranded { Outlook }

const neighbors_on_each_side = 2
const night_width = 4

const offered_style = Style { color: :green }
const booked_style = Style { color: :blue }
const stranded_style = Style { color: :red, bold: true }
const free_style = Style { dim: true }

// `booked` holds a position in the room's reservations.
type Cell = offered | booked(Size) | newly_stranded | free

// The offer's rooms, those near them on the same floor and those they connect to, in corridor
// order.
pub fn rooms_around(hotel: Hotel, legs: [Leg]) -> List<RoomIndex> {
  var shown = Set<RoomIndex>()
  for room in legs.flat_map(leg => leg.place) {
    for near in max(room - neighbors_on_each_side, 0)..=room + neighbors_on_each_side {
      if hotel.rooms.get(near)?.floor == hotel.rooms[room].floor { _ = shown.add(near) }
    }

    for door in hotel.doors {
      if door.first == room or door.second == room { shown.extend([door.first, door.second]) }
    }
  }

  shown.keys().sorted()
}

// The columns of a calendar: one for the rooms' numbers, and one for each night.
pub type Grid { number_width: Int, nights: List<Night> }

// Shows as many nights from `first` as fit in this many columns of the screen.
pub fn Grid.new(hotel: Hotel, rooms: [RoomIndex], first: Int, columns: Size) -> Grid {
  var number_width = 0
  for room in rooms {
    number_width = max(number_width, tui.display_width(hotel.rooms[room].number))
  }

  count = max(columns - number_width - 3, 0) / night_width
  Grid { number_width, nights: List.filled_by(count, at => first + at).filter_map(Night.of) }
}

pub fn Grid.headings(self) -> List<Text> {
  months = @nights.map(night => {
    if night == @nights[0] or dates.date_of(night).day == 1 {
      dates.format("%b", night)
    } else {
      ""
    }
  })

  weekdays = @nights.map(night => dates.format("%a", night))
  days = @nights.map(night => dates.format("%-d", night))
  [months, weekdays, days].map(cells => {
    @margin("", is_offered: false) + cells.map(cell => cell.pad_end(night_width)).join("")
  })
}

fn Grid.margin(self, number: Str, is_offered: Bool) -> Text {
  "{if is_offered { ">" } else { " " }} {unicode.pad_end(number, @number_width)} "
}

pub fn Grid.row(self, outlook: Outlook, room: RoomIndex) -> List<Run> {
  listed = outlook.hotel.rooms[room]
  is_offered = outlook.legs.any(leg => leg.place.has(room))
  var runs: List<Run> = [
    Run { text: @margin(listed.number, is_offered), style: Style { bold: is_offered } },
  ]

  cells = @nights.map(night => cell_at(outlook, room, night))
  for same in cells.chunks_by(cell => cell) {
    runs.push(match same[0] {
      :offered => Run { text: bar("", '█', same.size), style: offered_style }
      :booked(at) => Run {
        text: bar(listed.reservations[at].guest, '░', same.size),
        style: booked_style,
      }
      :newly_stranded => Run { text: " !  ".repeat(same.size), style: stranded_style }
      :free => Run { text: " ·  ".repeat(same.size), style: free_style }
    })
  }

  runs
}

fn cell_at(outlook: Outlook, room: RoomIndex, night: Night) -> Cell {
  claim (result is :booked(_)) == outlook.hotel.rooms[room].is_taken(night)
  claim result is :booked(_) or (result is :offered) == places.is_held(outlook.legs, room, night)
  claim (result is :newly_stranded) == outlook.strands(room, night)

  reservations = outlook.hotel.rooms[room].reservations
  if reservations.find_where(held => held.span.covers(night)) is some(at) { return :booked(at) }
  if outlook.is_offered(room, night) { return :offered }
  if outlook.strands(room, night) { :newly_stranded } else { :free }
}

// A bar begins with its fill and ends in a gap, so that a one-night stay or a turnover stands out.
fn bar(name: Str, fill: Char, nights: Size) -> Text {
  width = nights * night_width - 1
  "{unicode.pad_end(unicode.truncate("{fill}{on_one_line(name)}", width), width, fill)} "
}

// A line break or a tab has no width of its own, but takes up columns when it's drawn.
fn on_one_line(name: Str) -> Text {
  unicode.split_where(name, char => char.is_unsafe_to_print()).filter(part => part != "").join(" ")
}

pub fn legend() -> List<Run> {
  [
    Run { text: "███", style: offered_style },
    Run { text: " this stay   " },
    Run { text: "░░░", style: booked_style },
    Run { text: " booked   " },
    Run { text: "!", style: stranded_style },
    Run { text: " would be stranded   " },
    Run { text: "·", style: free_style },
    Run { text: " free" },
  ]
}
