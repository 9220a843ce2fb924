// Builds hotels for tests from charts, which have a line for each room and a character for each
// night from night 0: # if it's taken, and . if it's free. Later nights are free.
import ./hotel { Door, Headcount, Hotel, Reservation, Room }
import ./nights { Night, Span }

pub fn span(from: Int, to: Int) -> Span { Span { from: Night(from), to: Night(to) } }

// The rooms are numbered A, B, C and so on.
pub fn charted(chart: [Str], doors: [(Size, Size)] = [], sleeps: [Headcount] = []) -> Hotel {
  var rooms = List<Room>()
  for index, line in chart {
    var room = Room { number: "{Char(u8(65 + index))}", floor: 1, sleeps: sleeps.get(index) }
    var night = 0
    for taken in line.split('.') {
      if not taken.is_empty() {
        room.reservations.push(Reservation { span: span(night, night + taken.size) })
      }

      night += taken.size + 1
    }

    rooms.push(room)
  }

  Hotel { rooms, doors: doors.map(((first, second)) => Door { first, second }) }
}
