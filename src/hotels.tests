// Loads hotels for tests from the text of their files, and has those that several subjects share.
import ./app { Desk }
import ./load

pub const tonight = 20_825  // 2027-01-07

// Each of `booked` is a row, such as "101,2027-01-07,2027-01-09". It may end with a guest.
pub fn reservation_list(booked: [Text]) -> Text {
  rows = booked.map(row => if row.count(",") == 2 { "{row},\n" } else { "{row}\n" })
  "room,arrive,depart,guest\n{rows.join("")}"
}

pub fn loaded(rooms: Str, booked: [Text] = []) -> Desk {
  from_files(rooms, reservation_list(booked))
}

pub fn from_files(rooms: Str, reservations: Str) -> Desk {
  var building = load.rooms(rooms) catch _ { panic("the rooms are valid") }
  load.reservations(edit building, reservations) catch _ { panic("the reservations are valid") }
  Desk(building, tonight)
}

const small_rooms = """
  room,floor,features,connects
  101,1,shower,102
  102,1,bathtub,
  103,1,shower,
  201,2,shower,202
  202,2,bathtub;balcony,
  """

pub fn small_hotel() -> Desk {
  loaded(small_rooms, [
    "101,2027-01-05,2027-01-07,Okafor",
    "102,2027-01-12,2027-01-14,Lindqvist",
    "103,2027-01-08,2027-01-12,Haddad",
    "201,2027-01-11,2027-01-13,Moreau",
    "202,2027-01-11,2027-01-13,Moreau",
    "101,2027-01-13,2027-01-20,Sato",
  ])
}

pub const sized_rooms = """
  room,floor,sleeps,features,connects
  101,1,2,accessible;shower,102
  102,1,3,bathtub;smoking,
  103,1,4,accessible;bathtub,104
  104,1,2,shower,
  201,2,4,bathtub,
  202,2,2,bathtub,
  """

// Neither accessible room is free for all of the next four nights.
pub const accessible_rooms_booked: List<Text> = [
  "101,2027-01-09,2027-01-12",
  "103,2027-01-07,2027-01-09",
]

pub fn sized_hotel(also_booked: [Text] = []) -> Desk {
  loaded(sized_rooms, accessible_rooms_booked + also_booked)
}

// The same, as if its room list had no sleeps column.
pub fn unsized_hotel() -> Desk {
  loaded(sized_rooms.replace("sleeps", "unused"), accessible_rooms_booked)
}

pub const rooms_with_denials = """
  room,floor,features,connects
  101,1,not accessible;smoking king,102
  102,1,wheelchair accessible;non-smoking king,
  103,1,non-smoking twin,
  """

const sample_rooms: [u8] = embed "../sample/rooms.csv"
const sample_reservations: [u8] = embed "../sample/reservations.csv"

pub fn sample_hotel() -> Desk {
  from_files(sample_rooms.utf8_lossy(), sample_reservations.utf8_lossy())
}

pub fn empty_sample_hotel() -> Desk { loaded(sample_rooms.utf8_lossy()) }

// The sample has all of these but a sauna.
pub const some_wishes = [
  "king", "bathtub", "view", "no twin", "high floor", "sauna", "floor 2", "acc",
]
