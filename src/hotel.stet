// The hotel's rooms, and the doors between them.

// A position in `Hotel.rooms`.
pub type RoomIndex = Size

pub data Room { number: Text, floor: Int, features: List<Text> = [] }

// A door between two connecting rooms.
pub data Door { first: RoomIndex, second: RoomIndex } where first < second

// The rooms are in corridor order: by floor, and then by number.
pub data Hotel { rooms: List<Room>, doors: List<Door> = [] }
  where every door in doors { door.second < rooms.size }
