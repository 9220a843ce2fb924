// What the screen shows, and what each key does.
import extra/term_ui as ui
import ./hotel { Hotel }

pub fn show(hotel: Hotel, edit selected: Size) {
  ui.panel("Rooms", () => {
    selected = ui.list("rooms", hotel.rooms.size, selected, index => {
      room = hotel.rooms[index]
      ui.label("{room.number}  {room.features.join(", ")}")
    })
  })

  if ui.is_pressed(:escape, help: "quit") { ui.quit() }
  ui.key_help()
}
