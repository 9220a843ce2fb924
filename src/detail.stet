// The screen for an offer that's been opened.
import extra/term_ui as ui
import ./app { Desk, Opened }
import ./calendar { Grid }
import ./dates
import ./last_night { Change }
import ./stranded { Outlook }
import ./styles
import ./wording

// Two nights are enough to see whether the one before the stay is stranded.
const nights_before = 2

// This just fits in a screen of 80 columns.
const keys = "←→ earlier, later  ↑↓ more rooms  +/- nights  Enter print and quit  Esc back"

pub type Answer = still_looking | change_last_night(Change) | go_back | choose

// This is a dialog so that the form below it keeps its focus and its cursors.
pub fn show(desk: Desk, opened: Opened, refused: Change?, edit nights_scrolled: Int) -> Answer {
  var answer: Answer = :still_looking
  ui.dialog("offer", wording.route(desk.hotel, opened.offer), width: :fill, height: :fill, () => {
    facts(desk, opened)
    calendar_pane(desk, opened, nights_scrolled)
    ui.styled_text(calendar.legend(), wraps: false)
    if refused is some(change) { ui.label(change.refusal, style: styles.warning) }
    ui.label(keys, style: styles.muted)

    if ui.is_pressed(:left) { nights_scrolled -= 1 }
    if ui.is_pressed(:right) { nights_scrolled += 1 }
    if ui.is_pressed(:char('+')) { answer = :change_last_night(:add) }
    if ui.is_pressed(:char('-')) { answer = :change_last_night(:take_off) }
    if ui.is_pressed(:enter) { answer = :choose }
    if ui.is_pressed(:escape) { answer = :go_back }
  })

  answer
}

fn facts(desk: Desk, opened: Opened) {
  ui.label(dates.describe(opened.request.stay), style: styles.heading)
  ui.column(height: :at_most(6), () => {
    lacks = wording.lacks(opened.request, opened.offer)
    if not lacks.is_empty() { ui.text("Lacks: {lacks}", style: styles.warning) }
    ui.label("Strands: {wording.stranded(opened.offer)}")
    for room in Set.of(opened.offer.legs.flat_map(leg => leg.place)) {
      ui.label(wording.room_facts(desk.hotel.rooms[room]))
    }
  })
}

fn calendar_pane(desk: Desk, opened: Opened, nights_scrolled: Int) {
  legs = opened.offer.legs
  outlook = Outlook { hotel: desk.hotel, first_night: opened.request.first_night(), legs }
  rooms = calendar.rooms_around(desk.hotel, legs)
  first = opened.request.stay.from - nights_before + nights_scrolled
  ui.separator()
  ui.with_size((columns, _) => {
    // One column is left for the scroll bar.
    grid = Grid(desk.hotel, rooms, first, max(columns - 1, 0))
    for heading in grid.headings() { ui.label(heading) }
    ui.scroll_list(
      "rooms",
      rooms.size,
      at => ui.styled_text(grid.row(outlook, rooms[at]), wraps: false),
    )
  })
}
