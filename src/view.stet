// What the screen shows, and what each key does.
import extra/term_ui as ui
import extra/tui { Run, Style }
import ./app { App, Desk, Form, Results }
import ./dates
import ./detail
import ./nights { Night }
import ./offers { Offer }
import ./places { Arrangement, Need }
import ./styles { heading, muted, warning }
import ./wording

const offer_columns = [
  ui.TableColumn { title: "Room", width: :at_most(32) },
  ui.TableColumn { title: "Lacks", width: :at_most(24) },
  ui.TableColumn { title: "Strands", width: :fixed(8) },
  ui.TableColumn { title: "Features" },
]

// This runs again after every key, so the state changes only in answer to one.
pub fn show(desk: Desk, edit state: App) {
  claim if identical(old state.desk, desk) { identical(state.desk, desk) }

  // This sees every key, even one that the calendar's list of rooms takes.
  ui.intercept_keys(_ => {
    state.refused = none
    false
  })

  var form = copy state.form
  is_submitted = stay_form(edit form)
  state.fill_in(desk, form)

  match state.outcome {
    :found(results) => {
      summary(results)
      state.selected = offer_list(desk, results, state.selected)
    }
    :unreadable(problem) => ui.column(height: :fill, padding: (1, 0), () => {
      ui.text(problem.message(), style: warning)
    })
  }

  if is_submitted or ui.is_pressed(:enter) { state.open_selected() }
  if ui.is_pressed(:escape) { ui.quit() }
  ui.label(" Tab next field   ↑↓ select   Enter open   Esc quit", style: muted)

  if state.opened is some(opened) {
    match detail.show(desk, opened, state.refused, edit state.nights_scrolled) {
      :still_looking => {}
      :change_last_night(change) => state.change_last_night(desk, change)
      :go_back => state.go_back()
      :choose => {
        state.choose_opened()
        ui.quit()
      }
    }
  }
}

// Returns true when Enter is pressed in one of the inputs.
fn stay_form(edit form: Form) -> Bool {
  var is_submitted = false
  ui.panel("Front Desk Room Picker", height: :fit, padding: (1, 0), () => {
    text_field("Arrive", edit form.arrive, "tonight", edit is_submitted)
    text_field("Depart", edit form.depart, "a date, or a number of nights", edit is_submitted)
    arrangement_field("Rooms", edit form.arrangement)
    text_field("Features", edit form.features, "such as bathtub, high floor", edit is_submitted)
    text_field(
      "Must have",
      edit form.must_have,
      "such as accessible, no smoking",
      edit is_submitted,
    )
    text_field("Guests", edit form.guests, "how many people", edit is_submitted)
  })

  is_submitted
}

fn text_field(title: Str, edit value: Text, placeholder: Str, edit is_submitted: Bool) {
  field(title, () => {
    if ui.text_input(title, edit value, placeholder) { is_submitted = true }
  })
}

fn arrangement_field(title: Str, edit chosen: Arrangement) {
  field(title, () => {
    var tab = Size(Int(chosen))
    ui.tabs(title, Arrangement.all.map(arrangement => arrangement.title), edit tab)
    chosen = Arrangement.all[tab]
  })
}

fn field(title: Str, input: fn()) {
  ui.row(height: :fixed(1), () => {
    ui.label(title, width: :fixed(10))
    input()
  })
}

// Says how the form was understood.
fn summary(results: Results) {
  ui.with_size(height: :fit, (columns, _) => summary_line(dates_runs(results, columns - 2)))
  need = results.request.need
  if need.is_particular() { summary_line([Run { text: describe_need(need) }]) }
  summary_line([
    Run { text: listing("No room has", results.unknown_words), style: warning },
    Run { text: listing("Looking for", results.request.wishes.map(wish => wish.name)) },
  ])

  if results.changes_without_must_haves is some(count) {
    summary_line([Run { text: "Without the must-haves: {room_changes(count)}.", style: warning }])
  }
}

fn summary_line(take runs: List<Run>) {
  ui.column(height: :at_most(3), padding: (1, 0), () => { ui.styled_text(runs) })
}

fn dates_runs(results: Results, columns: Int) -> List<Run> {
  request = results.request
  stay = dates.describe(request.stay)
  past = if request.stay.from < request.tonight { "  Begins in the past!" } else { "" }
  var year = if results.is_year_in_doubt { "  Check the year!" } else { "" }

  // If only this warning doesn't fit, it goes on the next row in one piece.
  if 0 <= columns - stay.size - past.size < year.size { year = "\n{year.trim()}" }
  [Run { text: stay, style: heading }, Run { text: "{past}{year}", style: warning }]
}

// As in "Must have: accessible, no smoking. Guests: 3."
fn describe_need(need: Need) -> Text {
  must_haves = listing("Must have", need.must_haves.map(wish => wish.name))
  if need.guests is some(guests) { "{must_haves}Guests: {guests}." } else { must_haves }
}

fn listing(title: Str, items: [Text]) -> Text {
  if items.is_empty() { "" } else { "{title}: {items.join(", ")}. " }
}

// The focus stays in the form, so the list can be moved through while typing.
fn offer_list(desk: Desk, results: Results, selected: Size) -> Size {
  var now_selected = selected
  ui.panel(list_title(results), height: :fill, padding: (1, 0), () => {
    if results.full_night is some(night) {
      return ui.text(why_nothing(desk, results.request.need, night), style: warning)
    }

    now_selected = ui.table_list(
      "offers",
      offer_columns,
      results.offers.size,
      selected,
      takes_focus: false,
      cell: (row, column) => offer_cell(desk, results, results.offers[row], column),
    )
  })

  now_selected
}

fn list_title(results: Results) -> Text {
  best = results.offers.first() else return "Nothing to offer"
  if best.room_changes() == 0 { return "{results.offers.size} free for the whole stay" }
  nothing = if results.request.need.is_particular() { "Nothing suitable" } else { "Nothing" }
  "{nothing} is free throughout. {results.offers.size} with {room_changes(best.room_changes())}"
}

fn room_changes(count: Int) -> Text { count.with_noun("room change", "room changes") }

fn why_nothing(desk: Desk, need: Need, full_night: Night) -> Text {
  when = "on the night of {dates.describe_day(full_night)}"
  is_none_suitable = places.all(desk.hotel, need).is_empty()
  match need.arrangement {
    :one_room if is_none_suitable => "No room is suitable."
    :one_room if need.is_particular() => "No suitable room is free {when}."
    :one_room => "No room is free {when}."
    :connecting if desk.hotel.doors.is_empty() => "The room list has no connecting rooms."
    :connecting if is_none_suitable => "No two connecting rooms are suitable."
    :connecting if need.is_particular() => "No suitable connecting rooms are free {when}."
    :connecting => "No two connecting rooms are free {when}."
  }
}

fn offer_cell(desk: Desk, results: Results, offer: Offer, column: Size) {
  match column {
    0 => ui.label(wording.route(desk.hotel, offer))
    1 => ui.label(wording.lacks(results.request, offer), style: warning)
    2 => ui.label(wording.stranded(offer), style: stranded_style(offer))
    else => ui.label(wording.features(desk.hotel, offer))
  }
}

fn stranded_style(offer: Offer) -> Style {
  Style {
    color: if offer.score.stranded > 0 {
      :red
    } else if offer.score.stranded < 0 {
      :green
    } else {
      :usual
    },
  }
}
