// The state of the interface, and what the receptionist can do to it.
import ./catalog { Catalog }
import ./dates
import ./hotel { Headcount, Hotel }
import ./last_night { Change }
import ./nights { Night }
import ./offers { Offer }
import ./places { Arrangement, Need }
import ./reading { Reading }
import ./request { Request }

// What stays the same while the program runs.
pub data Desk { hotel: Hotel, catalog: Catalog, tonight: Night }

pub fn Desk.new(take hotel: Hotel, tonight: Night) -> Desk {
  catalog = Catalog(hotel)
  Desk { hotel, catalog, tonight }
}

// The search, as it's typed.
pub data Form {
  arrive: Text = "",
  depart: Text = "",
  arrangement: Arrangement = :one_room,
  features: Text = "",
  must_have: Text = "",
  guests: Text = "",
}

// `full_night` says why there are no offers.
pub data Results {
  request: Request,
  is_year_in_doubt: Bool,
  unknown_words: List<Text>,
  offers: List<Offer> = [],
  full_night: Night? = none,
  // This is none unless clearing Must have would give fewer, or an offer where there's none.
  changes_without_must_haves: Int? = none,
}

// What stops a search.
pub type Problem =
  | bad_dates(dates.Problem)
  | unknown_must_haves(List<Text>)
  | pieced_must_have(Text)
  | bad_guests
  | sleeps_not_listed

pub fn Problem.message(self) -> Text {
  match self {
    :bad_dates(problem) => problem.message
    :unknown_must_haves(words) => "Can't require: {words.join(", ")}."
    :pieced_must_have(item) => "Can't require: {item}."
    :bad_guests => "Guests is a number from 1 to 99."
    :sleeps_not_listed => "The room list doesn't say how many each room sleeps."
  }
}

pub type Outcome = found(Frozen<Results>) | unreadable(Problem)

// An offer whose calendar is on the screen.
pub data Opened { request: Request, offer: Offer }

pub type App {
  // The desk that `outcome` was worked out for. Only claims read it.
  pub readonly desk: ProofOnly<Desk>,
  pub readonly form: Form,
  pub readonly outcome: Outcome,
  pub selected: Size = 0,
  pub readonly opened: Opened? = none,
  pub nights_scrolled: Int = 0,
  // What the last key asked for, if it couldn't be done.
  pub refused: Change? = none,
  pub readonly chosen: Offer? = none,
}
  // `outcome` is always the answer to `form`, so nothing can be chosen from an earlier search.
  claim answers(@desk, @form, @outcome)
  claim if @opened is some(opened) {
    @outcome is :found(results)
      and identical(results.request, opened.request)
      and opened.offer.is_sound(@desk.hotel, opened.request)
  }
  claim if @chosen is some(offer) {
    @outcome is :found(results) and offer.is_sound(@desk.hotel, results.request)
  }

pub fn App.new(desk: Desk) -> App {
  claim identical(result.desk, desk)

  App { desk: proof_only(desk), form: Form {}, outcome: search(desk, Form {}) }
}

// A change to the form searches again, and selects the best offer.
pub fn App.fill_in(edit self, desk: Desk, take form: Form) {
  claim @form == old form
  claim if identical(old @desk, desk) { identical(@desk, desk) }

  if form == @form { return }
  outcome = search(desk, form)
  self = App { desk: proof_only(desk), form, outcome }
}

// Does nothing if there are no offers.
pub fn App.open_selected(edit self) {
  claim if @outcome is :found(results) and @selected < results.offers.size {
    @opened is some(opened) and opened.offer == results.offers[@selected]
  }

  if @outcome is :found(results) and results.offers.get(@selected) is some(offer) {
    @opened = Opened { request: results.request, offer }
    @nights_scrolled = 0
  }
}

// Changes the opened offer and Depart together, or else neither.
pub fn App.change_last_night(edit self, desk: Desk, change: Change) {
  claim if identical(old @desk, desk) { identical(@desk, desk) }
  claim identical(self, App { ..old self, refused: change }) or is_changed(old self, self, change)

  // The party has the same rooms as before on every night that's in both stays.
  claim if old @opened is some(before) {
    @opened is some(after) and every night: Int {
      if before.request.stay.covers(night) and after.request.stay.covers(night) {
        every room: Int {
          places.is_held(after.offer.legs, room, night)
            == places.is_held(before.offer.legs, room, night)
        }
      }
    }
  }

  if @with_change(desk, change) is some(changed) { self = changed } else { @refused = change }
}

fn App.with_change(self, desk: Desk, change: Change) -> App? {
  claim if result is some(changed) {
    identical(changed.desk, desk) and is_changed(self, changed, change)
  }

  opened = try @opened
  legs = try last_night.changed(opened.offer.legs, change)
  form = Form { ..@form, depart: "{opened.request.stay.nights() + change.nights}" }
  outcome = search(desk, form)
  :found(results) = outcome else panic("only the number of nights has changed, and it's valid")
  offer = try offers.with_legs(desk.hotel, results.request, legs)
  proof places.last_leg_ends_the_stay(
    @desk.hotel, opened.request.need, opened.offer.legs, opened.request.stay,
  )
  proof places.last_leg_ends_the_stay(desk.hotel, results.request.need, legs, results.request.stay)
  App {
    desk: proof_only(desk),
    form,
    outcome,
    opened: Opened { request: results.request, offer },
    nights_scrolled: @nights_scrolled,
  }
}

pub fn App.go_back(edit self) { @opened = none }

pub fn App.choose_opened(edit self) {
  claim @chosen == (old @opened)?.offer

  @chosen = @opened?.offer
}

fn search(desk: Desk, form: Form) -> Outcome {
  claim answers(desk, form, result)

  stay = dates.read_stay(form.arrive, form.depart, desk.tonight) catch problem {
    return :unreadable(:bad_dates(problem))
  }

  need = read_need(desk, form) catch problem { return :unreadable(problem) }
  reading = Reading(desk.catalog, form.features)
  request = Request { stay, need, wishes: reading.wishes, tonight: desk.tonight }
  is_year_in_doubt = dates.is_year_in_doubt(form.arrive, form.depart, desk.tonight, stay)
  var results = Results { request, is_year_in_doubt, unknown_words: reading.unknown_words }
  results.offers = offers.find(desk.hotel, request) catch full {
    results.full_night = full.night
    []
  }

  results.changes_without_must_haves =
    offers.changes_without_must_haves(desk.hotel, request, results.offers.first())
  :found(Frozen.of(results))
}

// A wish can be ignored if it isn't understood, but a must-have can't.
fn read_need(desk: Desk, form: Form) -> Need {
  claim if succeeds { is_typed_need(desk, form, result) }

  reading = Reading(desk.catalog, form.must_have)
  if not reading.unknown_words.is_empty() { fail Problem.unknown_must_haves(reading.unknown_words) }
  if reading.pieced_items.first() is some(item) { fail Problem.pieced_must_have(item) }
  guests = read_guests(desk.hotel, form.guests)
  Need { arrangement: form.arrangement, must_haves: reading.wishes, guests }
}

// Returns none if it's blank.
fn read_guests(building: Hotel, typed: Str) -> Headcount? {
  if typed.is_blank() { return none }
  guests = hotel.read_headcount(typed.trim()) else fail Problem.bad_guests
  if building.rooms.any(room => room.sleeps is none) { fail Problem.sleeps_not_listed }
  guests
}

// The stay ends a night later or earlier, Depart says so, and the rest is as it was.
spec fn is_changed(before: App, after: App, change: Change) -> Bool {
  before.opened is some(was)
    and after.opened is some(now)
    and now.request.stay.from == was.request.stay.from
    and now.request.stay.to == was.request.stay.to + change.nights
    and last_night.changed(was.offer.legs, change) == now.offer.legs
    and parsed_int(after.form.depart) == now.request.stay.to - now.request.stay.from
    and after.form == Form { ..before.form, depart: after.form.depart }
    and after.nights_scrolled == before.nights_scrolled
    and after.refused is none
}

// The need has all that was typed, and nothing else.
spec fn is_typed_need(desk: Desk, form: Form, need: Need) -> Bool {
  need.arrangement == form.arrangement
    and Reading(desk.catalog, form.must_have).unknown_words.is_empty()
    and Reading(desk.catalog, form.must_have).pieced_items.is_empty()
    and identical(need.must_haves, Reading(desk.catalog, form.must_have).wishes)
    and (need.guests is none) == form.guests.is_blank()
    and if need.guests is some(count) { form.guests.trim().parse_digits(10) == count }
}

// The request is what the form asks for, and the offers are all that the search finds for it.
spec fn answers(desk: Desk, form: Form, outcome: Outcome) -> Bool {
  match outcome {
    :unreadable(_) => (dates.read_stay(form.arrive, form.depart, desk.tonight) fails _)
      or (read_need(desk, form) fails _)
    :found(results) => {
      request = results.request
      (dates.read_stay(form.arrive, form.depart, desk.tonight) returns stay
          and stay == request.stay)
        and is_typed_need(desk, form, request.need)
        and request.tonight == desk.tonight
        and identical(request.wishes, Reading(desk.catalog, form.features).wishes)
        and (every offer in results.offers { offer.is_sound(desk.hotel, request) })
        and if results.full_night is some(night) {
          results.offers.is_empty()
            and offers.find(desk.hotel, request) fails full
            and full.night == night
        } else {
          offers.find(desk.hotel, request) returns found and found == results.offers
        }
    }
  }
}
