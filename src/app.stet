// The state of the interface, and what the receptionist can do to it.
import ./dates
import ./hotel { Hotel }
import ./nights { Night }
import ./offers { Offer }
import ./places { Need }
import ./request { Request }
import ./wishes { Catalog }

// What stays the same while the program runs.
pub data Desk { hotel: Hotel, catalog: Catalog, tonight: Night }

pub fn Desk.new(take hotel: Hotel, tonight: Night) -> Desk {
  catalog = Catalog(hotel)
  Desk { hotel, catalog, tonight }
}

// The search, as it's typed.
pub data Form { arrive: Text = "", depart: Text = "", need: Need = :one_room, features: Text = "" }

// `full_night` says why there are no offers.
pub data Results {
  request: Request,
  unknown_words: List<Text>,
  offers: List<Offer> = [],
  full_night: Night? = none,
}

pub type Outcome = found(Frozen<Results>) | unreadable(dates.Problem)

// An offer whose calendar is on the screen.
pub data Opened { request: Request, offer: Offer, nights_scrolled: Int = 0 }

// `outcome` is always the answer to `form`, so nothing can be chosen from an earlier search.
pub type App {
  pub readonly form: Form,
  pub readonly outcome: Outcome,
  pub selected: Size = 0,
  pub opened: Opened? = none,
  pub chosen: Offer? = none,
}

pub fn App.new(desk: Desk) -> App { App { form: Form {}, outcome: search(desk, Form {}) } }

// A change to the form searches again, and selects the best offer.
pub fn App.fill_in(edit self, desk: Desk, take form: Form) {
  if form == @form { return }
  outcome = search(desk, form)
  self = App { form, outcome }
}

// Does nothing if there are no offers.
pub fn App.open_selected(edit self) {
  if @outcome is :found(results) and results.offers.get(@selected) is some(offer) {
    @opened = Opened { request: results.request, offer }
  }
}

fn search(desk: Desk, form: Form) -> Outcome {
  stay = dates.read_stay(form.arrive, form.depart, desk.tonight) catch problem {
    return :unreadable(problem)
  }

  reading = desk.catalog.read(form.features)
  request = Request { stay, need: form.need, wishes: reading.wishes, tonight: desk.tonight }
  var results = Results { request, unknown_words: reading.unknown_words }
  results.offers = offers.find(desk.hotel, request) catch full {
    results.full_night = full.night
    []
  }

  :found(Frozen.of(results))
}
