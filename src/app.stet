// The state of the interface, and what the receptionist can do to it.
import ./dates
import ./hotel { Hotel }
import ./nights { Night }
import ./offers { Offer, Request }
import ./places { Need }
import ./wishes { Catalog }

// What stays the same while the program runs.
pub data Desk { hotel: Hotel, catalog: Catalog, tonight: Night }

pub fn Desk.new(take hotel: Hotel, tonight: Night) -> Desk {
  catalog = Catalog(hotel)
  Desk { hotel, catalog, tonight }
}

// The search, as it's typed.
pub data Form { arrive: Text = "", depart: Text = "", need: Need = :one_room, features: Text = "" }

pub data Results { request: Request, unknown_words: List<Text>, offers: List<Offer> }
pub type Outcome = found(Frozen<Results>) | unreadable(dates.Problem)

// `outcome` is always the answer to `form`, so nothing can be chosen from an earlier search.
pub type App { pub readonly form: Form, pub readonly outcome: Outcome, pub selected: Size = 0 }

pub fn App.new(desk: Desk) -> App { App { form: Form {}, outcome: search(desk, Form {}) } }

// A change to the form searches again, and selects the best offer.
pub fn App.fill_in(edit self, desk: Desk, take form: Form) {
  if form == @form { return }
  outcome = search(desk, form)
  self = App { form, outcome }
}

fn search(desk: Desk, form: Form) -> Outcome {
  stay = dates.read_stay(form.arrive, form.depart, desk.tonight) catch problem {
    return :unreadable(problem)
  }

  reading = desk.catalog.read(form.features)
  request = Request { stay, need: form.need, wishes: reading.wishes, tonight: desk.tonight }
  found = offers.find(desk.hotel, request)
  :found(Frozen.of(Results { request, unknown_words: reading.unknown_words, offers: found }))
}
