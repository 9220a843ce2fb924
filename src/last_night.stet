// Adds a night to the end of a stay, or takes its last night off.
import ./nights { Night, Span }
import ./places { Leg }

pub table Change | nights: Int | refusal: Str {
  add            | 1           | "Can't add a night."
  take_off       | -1          | "Can't take off a night."
}

// Returns none if that would leave no nights, or go past the last date that there is. It doesn't
// look at whether the rooms are free.
pub fn changed(legs: [Leg], change: Change) -> List<Leg>? {
  // There's never a new place, so a night that's added is in the last one.
  claim if result is some(new_legs) {
    new_legs.size <= legs.size and every at, leg in new_legs { leg.place == legs[at].place }
  }

  claim if change is :add and result is some(new_legs) { new_legs.size == legs.size }

  last = try legs.last()
  earlier = legs[..legs.size - 1]
  to = try Night.of(last.span.to + change.nights)
  if to > last.span.from {
    return earlier + [Leg { ..last, span: Span { from: last.span.from, to } }]
  }

  if earlier.is_empty() { none } else { copy earlier }
}
