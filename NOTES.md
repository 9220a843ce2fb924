# Notes

## Open questions about the spec
There are none.

## Rules that must always hold
1. I'm offered a bed for every night of my stay, exactly once, and for no other night.
2. Nobody else has my room on any night that I'm offered it. I never get a slip for a night that the
   reservations file shows as taken when I choose.
3. On every night of every offer, my room or pair meets all of my must-haves and sleeps all of us. If
   I ask for connecting rooms, I get two rooms with a door between them. That's what *suitable* means.
4. A room that's vacated in the morning can be mine that evening, and no suitable room that's free
   for my whole stay is left out.
5. If a suitable stay is possible I'm offered one, and no suitable stay has fewer room changes.
6. Better matches come first, and among equal matches, those that strand fewer single nights. Saving a
   spare place never costs a wish or strands a night.
7. The Lacks and Strands that I see are true of the stay that I see, and what's printed is the offer
   that I chose.
8. Adding or taking off a night never changes my room on any other night. The stay is still an offer
   afterward, so a key that would break one of these rules is refused.
9. A listed name that I type whole means that feature. README.md gives the one exception, for a name
   that's only small words.
10. Asking for something never favors a room for being listed as without it, as its name is read.
    README.md gives the limits of that reading.
11. Asking not to have something never counts in favor of a room that has it. No room with a name that
    has those words, undenied, counts as being without it, whatever other rooms are called.
12. Every row of the reservations blocks its room on its nights, or else the load stops.
13. Punctuation inside a quoted cell never changes which columns my file has.

## Other rules

### Dates and guests
- Until 5 in the morning, "tonight" is the night that began the evening before.
- A weekday, or a date with no year, is the next such day: from tonight for an arrival, and after the
  arrival for a departure.
- A stay may begin in the past, with a warning. Its stranded nights are then counted from its arrival.
  Neither that warning nor `Check the year!` stops an offer from being chosen.
- Guests and `sleeps` are written in digits alone, so `02` is 2, and `+2` and `2.0` are refused.
- If several fields have a problem, only the first one's is shown. If Guests isn't a number from 1 to
  99 and there's no `sleeps` column either, the first is said.

### Offers
- Offers are compared by how many stranded nights the whole hotel would be left with, so filling one
  counts in a room's favor.
- A night that has gone can't be stranded. Tonight is stranded if it's empty and tomorrow is taken.
- All wishes weigh the same, and a stay misses a wish once for each night without it. A room change
  is offered to get a must-have, but never just to get a wish.
- An offer's spare places are what its room or pair sleeps, less the guests, summed over the nights.
- Offers that tie on wishes, stranded nights and spare places are in order of floor and then room
  number. Each run of digits in a number is put in order as a number, so 1-9 comes before 1-10.
- Stays with room changes are listed once for each room or pair that they can begin in, with the best
  way to go on from there, by the order that ranks offers. So after `+` or `-`, the opened stay needn't
  be in the list for its new dates.
- `-` takes a room change off along with the only night after it. If `+` or `-` is refused, nothing
  changes, and a line says so until the next key.
- A pair's move is one room change, even if it keeps one of its rooms. The kept room is printed as
  one reservation.
- With a must-have or Guests, and nothing to offer, the screen says whether no room or pair is
  suitable at all, or else names the earliest night on which none is free.
- A room's neighbors are the two on each side of it by number on its floor, and those it connects to.

### Reading features
- Punctuation in a feature counts as a space, whether it's typed or listed, except in a number or a
  word such as `a/c` or `children's`.
- Only a phrase's last word can be shortened. After a negation, it's matched whole if any name has
  it whole.
- A number can't be shortened, so `floor 1` never means floor 10.
- High floors are the top third of the floors that have rooms, and low floors the bottom third,
  unless the room list gives that feature itself.
- Small words that begin a listed name are kept after a negation too, and in the start of such a
  name once it's typed past them. An `A` at the end of a phrase counts, so `type A` isn't `type B`.
- Whole names come before the start of a longer one that the typed words don't go on with. So
  `a sea view` doesn't begin `a seating area`, nor `king with a bathtub` a `king with sofa`, if
  `sea view` and `king` are listed.
- Two wishes that are shown by the same name count once. So `king, no smoking` is one wish if the
  only name with either word is `non-smoking king`, and Must have accepts it without the comma.
- A Must have with only punctuation or words such as `the` requires nothing, as if it were blank.
- Of the must-haves that need whole names and don't have them, only the first run between commas or
  semicolons is named, and words that fit nothing are reported instead of it. A negation makes no
  difference to whether a name is whole, so `no smoking` is the whole name of `non-smoking`.

### Negation
- A typed negation ends at a comma or a semicolon. If the word after it fits nothing, that's reported
  and both are ignored.
- With nothing after it, a negation is an ordinary word, which may be the start of a feature. So is a
  part of one: `wi` finds `without wifi` before `free wifi`.
- A word that's only listed as denied fits nothing when it's asked for.
- A listed `no` ends with its brackets, or between two slashes, bars or dashes, so
  `king (no view) smoking` is shown as `king smoking no view`.
- A negation is still straight before a word if only small words are between, as in `without a step`.
- A room that's listed both ways, as in `no view; garden view`, has the thing, so it lacks `no view`.
- A listed name with a negation inside it, such as `king non-smoking`, can be typed with that
  negation. It then takes both of two connecting rooms, and a room lacks it if another of its names
  has the denied words, as `smoking balcony` does.
- Such a name is the room list's own name for `no smoking` only if "smoking" fits nothing else.
- A wish to avoid is shown by its closest fits, and by any other name that changes a room's answer.
  It's shown as `no smoking` unless the room list has its own name for that.
- `not non-smoking` avoids the rooms listed as `non-smoking`. If two negations in a row aren't part
  of a listed name, the first is reported and ignored.

### Files
- A row that can't be read stops the load, with its line number. That includes a reservation for an
  unknown room, for no room or for no nights.
- Overlapping reservations are accepted. Canceled ones have to be left out of the file.
- A quoted cell may take several lines. But if it joins two lines that each look like a row, with
  enough cells and a date under `arrive` or a number under `floor`, it's taken for a stray quote,
  and stops the load.
- The reservations are read again against the room list as it was at the start. The message names the
  offer's earliest night that's now taken, and of two rooms the first on the slip.
- Whether the reservations are a pipe is settled at the start. A socket or a terminal counts as one.
- Room numbers and headings ignore case. A byte that isn't UTF-8 is shown as a replacement character.
