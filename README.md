# Front Desk Room Picker

A full-screen terminal program for a hotel's front desk. It lists the rooms, or pairs of connecting
rooms, that a party can use and that are free for its whole stay. The best matches for the features
that you type come first, and then those that strand the fewest single nights. If none is free
throughout, it offers the stays with the fewest room changes. It prints your choice, and never
changes a file.

## Running it

    stet build
    tmp/main sample/rooms.csv sample/reservations.csv --today 2027-01-07

Leave out `--today` to use the computer's date. For two connecting rooms for four nights, press
Tab, `4`, Tab, Right and Tab, and type `bathtub, high floor`. Enter opens the best offer's calendar,
and Enter again prints this on standard output:

    Room  Arrive      Depart      Nights
    401   2027-01-07  2027-01-11       4
    402   2027-01-07  2027-01-11       4

| Field | What to type |
|-|-|
| Arrive | `2027-01-31`, `31 jan`, `sat` or `tomorrow`. Blank is tonight. |
| Depart | The same, or a number of nights. Blank is one night. |
| Rooms | Left and Right choose one room or two connecting rooms. |
| Features | Any from the room list, or the start of one. Also `high floor`, `low floor` and `floor 3`. Put `no` before one to avoid it. |
| Must have | The same, for what the party can't do without. |
| Guests | How many people, from 1 to 99. Blank allows a room of any size. |

A day and month with no year mean the next such date. The screen says `Check the year!` if that's more
than 330 days after tonight for an arrival, or after the arrival for a departure. You can still
choose an offer.

Tab moves between the fields, Up and Down select an offer, and Esc goes back or quits. In the
calendar, the arrows scroll, `+` adds a night and `-` takes one off. `102 (5) > 201 (2)` means five
nights in 102 and then two in 201. A night is *stranded* if it's empty and the nights on both sides
of it can't be sold.

The exit code is 0 if a choice was printed, 1 if you quit without one, 2 if its room has since been
booked or there's a problem with a file, an option or the terminal, and 130 after Ctrl-C.

After you choose, the reservations are read again, against the room list as it was at the start. If
they can no longer be loaded, or one of the offer's rooms is now taken on a night that you'd have
it, there's no slip. The message names the earliest such night, and of two rooms the first on the
slip:

    room-picker: room 101 is now booked on 2027-01-08

Reservations that come through a pipe aren't read again, so give a file to have this check.

## One night more or less

In an opened offer, `+` adds a night to the end of the stay, in its last room or pair. `-` takes the
last night off, along with the room change if that was the only night after it. The other nights
keep their rooms. Enter prints the stay as it now is. Depart becomes the new number of nights, so
Esc goes back to the list for the new dates.

If a key can't be followed, nothing changes, and a line says so until the next key:

- `Can't add a night.` The room, or one of the pair, is taken that night, or the stay would end after
  the year 9999.
- `Can't take off a night.` It's the only night, or the shorter stay can be had with fewer room
  changes in other rooms.

To see what else there is for those dates, press Esc and change Depart.

## Must-haves and guests

A room or pair is *suitable* if it meets every must-have and sleeps the guests. Offers use only
suitable ones, so they may have a room change even though some other room is free throughout. If
clearing Must have would give fewer changes, or an offer where there's none, a line says so:
`Without the must-haves: 0 room changes.`

- Must have is read just as Features is, by the rules and limits below. Every feature is required, so
  `king or twin` requires both. To get either, put them in Features.
- A word that Features would report and ignore stops the search, as in `Can't require: jacuzzi.` So
  does `no smoking`, if the room list never mentions smoking.
- If an item, which is the words between commas or semicolons, is read as two or more features, each
  has to be typed by a whole name, with or without a negation. `no smoking` counts as the whole name
  of `non-smoking`. Otherwise the search stops, as in `Can't require: king bath.`, so type
  `king, bath` or `king bathtub`. Only the first such item is named, and words that fit nothing are
  reported instead of it.
- Two connecting rooms sleep their sum, and have whatever either has. So a pair meets `accessible` if
  one of its rooms does, and `no smoking` only if both do.
- Guests needs a `sleeps` column in the room list. Offers that tie on wishes and stranded nights are
  then put in order of fewest spare places: what the room or pair sleeps, less the guests, summed over
  the nights. The same order picks the rooms and mornings for a move.

If several fields have a problem, only the first one's is shown.

## Asking for something

A typed word means the feature with that whole name, or else those that begin with it, or else those
with a later word that begins with it and that the name doesn't deny. In a listed name, `non` denies
the next word, and `no`, `not` and `without` deny all that follow. So `king` finds `non-smoking king`,
and `accessible` doesn't find `not accessible`. A word that fits nothing, or that only appears
denied, is reported and ignored in Features.

The small words `a`, `an`, `and`, `on`, `or`, `the` and `with` are skipped, unless you type a listed
name that begins with them, such as `on-site parking` or `A wing`. That also holds after a negation,
and for the start of such a name, once you've typed past its small words.

A phrase fits a name just as closely if the two differ only by `a`, `an` or `the` between two other
words. So `near the elevator` is `near elevator`, with or without a negation, but `type A` isn't
`type B`.

## Asking not to have something

`no`, `non`, `not` or `without`, followed by a feature before the next comma or semicolon, is one
wish to avoid that feature, as in `non-smoking`, `without a bathtub` or `not on a high floor`.

It takes in every listed name that has its words, wherever in the name they are. They're matched as
whole words if any name has them whole, and otherwise the last may be shortened.

- A room never grants the wish if one of its names has those words without denying them, as
  `deluxe smoking twin` does.
- Otherwise it grants it if one of its names has a negation straight before them, as
  `deluxe non-smoking twin` does.
- Any other room goes by the words' closest fit. If the room list has its own name for being without
  that, such as `non-smoking` or `no view`, the room has to be listed with it. Otherwise it grants
  the wish by not having the feature, and the wish is shown as `no smoking`.
- Two connecting rooms grant it only if both do.
- In Features it weighs the same as any other wish, and is missed once for each night. So a room that
  has the feature is still offered, and can come first if it grants more of your other wishes.

## Limits

These apply to both Features and Must have. Check the lines that say "Looking for" and "Must have"
to see how your words were read. They and the line of dates each wrap to three lines, and are then
cut off, so widen the window if one ends in `…`.

- A `no` covers one feature. `no smoking or bathtub` asks *for* a bathtub: type
  `no smoking, no bathtub`.
- A `no` doesn't reach past a word that fits nothing. That word is reported and ignored, and the `no`
  goes with it. So `no big bathtub` asks *for* a bathtub: type `no bathtub`. In Must have, it stops
  the search.
- Asking for a word means only its closest fit. If `bathtub` is a whole name, it doesn't find a
  `whirlpool bathtub`, so a room with one should list `bathtub` too. `no bathtub` avoids both.
- `no bath` avoids both `bathtub` and `bathrobe`, but neither if `bath` is a whole name. And where
  it's a shortened word, a room listed as `no bathrobe` grants it, so type `no bathtub` in full.
- If the list has `bathrobe` and `whirlpool bath` but no plain `bath`, a room with a bathrobe lacks
  `no bath` too, since `bathrobe` is the closest fit.
- A listed name that's only small words, such as `A`, counts only at the end of an item. So type
  `A, king` and not `A king`.
- Small words only count if a listed name begins with them. If the only parking is
  `off-site parking`, then `on-site parking` finds that.
- A negation denies only what follows it. `pets not allowed` counts as having pets: list it as
  `no pets`.
- `non` denies just one word. `non-wheelchair accessible` counts as accessible, even for a must-have:
  list it as `not wheelchair accessible`.
- Only one `no` in a listed name ends with its brackets. `king (no view) (no bathtub) sofa` has no
  sofa to ask for or to avoid: list it as `king; no view; no bathtub; sofa`.
- With nothing after it, each of the four negations is an ordinary word, which may be the start of a
  feature. So can a part of one: `wi` finds `without wifi` before `free wifi`, so type `wifi`.
- No other word negates, whether it's typed or listed. `nonsmoking` and `smoke-free` are features
  like any other, so `no smoke` would avoid `smoke-free`.

These are about the dates, the files and the list:

- Tonight, and the offers on the screen, go by the time and the files at the start. To see a new day,
  a new booking or a cancellation, quit and start the picker again.
- Until 5 in the morning, `tomorrow` is the day that has just begun. For the day after, type its
  weekday or its date.
- Two stray quotes that would hide a row stop the load. But they can hide a row whose dates are in
  another form, such as 7/1/2027, and its room is then offered.
- Strands subtracts the stranded nights that a stay fills. So it can say `none` for a stay that
  strands one night and fills another.

## The files

Both are CSV with a header, as in sample/. Other columns are ignored. The separator is a comma, a
semicolon, a tab or `|`, whichever gives the header the columns that it needs.

- **Rooms** has `room` and `floor`. It may have `features` and `connects`, which are lists
  separated by semicolons, commas or line breaks. A door can be listed from either side. Features
  are matched best one at a time, as in `king; non-smoking`. It may also have `sleeps`, and then
  every room needs a whole number from 1 to 99 there.
- **Reservations** has `room`, `arrive` and `depart`, with dates such as 2027-01-31. It may have
  `guest`.

## What's proved

Each of these holds for any input, whenever the program gets as far as an answer. src/promises.stet
joins the parts up:

- The slip covers each night of the stay once, and overlaps no row of the reservations.
- On every night of every offer, the room or pair sleeps the number in Guests and meets every
  must-have. Nothing is offered if a word of Must have was reported as fitting nothing, or an item as
  several features without their whole names.

All of the proofs share two gaps:

- **What your typing means is only tested.** That's the dates, the keys, which features your words
  name, and which rooms have those features. The proofs take the stay, the wishes and the must-haves
  as the program read them. So it isn't proved that `no smoking` rules out the smoking rooms or keeps
  all the others, or that `accessible` passes over `not accessible`.
- **What's shown is only tested.** That's drawing the screen, the words of each message, Lacks and
  Strands, and laying the slip out in columns.

**Loading** (src/load.stet), if the files are accepted:

- The hotel has just the rooms and the doors that the room list's rows give, and no number twice. Each
  room sleeps what its row says.
- Every row of the reservations blocks its room from the night of arrival until the morning of
  departure. Nothing else blocks a room.

The proof begins once a file has been split into rows. These are only tested:

- splitting the text into rows and a cell into items, and noticing a stray quote that would hide a row
- finding the separator and the columns, matching room numbers in upper or lower case, and the rooms'
  order on a floor
- that a good file is accepted

**The search** (src/offers.stet):

- Every offer covers each night of the stay exactly once, in order, and no other night.
- Nobody else has an offered room on those nights. Connecting rooms have a door between them.
- Every room or pair in an offer is suitable.
- Every suitable room or pair that's free for the whole stay is offered, including one that's vacated
  on the morning of arrival or taken on the evening of departure.
- No suitable stay has fewer room changes than an offer has.
- There's at least one offer if a suitable stay is possible. Otherwise the search names the earliest
  night of the stay on which no suitable room, or pair, is free.
- The three counts that rank an offer are true: the wishes that it misses, night by night; how many
  more stranded nights the whole hotel would have; and its spare places.
- An offer that misses fewer wishes comes first. Of two that miss as many, the one that leaves the
  hotel fewer stranded nights comes first. Only if they tie on both do fewer spare places come first.
- The search never loops forever, and nor does reading the typed features.

These are only tested:

- that Lacks names the right wishes and nights, since it's worked out apart from those counts
- that, when there are room changes, each possible first room gets an offer, with the best rooms and
  mornings to move on by, so that a move never gives up a wish or strands a night to save a spare
  place
- the order of offers that tie on all three counts
- the line about the room changes without the must-haves

**Wishes** (src/wishes.stet):

- One of two connecting rooms is enough to have something, and both are needed to avoid it.
- Once the names that have the words after a `no` have been found, no room or pair with one that
  doesn't deny them grants the wish. Any other room with one that has a negation straight before
  them does.

These are only tested:

- finding those names, and which of the remaining rooms grant the wish
- a negation inside a typed name, as in `king non-smoking`, and counting two wishes as one

**Choosing** (src/app.stet, src/calendar.stet):

- The listed offers are always those for the form as it now stands. Opening takes the selected one,
  and choosing takes the opened one.
- The calendar counts a night as booked, as part of this stay or as newly stranded just when it is.
- Even after `+` or `-`, the opened or chosen offer covers just the form's dates, in suitable rooms
  that are free, with the fewest room changes, and its three counts are true. That's checked at each
  of those keys, and the check is proved to let nothing else through.
- `+` or `-` either puts the stay's new number of nights in Depart, or changes neither the offer nor
  the form. The arrival, the other fields and the rooms on the nights that are kept stay as they were.

These are only tested:

- that `+` adds exactly one night and `-` takes off exactly one, and that they're refused only for the
  reasons given above
- that a form with nothing wrong is searched, and which problem is shown for a form that has some

**Printing** (src/slip.stet, src/main.stet):

- The slip has exactly the offer's rooms on the offer's nights, and each line's count of nights agrees
  with its dates.
- The chosen offer's whole slip is printed once, unless there's an error. Nothing is printed if
  there's no choice.
- When the reservations are read again, there's a slip only if no row has one of the offer's rooms on
  a night that the offer does.
- A room and night that are named as now booked are the offer's and are taken, and the offer has no
  earlier such night.

These are only tested:

- that the screen and the slip use the hotel that was loaded, and that the choice made on the screen
  is the one that's passed on to be printed
- telling a file from a pipe, and so that a file is read again at all
- that a change to the file that leaves your rooms free still gets you the slip
- which of two booked rooms is named, and that a room that's kept through a move is one line

## What's only tested

- src/model.tests compares the offers, the best way to move, the Lacks and Strands columns and the
  slip with a brute-force model, on 9,900 fixed searches and on generated ones. Over half draw
  must-haves and guests too. They have up to six rooms, and stays of up to twelve nights. On 600
  more, it adds and takes off nights from each offer until that's refused.
- src/must_haves.tests checks from typed words that offers are suitable, that a must-have is read
  as a wish is, that several in one item need their whole names, and that the line about the
  must-haves says what clearing them gives.
- src/main.tests runs the real main from drawn files and keys to the slip, and with reservations that
  change while it's open.
- src/sheet.tests reads generated exports with awkward cells, and src/stray_quotes.tests reads
  files with quotes typed by mistake.
- src/avoiding.tests checks from typed words that avoiding something never favors a room that has
  it, within the limits given above. src/asking.tests checks that asking for something never favors
  a room for being listed as without it. src/plain_searches.tests compares searches that have no
  negation with a model.
- src/small_words.tests checks that a drawn name that's typed whole means that feature, and that
  articles between two words never change the offers.
- The dates and their warnings, the wrapped lines, the calendar and the keys have example tests, and
  some have generated ones.
- A script runs a year's stay in a hotel of 3,000 rooms, with `+` and `-` too, and another reads the
  reservations from a named pipe.

It isn't proved that the program never panics. Indexes and sums are checked at run time where they
aren't proved.
