# Front Desk Room Picker

This is a full-screen terminal program that helps a hotel's receptionist find a room for a guest who
has no booking. You give it the room list and the reservations, and type the dates and what the guest
would like. It lists the rooms, or pairs of connecting rooms, that are free for the whole stay. If
there are none, it offers the stays with the fewest room changes. It prints your choice for you to
enter in the booking system, and never changes a file.

The best matches come first. Among equal matches, it prefers the rooms that strand the fewest nights.
A night is *stranded* if it's empty and the nights on both sides of it can't be sold.

## Finding a room

Build the program, and start it on the sample hotel:

    stet build
    tmp/main sample/rooms.csv sample/reservations.csv --today 2027-01-07

Suppose that a family wants two connecting rooms for four nights, with a bathtub, on a high floor.

1. Press Tab to go to Depart, and type `4`.
2. Press Tab and then Right, to choose two connecting rooms.
3. Press Tab, and type `bathtub, high floor`. The list changes as you type.
4. Press Enter to open the best offer, and see its calendar among its neighbors.
5. Press Enter again to choose it.

The program quits, and prints this slip on standard output:

    Room  Arrive      Depart      Nights
    401   2027-01-07  2027-01-11       4
    402   2027-01-07  2027-01-11       4

For your own hotel, give your own two files, and leave out `--today` to use the computer's date.

### The form

Tab moves between the fields, Up and Down select an offer, and Esc goes back or quits.

| Field | What to type |
|-|-|
| Arrive | Type `2027-01-31`, `31 jan`, `sat` or `tomorrow`. Blank is tonight. |
| Depart | Type a date in the same way, or a number of nights. Blank is one night. |
| Rooms | Left and Right choose one room or two connecting rooms. |
| Features | Type what the guests would like. A room that lacks some of it is listed lower. |
| Must have | Type what they can't do without. A room that lacks any of it isn't offered. |
| Guests | Type how many people there are, from 1 to 99. Blank allows a room of any size. |

In the list, `102 (5) > 201 (2)` means five nights in 102 and then two in 201. Lacks names the features
that an offer is missing, and Strands says how many nights it would strand.

A day and month mean the next such date. The screen warns `Check the year!` if that's more than 330
days after tonight for an arrival, or after the arrival for a departure.

### One night more or less

In an opened offer, the arrows scroll the calendar. `+` adds a night in the last room or pair, and `-`
takes the last night off. The other nights keep their rooms, and Depart becomes the new number of nights.

`+` is refused if a room is taken that night, or the stay would end after the year 9999. `-` is refused
if it's the only night, or if the shorter stay can be had with fewer room changes. To see what else
there is for those dates, press Esc and change Depart.

### Printing the slip

After you choose, the reservations are read again. There's no slip if they can no longer be loaded, or
if someone has since booked one of your rooms on one of its nights:

    room-picker: room 101 is now booked on 2027-01-08

The exit code is 0 if a choice was printed, and 1 if you quit without one. It's 2 if the room has been
booked or there's a problem with a file, an option or the terminal, and 130 after Ctrl-C.

## The files

Both files are CSV with a header, like those in sample/. The separator in each is a comma, a semicolon,
a tab or `|`, whichever gives its header the columns that it needs. Other columns are ignored.

- **The room list** has `room` and `floor`. It may have `features` and `connects`, which are lists
  separated by semicolons, commas or line breaks. A door can be listed from either side. It may also
  have `sleeps`, and then every room needs a whole number from 1 to 99 there.
- **The reservations** have `room`, `arrive` and `depart`, with dates such as 2027-01-31. They may
  have `guest`.

Features are matched best if they're listed one at a time, as in `king; non-smoking`.

## Typing features

Features and Must have are read in the same way, and the lines "Looking for" and "Must have" show how
your words were understood. You can type any feature from the room list, or `high floor`, `low floor`
or one such as `floor 3`. Commas between features are optional.

### Asking for something

Your words mean their *closest fit*. That's the feature with that whole name, or else those that begin
with the words, or else those that have them further on, undenied. In a listed name, `non` denies the
next word, and `no`, `not` and `without` deny all that follow. So `king` finds `non-smoking king`, but
`accessible` doesn't find `not accessible`. A word that fits nothing is reported, and Features ignores
it. Two connecting rooms have whatever either of them has.

The small words `a`, `an`, `and`, `on`, `or`, `the` and `with` are skipped, unless you type a listed name
that begins with them, such as `on-site parking`. Between two other words, `a`, `an` and `the` make no
difference, so `near the elevator` is `near elevator`.

### Avoiding something

Put `no`, `non`, `not` or `without` before a feature to avoid it, as in `non-smoking` or
`not on a high floor`. That takes in every listed name that has the words, and three rules decide:

1. A room never grants the wish if one of its names has those words without denying them, as
   `deluxe smoking twin` does.
2. Otherwise it grants it if one of its names has a negation straight before them, as
   `deluxe non-smoking twin` does.
3. Any other room goes by the words' closest fit. If the room list has its own name for being without
   that, such as `non-smoking`, the room has to be listed with it. Otherwise it grants the wish by not
   having the feature.

Two connecting rooms grant the wish only if both do. In Features it weighs the same as any other wish,
so a room that has the feature is still offered.

### Must-haves and guests

A room or pair is *suitable* if it meets every must-have and sleeps the guests. Offers use only suitable
ones, even if that takes a room change. If clearing Must have would give fewer changes, or an offer
where there's none, a line says so: `Without the must-haves: 0 room changes.`

- Every must-have is required, so `king or twin` requires both. To get either, put them in Features.
- A word that fits nothing stops the search, as in `Can't require: jacuzzi.` So does `no smoking`, if
  the room list never mentions smoking.
- Several must-haves with no comma between them each need their whole name. `king bath` stops the
  search, so type `king, bath` or `king bathtub`.
- Guests needs a `sleeps` column in the room list, and two connecting rooms sleep their sum. Of offers
  that tie on wishes and stranded nights, those with fewer spare places come first.

## Limits

When you type features:

- A `no` covers one feature, and doesn't reach past a word that fits nothing. So
  `no smoking or bathtub` and `no big bathtub` both ask *for* a bathtub. Type `no bathtub` by itself.
- If `bathtub` is a whole name, it doesn't find a `whirlpool bathtub`, so a room with one should list
  `bathtub` too. `no bathtub` avoids both.
- Type what you avoid in full. `no bath` avoids `bathtub` and `bathrobe`, but neither if `bath` is
  listed, and a room listed as `no bathrobe` may grant it. With `bathrobe` and `whirlpool bath` but no
  plain `bath`, a room with a bathrobe lacks it, since that's the closest fit.
- Small words only count if a listed name begins with them. If the only parking is `off-site parking`,
  then `on-site parking` finds that.
- A listed name that's only small words, such as `A`, counts only before a comma or a semicolon, or at
  the end. So type `A, king` and not `A king`.
- The lines that show your dates and words are each cut off after three rows. Widen the window if one
  ends in `…`.

When you write the room list:

- A negation denies only what follows it. `pets not allowed` counts as having pets, so list `no pets`.
- `non` denies just one word. `non-wheelchair accessible` counts as accessible, even for a must-have,
  so list `not wheelchair accessible`.
- Only one `no` in a name ends with its brackets. `king (no view) (no bathtub) sofa` has no sofa to ask
  for or to avoid, so list those four separately.
- No other word negates. `nonsmoking` and `smoke-free` are features like any other, so `no smoke` would
  avoid `smoke-free`.

With the dates, the files and the list:

- Tonight and the offers go by the time and the files at the start. To see a new day, a new booking or
  a cancellation, quit and start the picker again.
- Until 5 in the morning, `tomorrow` is the day that has just begun. For the day after, type its
  weekday or its date.
- Reservations that come through a pipe aren't read again before the slip is printed.
- Two stray quotes that would hide a row stop the load. But they can hide a row whose dates are in
  another form, such as 7/1/2027, and its room is then offered.
- Strands subtracts the stranded nights that a stay fills. So it can say `none` for a stay that strands
  one night and fills another.

## What's proved, and what's only tested

A proof holds for any input, whenever the program gets as far as an answer. It isn't proved that the
program never panics. The proofs begin with the files' rows and with the stay, wishes and must-haves as
the program read them, and they end before anything is drawn.

**These are proved:**

- The hotel has just the rooms, doors and sizes that its rows give, and no number twice. Every
  reservation blocks its room from arrival until the morning of departure, and nothing else does.
- Every offer covers each night of the stay exactly once, in order, in a suitable room or pair that's
  free. Connecting rooms have a door between them. One of them is enough to have something, and both
  are needed to avoid it.
- Every suitable room or pair that's free throughout is offered, and no suitable stay has fewer room
  changes than an offer has. There's an offer if a suitable stay is possible, and otherwise the search
  names the earliest night with nothing suitable free. Nothing is offered if a must-have was reported
  as not understood.
- Offers are in order of the wishes that they miss, then the nights that they strand, and then their
  spare places, and those three counts are true.
- The first two rules for avoiding hold, once the names that have the words have been found.
- The search never loops forever, and nor does reading the typed features.
- The list is always for the form as it stands. Opening takes the selected offer, and choosing takes
  the opened one. The calendar counts a night as booked, as yours or as newly stranded just when it is.
- `+` and `-` keep the arrival, the other fields and the rooms on the other nights, and Depart agrees
  with the new stay. That it's still a true offer, with the fewest room changes, is checked at each
  key, and the check is proved to let nothing else through.
- The slip has exactly the chosen offer's rooms and nights, and overlaps no reservation, whether it was
  read at the start or read again. It's printed once unless there's an error, and never without a
  choice. A night that's named as now booked is the offer's earliest one that's taken.

**These are only tested:**

- What your typing means is only tested. That's the keys, the dates, which features your words name,
  and which rooms have them. So it isn't proved that `no smoking` rules out the smoking rooms or keeps
  all the others, or that a form with nothing wrong is searched.
- So is all that's shown: the screen, the messages, Lacks and Strands, the line about the must-haves,
  and the slip's layout.
- So is reading a file: finding its separator, columns, rows and stray quotes, matching room numbers
  and putting them in order, and accepting a good file.
- In a stay with room changes, it's only tested that each possible first room is offered, with the best
  rooms and mornings to move on by. So is the order of offers that tie.
- It's only tested that `+` and `-` move by exactly one night, and are refused only for the reasons above.
- It's only tested that the loaded hotel and your choice are what reach the screen and the slip, that a
  file is told from a pipe and so is read again, and that you still get the slip if your rooms are free.

The tests compare the search with a brute-force model, on about 10,000 small hotels. They also type
into drawn room lists, run the whole program from drawn files to the slip, and find a year's stay in a
hotel of 3,000 rooms. `stet prove --thorough` checks the proofs, and `stet test --thorough --scripts`
runs the tests.
