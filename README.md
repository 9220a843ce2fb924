# Front Desk Room Picker

A full-screen terminal program for a hotel's front desk. It lists the rooms, or pairs of connecting
rooms, that are free for a whole stay. The best matches for the features that you type come first,
and then those that strand the fewest single nights. If nothing is free throughout, it offers the
stays with the fewest room changes. It prints your choice, and never changes a file.

## Running it

    stet build
    tmp/main sample/rooms.csv sample/reservations.csv --today 2027-01-07

Leave out `--today` to use the computer's date. For two connecting rooms for four nights, press
Tab, `4`, Tab, Right and Tab, and type `bathtub, high floor`. Enter opens the best offer's calendar,
and Enter again prints this on standard output:

    Room  Arrive      Depart      Nights
    401   2027-01-07  2027-01-11       4
    402   2027-01-07  2027-01-11       4

| Field | What to type |
|-|-|
| Arrive | `2027-01-31`, `31 jan`, `sat` or `tomorrow`. Blank is tonight. |
| Depart | The same, or a number of nights. Blank is one night. |
| Rooms | Left and Right choose one room or two connecting rooms. |
| Features | Any from the room list, or the start of one. Also `high floor`, `low floor` and `floor 3`. Put `no` before one to avoid it. |

Tab moves between the fields, Up and Down select an offer, and Esc goes back or quits. In the
calendar, the arrows scroll. `102 (5) > 201 (2)` means five nights in 102 and then two in 201. A
night is *stranded* if it's empty and the nights on both sides of it can't be sold.

The exit code is 0 if a choice was printed, 1 if you quit without one, 2 for a problem with a file,
an option or the terminal, and 130 after Ctrl-C.

## Asking not to have something

`no`, `non`, `not` or `without`, followed by a feature before the next comma or semicolon, is one
wish to avoid that feature, as in `non-smoking`, `without a bathtub` or `not on a high floor`.

- If the room list has its own name for this, such as `non-smoking` or `no view`, all four words mean
  that listed feature, and only the rooms that are listed with it grant the wish.
- Otherwise a room grants it by not having the feature, and it's shown as `no smoking`.
- Two connecting rooms grant it only if both do.
- It weighs the same as any other wish, and is missed once for each night. So a room that has the
  feature is still offered, and can come first if it grants more of your other wishes.

The rule has limits, so check the line that says "Looking for":

- It covers one feature. `no smoking or bathtub` asks *for* a bathtub: type `no smoking, no bathtub`.
- The feature may be shortened as usual. `no bath` avoids both `bathtub` and `bathrobe`, but if
  `king` is a whole name, `no king` doesn't avoid `king sofa`.
- If the next word fits nothing, it's reported and ignored, and the `no` goes with it. So
  `no big bathtub` asks *for* a bathtub.
- With nothing after it, each of the four is an ordinary word, which may be the start of a feature.
- No other word negates, whether it's typed or listed. `nonsmoking` and `smoke-free` are features
  like any other, so `no smoke` would avoid `smoke-free`.

## The files

Both are CSV with a header, as in sample/. Other columns are ignored. They're read once, at the start.

- **Rooms** has `room` and `floor`. It may have `features` and `connects`, which are lists
  separated by semicolons. A door can be listed from either side.
- **Reservations** has `room`, `arrive` and `depart`, with dates such as 2027-01-31. It may have
  `guest`.

## What's proved

These hold for any loaded hotel and any stay, whenever the search returns (src/offers.stet):

- Every offer covers each night of the stay exactly once, and no other night.
- Nobody else has an offered room on those nights. Connecting rooms have a door between them.
- Every room or pair that's free for the whole stay is offered, including one that's vacated on the
  morning of arrival or taken on the evening of departure.
- No possible stay has fewer room changes than an offer has.
- There's at least one offer, unless the search names a night of the stay on which no room, or no
  pair, is free.
- Offers are sorted by their count of missed features, and then by their count of stranded nights.
  Working out those counts is only tested.

## What's only tested

The counts, the choice of the best rooms and mornings for a move, and the printed slip are compared
with a brute-force model on 4,500 small hotels (src/model.tests). That asking not to have something
never favors a room that has it is tested from typed words on drawn hotels (src/avoiding.tests).
Reading the files, the dates and the features, the calendar, the keys, and that the offer you opened
is the one printed have example tests, and some have generated ones. A script runs a year's stay in
a hotel of 3,000 rooms. Indexes and sums are checked at run time where they aren't proved.
