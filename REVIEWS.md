# Reviews

## 2027-01-07, at bb922ff

I ran the built program in a terminal, with `--today 2027-01-07`. It agreed with a brute-force model
of my own on 866 random hotels: the list's order, the best way to move, Lacks, Strands, the calendar,
`+` and `-`, and the slip. I found nothing wrong with odd dates, tiny windows, files that were cut
short, doubled, swapped, linked, piped or in other encodings, or reservations that were changed while
an offer was open. Hotels of 3,000 rooms and stays of a year took at most 1.6 s and 109 MB.

### Bug: `no smoking` passes over a non-smoking room, and puts a smoking room first

    room,floor,features
    101,1,smoking
    102,1,non-smoking twin
    103,1,non-smoking

    room,arrive,depart
    103,2027-01-07,2027-01-10

**Input:** search for tonight with `no smoking` in Features, and then with it in Must have instead.

**Right answer:** 102 comes first and lacks nothing, and is offered for the must-have. NOTES.md says
that if the room list has several names for being without one thing, any of them will do, and gives
`non-smoking twin` as one. See also its rules 3, 4 and 6. README.md's "closest fit" limit gives no
hint that a room listed as non-smoking could fail. Take 103 out of both files, and 102 does come first.

**What it did:** in Features, it lists 101 and then 102, and says that both lack `non smoking`. Enter
twice prints a slip for the smoking room. In Must have, it says "No suitable room is free on the night
of Thu 7 Jan 2027", so the guest is turned away while 102 is empty.

The same happens with four free rooms listed as `smoking king`, `non-smoking king`,
`deluxe smoking twin` and `deluxe non-smoking twin`. The last is listed below both smoking rooms.

### For the owner to decide

Each of these follows a rule or a limit in README.md or NOTES.md, but could hurt a guest. I saw each.

1. **A must-have can offer just what it should rule out, with no warning.** With rooms listed as
   `smoking` and `smoking suite`, Must have `no smoking` offers the suite. Likewise `accessible`
   offers `non-wheelchair accessible`, `pets` offers `pets not allowed`, and `balcony` offers
   `balcony (no)`.
2. **A must-have that no room has can be read as other features, and doesn't stop the search.**
   `sea view` offers a room with `seating area;garden view`. In a hotel of one floor, `high floor` is
   read as `high speed wifi, floor 1`. On the sample, `2 king` is `floor 2, king`. `-bathtub` requires
   a bathtub. Only the "Must have" line shows how the words were read.
3. **Two stray quotes can hide a reservation whose dates are in another form.** These reservations
   load, and a slip is printed for 101 on 7 January. Without the quotes, Al's dates stop the load.

       room,arrive,depart,guest
       102,2027-01-07,2027-01-10,"Bob
       101,7/1/2027,10/1/2027,Al"

4. **One room's `no bathtub` rules out every other room without one.** With rooms listed as
   `no bathtub, shower`, `bathtub` and `shower`, the third is said to lack `no bathtub`.
5. **`-` is refused where the ticket says that the night comes off,** and the line doesn't say why.
   This is the open question in NOTES.md. Book 101 for 9 to 16 January, 102 for 7 to 9 and 103 for 10
   to 16. Search for four nights, open `101 (2) > 102 (2)` and press `-`.
6. **Reservations from a pipe aren't read again,** so a room that's booked meanwhile still gets a slip.

## 2027-01-07, at cb8ec8b

I ran the built program in a terminal, and looked where the review above didn't. I tried features
typed in ordinary English, 1,500 generated exports (four separators, quoting, byte-order marks, cells
of several lines), and control characters in names. I found nothing wrong with the real clock in a
dozen time zone settings and either side of 5 in the morning, bursts of keys, pastes, the mouse,
resizing, Ctrl-Z, signals, a closed terminal or a full disk. With 3,000 rooms, the slowest key took 3 s
for a year's stay in a nearly empty hotel, and 6 s with 12,000 different features.

In the cases below, the search is for tonight, with `--today 2027-01-07` and no reservations unless
some are given.

### Bug 1: a feature that begins with `on` or `A` is taken for another, even as a must-have

    room,floor,features
    101,1,off-site parking
    102,1,on-site parking

**Input:** `on-site parking` in Must have, just as it's listed.

**Right answer:** only 102 is offered. README.md says that any feature from the room list can be
typed, and that a whole name is the closest fit. None of its limits covers this. See also rule 12 in
NOTES.md.

**What it did:** it says "Must have: off site parking/on site parking", and offers 101 first, with no
warning. Enter twice prints a slip for 101. In Features, 101 comes first and lacks nothing.

The same happens in these hotels:

| 101 | 102 | Must have | Right | Offered |
|-|-|-|-|-|
| `B wing` | `A wing` | `A wing` | 102 | 101, and then 102 |
| `B wing` | `A wing` | `not A wing` | 101 | "No room is suitable." |
| `beach view` | `on the beach` | `on the beach` | 102 | only 101 |
| `on the beach` | `beach view` | `not on the beach` | 102 | only 101 |

### Bug 2: `not near the elevator` puts the room by the elevator first

    room,floor,features
    101,1,near pool
    102,1,near elevator

**Input:** `not near the elevator` in Features, and then in Must have instead.

**Right answer:** 101 comes first and lacks nothing, and is offered for the must-have, as it is for
`not near elevator`. Rule 8 in NOTES.md says that asking not to have something never counts in favor
of a room that has it. README.md's limit on a word that fits nothing doesn't apply: such a word is
reported, and here none is.

**What it did:** it says "Looking for: no near pool/near elevator, near elevator", ranks 102 above
101, and Enter twice prints a slip for 102. In Must have, it says "No room is suitable."

With rooms listed as `near elevator` and `quiet`, the quiet room is said to lack `near elevator`, and
the must-have again turns the guest away. So does `not near elevator`, if the list says
`near the elevator`.

### Bug 3: a good file is refused if its cells have both semicolons and line breaks

    room,floor,features
    101,1,"king; shower
    wifi; tv"
    102,1,"twin; bathtub
    wifi; tv"

**Input:** start the picker with this room list.

**Right answer:** it loads. It's valid CSV, and README.md says that features are separated by
semicolons, commas or line breaks.

**What it did:** it exits with 2 and "line 1: there's no column called room", though there is one. A
list of 15 such rooms is refused too, but one of 18 loads. These reservations, for rooms 101 to 103,
get the same message:

    room,arrive,depart,notes
    101,2027-01-07,2027-01-09,"late; paid
    cot; dog"
    102,2027-01-07,2027-01-09,"late; paid
    cot; dog"

### For the owner to decide

Each of these follows a rule or a limit in README.md or NOTES.md, but could mislead. I saw each.

1. **After midnight, Depart `tomorrow` is this morning.** At 1:30 on Friday 8 January, it gives one
   night, to Friday 8 January. A guest who means Saturday is a night short. Only the dates show it.
2. **"Strands: none" can be shown above a night that's marked as stranded,** since a night that's
   filled cancels it. Connect 101 and 102, book 101 for 8 to 10 January and 102 for 9 to 12, and open
   101+102 for tonight.
3. **`no view of the sea` asks for a sea view.** With rooms listed as `king;sea view` and
   `twin;garden view`, Features reports `of`, and puts the sea view first.
