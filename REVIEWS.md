# Reviews

## 2027-01-07, at bb922ff

I ran the built program in a terminal, with `--today 2027-01-07`. It agreed with a brute-force model
of my own on 866 random hotels: the list's order, the best way to move, Lacks, Strands, the calendar,
`+` and `-`, and the slip. I found nothing wrong with odd dates, tiny windows, files that were cut
short, doubled, swapped, linked, piped or in other encodings, or reservations that were changed while
an offer was open. Hotels of 3,000 rooms and stays of a year took at most 1.6 s and 109 MB.

### Bug: `no smoking` passes over a non-smoking room, and puts a smoking room first

    room,floor,features
    101,1,smoking
    102,1,non-smoking twin
    103,1,non-smoking

    room,arrive,depart
    103,2027-01-07,2027-01-10

**Input:** search for tonight with `no smoking` in Features, and then with it in Must have instead.

**Right answer:** 102 comes first and lacks nothing, and is offered for the must-have. NOTES.md says
that if the room list has several names for being without one thing, any of them will do, and gives
`non-smoking twin` as one. See also its rules 3, 4 and 6. README.md's "closest fit" limit gives no
hint that a room listed as non-smoking could fail. Take 103 out of both files, and 102 does come first.

**What it did:** in Features, it lists 101 and then 102, and says that both lack `non smoking`. Enter
twice prints a slip for the smoking room. In Must have, it says "No suitable room is free on the night
of Thu 7 Jan 2027", so the guest is turned away while 102 is empty.

The same happens with four free rooms listed as `smoking king`, `non-smoking king`,
`deluxe smoking twin` and `deluxe non-smoking twin`. The last is listed below both smoking rooms.

### For the owner to decide

Each of these follows a rule or a limit in README.md or NOTES.md, but could hurt a guest. I saw each.

1. **A must-have can offer just what it should rule out, with no warning.** With rooms listed as
   `smoking` and `smoking suite`, Must have `no smoking` offers the suite. Likewise `accessible`
   offers `non-wheelchair accessible`, `pets` offers `pets not allowed`, and `balcony` offers
   `balcony (no)`.
2. **A must-have that no room has can be read as other features, and doesn't stop the search.**
   `sea view` offers a room with `seating area;garden view`. In a hotel of one floor, `high floor` is
   read as `high speed wifi, floor 1`. On the sample, `2 king` is `floor 2, king`. `-bathtub` requires
   a bathtub. Only the "Must have" line shows how the words were read.
3. **Two stray quotes can hide a reservation whose dates are in another form.** These reservations
   load, and a slip is printed for 101 on 7 January. Without the quotes, Al's dates stop the load.

       room,arrive,depart,guest
       102,2027-01-07,2027-01-10,"Bob
       101,7/1/2027,10/1/2027,Al"

4. **One room's `no bathtub` rules out every other room without one.** With rooms listed as
   `no bathtub, shower`, `bathtub` and `shower`, the third is said to lack `no bathtub`.
5. **`-` is refused where the ticket says that the night comes off,** and the line doesn't say why.
   This is the open question in NOTES.md. Book 101 for 9 to 16 January, 102 for 7 to 9 and 103 for 10
   to 16. Search for four nights, open `101 (2) > 102 (2)` and press `-`.
6. **Reservations from a pipe aren't read again,** so a room that's booked meanwhile still gets a slip.
