// Types in Guests, and looks at the list. must_haves.tests also draws guests, with its must-haves.
import ./app { Form }
import ./hotels { loaded, sized_hotel, unsized_hotel }
import ./screens { screen_for, why_stopped }

test "rooms that are too small are left out, and of the rest, those that fit best come first" {
  (desk, form) = (sized_hotel(), Form { depart: "2" })
  expect screen_for(desk, Form { ..form, guests: each("", " ") }).routes()
    == ["101", "102", "104", "201", "202"]
  expect screen_for(desk, Form { ..form, guests: "2" }).routes()
    == ["101", "104", "202", "102", "201"]
  three = screen_for(desk, Form { ..form, guests: each("3", " 03 ") })
  expect three.reading() == ["Guests: 3.", ""]
  expect three.title() == "2 free for the whole stay"
  expect three.routes() == ["102", "201"]
}

test "a wish or a stranded night counts before a spare place" {
  form = Form { depart: "2", guests: "2" }
  expect screen_for(sized_hotel(), Form { ..form, features: "smoking" }).routes()
    == ["102", "101", "104", "202", "201"]
  expect screen_for(sized_hotel(["104,2027-01-10,2027-01-11"]), form).routes()
    == ["101", "202", "102", "201", "104"]
}

test "two connecting rooms share their places and their features, and both avoid what's ruled out" {
  desk = sized_hotel()
  form = Form { arrive: "2027-01-14", arrangement: :connecting, guests: "5" }
  expect screen_for(desk, Form { ..form, must_have: each("", "accessible, bathtub") }).routes()
    == ["101+102", "103+104"]
  smokeless = screen_for(desk, Form { ..form, must_have: "no smoking" })
  expect smokeless.reading() == ["Must have: no smoking. Guests: 5.", ""]
  expect smokeless.title() == "1 free for the whole stay"
  expect smokeless.routes() == ["103+104"]

  expect screen_for(desk, Form { ..form, guests: "6" }).routes() == ["103+104"]
  expect screen_for(desk, Form { ..form, guests: "7" }).list()
    == ["No two connecting rooms are suitable."]
}

test "a move is made early if that saves spare places" {
  rooms = "room,floor,sleeps,features,connects\n201,2,4,bathtub,\n202,2,2,bathtub,"
  desk = loaded(rooms, ["201,2027-01-10,2027-01-11", "202,2027-01-07,2027-01-08"])
  expect screen_for(desk, Form { depart: "4" }).routes() == ["201 (3) > 202 (1)"]
  screen = screen_for(desk, Form { depart: "4", guests: "2" })
  expect screen.reading() == ["Guests: 2.", ""]
  expect screen.title() == "Nothing suitable is free throughout. 1 with 1 room change"
  expect screen.routes() == ["201 (1) > 202 (3)"]
}

test "guests that can't be counted stop the search, unless an earlier field does" {
  guests = each("0", "100", "two", "-1", "+2", "2.0", "2 2", "18446744073709551618")
  expect why_stopped(each(sized_hotel(), unsized_hotel()), Form { guests })
    == "Guests is a number from 1 to 99."
  expect why_stopped(sized_hotel(), Form { must_have: "jacuzzi", guests })
    == "Can't require: jacuzzi."
}

test "guests stop the search if the room list doesn't say how many each room sleeps" {
  expect why_stopped(unsized_hotel(), Form { guests: "2" })
    == "The room list doesn't say how many each room sleeps."
}
