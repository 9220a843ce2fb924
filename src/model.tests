// Compares the search with a slow model, which is written from the spec's words. The model tries
// every way to spend each night, and counts the stranded nights of the whole hotel.
import random
import time
import ./charts { charted, span }
import ./hotel { Headcount, Hotel }
import ./last_night { Change }
import ./offers { Offer }
import ./places { Need }
import ./request { Request }
import ./slip
import ./wishes { Wish }
import ./wording

// The rooms that the party has on each night of its stay.
type Plan = List<List<Size>>

data World {
  chart: List<Text>,
  doors: List<(Size, Size)>,
  wants_pair: Bool,
  wishes: List<List<Size>>,
  tonight: Int,
  arrive: Int,
  depart: Int,
  // The rooms that have each thing that the party asked not to have.
  unwanted: List<List<Size>>,
  // The rooms that have each thing that the party must have, and each that it mustn't.
  required: List<List<Size>> = [],
  ruled_out: List<List<Size>> = [],
  sleeps: List<Headcount> = [],
  guests: Headcount? = none,
}

const chart_nights = 16

fn World.new(seed: u64, doors: [(Size, Size)]) -> World {
  var rng = random.new(seed)
  room_count = if doors.is_empty() { 4 } else { 6 }
  one_taken_in = 3 + rng.below(8)
  var chart = List<Text>(), wishes = List<List<Size>>()
  for _ in 0..room_count {
    var line = ""
    for _ in 0..chart_nights {
      line.add(if rng.below(one_taken_in) == 0 { "#" } else { "." })
    }

    chart.push(line)
  }

  for _ in 0..rng.below(3) { wishes.push([rng.below(room_count), rng.below(room_count)]) }
  arrive = rng.below(4)
  depart = arrive + 1 + rng.below(10)
  World {
    chart,
    doors,
    wants_pair: not doors.is_empty(),
    wishes,
    tonight: rng.below(4),
    arrive,
    depart,
    unwanted: List.filled_by(rng.below(2), _ => [rng.below(room_count), rng.below(room_count)]),
  }
}

// The same hotel and stay, for a party that may have must-haves and may say how large it is.
fn World.with_party(self, seed: u64) -> World {
  var rng = random.new(seed +% 1_000_000)
  count = @chart.size
  World {
    ..self,
    required: List.filled_by(rng.below(3), _ => List.filled_by(count, _ => rng.below(count))),
    ruled_out: List.filled_by(rng.below(2), _ => [rng.below(count)]),
    sleeps: List.filled_by(count, _ => Headcount(1 + rng.below(4))),
    guests: Headcount.of(rng.below(if @wants_pair { 6 } else { 4 })),
  }
}

fn World.beds_in(self, rooms: [Size]) -> Int { rooms.sum(room => Int(@sleeps[room])) }

fn World.is_suitable(self, rooms: [Size]) -> Bool {
  if @guests is some(guests) and @beds_in(rooms) < guests { return false }
  @required.all(having => rooms.any(room => having.has(room)))
    and not @ruled_out.any(having => rooms.any(room => having.has(room)))
}

fn World.is_booked(self, room: Size, night: Int) -> Bool { @chart[room].get(night) == '#' }

fn World.choices(self, night: Int) -> List<List<Size>> {
  var all = List<List<Size>>()
  if @wants_pair {
    for (first, second) in @doors { all.push([first, second]) }
  } else {
    for room in 0..@chart.size { all.push([room]) }
  }

  all.filter(rooms => @is_suitable(rooms) and rooms.all(room => not @is_booked(room, night)))
}

fn changes(plan: Plan) -> Int {
  var count = 0
  for at in 1..plan.size { count += Int(plan[at] != plan[at - 1]) }
  count
}

fn World.plans_within(self, most_changes: Int) -> List<Plan> {
  var plans: List<Plan> = [[]]
  for night in @arrive..@depart {
    var longer = List<Plan>()
    for plan in plans {
      for rooms in @choices(night) { longer.push(plan + [copy rooms]) }
    }

    plans = longer.filter(plan => changes(plan) <= most_changes)
  }

  plans
}

fn World.plans_with_fewest_changes(self) -> List<Plan> {
  for night in @arrive..@depart {
    if @choices(night).is_empty() { return [] }
  }

  var most_changes = 0
  while @plans_within(most_changes).is_empty() { most_changes += 1 }
  @plans_within(most_changes)
}

// Draws each room's nights with the plan booked, and counts the gaps of one night.
fn World.stranded_with(self, plan: Plan) -> Int {
  var count = 0
  for room in 0..@chart.size {
    var line = ""
    for night in min(@tonight, @arrive)..chart_nights + 2 {
      is_ours = plan.get(night - @arrive) is some(rooms) and rooms.has(room)
      line.add(if is_ours or @is_booked(room, night) { "#" } else { "." })
    }

    count += line.split('#').filter(gap => gap == ".").size
  }

  count
}

fn World.score(self, plan: Plan) -> (Int, Int, Int) {
  missed = plan.sum(rooms => @wishes.count(granting => not rooms.any(room => granting.has(room))))
  endured = plan.sum(rooms => @unwanted.count(having => rooms.any(room => having.has(room))))
  spare = if @guests is some(guests) { plan.sum(rooms => @beds_in(rooms) - guests) } else { 0 }
  (missed + endured, @stranded_with(plan) - @stranded_with([]), spare)
}

fn World.hotel(self) -> Hotel { charted(@chart.map(line => line[..]), @doors, @sleeps) }

fn World.as_wishes(self, wanted: [List<Size>], unwanted: [List<Size>]) -> List<Wish> {
  all_rooms = Set.of(List.filled_by(@chart.size, room => Size(room)))
  to_avoid = unwanted.map(having => Wish {
    name: "avoided",
    rooms: all_rooms.difference(Set.of(having)),
    is_to_avoid: true,
  })

  wanted.map(rooms => Wish { name: "wanted", rooms: Set.of(rooms) }) + to_avoid
}

fn World.request(self) -> Request {
  Request {
    stay: span(@arrive, @depart),
    need: Need {
      arrangement: if @wants_pair { :connecting } else { :one_room },
      must_haves: @as_wishes(@required, @ruled_out),
      guests: @guests,
    },
    wishes: @as_wishes(@wishes, @unwanted),
    tonight: @tonight,
  }
}

fn World.search(self) -> List<Offer> {
  offers.find(@hotel(), @request()) catch full {
    expect @choices(full.night).is_empty()
    for night in @arrive..full.night { expect not @choices(night).is_empty() }
    []
  }
}

// What the Lacks column has to say.
fn World.lacks(self, plan: Plan) -> Text {
  wanted = @wishes.map(
    granting => ("wanted", plan.count(rooms => not rooms.any(room => granting.has(room))))
  )
  avoided =
    @unwanted.map(having => ("avoided", plan.count(rooms => rooms.any(room => having.has(room)))))
  (wanted + avoided)
    .filter(((_, count)) => count > 0)
    .map(((name, count)) => if count == plan.size { "{name}" } else { "{name} ({count})" })
    .join(", ")
}

// Reads the Strands column back.
fn strands_shown(offer: Offer) -> Int? {
  match wording.stranded(offer).words().list() {
    ["none"] => 0
    ["fills", count] => -(try count.to_int())
    [count, "night" | "nights"] => count.to_int()
    else => none
  }
}

fn World.plan_of(self, offer: Offer) -> Plan {
  var plan: Plan = []
  for leg in offer.legs {
    expect leg.span.from == @arrive + plan.size
    for _ in leg.span.from..leg.span.to { plan.push(copy leg.place) }
  }

  plan
}

// Reads the printed slip back, as the booking system would be given it.
fn World.printed_plan(self, offer: Offer) -> Plan {
  var plan = List.filled(@depart - @arrive, List<Size>())
  for line in slip.text(@hotel(), offer.legs).lines()[1..] {
    [room, arrive, depart, _] = line.words().list() else panic("a line has four columns")
    for night in day_number(arrive)..day_number(depart) {
      plan[night - @arrive].push(Size(room[0] - 'A'))
    }
  }

  plan.map(rooms => rooms.sorted())
}

fn day_number(date: Str) -> Int {
  (time.Date.parse(date) else panic("it's a date")).day_number()
}

// All that's shown or printed of the offer is true of the plan.
fn World.check_offer(self, offer: Offer, plan: Plan) {
  expect offer.room_changes() == changes(plan)
  expect (offer.score.missed, offer.score.stranded, offer.score.spare) == @score(plan)
  expect @printed_plan(offer) == plan
  expect wording.lacks(@request(), offer) == @lacks(plan)
  expect strands_shown(offer) == @score(plan).1
}

// Returns the model's plans and the plans that were offered.
fn World.check_offers(self) -> (List<Plan>, List<Plan>) {
  allowed = @plans_with_fewest_changes()
  found = @search()
  offered = found.map(offer => @plan_of(offer))
  for at, plan in offered {
    expect allowed.has(plan)
    @check_offer(found[at], plan)
  }

  expect offered.map(plan => (@score(plan), copy plan[0])).is_sorted()
  expect offered.map(plan => plan[0]).sorted()
    == Set.of(allowed.map(plan => plan[0])).keys().sorted()
  (allowed, offered)
}

fn World.check_offers_are_the_best(self) {
  (allowed, offered) = @check_offers()
  for plan in offered {
    rivals = allowed.filter(rival => rival[0] == plan[0])
    expect rivals.map(rival => @score(rival)).min() == @score(plan)
  }
}

// No doors, for a search for one room, then rooms in pairs, and then rooms that have several doors.
const door_plans: List<List<(Size, Size)>> = [
  [],
  [(0, 1), (2, 3), (4, 5)],
  [(0, 1), (1, 2), (2, 3), (3, 5), (4, 5)],
]

test "offers of one room or of connecting rooms agree with the model" {
  doors = door_plans[each(0..door_plans.size)]
  for seed in u64(0)..1500 { World(seed, doors).check_offers_are_the_best() }
}

test "offers for a party with must-haves or guests agree with the model" {
  doors = door_plans[each(0..door_plans.size)]
  for seed in u64(0)..1500 {
    World(seed, doors).with_party(seed).check_offers_are_the_best()
  }
}

// Each room is taken only near one end of a long stay, so a move has many mornings to choose from,
// and few of them are close to any reservation.
fn World.with_quiet_middle(self, seed: u64) -> World {
  var rng = random.new(seed +% 2_000_000)
  chart = List.filled_by(@chart.size, _ => {
    night = if rng.below(2) == 0 { rng.below(3) } else { 9 + rng.below(3) }
    "{".".repeat(night)}#"
  })

  World { ..self, chart, arrive: 0, depart: 12 }
}

test "offers agree with the model when a move could be on any of many mornings" {
  doors = door_plans[each(0..door_plans.size)]
  for seed in u64(0)..300 {
    World(seed, doors).with_party(seed).with_quiet_middle(seed).check_offers_are_the_best()
  }
}

// Every room sleeps one guest, so saying that there's one only brings in the spare places.
test "saving a spare place never costs a wish or strands a night" {
  doors = door_plans[each(0..door_plans.size)]
  for seed in u64(0)..1500 {
    busy = World(seed, doors).with_party(seed)
    for world in [copy busy, busy.with_quiet_middle(seed)] {
      expect World { ..world, guests: 1 }.costs_by_first_place()
        == World { ..world, guests: none }.costs_by_first_place()
    }
  }
}

fn World.costs_by_first_place(self) -> Map<List<Size>, (Int, Int)> {
  Map.of(@search(), offer => (copy offer.legs[0].place, (offer.score.missed, offer.score.stranded)))
}

// The fixed seeds above never change, and have doors only in a row. Here any rooms may connect, and
// `stet test --for` goes on to new hotels.
test "offers agree with the model wherever the doors are" (seed: u64) {
  var rng = random.new(seed)
  for _ in 0..5 {
    var doors = List<(Size, Size)>()
    for first in 0..6 {
      for second in first + 1..6 {
        if rng.below(4) == 0 { doors.push((first, second)) }
      }
    }

    world = World(u64(rng.below(1 << 40)), doors)
    world.check_offers_are_the_best()
    world.with_party(u64(rng.below(1 << 40))).check_offers_are_the_best()
  }
}

// Repeats the last night's rooms or drops them, for as long as the model would allow the result.
// Returns the plan that was refused, unless the chart ran out first.
fn World.check_changes(self, offer: Offer, change: Change) -> Plan? {
  plan = @plan_of(offer)
  wanted: Plan = match change {
    :add => plan + [copy plan[plan.size - 1]]
    :take_off => plan[..plan.size - 1]
  }

  world = World { ..self, depart: @arrive + wanted.size }
  if world.depart > chart_nights { return none }
  legs = last_night.changed(offer.legs, change)
  expect (legs is none) == wanted.is_empty()
  new_legs = legs else return wanted
  found = offers.with_legs(@hotel(), world.request(), new_legs)
  expect (found is not none) == world.plans_with_fewest_changes().has(wanted)
  changed = found else return wanted
  expect world.plan_of(changed) == wanted
  world.check_offer(changed, wanted)
  world.check_changes(changed, change)
}

test "adding and taking off nights agree with the model" {
  doors = door_plans[each(0..door_plans.size)]
  var taken = 0, needless_moves = 0, single_nights = 0
  for seed in u64(0)..200 {
    world = if seed % 2 == 0 { World(seed, doors) } else { World(seed, doors).with_party(seed) }
    for offer in world.search() {
      taken += Int(world.check_changes(offer, :add) is not none)
      refused = world.check_changes(offer, :take_off) else panic("a stay can't shrink forever")
      if refused.is_empty() { single_nights += 1 } else { needless_moves += 1 }
    }
  }

  expect taken >= 20 and needless_moves >= 20 and single_nights >= 20
}
