// Compares the library with a slow, plain model on generated bookings. The model counts in whole
// cents, sorts nothing, and calls none of the library's functions.
import time { Date }
import ./ages { AgePrices, ChildPrice }
import ./booking { Booking, Room, Tax }
import ./guest { Guest }
import ./money { Due, Payment, Percent }
import ./offers { Offer }
import ./plans { Plan, Rivals }
import ./quote { Night, Quote, RoomQuote }
import ./samples { ann, garden, july, leo, one_free_in, room_at, rosa }

data PlainRoom { name: Text, offer: Text?, nights: List<PlainNight>, totals: Totals }

data PlainNight {
  date: Date,
  rate: Int,
  places: List<PlainPlace>,
  before_offer: Int,
  discount: Int?,
  bill: List<Line>,
  totals: Totals,
}

// `extra` is none for a guest who has an included place.
data PlainPlace { name: Text, age: Int, extra: Int? }

data Line { name: Text, cents: Int, due: Due }
data Totals { prepaid: Int, on_arrival: Int, total: Int }

// The price that the guest will outgrow first, or the adult price if they've outgrown them all.
fn cents_at(prices: AgePrices, age: Int) -> Int {
  var cents = prices.adult.units, outgrown_at: Int? = none
  for band in prices.children {
    if age >= band.under { continue }
    if outgrown_at is some(sooner) and sooner < band.under { continue }

    cents = band.price.units
    outgrown_at = band.under
  }

  cents
}

// None means that there's no limit.
fn up_to(count: Int, limit: Int?) -> Int { min(count, limit else count) }

fn share(cents: Int, percent: Percent) -> Int { (cents * percent.units + 500_000) / 1_000_000 }

fn model_dates(stay: Booking, room: Room) -> List<Date> {
  departure = room.departure else stay.departure
  (room.arrival else stay.arrival).through(departure).filter(date => date != departure)
}

fn is_there(stay: Booking, room: Room, guest: Guest, date: Date) -> Bool {
  arrival = guest.arrival else room.arrival else stay.arrival
  departure = guest.departure else room.departure else stay.departure
  arrival <= date < departure
}

// Those who are in the room on this night, each with how many nights they've had before it.
fn model_guests(stay: Booking, room: Room, date: Date) -> List<(Guest, Int)> {
  room.guests
    .filter(guest => is_there(stay, room, guest, date))
    .map(guest => (guest, nights_before(stay, guest.name, date)))
}

// The generated spellings of a name only differ in ASCII case.
fn nights_before(stay: Booking, name: Str, date: Date) -> Int {
  earlier = stay.arrival.through(date).filter(other => other != date)
  stay.rooms.sum(room => {
    listings = room.guests.filter(guest => guest.name.equals_no_case_ascii(name))
    listings.sum(guest => earlier.count(other => is_there(stay, room, guest, other)))
  })
}

// Whether `one` gets an included place before `other`, wherever they're listed.
fn goes_before(room: Room, one: Guest, other: Guest) -> Bool {
  has_adult = room.extra_guest.children.all(band => max(one.age, other.age) >= band.under)
  more = cents_at(room.extra_guest, one.age) - cents_at(room.extra_guest, other.age)
  if room.dearest_first and not has_adult and more != 0 { more > 0 } else { one.age > other.age }
}

// Each guest's line comes after those who are older, or the same age and listed earlier.
fn model_places(room: Room, guests: [Guest]) -> List<PlainPlace> {
  var places = List.filled(guests.size, PlainPlace { name: "", age: 0, extra: none })
  for at, guest in guests {
    earlier_twins = guests[..at].count(other => other.age == guest.age)
    line = guests.count(other => other.age > guest.age) + earlier_twins
    rank = guests.count(other => goes_before(room, other, guest)) + earlier_twins
    extra = if rank < room.included_places {
      none
    } else {
      some(cents_at(room.extra_guest, guest.age))
    }

    places[line] = PlainPlace { name: guest.name, age: guest.age, extra }
  }

  places
}

// What the offer takes off each night's room charge.
fn model_discounts(offer: Offer, room: Room, dates: [Date], full: [Int]) -> List<Int?> {
  var discounts: List<Int?> = List.filled(full.size, none), eligible = List<Int>()
  if offer.rooms is some(names) and not names.has(room.name) { return discounts }

  for night in 0..full.size {
    date = dates[night]
    if offer.deal is :free_night(_) and full[night] == 0 { continue }
    if (offer.first_night else date) <= date <= (offer.last_night else date) {
      eligible.push(night)
    }
  }

  match offer.deal {
    :percent_off(percent) => for night in eligible {
      discounts[night] = share(full[night], percent)
    }
    :free_night(deal) => for _ in 0..up_to(eligible.size / deal.one_in, deal.at_most) {
      var cheapest = 0
      for at, night in eligible {
        if full[night] <= full[eligible[cheapest]] { cheapest = at }
      }

      free = eligible.remove(cheapest)
      discounts[free] = full[free]
    }
  }

  discounts
}

// A night's charges, given what the offer leaves of its room charge.
fn model_bill(stay: Booking, room: Room, there: [(Guest, Int)], left: Int) -> List<Line> {
  var bill: List<Line> = [Line { name: "Room", cents: left, due: room.due }]
  if room.meal_plan is some(plan) {
    cents = there.sum(((guest, _)) => cents_at(plan.prices, guest.age))
    bill.push(Line { name: plan.name, cents, due: plan.due else room.due })
  }

  if stay.service is some(service) {
    cents = share(bill.sum(line => line.cents), service.percent)
    bill.push(Line { name: "Service", cents, due: service.due else room.due })
  }

  for tax in stay.visitor_taxes {
    taxed = there.filter(((_, earlier)) => not (tax.max_nights is some(limit) and earlier >= limit))
    cents = match tax.levy {
      :percent_of_room(percent) => if taxed.is_empty() { 0 } else { share(left, percent) }
      :per_person(prices) => taxed.sum(((guest, _)) => cents_at(prices, guest.age))
    }

    bill.push(Line { name: tax.name, cents, due: tax.due })
  }

  bill
}

fn model_totals(bill: [Line]) -> Totals {
  Totals {
    prepaid: bill.filter(line => line.due == :prepaid).sum(line => line.cents),
    on_arrival: bill.filter(line => line.due == :on_arrival).sum(line => line.cents),
    total: bill.sum(line => line.cents),
  }
}

// Prices the whole room with each offer in turn, and keeps the first that costs the least.
fn model_room(stay: Booking, room: Room) -> PlainRoom {
  there = model_dates(stay, room).map(date => model_guests(stay, room, date))
  var cheapest = model_room_with(stay, room, there, none)
  for offer in stay.offers {
    offered = model_room_with(stay, room, there, offer)
    if offered.totals.total < cheapest.totals.total { cheapest = offered }
  }

  cheapest
}

fn model_room_with(
  stay: Booking,
  room: Room,
  there: [List<(Guest, Int)>],
  offer: Offer?,
) -> PlainRoom {
  dates = model_dates(stay, room)
  places = there.map(guests => model_places(room, guests.map(((guest, _)) => guest)))
  full = List.filled_by(dates.size, night => {
    room.nightly_rates[night].units + places[night].sum(place => place.extra else 0)
  })

  discounts: List<Int?> =
    offer.map(each => model_discounts(each, room, dates, full)) else List.filled(full.size, none)

  nights = List.filled_by(full.size, night => {
    bill = model_bill(stay, room, there[night], full[night] - (discounts[night] else 0))
    PlainNight {
      date: dates[night],
      rate: room.nightly_rates[night].units,
      places: places[night],
      before_offer: full[night],
      discount: discounts[night],
      bill,
      totals: model_totals(bill),
    }
  })

  totals = model_totals(nights.flat_map(night => night.bill))
  PlainRoom { name: room.name, offer: offer?.name, nights, totals }
}

// The next three put what the library returns in the model's terms.
fn plain_room(room: RoomQuote) -> PlainRoom {
  nights = room.nights.map(night => plain_night(night))
  PlainRoom { name: room.name, offer: room.offer, nights, totals: plain_totals(room.payment) }
}

fn plain_night(night: Night) -> PlainNight {
  charges = [some(night.room), night.meals, night.service].filter_map(each => each) + night.taxes
  PlainNight {
    date: night.date,
    rate: night.rate.units,
    places: night.places.map(place => {
      expect place.guest.arrival is none and place.guest.departure is none
      if place.is_included { expect place.extra_charge == 0 }
      extra = if place.is_included { none } else { some(place.extra_charge.units) }
      PlainPlace { name: place.guest.name, age: place.guest.age, extra }
    }),
    before_offer: night.before_offer.units,
    discount: night.discount?.units,
    bill: charges.map(each => Line { name: each.name, cents: each.amount.units, due: each.due }),
    totals: plain_totals(night.payment),
  }
}

fn plain_totals(payment: Payment) -> Totals {
  Totals {
    prepaid: payment.prepaid.units,
    on_arrival: payment.on_arrival.units,
    total: payment.total.units,
  }
}

fn expect_as_modeled(stay: Booking) {
  quoted = Quote.of(stay)
  expected = stay.rooms.map(room => model_room(stay, room))

  expect quoted.rooms.map(room => plain_room(room)) == expected
  expect plain_totals(quoted.payment)
    == model_totals(expected.flat_map(room => room.nights).flat_map(night => night.bill))
}

test "every part of a quote is what the model says" (plan: Plan) {
  expect_as_modeled(plan.booking())
}

test "of offers that are worth nearly the same, the model's is chosen" (rivals: Rivals) {
  expect_as_modeled(rivals.booking())
}

test "the model holds for ages and stays beyond those that are generated" {
  var room = garden([ann, rosa, leo], [100; 120])
  room.extra_guest.children.push(ChildPrice { under: 65, price: 20 })
  stay = Booking {
    arrival: july(1),
    departure: Date { year: 2027, month: 10, day: 29 },
    rooms: [Room { ..room, included_places: 0 }],
    visitor_taxes: [Tax { name: "City tax", levy: :per_person(AgePrices { adult: 2 }) }],
  }

  expect_as_modeled(stay)
  expect_as_modeled(Booking { ..stay, offers: [one_free_in(1)] })
}

test "adding an offer never raises the total of a room or of the stay" (
  plan: Plan,
  rivals: Rivals,
) {
  for stay in [plan.booking(), rivals.booking()] {
    after = Quote.of(stay)
    for added in 0..stay.offers.size {
      before = Quote.of(Booking { ..stay, offers: stay.offers[..added] + stay.offers[added + 1..] })
      expect after.payment.total <= before.payment.total
      for at, room in after.rooms { expect room.payment.total <= before.rooms[at].payment.total }
    }
  }
}

test "the order of the guests and the rooms doesn't change the price" (plan: Plan) {
  stay = plan.booking()
  rooms = stay.rooms.reversed().map(room => Room { ..room, guests: room.guests.reversed() })
  expect Quote.of(Booking { ..stay, rooms }).payment == Quote.of(stay).payment
}

// One more offer can raise either of them, as a test in choice.tests shows.
test "neither what's prepaid nor what's due on arrival is higher than with no offers at all" (
  plan: Plan,
) {
  stay = plan.booking()
  offered = Quote.of(stay).payment
  plain = Quote.of(Booking { ..stay, offers: [] }).payment
  expect offered.prepaid <= plain.prepaid and offered.on_arrival <= plain.on_arrival
}

// The same people on the same nights, all in one room that's taken for the whole booking.
fn in_one_room(stay: Booking) -> Booking {
  guests = stay.rooms.flat_map(room => room.guests.map(guest => Guest {
    ..guest,
    arrival: guest.arrival else room.arrival,
    departure: guest.departure else room.departure,
  }))

  room = Room { ..room_at(List.filled(stay.night_count(), 100)), guests }
  Booking { ..stay, rooms: [room], offers: [] }
}

// What the tax at this position comes to for the whole stay.
fn tax_total(quoted: Quote, at: Int) -> Int {
  quoted.rooms.sum(room => room.nights.sum(night => night.taxes[at].amount.units))
}

// The dates that the quote has each person on, and their age.
fn nights_by_person(quoted: Quote) -> Map<(Text, Int), List<Date>> {
  var people = Map<(Text, Int), List<Date>>()
  for night in quoted.rooms.flat_map(room => room.nights) {
    for place in night.places {
      people.get_or_insert((place.guest.name.lower_ascii(), place.guest.age), []).push(night.date)
    }
  }

  people
}

test "each person has one run of nights, and pays per-person tax for it in whatever rooms" (
  plan: Plan,
) {
  stay = plan.booking()
  quoted = Quote.of(stay)
  people = nights_by_person(quoted)
  for _, dates in people {
    in_order = dates.sorted()
    expect in_order == in_order[0].through(in_order[dates.size - 1])
  }

  together = Quote.of(in_one_room(stay))
  for at, tax in stay.visitor_taxes {
    :per_person(prices) = tax.levy else continue
    owed =
      people.map(((_, age), dates) => { cents_at(prices, age) * up_to(dates.size, tax.max_nights) })

    expect tax_total(quoted, at) == owed.sum() == tax_total(together, at)
  }
}

test "dearest_first raises no room charge, and leaves meals, personal taxes and other rooms alone" (
  plan: Plan,
) {
  var stay = plan.booking()
  for changed in 0..stay.rooms.size {
    stay.rooms[changed].dearest_first = false
    off = Quote.of(stay).rooms
    stay.rooms[changed].dearest_first = true
    on = Quote.of(stay).rooms

    expect on[..changed] == off[..changed] and on[changed + 1..] == off[changed + 1..]
    for index, after in on[changed].nights {
      before = off[changed].nights[index]
      expect after.before_offer <= before.before_offer and after.meals == before.meals
      expect after.places.map(place => place.guest) == before.places.map(place => place.guest)
      for at, tax in stay.visitor_taxes {
        if tax.levy is :per_person(_) { expect after.taxes[at] == before.taxes[at] }
      }
    }
  }
}
