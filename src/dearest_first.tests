// Rooms that give their included places to the dearest guests.
import ./ages { AgePrices, ChildPrice, Guest }
import ./booking { Booking, MealPlan, Room, Service, Tax }
import ./money { Money }
import ./quote { Night, Quote }
import ./samples { by_age, fourth_night_free, july, stay_in }

const ann = Guest { name: "Ann", age: 41 }
const ben = Guest { name: "Ben", age: 39 }
const leo = Guest { name: "Leo", age: 9 }
const zoe = Guest { name: "Zoe", age: 5 }
const mia = Guest { name: "Mia", age: 1 }
const eva = Guest { name: "Eva", age: 1 }

fn with_cot_at(cot: Money) -> AgePrices {
  AgePrices {
    adult: 30,
    children: [ChildPrice { under: 12, price: 10 }, ChildPrice { under: 3, price: cot }],
  }
}

// It leaves `dearest_first` out.
fn plain_room(name: Str, rate: Money, guests: [Guest]) -> Room {
  nightly_rates = List.filled(4, rate)
  Room { name, nightly_rates, included_places: 2, extra_guest: with_cot_at(25), guests }
}

fn garden(guests: [Guest], included_places: Int = 2, cot: Money = 25) -> Room {
  Room {
    ..plain_room("Garden", 100, guests),
    included_places,
    extra_guest: with_cot_at(cot),
    dearest_first: true,
  }
}

// The night's guests, and what they pay extra.
fn places_on(night: Night) -> Text {
  night.places
    .map(place => {
      if place.is_included { place.guest.name } else { "{place.guest.name} {place.extra_charge}" }
    })
    .join(", ")
}

// Expects each night of a stay in this room to have these places.
fn expect_quote(room: Room, places: Str, total: Money) {
  quote = Quote.of(stay_in([room]))
  expect quote.rooms[0].nights.map(night => places_on(night)) == [places, places, places, places]
  expect quote.payment.total == total
}

test "a baby keeps her place from a cheaper child, who's still listed above her" {
  expect_quote(garden([mia, leo, ann]), "Ann, Leo 10.00, Mia", 440)
}

test "a 15-year-old who's too old for the children's prices keeps his place from a dearer baby" {
  room = Room {
    ..garden([ann, Guest { name: "Sam", age: 15 }, mia], cot: 35),
    nightly_rates: [100],
  }

  quote = Quote.of(stay_in([room]))
  expect places_on(quote.rooms[0].nights[0]) == "Ann, Sam, Mia 35.00" and quote.payment.total == 135
}

test "the older child is included if the setting is false or left out" {
  expect_quote(Room { ..garden([mia, leo, ann]), dearest_first: false }, "Ann, Leo, Mia 25.00", 500)
  expect_quote(plain_room("Garden", 100, [mia, leo, ann]), "Ann, Leo, Mia 25.00", 500)
}

test "each further place goes to the next dearest guest" {
  family = [ann, ben, leo, mia]
  expect_quote(garden(family, 0), "Ann 30.00, Ben 30.00, Leo 10.00, Mia 25.00", 780)
  expect_quote(garden(family, 2), "Ann, Ben, Leo 10.00, Mia 25.00", 540)
  expect_quote(garden(family, 3), "Ann, Ben, Leo 10.00, Mia", 440)
  expect_quote(garden(family, 5), "Ann, Ben, Leo, Mia", 400)
}

test "at the same price the older is included, and at the same age the first listed" {
  expect_quote(garden([ann, zoe, leo]), "Ann, Leo, Zoe 10.00", 440)
  expect_quote(garden([ann, eva, mia]), "Ann, Eva, Mia 25.00", 500)
  expect_quote(garden([mia, leo, ann], cot: 10), "Ann, Leo, Mia 10.00", 440)
}

test "adults fill the places first, even if a cot costs more than they do" {
  expect_quote(garden([mia, ann], 1, cot: 35), "Ann, Mia 35.00", 540)
  expect_quote(garden([mia, leo, ben, ann], 2, cot: 35), "Ann, Ben, Leo 10.00, Mia 35.00", 580)
  expect_quote(garden([mia, leo, ben, ann], 3, cot: 35), "Ann, Ben, Leo 10.00, Mia", 440)
}

test "an adult is anyone who's too old for the room's children's prices" {
  expect_quote(garden([mia, Guest { name: "Sam", age: 12 }], 1, cot: 35), "Sam, Mia 35.00", 540)
  expect_quote(garden([mia, Guest { name: "Sam", age: 11 }], 1, cot: 35), "Sam 10.00, Mia", 440)
}

test "a child who pays the adult price is still a child" {
  children: List<ChildPrice> = [
    ChildPrice { under: 12, price: 30 },
    ChildPrice { under: 3, price: 35 },
  ]
  room = Room { ..garden([ann, leo, mia]), extra_guest: AgePrices { adult: 30, children } }
  expect_quote(room, "Ann, Leo 30.00, Mia", 520)
}

test "the places are filled afresh as guests come and go" {
  visitor = Guest { ..ben, arrival: july(2), departure: july(4) }
  quote = Quote.of(stay_in([garden([ann, leo, mia, visitor])]))
  expect quote.rooms[0].nights.map(night => night.payment.total) == [110, 135, 135, 110]
  expect quote.payment.total == 490
}

test "a different night may be the free one" {
  guests = [ann, leo, Guest { ..mia, departure: july(2) }]
  room = Room { ..garden(guests), nightly_rates: [80, 100, 100, 100] }
  var stay = Booking { ..stay_in([room]), offers: [fourth_night_free()] }

  on = Quote.of(stay)
  expect on.rooms[0].nights.map(night => night.before_offer) == [90, 100, 100, 100]
  expect on.rooms[0].nights.map(night => night.room.amount) == [0, 100, 100, 100]
  expect on.payment.total == 300

  stay.rooms[0].dearest_first = false
  off = Quote.of(stay)
  expect off.rooms[0].nights.map(night => night.room.amount) == [105, 100, 100, 0]
  expect off.payment.total == 305
}

test "meals and taxes don't decide who's included, and service follows the room charge" {
  breakfast = MealPlan { name: "Breakfast", prices: by_age(20, 18) }
  quote = Quote.of(Booking {
    ..stay_in([Room { ..garden([ann, leo, mia]), meal_plan: breakfast }]),
    service: Service { percent: 10 },
    visitor_taxes: [Tax { name: "City tax", levy: :per_person(AgePrices { adult: 2 }) }],
  })

  for night in quote.rooms[0].nights {
    expect places_on(night) == "Ann, Leo 10.00, Mia" and night.room.amount == 110
    expect night.other_charges().map(charge => charge.amount) == [38, 14.80, 6]
  }

  payment = quote.payment
  expect (payment.prepaid, payment.on_arrival, payment.total) == (651.20, 24, 675.20)
}

test "each room has its own setting" {
  quote = Quote.of(stay_in([garden([ann, leo, mia]), plain_room("Attic", 80, [ben, zoe, eva])]))
  expect quote.rooms.map(room => room.payment.total) == [440, 420]
  expect quote.payment.total == 860
}
