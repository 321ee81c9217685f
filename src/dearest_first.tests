// Rooms that give their included places to the dearest guests.
import ./ages { AgePrices, ChildPrice }
import ./booking { Booking, MealPlan, Room, Service, Tax }
import ./guest { Guest }
import ./money { Money }
import ./quote { Quote }
import ./samples {
  amounts, ann, ben, by_age, eva, fourth_night_free, garden, july, leo, mia, places_in, stay_in,
  zoe,
}

// The Garden, with a price for children under 3. It leaves `dearest_first` out.
fn room_with_cot(guests: [Guest], cot: Money = 25) -> Room {
  var room = garden(guests)
  room.extra_guest.children.push(ChildPrice { under: 3, price: cot })
  room
}

fn dearest(guests: [Guest], included_places: Int = 2, cot: Money = 25) -> Room {
  Room { ..room_with_cot(guests, cot), included_places, dearest_first: true }
}

// Expects each night of a stay in this room to have these places.
fn expect_quote(room: Room, places: Str, total: Money) {
  quote = Quote.of(stay_in([room]))
  expect places_in(quote.rooms[0]) == [places, places, places, places]
  expect quote.payment.total == total
}

test "a baby keeps her place from a cheaper child, who's still listed above her" {
  expect_quote(dearest([mia, leo, ann]), "Ann, Leo 10.00, Mia", 440)
}

test "a 15-year-old who's too old for the children's prices keeps his place from a dearer baby" {
  room = Room {
    ..dearest([ann, Guest { name: "Sam", age: 15 }, mia], cot: 35),
    nightly_rates: [100],
  }

  quote = Quote.of(stay_in([room]))
  expect places_in(quote.rooms[0]) == ["Ann, Sam, Mia 35.00"] and quote.payment.total == 135
}

test "the older child is included if the setting is false or left out" {
  room = room_with_cot([mia, leo, ann])
  expect_quote(Room { ..room, dearest_first: false }, "Ann, Leo, Mia 25.00", 500)
  expect_quote(room, "Ann, Leo, Mia 25.00", 500)
}

test "each further place goes to the next dearest guest" {
  family = [ann, ben, leo, mia]
  expect_quote(dearest(family, 0), "Ann 30.00, Ben 30.00, Leo 10.00, Mia 25.00", 780)
  expect_quote(dearest(family, 2), "Ann, Ben, Leo 10.00, Mia 25.00", 540)
  expect_quote(dearest(family, 3), "Ann, Ben, Leo 10.00, Mia", 440)
  expect_quote(dearest(family, 5), "Ann, Ben, Leo, Mia", 400)
}

test "at the same price the older is included, and at the same age the first listed" {
  expect_quote(dearest([ann, zoe, leo]), "Ann, Leo, Zoe 10.00", 440)
  expect_quote(dearest([ann, eva, mia]), "Ann, Eva, Mia 25.00", 500)
  expect_quote(dearest([mia, leo, ann], cot: 10), "Ann, Leo, Mia 10.00", 440)
}

test "adults fill the places first, even if a cot costs more than they do" {
  expect_quote(dearest([mia, ann], 1, cot: 35), "Ann, Mia 35.00", 540)
  expect_quote(dearest([mia, leo, ben, ann], 2, cot: 35), "Ann, Ben, Leo 10.00, Mia 35.00", 580)
  expect_quote(dearest([mia, leo, ben, ann], 3, cot: 35), "Ann, Ben, Leo 10.00, Mia", 440)
}

test "an adult is anyone who's too old for the room's children's prices" {
  expect_quote(dearest([mia, Guest { name: "Sam", age: 12 }], 1, cot: 35), "Sam, Mia 35.00", 540)
  expect_quote(dearest([mia, Guest { name: "Sam", age: 11 }], 1, cot: 35), "Sam 10.00, Mia", 440)
}

test "a child who pays the adult price is still a child" {
  children: List<ChildPrice> = [
    ChildPrice { under: 12, price: 30 },
    ChildPrice { under: 3, price: 35 },
  ]
  room = Room { ..dearest([ann, leo, mia]), extra_guest: AgePrices { adult: 30, children } }
  expect_quote(room, "Ann, Leo 30.00, Mia", 520)
}

test "the places are filled afresh as guests come and go" {
  visitor = Guest { ..ben, arrival: july(2), departure: july(4) }
  quote = Quote.of(stay_in([dearest([ann, leo, mia, visitor])]))
  expect quote.rooms[0].nights.map(night => night.payment.total) == [110, 135, 135, 110]
  expect quote.payment.total == 490
}

test "a different night may be the free one" {
  guests = [ann, leo, Guest { ..mia, departure: july(2) }]
  room = Room { ..dearest(guests), nightly_rates: [80, 100, 100, 100] }
  var stay = Booking { ..stay_in([room]), offers: [fourth_night_free()] }

  on = Quote.of(stay)
  expect on.rooms[0].nights.map(night => night.before_offer) == [90, 100, 100, 100]
  expect on.rooms[0].nights.map(night => night.room.amount) == [0, 100, 100, 100]
  expect on.payment.total == 300

  stay.rooms[0].dearest_first = false
  off = Quote.of(stay)
  expect off.rooms[0].nights.map(night => night.room.amount) == [105, 100, 100, 0]
  expect off.payment.total == 305
}

test "the total may rise, if a night that bears no tax becomes the free one" {
  room = room_with_cot([ann, leo, Guest { ..mia, arrival: july(2) }], cot: 12)
  var stay = Booking {
    ..stay_in([Room { ..room, nightly_rates: [100, 110, 110, 89] }]),
    offers: [fourth_night_free()],
    visitor_taxes: [Tax { name: "City tax", levy: :percent_of_room(10), max_nights: 2 }],
  }

  expect amounts(Quote.of(stay)) == (345, 24.40, 369.40)

  stay.rooms[0].dearest_first = true
  on = Quote.of(stay)
  expect on.rooms[0].nights.map(night => night.discount) == [none, none, none, 99]
  expect amounts(on) == (340, 34, 374)
}

test "meals and taxes don't decide who's included, and service follows the room charge" {
  breakfast = MealPlan { name: "Breakfast", prices: by_age(20, 18) }
  quote = Quote.of(Booking {
    ..stay_in([Room { ..dearest([ann, leo, mia]), meal_plan: breakfast }]),
    service: Service { percent: 10 },
    visitor_taxes: [Tax { name: "City tax", levy: :per_person(AgePrices { adult: 2 }) }],
  })

  expect places_in(quote.rooms[0]) == List.filled<Text>(4, "Ann, Leo 10.00, Mia")
  for night in quote.rooms[0].nights {
    expect night.room.amount == 110
    expect night.other_charges().map(charge => charge.amount) == [38, 14.80, 6]
  }

  expect amounts(quote) == (651.20, 24, 675.20)
}

test "each room has its own setting" {
  attic = Room { ..room_with_cot([ben, zoe, eva]), name: "Attic", nightly_rates: [80, 80, 80, 80] }
  quote = Quote.of(stay_in([dearest([ann, leo, mia]), attic]))
  expect quote.rooms.map(room => room.payment.total) == [440, 420]
  expect quote.payment.total == 860
}
