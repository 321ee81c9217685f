import ./booking { MealPlan, Service, Tax }
import ./samples {
  amounts, ann, ben, breakfast, by_age, family_room, fourth_night_free, garden, guests_aged, july,
  one_free_in, percent_off, room_at, stay_in,
}

test "each room and night is listed, and they add up" {
  attic = Room { ..room_at([70, 80.50], "Attic"), due: :on_arrival }
  quote = Quote.of(stay_in([room_at([100, 120]), attic]))

  expect quote.rooms.map(room => room.name) == ["Garden", "Attic"]
  expect quote.rooms[1].nights.map(night => night.date) == [july(1), july(2)]
  expect quote.rooms[1].nights.map(night => night.payment.total) == [70, 80.50]
  expect quote.rooms.map(room => room.payment.total) == [220, 150.50]
  expect amounts(quote) == (220, 150.50, 370.50)
}

test "a stay runs over a leap day" {
  arrival = Date { year: 2028, month: 2, day: 28 }
  departure = Date { year: 2028, month: 3, day: 2 }
  quote = Quote.of(Booking { arrival, departure, rooms: [room_at([1, 2, 3])] })
  expect quote.rooms[0].nights.map(night => "{night.date}")
    == ["2028-02-28", "2028-02-29", "2028-03-01"]
}

test "the largest total is quoted, and a hundredth more is refused" {
  suite = room_at([92_233_720_368_547_758])
  expect Quote.of(stay_in([suite, room_at([0.07], "Attic")])).payment.total.units == Int.max_value()
  expect Quote.of(stay_in([suite, room_at([0.08], "Attic")])) fails :too_large
}

test "extra guests are charged on every night" {
  nights = Quote.of(stay_in([family_room([100, 120])])).rooms[0].nights
  expect nights.map(night => night.places.size) == [4, 4]
  expect nights.map(night => night.room.amount) == [120, 140]
}

test "meals are charged for every guest by age, and may be due apart from the room" {
  room = Room { ..family_room([100, 120]), meal_plan: MealPlan { ..breakfast(), due: :on_arrival } }
  quote = Quote.of(stay_in([room]))
  expect quote.rooms[0].nights[1].meals
    == Charge { name: "Breakfast", amount: 35, due: :on_arrival }
  expect (quote.payment.prepaid, quote.payment.on_arrival) == (260, 70)
}

test "a free night removes the rate and the extra-guest charges, and leaves the meals" {
  room = Room { ..family_room([120, 90, 150, 130]), meal_plan: breakfast() }
  quote = Quote.of(Booking { ..stay_in([room]), offers: [fourth_night_free()] })
  expect quote.rooms[0].offer == "Fourth night free"
  expect quote.rooms[0].nights.map(night => night.discount) == [none, 110, none, none]
  expect quote.rooms[0].nights.map(night => night.payment.total) == [175, 35, 205, 185]
}

test "each room earns its own free night" {
  rooms = [room_at([120, 90, 150, 130]), room_at([80, 80, 70, 80], "Attic")]
  quote = Quote.of(Booking { ..stay_in(rooms), offers: [fourth_night_free()] })
  expect quote.rooms.map(room => room.payment.total) == [400, 240]
}

test "an offer whose dates miss the stay doesn't apply, and isn't a mistake" {
  last_year = Offer {
    ..fourth_night_free(),
    first_night: Date { year: 2026, month: 7, day: 1 },
    last_night: Date { year: 2026, month: 7, day: 31 },
  }

  quote = Quote.of(Booking { ..stay_in([garden([ann])]), offers: [last_year] })
  expect quote.payment.total == 400 and quote.rooms[0].offer is none
}

test "rooms whose names differ only in case are two rooms, and an offer may be for one" {
  rooms = [garden([ann], [100]), Room { ..garden([ben], [100]), name: "garden" }]
  sale = Offer { ..percent_off("Sale", 10), rooms: Set.of<Text>(["garden"]) }
  quote = Quote.of(Booking { ..stay_in(rooms), offers: [sale] })
  expect quote.rooms.map(room => room.offer) == [none, "Sale"] and quote.payment.total == 190
}

test "two rooms for two nights don't make a fourth night" {
  rooms = [room_at([100, 100]), room_at([100, 100], "Attic")]
  expect Quote.of(Booking { ..stay_in(rooms), offers: [fourth_night_free()] }).payment.total == 400
}

test "service is charged on what the offer leaves, and on meals" {
  room = Room { ..family_room([120, 90, 150, 130]), meal_plan: breakfast() }
  service = Service { percent: 12.5, due: :on_arrival }
  quote = Quote.of(Booking { ..stay_in([room]), offers: [fourth_night_free()], service })
  expect quote.rooms[0].nights.map(night => night.service?.amount) == [21.88, 4.38, 25.63, 23.13]
  expect (quote.payment.prepaid, quote.payment.on_arrival) == (600, 75.02)
}

// What the tax comes to on each of four nights, of which the second is free.
fn nightly_tax(tax: Tax) -> List<Money> {
  stay = stay_in([family_room([120, 90, 150, 130])])
  quote = Quote.of(Booking { ..stay, offers: [fourth_night_free()], visitor_taxes: [tax] })
  expect quote.payment.prepaid == 460
  quote.rooms[0].nights.map(night => night.payment.on_arrival)
}

test "a per-person tax is charged by age, on a free night too" {
  expect nightly_tax(Tax { name: "City tax", levy: :per_person(by_age(3, 1)) }) == [7, 7, 7, 7]
}

test "a percentage tax is charged on what the offer leaves" {
  expect nightly_tax(Tax { name: "Bed tax", levy: :percent_of_room(5) }) == [7, 0, 8.50, 7.50]
}

test "a tax may stop after some nights, and a free night is one of them" {
  expect nightly_tax(Tax { name: "City tax", levy: :per_person(by_age(3, 1)), max_nights: 3 })
    == [7, 7, 7, 0]
}

test "if every night is free and no night is taxed, just the meals and their service are left" {
  meal_plan = MealPlan { name: "Breakfast", prices: AgePrices { adult: 12 } }
  quote = Quote.of(Booking {
    ..stay_in([Room { ..garden([ann], [100, 100]), meal_plan }]),
    offers: [one_free_in(1)],
    service: Service { percent: 10 },
    visitor_taxes: [
      Tax { name: "Bed tax", levy: :percent_of_room(5) },
      Tax { name: "City tax", levy: :per_person(AgePrices { adult: 2 }), max_nights: 0 },
    ],
  })

  nights = quote.rooms[0].nights
  expect nights.map(night => night.discount) == [100, 100]
  expect nights.map(night => night.taxes.map(tax => tax.amount)) == [[0, 0], [0, 0]]
  expect amounts(quote) == (26.40, 0, 26.40)
}

test "a room that's paid on arrival needs no prepayment for its meals or service" {
  room = Room { ..family_room([100]), meal_plan: breakfast(), due: :on_arrival }
  quote = Quote.of(Booking { ..stay_in([room]), service: Service { percent: 10 } })
  expect (quote.payment.prepaid, quote.payment.on_arrival) == (0, 170.50)
}

test "a night that costs nothing doesn't use up the free night" {
  stay = Booking { ..stay_in([room_at([90, 0, 80, 90, 90])]), offers: [fourth_night_free()] }
  quote = Quote.of(stay)
  expect quote.rooms[0].nights.map(night => night.discount) == [none, none, 80, none, none]
  expect quote.payment.total == 270
}

test "a night that costs nothing doesn't count toward a free night" {
  stay = Booking { ..stay_in([room_at([90, 0, 90, 90])]), offers: [fourth_night_free()] }
  quote = Quote.of(stay)
  expect quote.rooms[0].offer is none and amounts(quote) == (270, 0, 270)
}

test "a night with no rate is eligible if an extra guest pays for it" {
  room = Room {
    ..room_at([90, 0, 90, 90]),
    guests: guests_aged([40, 40, 40]),
    extra_guest: AgePrices { adult: 30 },
  }

  quote = Quote.of(Booking { ..stay_in([room]), offers: [fourth_night_free()] })
  expect quote.rooms[0].nights.map(night => night.before_offer) == [120, 30, 120, 120]
  expect quote.rooms[0].nights.map(night => night.discount) == [none, 30, none, none]
  expect quote.payment.total == 360
}

test "a percentage offer is still listed on a night that costs nothing" {
  stay = Booking { ..stay_in([room_at([90, 0])]), offers: [percent_off("Sale", 10)] }
  expect Quote.of(stay).rooms[0].nights.map(night => night.discount) == [9, 0]
}

test "a tax may have a percentage and a per-person part under one name" {
  taxes: List<Tax> = [
    Tax { name: "City tax", levy: :percent_of_room(10) },
    Tax { name: "City tax", levy: :per_person(AgePrices { adult: 2 }) },
  ]

  quote = Quote.of(Booking { ..stay_in([room_at([100])]), visitor_taxes: taxes })
  expect quote.rooms[0].offer is none and amounts(quote) == (100, 12, 112)
}
