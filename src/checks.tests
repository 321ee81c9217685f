import ./quote { Quote }
import ./samples {
  amounts, ann, ben, breakfast, expect_refused, fourth_night_free, garden, july, percent_off,
  room_at, stay_in,
}

test "the departure has to be after the arrival" {
  booking = Booking { arrival: july(5), departure: july(each(4, 5)), rooms: [room_at([])] }
  expect booking.validate() fails Problem.no_nights(_, _)
}

test "a booking needs a room" {
  expect Booking { arrival: july(1), departure: july(2), rooms: [] }.validate() fails :no_rooms
}

test "rooms have different names" {
  expect stay_in([room_at([90]), room_at([80])]).validate() fails :room_listed_twice("Garden")
}

test "every room has one rate for each night" {
  garden = room_at([90, 90])
  expect stay_in([garden, room_at([80], "Attic")]).validate() fails :wrong_rate_count("Attic", 1, 2)
  expect stay_in([garden, room_at([80, 80, 80], "Attic")]).validate() fails :wrong_rate_count(
    "Attic",
    3,
    2,
  )
}

test "a room needs a guest" {
  expect stay_in([Room { ..room_at([90]), guests: [] }]).validate() fails :no_guests("Garden")
}

test "a guest can't be in two rooms, however their name is typed" {
  name = each("Zoë", " ZOË", "zoë\t", "Zoe\u{308}")
  garden = Room { ..room_at([90]), guests: [Guest { name: "Zoë", age: 9 }] }
  attic = Room { ..room_at([80], "Attic"), guests: [Guest { name, age: 9 }] }
  expect stay_in([garden, attic]).validate() fails :guest_listed_twice(_)
}

test "any two places in a party can't go to one name, even at different ages" {
  first = each(0..6)
  second = each(0..6)
  var rooms = ["Garden", "Attic", "Lodge"].map(name => Room {
    ..room_at([90], name),
    guests: [
      Guest { name: "Parent in {name}", age: 40 },
      Guest { name: "Child in {name}", age: 9 },
    ],
  })

  rooms[first / 2].guests[first % 2].name = "Ann"
  rooms[second / 2].guests[second % 2].name = "Ann"
  if first == second {
    expect stay_in(rooms).validate() succeeds
  } else {
    expect stay_in(rooms).validate() fails :guest_listed_twice("Ann")
  }
}

test "guests whose names are only alike are different people" {
  guests = ["Zoë", "Zoe", "Zoë Jr", "Zo ë", "Zoë\u{200e}"].map(name => Guest { name, age: 9 })
  expect stay_in([Room { ..room_at([90]), guests }]).validate() succeeds
}

test "a year of birth in one of a person's listings is named, though their ages differ too" {
  ages = each((9, 2018), (2018, 9))
  spells: List<Guest> = [
    Guest { name: "Leo", age: ages.0, departure: july(2) },
    Guest { name: "Leo", age: ages.1, arrival: july(2) },
  ]

  stay = stay_in([Room { ..room_at([90, 90]), guests: spells }])
  expect stay.validate() fails :guest_too_old("Leo", "Garden", 2018)
}

test "an offer can't name a room that isn't booked" {
  offer = Offer { ..fourth_night_free(), rooms: Set.of<Text>(["Garden", "Gardn"]) }
  expect Booking { ..stay_in([room_at([90])]), offers: [offer] }.validate() fails :unknown_room(
    "Fourth night free",
    "Gardn",
  )
}

test "an offer's list of rooms can't be empty" {
  lost = Offer { ..fourth_night_free(), name: "Early bird", rooms: Set<Text>() }
  stay = Booking { ..stay_in([room_at([90])]), offers: [fourth_night_free(), lost] }
  expect stay.validate() fails :offer_for_no_rooms("Early bird")
}

type TaxName = Int where 0 <= it <= 2

test "taxes are refused just when two have the same name and kind of levy" (
  drawn: List<(TaxName, Tax)>,
) {
  taxes =
    drawn.map(((name, tax)) => Tax { ..tax, name: ["City tax", "city tax", "City tax "][name] })
  is_repeated = taxes.any(tax => {
    namesakes = taxes.filter(other => other.name == tax.name)
    percentages = namesakes.count(other => other.levy is :percent_of_room(_))
    percentages > 1 or namesakes.size - percentages > 1
  })

  stay = Booking { ..stay_in([room_at([90])]), visitor_taxes: taxes }
  if is_repeated {
    expect stay.validate() fails :tax_listed_twice(_)
  } else {
    expect stay.validate() succeeds
  }
}

type Named = room | guest | meal_plan | offer | tax

// A booking with two of each thing, in which the one at this position has this name.
fn stay_naming(thing: Named, at: Int, name: Str) -> Booking {
  var stay = Booking {
    ..stay_in(["Garden", "Attic"].map(room => Room {
      ..room_at([90], room),
      meal_plan: breakfast(),
    })),
    offers: ["Sale", "Early bird"].map(offer => percent_off(offer, 10)),
    visitor_taxes: ["City tax", "Bed tax"].map(tax => Tax { name: tax, levy: :percent_of_room(5) }),
  }

  match thing {
    :room => stay.rooms[at].name = name
    :guest => stay.rooms[at].guests.push(Guest { name, age: 30 })
    :meal_plan => stay.rooms[at].meal_plan = MealPlan { ..breakfast(), name }
    :offer => stay.offers[at].name = name
    :tax => stay.visitor_taxes[at].name = name
  }

  stay
}

test "no name may be empty, or only white space and other characters that can't be seen" {
  thing = each(Named.all)
  at = each(0, 1)
  blank = each(
    "",
    "  ",
    "\t\r\n",
    "\u{b}\u{85}",
    "\u{a0}",
    "\u{2003}\u{2028}\u{3000}",
    "\u{200b}",
    "\u{200e}",
    "\u{0}\u{ad} \u{3164}",
  )
  stay = stay_naming(thing, at, blank)

  match thing {
    :room => expect stay.validate() fails :unnamed_room
    :guest if at == 0 => expect stay.validate() fails :unnamed_guest("Garden")
    :guest => expect stay.validate() fails :unnamed_guest("Attic")
    :meal_plan if at == 0 => expect stay.validate() fails :unnamed_meal_plan("Garden")
    :meal_plan => expect stay.validate() fails :unnamed_meal_plan("Attic")
    :offer => expect stay.validate() fails :unnamed_offer
    :tax => expect stay.validate() fails :unnamed_tax
  }
}

test "two blank names are refused for being blank, and not for being the same" {
  guests = ["", " "].map(name => Guest { name, age: 30 })
  expect stay_in([Room { ..room_at([90]), guests }]).validate() fails :unnamed_guest("Garden")
  expect stay_in([room_at([90], ""), room_at([80], "")]).validate() fails :unnamed_room
}

test "a name may have white space or invisible characters in it, or around it" {
  expect stay_naming(
    each(Named.all),
    each(0, 1),
    each(" A ", "A B", "\u{3000}李", "-", "\u{200e}A\u{0}"),
  ).validate() succeeds
}

test "of a guest who's listed twice and a room with no guests, the first is named" {
  twice = Room {
    ..room_at([90]),
    guests: ["Ann", "Ben", "ben", "ann"].map(name => Guest { name, age: 40 }),
  }

  empty = Room { ..room_at([80], "Attic"), guests: [] }
  expect stay_in([twice, empty]).validate() fails :guest_listed_twice("ben")
  expect stay_in([empty, twice]).validate() fails :no_guests("Attic")
}

test "the mistakes in a booking are named one at a time, in a set order" {
  tax = Tax { name: "City tax", levy: :per_person(AgePrices { adult: 2 }) }
  var stay = Booking {
    arrival: july(1),
    departure: july(3),
    rooms: [
      Room { ..garden([ann, ann], [100]), departure: july(2) },
      Room { ..garden([Guest { ..ben, age: 200 }], [80, 80]), departure: july(2) },
    ],
    offers: [Offer { ..percent_off(" ", 10), rooms: Set.of<Text>(["Gardn"]) }],
    visitor_taxes: [tax, tax],
  }

  expect_refused(stay, :unnamed_offer, "an offer has a blank name")

  stay.offers[0].name = "Sale"
  expect_refused(stay, :room_listed_twice("Garden"), `two rooms are named "Garden"`)

  stay.rooms[1].name = "Attic"
  expect_refused(stay, :wrong_rate_count("Attic", 2, 1), `room "Attic" has 2 rates for 1 night`)

  stay.rooms[1].nightly_rates = [80]
  expect_refused(
    stay,
    :unknown_room("Sale", "Gardn"),
    `offer "Sale" is for room "Gardn", which isn't in the booking`,
  )

  stay.offers[0].rooms = Set.of<Text>(["Garden"])
  expect_refused(
    stay,
    :night_without_room(july(2)),
    "the booking has no room on the night of 2027-07-02",
  )

  stay.departure = july(2)
  expect_refused(
    stay,
    :guest_too_old("Ben", "Attic", 200),
    `guest "Ben" in room "Attic" is aged 200, but an age is at most 130`,
  )

  stay.rooms[1].guests[0].age = 39
  expect_refused(stay, :guest_listed_twice("Ann"), `guest "Ann" is listed twice`)

  stay.rooms[0].guests = [ann]
  expect_refused(stay, :tax_listed_twice("City tax"), `tax "City tax" is listed twice`)

  stay.visitor_taxes = [tax]
  expect amounts(Quote.of(stay)) == (170, 4, 174)
}
