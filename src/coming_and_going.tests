// Stays in which rooms and guests have dates of their own.
import ./ages { AgePrices, ChildPrice }
import ./booking { Booking, MealPlan, Room, Tax }
import ./guest { Guest }
import ./money { Money }
import ./problem { Problem }
import ./quote { Quote, RoomQuote }
import ./samples {
  amounts, ann, ben, by_age, expect_refused, garden, july, leo, one_free_in, places_in, rosa,
  stay_in,
}

// It's taken for the last two nights.
fn attic(guests: [Guest]) -> Room {
  Room { ..garden(guests, [80, 70]), name: "Attic", arrival: july(3) }
}

fn four_nights(rooms: [Room]) -> Booking { Booking { arrival: july(1), departure: july(5), rooms } }

fn room_totals(quote: Quote) -> List<Money> { quote.rooms.map(room => room.payment.total) }

fn night_totals(room: RoomQuote) -> List<Money> { room.nights.map(night => night.payment.total) }

// What the first tax comes to on each night of each room.
fn taxes(quote: Quote) -> List<List<Money>> {
  quote.rooms.map(room => room.nights.map(night => night.taxes[0].amount))
}

test "a second room lists its own nights, and earns free nights from them alone" {
  stay = four_nights([garden([ann, ben]), attic([rosa])])

  one_in_two = Quote.of(Booking { ..stay, offers: [one_free_in(2)] })
  expect one_in_two.rooms[1].nights.map(night => night.date) == [july(3), july(4)]
  expect room_totals(one_in_two) == [200, 80] and one_in_two.payment.total == 280

  one_in_four = Quote.of(Booking { ..stay, offers: [one_free_in(4)] })
  expect room_totals(one_in_four) == [300, 150] and one_in_four.payment.total == 450
  expect one_in_four.rooms[1].offer is none
}

test "a room has one rate for each of its own nights" {
  expect_refused(
    four_nights([garden([ann]), Room { ..attic([rosa]), nightly_rates: [80, 70, 70, 70] }]),
    :wrong_rate_count("Attic", 4, 2),
    `room "Attic" has 4 rates for 2 nights`,
  )
}

test "a room's dates can't go outside the booking's" {
  late = Room { ..attic([rosa]), departure: july(6), nightly_rates: [80, 70, 70] }
  expect_refused(
    four_nights([garden([ann]), late]),
    :room_outside_booking("Attic", july(5)),
    `room "Attic" is taken on the night of 2027-07-05, which is outside the booking's dates`,
  )

  early = Room { ..garden([ann]), arrival: july(1) }
  expect Quote.of(Booking {
    ..four_nights([early]),
    arrival: july(3),
  }) fails Problem.room_outside_booking("Garden", july(1))
}

test "a room's dates have to give it a night" {
  day = each(2, 3)
  expect_refused(
    four_nights([garden([ann]), Room { ..attic([rosa]), departure: july(day), nightly_rates: [] }]),
    :room_without_nights("Attic"),
    `room "Attic" has no nights, since its departure isn't after its arrival`,
  )
}

test "every night of the booking needs a room" {
  short = Room { ..garden([ann], [100, 100, 100]), departure: july(4) }
  expect_refused(
    four_nights([short]),
    :night_without_room(july(4)),
    "the booking has no room on the night of 2027-07-04",
  )

  first_night = Room { ..garden([ann], [100]), departure: july(2) }
  expect Quote.of(four_nights([attic([rosa]), first_night])) fails Problem.night_without_room(
    july(2)
  )
}

test "a grandmother who joins for two nights takes a child's included place on those" {
  room = garden([ann, leo, Guest { ..rosa, arrival: july(2), departure: july(4) }])
  breakfast = MealPlan { name: "Breakfast", prices: by_age(12, 6) }
  quote = Quote.of(four_nights([Room { ..room, meal_plan: breakfast }]))

  expect places_in(quote.rooms[0])
    == ["Ann, Leo", "Rosa, Ann, Leo 10.00", "Rosa, Ann, Leo 10.00", "Ann, Leo"]
  expect quote.rooms[0].nights[1].places[0].guest == rosa
  expect night_totals(quote.rooms[0]) == [118, 140, 140, 118] and quote.payment.total == 516
}

test "the free night is the cheapest once the extra guests are counted" {
  room = garden([ann, ben, Guest { ..rosa, arrival: july(2), departure: july(3) }])
  stay = four_nights([Room { ..room, nightly_rates: [100, 90, 110, 120] }])
  quote = Quote.of(Booking { ..stay, offers: [one_free_in(4)] })

  expect quote.rooms[0].nights.map(night => night.before_offer) == [100, 120, 110, 120]
  expect quote.rooms[0].nights.map(night => night.discount) == [100, none, none, none]
  expect quote.payment.total == 350
}

test "a tax's nights count from each guest's own arrival" {
  stay = four_nights([garden([ann, Guest { ..leo, arrival: july(3) }])])
  per_person = Tax { name: "City tax", levy: :per_person(by_age(2, 1)), max_nights: 1 }
  percentage = Tax { ..per_person, levy: :percent_of_room(10) }

  expect taxes(Quote.of(Booking { ..stay, visitor_taxes: [per_person] })) == [[2, 0, 1, 0]]
  expect taxes(Quote.of(Booking { ..stay, visitor_taxes: [percentage] })) == [[10, 0, 10, 0]]
}

test "a guest's dates can't go outside the room's" {
  expect_refused(
    four_nights([garden([ann]), attic([Guest { ..rosa, arrival: july(2) }, leo])]),
    :guest_outside_room("Rosa", "Attic", july(2)),
    `guest "Rosa" is in room "Attic" on the night of 2027-07-02, which is outside its dates`,
  )

  expect Quote.of(four_nights([
    garden([ann, Guest { ..ben, departure: july(9) }]),
  ])) fails Problem.guest_outside_room("Ben", "Garden", july(5))
}

test "a guest's dates have to give them a night" {
  expect_refused(
    four_nights([garden([ann]), attic([Guest { ..rosa, departure: july(each(2, 3)) }, leo])]),
    :guest_without_nights("Rosa", "Attic"),
    `guest "Rosa" has no nights in room "Attic", since their departure isn't after their arrival`,
  )
}

test "a room needs somebody in it on each of its nights" {
  expect_refused(
    four_nights([garden([Guest { ..ann, departure: july(4) }])]),
    :room_left_empty("Garden", july(4)),
    `room "Garden" has nobody in it on the night of 2027-07-04`,
  )

  guests = [Guest { ..ben, arrival: july(4) }, Guest { ..ann, departure: july(2) }]
  expect Quote.of(four_nights([garden(guests)])) fails Problem.room_left_empty("Garden", july(2))
}

// Leo leaves his parents for Rosa's room on 3 July, and the tax is for three nights.
fn leo_moves(
  in_garden: Guest = Guest { ..leo, departure: july(3) },
  in_attic: Guest = leo,
) -> Booking {
  tax = Tax { name: "City tax", levy: :per_person(AgePrices { adult: 2 }), max_nights: 3 }
  Booking {
    ..four_nights([garden([ann, ben, in_garden]), attic([rosa, in_attic])]),
    visitor_taxes: [tax],
  }
}

test "moving doesn't restart a per-person tax, in any order of the rooms or spelling of the name" {
  name = each("Leo", "leo")
  stay = leo_moves(in_attic: Guest { ..leo, name })
  quote = Quote.of(stay)
  expect taxes(quote) == [[6, 6, 4, 0], [4, 2]] and amounts(quote) == (570, 22, 592)
  expect places_in(quote.rooms[0])
    == ["Ann, Ben, Leo 10.00", "Ann, Ben, Leo 10.00", "Ann, Ben", "Ann, Ben"]
  expect places_in(quote.rooms[1]) == ["Rosa, {name}", "Rosa, {name}"]

  attic_first = Quote.of(Booking { ..stay, rooms: stay.rooms.reversed() })
  expect attic_first.rooms == quote.rooms.reversed() and attic_first.payment == quote.payment
}

test "a percentage tax is charged while anyone in the room is within its nights" {
  tax = Tax { name: "City tax", levy: :percent_of_room(10), max_nights: 3 }
  first = Room { ..garden([ann, ben], [100, 100]), departure: july(3) }
  var stay = Booking { ..four_nights([first, attic([ann, ben])]), visitor_taxes: [tax] }
  expect taxes(Quote.of(stay)) == [[10, 10], [8, 0]] and amounts(Quote.of(stay)) == (350, 28, 378)

  stay.rooms[1].guests.push(Guest { ..rosa, arrival: july(4) })
  joined = Quote.of(stay)
  expect joined.rooms[1].nights[1].room.amount == 100
  expect taxes(joined) == [[10, 10], [8, 10]] and amounts(joined) == (380, 38, 418)
}

test "a guest may come back to the same room" {
  quote = Quote.of(four_nights([
    garden([ann, ben, Guest { ..leo, departure: july(2) }, Guest { ..leo, arrival: july(4) }]),
    Room { ..attic([rosa, leo]), arrival: july(2), departure: july(4) },
  ]))

  expect night_totals(quote.rooms[0]) == [110, 100, 100, 110]
  expect room_totals(quote) == [420, 150] and quote.payment.total == 570
}

test "someone who comes back under a new name pays a tax's nights again" {
  first_visit = Guest { ..rosa, departure: july(3) }
  second_visit = Guest { ..rosa, name: "Rosa (second visit)", arrival: july(4) }
  tax = Tax { name: "City tax", levy: :per_person(AgePrices { adult: 2 }), max_nights: 2 }
  stay = stay_in([garden([ann, first_visit, second_visit], [100; 5])])
  expect amounts(Quote.of(Booking { ..stay, visitor_taxes: [tax] })) == (500, 12, 512)
}

test "two listings of a person can't share a night, whatever their ages" {
  expect_refused(
    leo_moves(Guest { ..leo, departure: july(4) }, Guest { ..leo, age: each(9, 10) }),
    :guest_listed_twice("Leo"),
    `guest "Leo" is listed twice`,
  )
}

test "a person needs a room on each night between their listings" {
  expect_refused(
    leo_moves(Guest { ..leo, departure: july(2) }),
    :guest_without_room("Leo", july(2)),
    `guest "Leo" is in no room on the night of 2027-07-02, between two of their listings`,
  )
}

test "the earliest of a person's nights in no room is named" {
  spells = [5, 3, 1].map(day => Guest { ..leo, arrival: july(day), departure: july(day + 1) })
  room = garden([ann] + spells[..], [100; 5])
  expect Quote.of(Booking {
    ..four_nights([room]),
    departure: july(6),
  }) fails Problem.guest_without_room("Leo", july(2))
}

test "a person's listings give one age" {
  expect_refused(
    leo_moves(in_attic: Guest { ..leo, age: 10 }),
    :ages_differ("Leo", 9, 10),
    `guest "Leo" is aged 9 in one listing and 10 in another`,
  )
}
