// Stays in which rooms and guests have dates of their own.
import ./ages { AgePrices, ChildPrice, Guest }
import ./booking { Booking, Room }
import ./money { Money }
import ./offers { FreeNight, Offer }
import ./problem { Problem }
import ./quote { Quote }
import ./samples { july }

const ann = Guest { name: "Ann", age: 41 }
const ben = Guest { name: "Ben", age: 39 }
const rosa = Guest { name: "Rosa", age: 68 }

fn garden(guests: [Guest]) -> Room {
  Room {
    name: "Garden",
    nightly_rates: [100, 100, 100, 100],
    included_places: 2,
    extra_guest: AgePrices { adult: 30, children: [ChildPrice { under: 12, price: 10 }] },
    guests,
  }
}

// It's taken for the last two nights.
fn attic(guests: [Guest]) -> Room {
  Room { ..garden(guests), name: "Attic", nightly_rates: [80, 70], arrival: july(3) }
}

fn four_nights(rooms: [Room]) -> Booking { Booking { arrival: july(1), departure: july(5), rooms } }

fn one_free_in(one_in: Int) -> Offer {
  Offer { name: "Free night", deal: :free_night(FreeNight { one_in }) }
}

fn room_totals(quote: Quote) -> List<Money> { quote.rooms.map(room => room.payment.total) }

// The command prints a problem's text, and exits with 1.
fn expect_refused(stay: Booking, problem: Problem, message: Str) {
  _ = Quote.of(stay) catch found {
    expect found == problem and "{found}" == message
    return
  }

  panic("the booking was quoted")
}

test "a second room lists its own nights, and earns free nights from them alone" {
  stay = four_nights([garden([ann, ben]), attic([rosa])])

  one_in_two = Quote.of(Booking { ..stay, offers: [one_free_in(2)] })
  expect one_in_two.rooms[1].nights.map(night => night.date) == [july(3), july(4)]
  expect room_totals(one_in_two) == [200, 80] and one_in_two.payment.total == 280

  one_in_four = Quote.of(Booking { ..stay, offers: [one_free_in(4)] })
  expect room_totals(one_in_four) == [300, 150] and one_in_four.payment.total == 450
  expect one_in_four.rooms[1].offer is none
}

test "a room has one rate for each of its own nights" {
  expect_refused(
    four_nights([garden([ann]), Room { ..attic([rosa]), nightly_rates: [80, 70, 70, 70] }]),
    :wrong_rate_count("Attic", 4, 2),
    `room "Attic" has 4 rates for 2 nights`,
  )
}

test "a room's dates can't go outside the booking's" {
  late = Room { ..attic([rosa]), departure: july(6), nightly_rates: [80, 70, 70] }
  expect_refused(
    four_nights([garden([ann]), late]),
    :room_outside_booking("Attic", july(5)),
    `room "Attic" is taken on the night of 2027-07-05, which is outside the booking's dates`,
  )

  early = Room { ..garden([ann]), arrival: july(1) }
  expect Quote.of(Booking {
    ..four_nights([early]),
    arrival: july(3),
  }) fails Problem.room_outside_booking("Garden", july(1))
}

test "a room's dates have to give it a night" {
  day = each(2, 3)
  expect_refused(
    four_nights([garden([ann]), Room { ..attic([rosa]), departure: july(day), nightly_rates: [] }]),
    :room_without_nights("Attic"),
    `room "Attic" has no nights, since its departure isn't after its arrival`,
  )
}

test "every night of the booking needs a room" {
  short = Room { ..garden([ann]), departure: july(4), nightly_rates: [100, 100, 100] }
  expect_refused(
    four_nights([short]),
    :night_without_room(july(4)),
    "the booking has no room on the night of 2027-07-04",
  )

  first_night = Room { ..garden([ann]), departure: july(2), nightly_rates: [100] }
  expect Quote.of(four_nights([attic([rosa]), first_night])) fails Problem.night_without_room(
    july(2)
  )
}
