// These tests import the library by its name, so they see only what another project would.
import json
import time { Date }
import stay_quote {
  AgePrices, Booking, Charge, ChildPrice, Deal, Due, FreeNight, Guest, Levy, MealPlan, Money, Night,
  Offer, Payment, Percent, Place, Problem, Quote, Room, RoomQuote, Service, Tax,
}

const family_json: Str = embed "../examples/family.json"
const family_table: Str = embed "../examples/family.txt"

fn july(day: Int) -> Date { Date { year: 2027, month: 7, day } }

fn by_age(adult: Money, child: Money) -> AgePrices {
  AgePrices {
    adult,
    children: [ChildPrice { under: 3, price: 0 }, ChildPrice { under: 12, price: child }],
  }
}

// The booking in examples/family.json, which has each of the parts that README.md lists.
fn family() -> Booking {
  garden = Room {
    name: "Garden",
    nightly_rates: [120, 150, 150, 130],
    included_places: 2,
    extra_guest: by_age(40, 20),
    guests: [
      Guest { name: "Mia", age: 2 },
      Guest { name: "Leo", age: 9 },
      Guest { name: "Ann", age: 41 },
      Guest { name: "Ben", age: 39 },
    ],
    meal_plan: MealPlan { name: "Breakfast", prices: by_age(14, 7) },
  }

  attic = Room {
    name: "Attic",
    nightly_rates: [80, 95, 95, 80],
    included_places: 2,
    extra_guest: AgePrices { adult: 30 },
    guests: [Guest { name: "Rosa", age: 68 }, Guest { name: "Sam", age: 15 }],
    due: Due.on_arrival,
  }

  fourth_night = Offer {
    name: "Fourth night free",
    deal: Deal.free_night(FreeNight { one_in: 4 }),
    rooms: Set.of<Text>(["Garden"]),
  }

  tenth: Percent = 10
  early_bird = Offer { name: "Early bird", deal: Deal.percent_off(tenth), last_night: july(2) }
  city_prices = AgePrices { adult: 2.50, children: [ChildPrice { under: 16, price: 0 }] }

  Booking {
    arrival: july(1),
    departure: july(5),
    rooms: [garden, attic],
    offers: [fourth_night, early_bird],
    service: Service { percent: tenth },
    visitor_taxes: [Tax { name: "City tax", levy: Levy.per_person(city_prices), max_nights: 7 }],
  }
}

test "a caller can build each part of a booking, or read it from JSON" {
  expect family() == json.decode_strict<Booking>(family_json)
}

test "a caller who reads a booking as README.md says is told of a misspelled field" {
  misspelled = family_json.replace(`"offers"`, `"ofers"`)
  expect json.decode_strict<Booking>(misspelled) fails json.Error { .. }
  expect json.decode<Booking>(misspelled).offers.is_empty()
}

test "a caller can read each part of a quote" {
  quote = Quote.of(family())
  garden: RoomQuote = quote.rooms[0]
  night: Night = garden.nights[0]
  payment: Payment = quote.payment

  expect garden.offer == "Fourth night free" and night.discount == 140
  expect night.places[2]
    == Place { guest: Guest { name: "Leo", age: 9 }, is_included: false, extra_charge: 20 }
  expect night.other_charges() == [
    Charge { name: "Breakfast", amount: 35, due: :prepaid },
    Charge { name: "Service", amount: 3.50, due: :prepaid },
    Charge { name: "City tax", amount: 5, due: :on_arrival },
  ]
  expect (payment.prepaid, payment.on_arrival, payment.total) == (693, 395.75, 1088.75)
}

test "a caller can print a quote, as a table or as JSON" {
  quote = Quote.of(family())
  expect stay_quote.format_table(quote) == family_table
  expect json.decode_strict<Quote>(json.encode(quote)) == quote
}

test "a caller can tell why a booking is refused, and say so" {
  booking = Booking { ..family(), departure: july(4) }
  expect booking.validate() fails Problem.wrong_rate_count("Garden", 4, 3)
  expect Quote.of(booking) fails Problem.wrong_rate_count("Garden", 4, 3)
  expect "{Problem.no_rooms}" == "the booking has no rooms"
}

test "a caller can give a room and a guest their own dates, and tell the mistakes in those apart" {
  var stay = family()
  stay.rooms[1].departure = july(3)
  stay.rooms[1].nightly_rates = [80, 95]
  stay.rooms[0].guests.push(Guest { name: "Sam", age: 15, arrival: july(3) })
  expect Quote.of(stay).rooms.map(room => room.nights.map(night => night.places.size))
    == [[4, 4, 5, 5], [2, 2]]

  stay.rooms[0].guests[4].arrival = july(4)
  expect Quote.of(stay) fails Problem.guest_without_room("Sam", july(3))
  stay.rooms[0].guests[4].arrival = july(2)
  expect Quote.of(stay) fails Problem.guest_listed_twice("Sam")
}

test "a caller who builds a guest of over 130 gets a problem back" {
  age = each(131, 2018, Int.max_value())
  var stay = family()
  stay.rooms[0].guests[1].age = age
  expect Quote.of(stay) fails Problem.guest_too_old("Leo", "Garden", age)
  expect "{Problem.guest_too_old("Leo", "Garden", 2018)}"
    == `guest "Leo" in room "Garden" is aged 2018, but an age is at most 130`
}

test "a caller can tell the desk's slips apart" {
  var taxed_twice = family(), for_no_rooms = family(), unnamed = family()
  taxed_twice.visitor_taxes.append(family().visitor_taxes)
  for_no_rooms.offers[1].rooms = Set<Text>()
  unnamed.rooms[1].guests[1].name = " "

  expect Quote.of(taxed_twice) fails Problem.tax_listed_twice("City tax")
  expect Quote.of(for_no_rooms) fails Problem.offer_for_no_rooms("Early bird")
  expect Quote.of(unnamed) fails Problem.unnamed_guest("Attic")
}
