// Small bookings for the tests to start from, and short ways to read what they're quoted.
import time { Date }
import ./ages { AgePrices, ChildPrice }
import ./booking { Booking, MealPlan, Room }
import ./guest { Guest }
import ./money { Money, Percent }
import ./offers { FreeNight, Offer }
import ./problem { Problem }
import ./quote { Quote, RoomQuote }

pub const ann = Guest { name: "Ann", age: 41 }
pub const ben = Guest { name: "Ben", age: 39 }
pub const rosa = Guest { name: "Rosa", age: 68 }
pub const leo = Guest { name: "Leo", age: 9 }
pub const zoe = Guest { name: "Zoe", age: 5 }
pub const mia = Guest { name: "Mia", age: 1 }
pub const eva = Guest { name: "Eva", age: 1 }

pub fn july(day: Int) -> Date { Date.of(2027, 7, day) else panic("July has no such day") }

// A room for one adult, who pays just the rate.
pub fn room_at(nightly_rates: [Money], name: Str = "Garden") -> Room {
  guests: List<Guest> = [Guest { name: "Guest in {name}", age: 40 }]
  Room { name, nightly_rates, included_places: 2, extra_guest: by_age(40, 20), guests }
}

// Two adults, a child who pays 20 extra, and an infant who pays nothing.
pub fn family_room(nightly_rates: [Money]) -> Room {
  Room { ..room_at(nightly_rates), guests: guests_aged([41, 39, 9, 2]) }
}

// The rate includes two places. A further adult pays 30, and a child under 12 pays 10.
pub fn garden(guests: [Guest], nightly_rates: [Money] = [100, 100, 100, 100]) -> Room {
  extra_guest = AgePrices { adult: 30, children: [ChildPrice { under: 12, price: 10 }] }
  Room { name: "Garden", nightly_rates, included_places: 2, extra_guest, guests }
}

pub fn guests_aged(years: [Int]) -> List<Guest> {
  List.filled_by(years.size, at => Guest { name: "Guest {at + 1}", age: years[at] })
}

// Children are under 12, and are free under 3.
pub fn by_age(adult: Money, child: Money) -> AgePrices {
  AgePrices {
    adult,
    children: [ChildPrice { under: 3, price: 0 }, ChildPrice { under: 12, price: child }],
  }
}

// A stay from 1 July, with as many nights as the first room has rates.
pub fn stay_in(rooms: [Room]) -> Booking {
  Booking { arrival: july(1), departure: july(1 + rooms[0].nightly_rates.size), rooms }
}

// It costs 35 a night in `family_room`.
pub fn breakfast() -> MealPlan { MealPlan { name: "Breakfast", prices: by_age(14, 7) } }

pub fn fourth_night_free() -> Offer {
  Offer { name: "Fourth night free", deal: :free_night(FreeNight { one_in: 4 }) }
}

pub fn one_free_in(one_in: Int) -> Offer {
  Offer { name: "Free night", deal: :free_night(FreeNight { one_in }) }
}

pub fn percent_off(name: Str, percent: Percent) -> Offer {
  Offer { name, deal: :percent_off(percent) }
}

// What's prepaid, what's due on arrival, and the total.
pub fn amounts(quote: Quote) -> (Money, Money, Money) {
  (quote.payment.prepaid, quote.payment.on_arrival, quote.payment.total)
}

// Each of the room's nights, as its guests and what they pay extra.
pub fn places_in(room: RoomQuote) -> List<Text> {
  room.nights.map(
    night => night.places
      .map(place => {
        if place.is_included { place.guest.name } else { "{place.guest.name} {place.extra_charge}" }
      })
      .join(", ")
  )
}

// `message` is the problem's text, which the command prints.
pub fn expect_refused(stay: Booking, problem: Problem, message: Str) {
  _ = Quote.of(stay) catch found {
    expect found == problem and "{found}" == message
    return
  }

  panic("the booking was quoted")
}
